import ./samples { entry, file, missing_entry, suspect_entry, unreadable_file }

fn after_scan(entries: [Entry], files: [File]) -> List<Entry> {
  next_manifest(entries, files, compare(entries, files))
}

test "entries and files are paired by path, and the rest are missing or added" {
  entries = [entry("a", "1"), entry("b", "22"), entry("d", "333")]
  files = [file("b", "22"), file("c", "4444"), file("d", "334", time: 3)]
  expect compare(entries, files)
    == [:paired(1, 0, :unchanged), :added(1), :paired(2, 2, :edited), :missing(0)]

  expect after_scan(entries, files)
    == [missing_entry("a", "1"), entry("b", "22"), entry("c", "4444"), entry("d", "334", time: 3)]
}

test "a damaged file's good sums outlast a touch, a failed read and its removal" {
  held = [suspect_entry("a", "good", "gold")]
  expect after_scan([entry("a", "good")], [file("a", "gold")]) == held
  expect after_scan(held, [file("a", "gold", time: 2)]) == held
  expect after_scan(held, [unreadable_file("a", "gold")]) == held
  expect after_scan(held, []) == held
  expect after_scan(held, [file("a", "good", time: 3)]) == [entry("a", "good", time: 3)]
}

test "a file that can't be read keeps its entry, and doesn't get a new one" {
  files = [unreadable_file("a", "good"), unreadable_file("b", "other")]
  expect after_scan([entry("a", "good")], files) == [entry("a", "good")]
}

test "a missing file's entry lasts until it turns up, or a known file moves onto its path" {
  held = [missing_entry("a", "good")]
  expect after_scan(held, []) == held
  expect after_scan(held, [each(file("a", "good"), unreadable_file("a", "good"))])
    == [entry("a", "good")]

  expect after_scan(held, [file("b", "good", time: 2)]) == [entry("b", "good", time: 2)]
  before = [each(held[0], entry("a", "good")), entry("b", "B", time: 2)]
  expect after_scan(before, [file("a", "B", time: 2)]) == [entry("a", "B", time: 2)]
}

test "a healthy file that's moved onto a suspect's path keeps its own sums too" {
  before = [suspect_entry("a", "good", "gold"), entry("b", "B")]
  after = [suspect_entry("a", "good", "B"), missing_entry("b", "B")]
  expect after_scan(each(before, after), [file("a", "B")]) == after
}
