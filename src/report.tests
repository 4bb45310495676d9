import ./samples { entry, file, flipped, noise }

fn lines_of(entries: [Entry], files: [File]) -> List<Text> {
  var text = ""
  seen = Tree { files }
  _ = write(Comparison(entries, seen), piece => text.add(piece))
  text.lines().map(line => copy line.trim())
}

test "each damaged byte is in a range that's printed" (flips: List<u16>) {
  good = noise(9_000)
  bad = flipped(good, flips.map(flip => Int(flip) * 257 % good.size))
  ranges = lines_of([entry("a", good)], [file("a", bad)]).filter_map(line => {
    (first, last) = (try line.strip_prefix("bytes ")).trim_suffix(" changed").cut('-')
    (try first.to_int(), try (try last).to_int())
  })

  for offset in 0..good.size {
    expect good[offset] == bad[offset] or ranges.any(((first, last)) => first <= offset <= last)
  }
}

test "an unreadable file is shown with its fault, five duplicates and a count of the rest" {
  names = ["b", "c", "d", "e", "f", "g"]
  bad = File { ..file("a", "good"), reading: :failed(Fault { reason: :denied, offset: 2 }) }
  entries = [entry("a", "good")] + names.map(name => entry(name, "good"))
  expect lines_of(entries, [bad] + names.map(name => file(name, "good"))) == [
    "UNREADABLE  a",
    "access is denied, in a read from byte 2",
    "healthy duplicate: b",
    "healthy duplicate: c",
    "healthy duplicate: d",
    "healthy duplicate: e",
    "healthy duplicate: f",
    "and 1 more",
    "7 files now, 7 before: 6 unchanged, 1 unreadable",
  ]
}
