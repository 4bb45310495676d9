// Examples of the whole pairing. The drawn tests are in matching/.
import system { FileTime }
import ./findings
import ./samples { entry, file, flipped, missing_entry, noise, suspect_entry, unreadable_file }

// Returns the findings in short, as in "a>b moved".
fn story(entries: [Entry], files: [File]) -> Text {
  findings.compare(entries, files)
    .map(finding => match finding {
      :paired(was, now, verdict) => "{entries[was].path}>{files[now].path} {verdict.name}"
      :copied(now, source) => "{files[now].path} copies {entries[source].path}"
      :added(now) => "{files[now].path} new"
      :missing(was) => "{entries[was].path} missing"
    })
    .join(", ")
}

test "a move is found with or without its time, and further twins are copies" {
  expect story([entry("a", "A")], [file("b", "A", time: each(1, 2))]) == "a>b moved"
  expect story([entry("a", "A")], [file("b", "A", time: 2), file("c", "A")])
    == "b copies a, a>c moved"
}

test "files can swap, or move along a chain, or replace one another" {
  before = [entry("a", "A"), entry("b", "B", time: 2)]
  expect story(before, [file("a", "B", time: 2), file("b", "A")]) == "b>a moved, a>b moved"
  expect story(before, [file("b", "A"), file("c", "B", time: 2)]) == "a>b moved, b>c moved"
  expect story(before, [file("b", "A")]) == "a>b moved, b missing"
}

test "a backup doesn't hide what then happened to the original" {
  before = [entry("a", "good")]
  expect story(before, [file("a", "gold", time: 3), file("b", "good")]) == "a>a edited, b copies a"
  expect story(before, [file("a", "gold"), file("b", "good")]) == "a>a damaged, b copies a"
  expect story(before, [file("a", "", time: 2), file("b", "good")]) == "a>a cut_short, b copies a"
}

test "damage is found in a file that has also moved" {
  expect story([entry("a", "good")], [file("b", "gold")]) == "a>b damaged"
  expect story([entry("a", "good")], [unreadable_file("b", "good")]) == "a>b unreadable"
  expect story([entry("x/a", "good")], [file("y/a", "go")]) == "x/a>y/a cut_short"
  expect story(
    [entry("a", "good"), entry("b", "B", time: 2)],
    [file("b", "gold"), file("c", "B", time: 2)],
  ) == "a>b damaged, b>c moved"
}

test "damage is found in a file that was moved aside for a new one" {
  expect story([entry("a", "good")], [file("a", "next", time: 3), file("b", "gold")])
    == "a new, a>b damaged"
}

test "a healthy twin doesn't take the entry of a file that was moved and damaged" {
  before = [entry("x/1/a", "good"), entry("x/2/a", "good", time: 2)]
  expect story(before, [file("y/1/a", "gold"), file("y/2/a", "good", time: 2)])
    == "x/1/a>y/1/a damaged, x/2/a>y/2/a moved"
}

test "suspicion follows a file that moves, and is lifted if only a good copy is left" {
  before = [suspect_entry("a", "good", "gold")]
  expect story(before, [file("b", "good"), file("c", "gold", time: 2)]) == "b copies a, a>c damaged"
  expect story(before, [file("b", "good", time: 2)]) == "a>b restored"
}

test "an empty namesake doesn't take the suspicion when their folder is renamed" {
  before = [entry("code/a/i", ""), suspect_entry("code/b/i", "good", "")]
  expect story(before, [file("work/a/i", ""), file("work/b/i", "", time: each(1, 2))])
    == "code/a/i>work/a/i moved, code/b/i>work/b/i cut_short"
}

test "nor does a file that was once copied over a lost one" {
  before = [suspect_entry("2019/a", "good", "other"), entry("2020/b", "other", time: 2)]
  expect story(before, [file("trip/b", "other", time: 2)]) == "2020/b>trip/b moved, 2019/a missing"
}

test "emptied namesakes are told apart by the times that they kept" {
  later = Entry { ..suspect_entry("b/cover", "B", ""), modified: FileTime.from_seconds(2) }
  expect story(
    [suspect_entry("a/cover", "A", ""), later],
    [file("y/cover", "", time: 2), file("z/cover", "")],
  ) == "b/cover>y/cover cut_short, a/cover>z/cover cut_short"
}

test "a healthy file isn't taken for a lost one if it's a copy, or its old path has a new file" {
  before = [suspect_entry("a/x", "good", "other"), entry("b/y", "other", time: 2)]
  expect story(before, [file("b/y", "other", time: 2), file("c/y", "other", time: 2)])
    == "b/y>b/y unchanged, c/y copies b/y, a/x missing"

  expect story(
    [suspect_entry("a/x", "good", each("", "gold")), entry("b/x", "")],
    [file("b/x", "next", time: 2), file("c/x", "")],
  ) == "b/x>b/x edited, c/x new, a/x missing"
}

test "suspicion still follows a file that has a healthy one's time and contents" {
  (held, moved) = (suspect_entry("a/x", "good", "other"), file("c/x", "other", time: 2))
  original = Entry { ..entry("b/y", "other", time: 2), standing: :missing }
  expect story([held, original], [moved]) == "a/x>c/x damaged, b/y missing"
  expect story([held, entry("b/x", "other", time: 2)], [file("b/x", "other", time: 2), moved])
    == "b/x>b/x unchanged, a/x>c/x damaged"
}

test "twins in a renamed folder keep their names" {
  expect story([entry("x/a", "A"), entry("x/b", "A")], [file("y/b", "A"), file("z/a", "A")])
    == "x/b>y/b moved, x/a>z/a moved"
}

test "an empty file needs its time or its name to count as moved, and is never a copy" {
  expect story([entry("a", "")], [file("b", "")]) == "a>b moved"
  expect story([entry("a", "")], [file("b", "", time: 2)]) == "b new, a missing"
}

test "a file that's cut where it is isn't taken for an empty one that has gone" {
  before = [entry("a", "good"), entry("e", "")]
  expect story(before, [file("a", ""), file("f", "")]) == "a>a cut_short, e>f moved"
  expect story([entry("x/a", ""), entry("y/a", "good", time: 2)], [file("y/a", "", time: 3)])
    == "y/a>y/a cut_short, x/a missing"
}

test "nor is it taken for a namesake that has gone" {
  before = [entry("x/a", "other"), entry("y/a", "good")]
  expect story(before, [file("y/a", "go")]) == "y/a>y/a cut_short, x/a missing"
}

test "an empty file can still take the place of one that has moved on, or that has another time" {
  expect story([entry("a", ""), entry("b", "B")], [file("b", ""), file("c", "B")])
    == "a>b moved, b>c moved"
  expect story([entry("a", "", time: 2), entry("b", "B")], [file("b", "", time: 2)])
    == "a>b moved, b missing"
}

test "a file that's cut where it lies isn't called new because its twin has moved and rotted" {
  video = noise(200_000)
  (album, spare) = each(("album/v", "spare"), ("zoo/v", "spare"), ("album/v", "aa"))
  stub = file(album, video[..each(0, 100, 4_096, 150_000)], time: each(1, 2))
  rotten = file("{spare}2/v", flipped(video, [0]))
  found = story(
    [entry(album, video), entry("{spare}/v", video)].sorted_by(each => each.path[..]),
    [stub, rotten].sorted_by(each => each.path[..]),
  )

  expect found.split_text(", ").map(part => copy part).sorted()
    == ["{album}>{album} cut_short", "{spare}/v>{spare}2/v damaged"].sorted()
}

test "nor does it lose its sums to a rotten copy, or to a deleted file that it's now like" {
  video = noise(70_000)
  expect story([entry("a", video)], [file("a", "", time: 2), file("b", flipped(video, [0]))])
    == "a>a cut_short, b new"

  expect story([entry("a", video), entry("b", video[..512])], [file("a", video[..512], time: 2)])
    == "a>a cut_short, b missing"
}

test "a small file that's moved onto a large one's path isn't taken for its stub" {
  (video, time) = (noise(70_000), each(1, 2))
  before = [entry("a", video), entry("b", "note", time: each(1, 2))]
  expect story(before, [file("a", "note", time), file("b", video)]) == "b>a moved, a>b moved"
  expect story(before, [file("a", "note", time)]) == "b>a moved, a missing"
  expect story(
    [before[0], suspect_entry("b", "good", "note")],
    [file("a", "note", time), file("c", video)],
  ) == "b>a damaged, a>c moved"
}

test "files from one archive can all move along, to make room for a new one" {
  before = [entry("a", "A"), entry("b", "BB"), entry("c", "CCC")]
  after = [file("a", "next", time: 2), file("b", "A"), file("c", "BB"), file("d", "CCC")]
  expect story(before, after) == "a>a edited, b copies a, b>c moved, c>d moved"
}

test "a rounded time doesn't let rot pass for another file, and only counts in place" {
  // A time of 1 s is rounded to 0 or 2 by a disk that keeps even seconds.
  rotten = file("a", "gold", time: each(0, 2))
  gone = each(entry("b", "gold", time: 5), entry("b", "glad", time: 2))
  expect story([entry("a", "good"), gone], [rotten, file("c", "good")])
    == "a>a damaged, c copies a, b missing"
  expect story([missing_entry("a", "good")], [rotten]) == "a>a damaged"
  expect story([entry("b", "good")], [rotten]) == "a new, b missing"
}

test "frames of one size that were taken a second apart can still be renumbered" {
  before = [entry("1", "one"), entry("2", "two", time: 2)]
  expect story(before, [file("0", "one"), file("1", "two", time: 2)]) == "1>0 moved, 2>1 moved"
}

test "an exact copy isn't called damaged because a file like it was deleted or edited" {
  before = [entry("a", "gold"), entry("b", "good")]
  copies = [file("b", "good"), file("c", "good")]
  expect story(before, copies) == "b>b unchanged, c copies b, a missing"
  expect story(before, [file("a", "next", time: 3)] + copies)
    == "a>a edited, b>b unchanged, c copies b"

  expect story(
    [entry("x/a", "old"), entry("y/a", "good")],
    [file("y/a", "good"), file("z/a", "good")],
  ) == "y/a>y/a unchanged, z/a copies y/a, x/a missing"
}

test "a moved file is still damaged if it's now empty, or like a file that has another time" {
  expect story([entry("e", ""), entry("x/a", "good")], [file("e", ""), file("y/a", "")])
    == "e>e unchanged, x/a>y/a cut_short"

  blank = entry("b", "0000", time: 2)
  expect story([entry("a", "good"), blank], [file("b", "0000", time: 2), file("c", "0000")])
    == "b>b unchanged, a>c damaged"
}

test "among files of one size and time, a damaged one goes with the entry whose blocks it has" {
  (a, b) = (noise(3_000), noise(3_000, seed: 2))
  rotten = flipped(b, [each(0, 2_999)])
  expect story([entry("a", a), entry("b", b)], [file("c", rotten)]) == "b>c damaged, a missing"
  expect story([entry("b", b)], [file("a", a), file("c", rotten)]) == "a new, b>c damaged"
  expect story([entry("x/a", a), entry("x/b", b)], [file("y/a", rotten)])
    == "x/b>y/a damaged, x/a missing"

  expect story([entry("x/a", a), entry("y/a", b)], [file("z/a", b[..2_000])])
    == "y/a>z/a cut_short, x/a missing"
}

test "names still decide where the blocks don't" {
  b = noise(3_000)
  like_b = entry("x/a", each(b, flipped(b, [0])))
  expect story([like_b, entry("x/b", b)], [file("y/b", flipped(b, [1]))])
    == "x/b>y/b damaged, x/a missing"

  // One blank block in common isn't enough.
  blank = List.filled(3_000, u8(0))
  sparse = entry("x/a", concat([blank[..512], noise(2_488, seed: 2)]))
  expect story([sparse, entry("x/b", b)], [file("y/b", blank)]) == "x/b>y/b damaged, x/a missing"
}

test "a missing file that turns up is judged as if no scan had missed it" {
  before = [each(entry("x/a", "good"), missing_entry("x/a", "good"))]
  expect story(before, [file("x/a", "good", time: 2)]) == "x/a>x/a touched"
  expect story(before, [file("x/a", "next", time: 3)]) == "x/a>x/a edited"
  expect story(before, [file("x/a", "go")]) == "x/a>x/a cut_short"
  expect story(before, [file("b", "good", time: 2), file("c", "good", time: 3)])
    == "x/a>b moved, c copies x/a"

  expect story(before, [file("y/a", "gold")]) == "x/a>y/a damaged"
  expect story(before, [file("x/a", "next", time: 3), file("y/a", "gold")])
    == "x/a new, x/a>y/a damaged"

  expect story(before + [entry("y/a", "other", time: 2)], [file("y/a", "gold")])
    == "x/a>y/a damaged, y/a missing"
}

test "but with another path and other contents, it needs its name, size and time" {
  good = noise(3_000)
  (before, rotten) = ([missing_entry("x/a", good)], flipped(good, [0]))
  expect story(before, [each(file("y/b", rotten), unreadable_file("y/b", good))])
    == "y/b new, x/a missing"

  expect story(before, [each(file("y/a", good[..2_000]), file("y/a", rotten, time: 2))])
    == "y/a new, x/a missing"

  expect story(before, [file("x/a", "next", time: 3), file("y/b", rotten)])
    == "x/a>x/a edited, y/b new"

  expect story(before + [entry("y/b", "B", time: 2)], [
    file("y/b", rotten),
    file("z", "B", time: 2),
  ]) == "y/b>y/b edited, z copies y/b, x/a missing"
}

test "a twin that has just gone wins over a still missing one, whatever their names and times" {
  gone = entry(each("b/x", "b/y"), "twin", time: each(1, 2))
  now = file(each("c/x", "c/y", "c/z"), "twin", time: each(1, 2, 3))
  expect story([missing_entry("a/x", "twin"), gone], [now])
    == "{gone.path}>{now.path} moved, a/x missing"
}

test "so does one that's under suspicion, or whose path another file has moved to" {
  away = missing_entry("a/x", "twin")
  expect story([away, suspect_entry("b/y", "twin", "twig")], [file("c/x", "twin")])
    == "b/y>c/x restored, a/x missing"

  expect story(
    [away, entry("b/y", "twin", time: 2), entry("d", "other")],
    [file("b/y", "other"), file("c/x", "twin")],
  ) == "d>b/y moved, b/y>c/x moved, a/x missing"
}

test "a still missing entry gets the file that its twin has no need of" {
  before = [missing_entry("a/x", "twin"), entry("b/y", "twin", time: 2)]
  back = file("c/x", "twin")
  expect story(before, [back, file("d/z", "twin", time: 3)]) == "a/x>c/x moved, b/y>d/z moved"
  expect story(before, [back, file("d/y", "twig", time: 2)]) == "a/x>c/x moved, b/y>d/y damaged"
  expect story(before, [file("b/y", "next", time: 3), back]) == "b/y>b/y edited, a/x>c/x moved"
  expect story(before, [file("a/x", "twin")]) == "a/x>a/x unchanged, b/y missing"
}

test "of twins that fit equally well, the one that has just gone gets the good file" {
  expect story(
    [missing_entry("a/x", "twin"), entry("b/x", "twin")],
    [file("c/x", "twin"), file("d/x", "twig")],
  ) == "b/x>c/x moved, a/x>d/x damaged"
}

test "an empty file that has just gone still needs its name or its time to win" {
  (away, now) = (missing_entry("a/x", ""), file("c/x", ""))
  expect story([away, entry("b/x", "", time: 2)], [now]) == "b/x>c/x moved, a/x missing"
  expect story([away, entry("b/y", "", time: 2)], [now]) == "a/x>c/x moved, b/y missing"
}

// Whether a file has the other of two names, of two times and of two contents.
type Twin = (Bool, Bool, Bool)

fn twin_file(folder: Str, twin: Twin) -> File {
  path = "{folder}/{if twin.0 { "y" } else { "x" }}"
  file(path, if twin.2 { "twig" } else { "twin" }, time: Int(twin.1))
}

test "no file is newly missing while a still missing entry takes one with its contents" (
  before: [(Twin, Bool); 4],
  after: [Twin?; 3],
) {
  var entries = List<Entry>(), files = List<File>()
  for i, (twin, is_missing) in before {
    recorded = findings.first_entry(twin_file("a{i}", twin)) else panic("it was read")
    entries.push(Entry { ..recorded, standing: if is_missing { :missing } else { :sound } })
  }

  for i, twin in after {
    if twin is some(present) { files.push(twin_file("b{i}", present)) }
  }

  found = findings.compare(entries, files)
  for finding in found {
    :paired(was, _, :moved) = finding else continue
    if entries[was].standing is not :missing { continue }
    expect not found.any(other => {
      other is :missing(gone)
        and entries[gone].standing is :sound
        and entries[gone].contents == entries[was].contents
    })
  }
}
