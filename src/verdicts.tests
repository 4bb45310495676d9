import system { FileTime }
import ./samples { entry, file, flipped, noise, suspect_entry, unreadable_file }

fn verdict_on(was: [u8], now: [u8], time: Int) -> Verdict {
  judge(entry("a", was), file("a", now, time))
}

expect verdict_on("good", "good", time: 1) == :unchanged
expect verdict_on("good", "good", time: 2) == :touched
expect verdict_on("good", "gold", time: 3) == :edited
expect verdict_on("good", "gold", time: -1) == :edited
expect verdict_on("good", "gold", time: 1) == :damaged
expect verdict_on("good", "goods", time: 1) == :damaged
expect judge(entry("a", "good"), file("b", "good")) == :moved
expect judge(entry("a", "good"), unreadable_file("a", "good")) == :unreadable
expect judge(suspect_entry("a", "good", "gold"), file("a", "good", time: 2)) == :restored
expect judge(suspect_entry("a", "good", "gold"), file("a", "gold", time: 2)) == :damaged

test "a cut is recognized wherever it falls, if the file's time stayed or a block is left" {
  bytes = noise(9_000)
  size = each(0, 1, 511, 512, 513, 4_096, 8_191, 8_999)
  expect verdict_on(bytes, bytes[..size], time: 1) == :cut_short
  expect verdict_on(bytes, bytes[..size], time: 2)
    == if 0 < size < 512 { :edited } else { :cut_short }
}

test "a large file that's cut anywhere keeps its good sums, whatever its time" (
  extra: u8,
  left: u16,
  time: u8,
) {
  bytes = noise(65_536 + Int(extra))
  (good, cut) = (entry("a", bytes), file("a", bytes[..left], time))
  expect judge(good, cut) == :cut_short
  expect next_entry(good, cut, :cut_short) == suspect_entry("a", bytes, bytes[..left])
}

test "a stub has under 512 bytes of any kind, and its file had 65,536 or more" {
  expect verdict_on(noise(65_536), noise(each(1, 511), seed: 2), time: 2) == :cut_short
  expect verdict_on(noise(65_536), noise(512, seed: 2), time: 2) == :edited
  expect verdict_on(noise(65_535), noise(511), time: 2) == :edited
}

test "a file that repeats itself is cut short if it lost a block's length" {
  expect verdict_on("a".repeat(9_000), "a".repeat(5_000), time: 2) == :cut_short
}

test "deleting a word is an edit, even in the last block" {
  bytes = noise(9_000)
  offset = each(0, 4_000, 8_200, 8_900)
  expect verdict_on(bytes, concat([bytes[..offset], bytes[offset + 5..]]), time: 2) == :edited
}

test "a shorter file that differs earlier on wasn't just cut" {
  bytes = noise(9_000)
  expect verdict_on(bytes, flipped(bytes, [7])[..5_000], time: 1) == :damaged
  expect verdict_on(bytes, flipped(bytes, [7])[..5_000], time: 2) == :edited
}

test "damage keeps the good sums under the file's new path, and an edit replaces them" {
  good = entry("a", "good")
  expect next_entry(good, file("b", "gold"), :damaged) == suspect_entry("b", "good", "gold")
  expect next_entry(good, file("a", "gold", time: 2), :edited) == entry("a", "gold", time: 2)
}

// The entry has a time of 10.57 s.
fn verdict_at(take now: File, millis: Int) -> Verdict {
  now.stamp.modified = FileTime.from_nanos(millis * 1_000_000)
  judge(Entry { ..entry("a", "good"), modified: FileTime.from_seconds(10, 570_000_000) }, now)
}

test "a time that was only rounded counts as unchanged, with the same path and size" {
  rounded = each(10_000, 10_500, 10_600, 11_000, 12_000)
  expect verdict_at(file("a", "gold"), rounded) == :damaged
  expect verdict_at(file("a", "good"), rounded) == :touched
  expect verdict_at(each(file("a", "golden"), file("a", "go"), file("b", "gold")), rounded)
    == :edited
  expect verdict_at(file("a", "gold"), each(9_000, 10_400, 10_580)) == :edited
}

test "rounding is recognized to any digit, before 1970, and at the ends of time" {
  seconds = each(-11, 0, 1_800_000_001, Int.min_value(), Int.max_value() - 1)
  was = FileTime.from_seconds(seconds, 123_456_789)
  expect could_round_to(was, FileTime.from_seconds(seconds, each(0, 123_456_700, 123_456_790)))
  expect could_round_to(was, FileTime.from_seconds(seconds + 1))
  expect not could_round_to(was, FileTime.from_seconds(seconds, each(123_456_788, 123_456_900)))
  expect not could_round_to(was, FileTime.from_seconds(each(-13, 3, Int.max_value() - 3)))
}
