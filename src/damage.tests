import ./samples { file, flipped, noise, unreadable_file }

fn ranges_between(good: [u8], now: [u8]) -> List<(Int, Int, Harm)> {
  ranges(Contents.of(good), Contents.of(now)).map(range => (range.from, range.to, range.harm))
}

test "neighboring blocks make one range, and the last ends with the file" {
  bytes = noise(9_000)
  expect ranges_between(bytes, flipped(bytes, [511, 512, 8_999]))
    == [(0, 1_024, :changed), (8_192, 9_000, :changed)]
}

test "a change of size is listed, with the block that can't be compared" {
  bytes = noise(9_000)
  expect ranges_between(bytes, bytes[..600]) == [(512, 600, :unchecked), (600, 9_000, :missing)]
  expect ranges_between(bytes, bytes[..512]) == [(512, 9_000, :missing)]
  expect ranges_between(bytes[..600], bytes) == [(512, 600, :unchecked), (600, 9_000, :added)]
}

test "each bad byte is in one range, and each changed range has a bad byte" (
  size: u16,
  new_size: u16?,
  flips: List<u16>,
) {
  bytes = noise(6_000)
  good = bytes[..size % 6_000]
  now = flipped(bytes, flips.map(flip => Int(flip % 6_000)))[..(new_size else size) % 6_000]
  found = ranges(Contents.of(good), Contents.of(now))
  for offset in 0..6_000 {
    if good.get(offset) != now.get(offset) {
      expect found.count(range => range.from <= offset < range.to) == 1
    }
  }

  for range in found {
    if range.harm is :changed {
      expect good[range.from..range.to] != now[range.from..range.to]
    }
  }
}

test "duplicates are the files that were read with the good contents" {
  good = Contents.of("good")
  files = [file("a", "gold"), file("b", "good"), unreadable_file("c", "good"), file("d", "good")]
  duplicates = Duplicates.new(files, Set.of([good.fingerprint()]))
  expect duplicates.of(good, files, limit: 3) == ([1, 3], 0)
  expect duplicates.of(good, files, limit: 1) == ([1], 1)
}
