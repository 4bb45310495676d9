import ./samples { flipped, noise }

// The layout in plain words: a block is a quarter of the largest power of two that isn't above its
// offset, but at least 512 bytes and at most 1 MiB.
fn plain_starts(size: Int) -> List<Int> {
  var starts = List<Int>(), offset = 0
  while offset < size {
    starts.push(offset)
    var power = 1
    while power * 2 <= offset { power *= 2 }
    offset += (power / 4).clamp(512, 1 << 20)
  }

  starts
}

test "blocks start where the plain layout says" {
  for block, offset in plain_starts(20 << 20) {
    expect start(block) == offset
    expect count(offset) == block
    expect count(offset + 1) == block + 1
  }
}

test "each multiple of the largest length starts a block" {
  offset = each(0..10) * max_length
  expect start(count(offset)) == offset
}

test "the blocks just cover a file of any size" (size: Size) {
  expect start(count(size)) >= size
  if size > 0 { expect start(count(size) - 1) < size }
}

expect Contents.of([]).sums == []
expect Contents.of("abc").sums == [0x44bc2cf5ad770999]  // This is xxHash's published value.

test "a changed bit changes its own block's sum, and no other" (place: u16, extra: u8) {
  offset = Int(place) % 10_000
  bytes = noise(offset + 1 + Int(extra) * 8)
  good = Contents.of(bytes)
  bad = Contents.of(flipped(bytes, [offset]))
  for block, sum in good.sums {
    expect (sum != bad.sums[block]) == (start(block) <= offset < start(block + 1))
  }

  expect good.fingerprint() != bad.fingerprint()
}
