import ./blocks { Contents }
import ./samples { noise }

test "a file can be summed in pieces, which arrive in any lengths" {
  bytes = noise(each(8_192, 9_000))
  middle = blocks.start(each(0..12))
  length = each(1, 512, 700, 9_000)
  expect sum_piece(bytes, 0, middle, length) + sum_piece(bytes, middle, bytes.size, length)
    == Contents.of(bytes).sums
}

fn sum_piece(bytes: [u8], from: Size, to: Size, length: Size) -> List<u64> {
  var summer = Summer(from)
  for part in bytes[from..to].chunks(length) { summer.add(part) }
  summer.finish()
}
