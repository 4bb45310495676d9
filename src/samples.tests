// File contents for the other tests.
import random

// Returns bytes that don't repeat. The same seed gives the same ones.
pub fn noise(size: Size, seed: u64 = 1) -> List<u8> {
  var rng = random.new(seed)
  List.filled_by(size, _ => u8(rng.below(256)))
}

// Returns the bytes with one bit changed at each of the offsets.
pub fn flipped(take bytes: List<u8>, offsets: [Int]) -> List<u8> {
  for offset in offsets { bytes[offset] ^= 1 }
  bytes
}
