// How a file is divided into blocks, and the checksums that stand for its contents.
//
// Blocks start at 512 bytes, and grow with the offset until they reach 1 MiB. So a small file gets
// fine ranges, and a terabyte needs just 8 MB of sums. The boundaries don't depend on the file's
// size, so two versions of a file can be compared block by block. Saved manifests rely on them.
import xxh

const min_length_bits = 9
const min_length = 1 << min_length_bits
pub const max_length = 1 << 20
const blocks_per_doubling = 4

// Blocks have `max_length` from this offset on, and each multiple of `max_length` starts a block.
const steady_from = blocks_per_doubling * max_length
const growing_starts: List<Size> = list_growing_starts()

// How many of a file's last bytes `Contents.ending` covers.
pub const ending_length = 32

// A block's number, or a count of blocks. The largest file has fewer than this.
pub type Block = Int where 0 <= it <= 1 << 37

pub data Contents {
  size: Size,
  sums: List<u64>,  // the XXH64 of each block, of which the last may be short
  ending: u32,      // the XXH32 of the last bytes, which tells a cut from an edit near the end
}

// Returns the length of the block that holds this offset, if the file doesn't end in it.
pub fn length_at(offset: Int) -> Size {
  if offset >= steady_from { return max_length }
  if offset < blocks_per_doubling * min_length { return min_length }
  (1 << (u64(offset).bit_width() - 1)) / blocks_per_doubling
}

fn list_growing_starts() -> List<Size> {
  var starts = List<Size>(), offset = 0
  while offset < steady_from {
    starts.push(offset)
    offset += length_at(offset)
  }

  starts
}

// Returns the offset of the first byte of a block.
pub fn start(block: Block) -> Int {
  if block < growing_starts.size { return growing_starts[block] }
  steady_from + (block - growing_starts.size) * max_length
}

// Returns how many blocks a file of this size has.
pub fn count(size: Size) -> Block {
  if size == 0 { return 0 }
  if size < steady_from {
    // The last byte is in a block of `1 << shift` bytes. Each shorter length came before it.
    shift = max(u64(size - 1).bit_width() - 3, min_length_bits)
    return blocks_per_doubling * (shift - min_length_bits) + ((size - 1) >> shift) + 1
  }

  growing_starts.size + (size - steady_from).ceil_div(max_length)
}

// The block that has the byte at this offset.
pub spec fn holding(offset: Size) -> Int { count(min(offset + 1, 1 << 56)) - 1 }

// `start` and `count` describe the same blocks.
pub proof fn starts_before(block: Block, size: Size) {
  claim (start(block) < size) == (block < count(size))
}

// `bytes` is the whole file, or at least its last `ending_length` bytes.
pub fn ending_sum(bytes: [u8]) -> u32 { xxh.xxh32(bytes.last_items(ending_length)) }

pub fn Contents.of(bytes: [u8]) -> Contents {
  sums = List.filled_by(count(bytes.size), block => {
    xxh.xxh64(bytes[start(block)..min(start(block + 1), bytes.size)])
  })

  Contents { size: bytes.size, sums, ending: ending_sum(bytes) }
}

// Returns the offset just after a block's last byte.
pub fn Contents.end(self, block: Block) -> Int {
  require block < count(@size)

  min(start(block + 1), @size)
}

// Returns how many blocks have their full length.
pub fn Contents.whole_blocks(self) -> Size {
  all = count(@size)
  if start(all) == @size { all } else { all - 1 }
}

// Returns one number for the whole file, to look it up by.
pub fn Contents.fingerprint(self) -> u64 {
  var hash = xxh.Xxh64.new(u64(@size))
  for sum in @sums { hash.add(sum.le_bytes()) }
  hash.digest()
}
