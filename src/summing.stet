// Works out the block sums of bytes that arrive in pieces of any length.
import xxh
import ./blocks

pub type Summer {
  sums: List<u64> = [],
  hash: xxh.Xxh64 = xxh.Xxh64.new(),
  block_start: Size,
  offset: Size,
}

// `offset` is the start of a block.
pub fn Summer.new(offset: Size) -> Summer { Summer { block_start: offset, offset } }

pub fn Summer.add(edit self, bytes: [u8]) {
  var rest = bytes
  while not rest.is_empty() {
    block_end = @block_start + blocks.length_at(@block_start)
    part = rest.first_items(block_end - @offset)
    rest = rest[part.size..]
    @hash.add(part)
    @offset += part.size
    if @offset == block_end { @end_block() }
  }
}

fn Summer.end_block(edit self) {
  @sums.push(@hash.digest())
  @hash = xxh.Xxh64.new()
  @block_start = @offset
}

// The bytes have ended with a block, or with the file.
pub fn Summer.finish(take self) -> List<u64> {
  if @offset > @block_start { @end_block() }
  @sums
}
