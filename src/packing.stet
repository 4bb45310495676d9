// Writes entries in the format that manifest.stet describes.
import cursor
import leb128
import xxh
import ./manifest { Entry, Reader }

const spill_length = 64 << 10

// Packed entries, which have to be added in order of path.
pub type Packer { pub readonly bytes: List<u8> = [], last_path: List<u8> = [] }

pub fn Packer.new() -> Packer { Packer {} }

pub fn Packer.add(edit self, entry: Entry) {
  @put_path(entry.path)
  leb128.put_zigzag(edit @bytes, entry.modified.seconds)
  leb128.put(edit @bytes, u64(entry.modified.subsecond_nanos))
  leb128.put(edit @bytes, u64(entry.contents.size))
  @bytes.put_le32(entry.contents.ending)
  for sum in entry.contents.sums { @bytes.put_le64(sum) }
  @bytes.push(if entry.suspect is none { 0 } else { 1 })
  if entry.suspect is some(fingerprint) { @bytes.put_le64(fingerprint) }
}

// Adds the entry that the reader is on.
pub fn Packer.add_packed(edit self, reader: Reader) {
  @put_path(reader.path)
  @bytes.extend(reader.packed_details())
}

fn Packer.put_path(edit self, path: [u8]) {
  shared = shared_length(path, @last_path)
  if path[shared..] <= @last_path[shared..] { panic("entries are packed in order of path") }

  leb128.put(edit @bytes, u64(shared))
  cursor.put_length_prefixed(edit @bytes, path[shared..])
  @last_path.truncate(shared)
  @last_path.extend(path[shared..])
}

// Returns how many bytes are the same at the start of both.
fn shared_length(a: [u8], b: [u8]) -> Size {
  limit = min(a.size, b.size)
  var at: Size = 0
  while at + 8 <= limit {
    difference = a.load_le64(at) ^ b.load_le64(at)
    if difference != 0 { return at + difference.trailing_zeros() / 8 }
    at += 8
  }

  while at < limit and a[at] == b[at] { at += 1 }
  at
}

// A whole manifest, which is passed on a piece at a time.
pub type Draft { pub packer: Packer, hash: xxh.Xxh64 }

pub fn Draft.new() -> Draft {
  header = concat([manifest.magic, [manifest.version]])
  Draft { packer: Packer { bytes: header }, hash: xxh.Xxh64.new() }
}

// Passes on what has been packed, if that's enough for a piece.
pub fn Draft.spill<E>(edit self, write: fn([u8]) fails E) {
  if @packer.bytes.size < spill_length { return }
  @hash.add(@packer.bytes)
  write(@packer.bytes)
  @packer.bytes.clear()
}

pub fn Draft.finish<E>(take self, write: fn([u8]) fails E) {
  @hash.add(@packer.bytes)
  write(concat([@packer.bytes, @hash.digest().le_bytes()]))
}

// Writes a manifest that has just these entries.
pub fn write_all<E>(entries: [Entry], write: fn([u8]) fails E) {
  var draft = Draft()
  for entry in entries {
    draft.packer.add(entry)
    draft.spill(write)
  }

  draft.finish(write)
}
