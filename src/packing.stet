// Writes entries in the format that manifest.stet describes.
import cursor
import leb128
import system { FileTime }
import xxh
import ./blocks { Contents }
import ./manifest { Entry, Reader, Standing }

const spill_length = 64 << 10

// Packed entries, which have to be added in order of path.
pub type Packer {
  pub readonly bytes: List<u8> = [],
  pub readonly count: Size = 0,
  last_path: List<u8> = [],
  // That they read back is only tested.
  pub readonly added: ProofOnly<List<Entry>> = proof_only([]),
}
  claim @count == @added.size

pub fn Packer.new() -> Packer { Packer {} }

pub fn Packer.add(
  edit self,
  path: Str,
  modified: FileTime,
  contents: Contents,
  standing: Standing = :sound,
) {
  claim @added == old @added + [Entry { path, modified, contents, standing }]

  @put_path(path, proof_only(Entry { path, modified, contents, standing }))
  leb128.put_zigzag(edit @bytes, modified.seconds)
  leb128.put(edit @bytes, u64(modified.subsecond_nanos))
  leb128.put(edit @bytes, u64(contents.size))
  @bytes.put_le32(contents.ending)
  for sum in contents.sums { @bytes.put_le64(sum) }
  match standing {
    :sound => @bytes.push(0)
    :missing => @bytes.push(2)
    :suspect(last_seen) => {
      @bytes.push(1)
      @bytes.put_le64(last_seen)
    }
  }
}

pub fn Packer.add_entry(edit self, entry: Entry) {
  @add(entry.path, entry.modified, entry.contents, entry.standing)
}

// Adds the entry that the reader is on.
pub fn Packer.add_packed(edit self, reader: Reader) {
  claim @added == old @added + [reader.current()]

  @put_path(reader.path, proof_only(reader.current()))
  @bytes.extend(reader.packed_details())
}

// Adds all of another's entries. Only the first has to be packed again.
pub fn Packer.append(edit self, take other: Packer) {
  claim @added == old @added + old other.added

  if other.count == 0 { return }
  spec joined = @added + other.added
  var reader = Reader(take other.bytes)
  if not reader.advance() { panic("what was packed reads back") }
  @add_packed(reader)
  @bytes.extend(reader.bytes[reader.details.to..])
  @count += other.count - 1
  @added = proof_only(joined)
  @last_path = take other.last_path
}

// Begins an entry.
fn Packer.put_path(edit self, path: [u8], entry: ProofOnly<Entry>) {
  // The check below lets no path through that's repeated or out of order.
  claim old @last_path < path and @last_path == path
  claim @added == old @added + [entry]

  shared = shared_length(path, @last_path)
  if path[shared..] <= @last_path[shared..] { panic("entries are packed in order of path") }

  leb128.put(edit @bytes, u64(shared))
  cursor.put_length_prefixed(edit @bytes, path[shared..])
  @last_path.truncate(shared)
  @last_path.extend(path[shared..])
  @count += 1
  @added = proof_only(@added + [entry])
}

// Returns how many bytes are the same at the start of both.
fn shared_length(a: [u8], b: [u8]) -> Size {
  claim result <= min(a.size, b.size) and a[..result] == b[..result]

  limit = min(a.size, b.size)
  var at: Size = 0
  while at + 8 <= limit {
    difference = a.load_le64(at) ^ b.load_le64(at)
    prove every i in 0..8 {
      if i < difference.trailing_zeros() / 8 { a[at + i] == b[at + i] }
    }

    if difference != 0 { return at + difference.trailing_zeros() / 8 }
    at += 8
  }

  while at < limit and a[at] == b[at] { at += 1 }
  at
}

// A whole manifest, which is passed on a piece at a time.
pub type Draft { pub packer: Packer, hash: xxh.Xxh64 }

pub fn Draft.new(has_missing: Bool) -> Draft {
  version: manifest.Version = if has_missing { 2 } else { 1 }
  header = concat([manifest.magic, [version]])
  Draft { packer: Packer { bytes: header }, hash: xxh.Xxh64.new() }
}

// Passes on what has been packed, if that's enough for a piece.
pub fn Draft.spill<E>(edit self, write: fn([u8]) fails E) {
  if @packer.bytes.size < spill_length { return }
  @hash.add(@packer.bytes)
  write(@packer.bytes)
  @packer.bytes.clear()
}

pub fn Draft.finish<E>(take self, write: fn([u8]) fails E) {
  @hash.add(@packer.bytes)
  write(concat([@packer.bytes, @hash.digest().le_bytes()]))
}

// Writes a manifest that has just these entries.
pub fn write_all<E>(entries: [Entry], write: fn([u8]) fails E) {
  require every i in 1..entries.size { entries[i - 1].path < entries[i].path }
  claim before Draft.finish(draft, _) { draft.packer.added == entries }
  claim if succeeds { Draft.finish returned _ }

  var draft = Draft(manifest.has_missing(entries))
  for entry in entries {
    draft.packer.add_entry(entry)
    draft.spill(write)
  }

  draft.finish(write)
}
