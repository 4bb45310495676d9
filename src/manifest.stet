// What is remembered about each file, and the format that it's saved in.
//
//     "ROTCHECK", and a byte for the version
//     for each entry, in order of path:
//       varint   how many bytes of its path it shares with the entry before
//       varint   how many more there are, and then those bytes
//       varints  the modification time's seconds (zigzag) and nanoseconds
//       varint   the size, which gives the number of blocks
//       4 bytes  the ending's sum, and then 8 bytes for each block's
//       1 byte   1 if it's under suspicion, and then 8 bytes of fingerprint, or else 0
//     8 bytes    the XXH64 of all that came before
//
// Numbers of a fixed width are little-endian.
must not panic

import cursor { Cursor }
import leb128
import system { FileTime }
import xxh
import ./blocks { Contents }

const magic = "ROTCHECK"
const version: u8 = 1
const checksum_size = 8

pub data Entry {
  path: Text,  // relative to the folder
  modified: FileTime,
  contents: Contents,
  // This is set while the file is under suspicion, to the fingerprint that it had when it was last
  // read. `modified` and `contents` are then still those of the good version.
  suspect: u64? = none,
}

pub table Invalid | message: LogLine {
  foreign         | "it isn't a manifest, or its start is damaged"
  newer           | "it was written by a newer version of this program"
  damaged         | "the manifest itself is damaged"
}

pub fn is_in_order(entries: [Entry]) -> Bool {
  every i in 1..entries.size { entries[i - 1].path < entries[i].path }
}

pub fn encode(entries: [Entry]) -> List<u8> {
  var out = copy magic.bytes
  out.push(version)
  for i, entry in entries {
    put_path(edit out, entry.path, if i == 0 { "" } else { entries[i - 1].path })
    put_details(edit out, entry)
  }

  out.put_le64(xxh.xxh64(out))
  out
}

fn put_path(edit out: List<u8>, path: [u8], previous: [u8]) {
  var shared: Size = 0
  while shared < min(path.size, previous.size) and path[shared] == previous[shared] { shared += 1 }
  leb128.put(edit out, u64(shared))
  cursor.put_length_prefixed(edit out, path[shared..])
}

fn put_details(edit out: List<u8>, entry: Entry) {
  leb128.put_zigzag(edit out, entry.modified.seconds)
  leb128.put(edit out, u64.wrap(entry.modified.subsecond_nanos))
  leb128.put(edit out, u64(entry.contents.size))
  out.put_le32(entry.contents.ending)
  for sum in entry.contents.sums { out.put_le64(sum) }
  out.push(if entry.suspect is none { 0 } else { 1 })
  if entry.suspect is some(fingerprint) { out.put_le64(fingerprint) }
}

pub fn decode(saved: [u8]) -> List<Entry> {
  // A manifest is only trusted if its own checksum is right.
  claim if succeeds {
    saved.size >= checksum_size
      and saved.le64(saved.size - checksum_size) == xxh.xxh64(saved[..saved.size - checksum_size])
  }

  if not saved.starts_with(magic) { fail Invalid.foreign }
  end = saved.size - checksum_size
  if end <= magic.size or saved.le64(end) != xxh.xxh64(saved[..end]) { fail Invalid.damaged }
  if saved[magic.size] != version { fail Invalid.newer }

  var input = cursor.new(saved[magic.size + 1..end]), entries = List<Entry>()
  while not input.is_at_end() {
    previous: Str = if entries.last() is some(last) { last.path } else { "" }
    entry = read_entry(edit input, previous) catch cursor.Error(_) { fail Invalid.damaged }
    if entry.path <= previous { fail Invalid.damaged }
    entries.push(entry)
  }

  entries
}

fn read_entry(edit input: Cursor, previous: [u8]) -> Entry {
  shared = previous.slice(0, input.varint_size()) else fail Invalid.damaged
  path = concat([shared, input.length_prefixed()]).into_text() else fail Invalid.damaged
  seconds = input.zigzag_varint()
  nanos = input.varint_size()
  if nanos >= 1_000_000_000 { fail Invalid.damaged }

  contents = read_contents(edit input)
  suspect: u64? = match input.u8() {
    0 => none
    1 => input.le64()
    else => fail Invalid.damaged
  }

  Entry { path, modified: FileTime.from_seconds(seconds, nanos), contents, suspect }
}

fn read_contents(edit input: Cursor) -> Contents {
  size = input.varint_size()
  ending = input.le32()
  count = blocks.count(size)
  sums = input.bytes(count * 8)
  Contents { size, sums: List.filled_by(count, block => sums.load_le64(block * 8)), ending }
}
