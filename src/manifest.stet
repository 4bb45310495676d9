// What is remembered about each file, and the format that it's saved in.
//
//     "ROTCHECK", and a byte for the version
//     for each entry, in order of path:
//       varint   how many bytes of its path it shares with the entry before
//       varint   how many more there are, and then those bytes
//       varints  the modification time's seconds (zigzag) and nanoseconds
//       varint   the size, which gives the number of blocks
//       4 bytes  the ending's sum, and then 8 bytes for each block's
//       1 byte   0 if it's sound, 2 if it's missing, or 1 and then a suspect's 8-byte fingerprint
//     8 bytes    the XXH64 of all that came before
//
// Numbers of a fixed width are little-endian.
must not panic

import cursor { Cursor }
import system { FileTime }
import xxh
import ./blocks { Contents }

pub const magic = "ROTCHECK"
pub const checksum_size = 8

// Version 2 adds missing entries, which the programs before it would take for damage. It's only
// written if there are any, so they can still read every other manifest.
pub type Version = u8 where 1 <= it <= 2

pub data Entry {
  path: Text,  // relative to the folder
  modified: FileTime,
  contents: Contents,
  standing: Standing = :sound,
}

// Returns the last name in a path.
pub fn name_of(path: [u8]) -> [u8] {
  claim not result.has('/') and (path == result or path.ends_with(['/'] + result))

  (before, after) = path.cut_last('/')
  after else before
}

pub type Standing =
  | sound
  // A scan found that the file was gone, while it wasn't under suspicion.
  | missing
  // The file is under suspicion, and had this fingerprint when it was last read. The entry still
  // has the time and contents of the good version.
  | suspect(last_seen: u64)

pub fn Standing.last_seen(self) -> u64? {
  if self is :suspect(fingerprint) { fingerprint } else { none }
}

pub fn has_missing(entries: [Entry]) -> Bool { entries.any(entry => entry.standing is :missing) }

// No two entries have the same path either.
pub spec fn is_in_order(entries: [Entry]) -> Bool {
  every j in 0..entries.size {
    every i in 0..j { entries[i].path < entries[j].path }
  }
}

pub fn put_in_order(take entries: List<Entry>) -> List<Entry> {
  claim is_permutation(result, old entries)
  claim if (old entries).all_distinct(entry => entry.path) { is_in_order(result) }

  entries.sort_by(entry => entry.path[..])
  entries
}

pub table Invalid | message: LogLine {
  foreign         | "it isn't a manifest, or its start is damaged"
  newer           | "it was written by a newer version of this program"
  damaged         | "the manifest itself is damaged"
}

// The XXH64 of bytes that come in pieces.
pub type Checksum { hash: xxh.Xxh64, pub readonly added: ProofOnly<List<u8>> = proof_only([]) }
  claim @hash.is_after_add(xxh.Xxh64.new(), @added)

pub fn Checksum.new() -> Checksum {
  var hash = xxh.Xxh64.new()
  hash.add([])
  Checksum { hash }
}

pub fn Checksum.add(edit self, bytes: [u8]) {
  claim @added == old @added + bytes

  @hash.add(bytes)
  proof xxh.adds_join64(xxh.Xxh64.new(), old @hash, @hash, @added, bytes)
  @added = proof_only(@added + bytes)
}

pub fn Checksum.digest(self) -> u64 {
  claim result == xxh.xxh64_spec(@added, 0)

  @hash.digest()
}

// Steps through packed entries, and allocates nothing for those that are only looked at.
pub type Reader {
  pub readonly bytes: List<u8>,
  pub readonly path: List<u8>,
  pub readonly details: Details,
} where details.to <= bytes.size

// All that follows an entry's path, which is at `from..to`.
pub data Details {
  modified: FileTime = FileTime { seconds: 0, subsecond_nanos: 0 },
  size: Size = 0,
  ending: u32 = 0,
  standing: Standing = :sound,
  from: Size = 0,
  sums_from: Size = 0,
  sums_to: Size = 0,
  to: Size = 0,
} where from <= sums_from <= sums_to <= to and (sums_to - sums_from) % 8 == 0

// `previous` is the path of the entry before these.
pub fn Reader.new(take bytes: List<u8>, take previous: List<u8> = []) -> Reader {
  Reader { bytes, path: previous, details: Details {} }
}

// Moves to the next entry. Returns false, and stays where it is, unless there's one that's whole,
// valid and in order.
pub fn Reader.advance(edit self) -> Bool {
  claim @bytes == old @bytes
  claim if result { @details.to > old @details.to and @path.size > 0 }

  var input = cursor.new(@bytes[@details.to..])
  shared = input.varint_size() catch _ { return false }
  own = input.length_prefixed() catch _ { return false }
  details = read_details(edit input, @bytes.size) catch _ { return false }
  if shared > @path.size or own <= @path[shared..] { return false }

  @path.truncate(shared)
  @path.extend(own)
  @details = details
  true
}

// What `advance` leaves, for claims to use.
pub fn Reader.advanced(self) -> Reader? {
  var next = copy self
  if next.advance() { next } else { none }
}

// The input ends at the offset `end`.
inline fn read_details(edit input: Cursor, end: Size) -> Details {
  require input.rest.size <= end

  from = end - input.rest.size
  seconds = input.zigzag_varint()
  nanos = input.varint_size()
  if nanos >= 1_000_000_000 { fail Invalid.damaged }

  size = input.varint_size()
  ending = input.le32()
  sums_from = end - input.rest.size
  _ = input.bytes(blocks.count(size) * 8)
  sums_to = end - input.rest.size
  standing: Standing = match input.u8() {
    0 => :sound
    1 => :suspect(input.le64())
    2 => :missing
    else => fail Invalid.damaged
  }

  modified = FileTime { seconds, subsecond_nanos: nanos }
  Details { modified, size, ending, standing, from, sums_from, sums_to, to: end - input.rest.size }
}

fn Reader.packed_sums(self) -> [u8] { @bytes[@details.sums_from..@details.sums_to] }

// The entry as it's saved, apart from its path.
pub fn Reader.packed_details(self) -> [u8] { @bytes[@details.from..@details.to] }

pub fn Reader.path_text(self) -> Str { @path.utf8() else fail Invalid.damaged }

// This is `Contents.fingerprint` of the entry's good contents.
pub fn Reader.fingerprint(self) -> u64 { xxh.xxh64(@packed_sums(), u64(@details.size)) }

// Whether the entry has just this time and these contents, and is sound.
pub fn Reader.describes(self, modified: FileTime, contents: Contents) -> Bool {
  // This decides which files are unchanged, so no difference may get past it.
  claim if @entry() returns entry {
    result
      == (entry.standing is :sound and entry.modified == modified and entry.contents == contents)
  }

  spec on = @current()
  claim result == (on.standing is :sound and on.modified == modified and on.contents == contents)

  packed = @packed_sums()
  @details.standing is :sound
    and @details.modified == modified
    and @details.size == contents.size
    and @details.ending == contents.ending
    and packed.size == contents.sums.size * 8
    and every block, sum in contents.sums { packed.load_le64(block * 8) == sum }
}

// Whether the two entries are the same, apart from their paths.
pub fn Reader.has_details_of(self, other: Reader) -> Bool {
  claim if result {
    other.current() == Entry { ..@current(), path: other.current().path }
  }

  @details.standing == other.details.standing
    and @details.modified == other.details.modified
    and @details.size == other.details.size
    and @details.ending == other.details.ending
    and @packed_sums() == other.packed_sums()
}

// The entry that it's on. A manifest that has been opened has no path that isn't UTF-8.
pub spec fn Reader.current(self) -> Entry {
  packed = @packed_sums()
  sums = range_list(0, packed.size / 8).map(block => packed.load_le64(block * 8))
  Entry {
    path: @path.utf8() else "",
    modified: @details.modified,
    contents: Contents { size: @details.size, sums, ending: @details.ending },
    standing: @details.standing,
  }
}

pub fn Reader.entry(self) -> Entry {
  claim if succeeds { result == @current() }

  packed = @packed_sums()
  sums = List.filled_by(packed.size / 8, block => packed.load_le64(block * 8))
  Entry {
    path: @path_text(),
    modified: @details.modified,
    contents: Contents { size: @details.size, sums, ending: @details.ending },
    standing: @details.standing,
  }
}
