// Slow and obvious versions of the program's fast parts, for the tests to compare them with.
import cursor
import io
import leb128
import system { FileTime }
import xxh
import ./blocks { Contents }
import ./manifest { Entry, Invalid, Standing }
import ./reading { Fault, File, Stamp }
import ./tree { Tree }
import ./walking { BlindSpot }

pub fn is_excluded(path: Str, patterns: [Text]) -> Bool {
  path.split('/').any(name => patterns.any(pattern => fits(pattern.char_list(), name.char_list())))
}

fn fits(pattern: [Char], name: [Char]) -> Bool {
  first = pattern.first() else return name.is_empty()
  if first != '*' {
    return name.first() == first and fits(pattern[1..], name[1..])
  }

  any run in 0..=name.size { fits(pattern[1..], name[run..]) }
}

// Reads a tree that nothing is changing, and that has no manifest in it.
pub fn read_tree(root: io.Folder, entries: [Entry], patterns: [Text] = []) -> Tree {
  known = entries.filter(entry => entry.standing is not :missing)
  var seen = Tree { files: [], blind_spots: [], skipped: 0 }
  read_folder(root, "", patterns, edit seen)
  if not known.any(entry => "{entry.path}/".starts_with("lost+found/"))
      and seen.blind_spots.find(BlindSpot { path: "lost+found", reason: :denied }) is some(at) {
    _ = seen.blind_spots.remove(at)
    seen.skipped += 1
  }

  for entry in known {
    stamp = Stamp { size: entry.contents.size, modified: entry.modified }
    if is_excluded(entry.path, patterns) {
      seen.files.push(File { path: entry.path, stamp, reading: :excluded })
      continue
    }

    for spot in seen.blind_spots {
      if "{entry.path}/".starts_with("{spot.path}/") {
        reading: reading.Reading = :failed(Fault { reason: spot.reason })
        seen.files.push(File { path: entry.path, stamp, reading })
      }
    }
  }

  seen.files.sort_by(file => file.path[..])
  seen.blind_spots.sort_by(spot => spot.path[..])
  seen
}

fn read_folder(root: io.Folder, folder: Str, patterns: [Text], edit seen: Tree) {
  children = root.list(folder) catch e {
    seen.blind_spots.push(BlindSpot { path: folder, reason: e.reason })
    return
  }

  for child in children {
    path = "{folder}/{child.name}".trim_prefix("/")
    match child.stat.kind {
      _ if is_excluded(path, patterns) => seen.excluded += 1
      :folder => read_folder(root, path, patterns, edit seen)
      :file => seen.files.push(File { path, stamp: Stamp.of(child.stat), reading: sum(root, path) })
      else => seen.skipped += 1
    }
  }
}

fn sum(root: io.Folder, path: Str) -> reading.Reading {
  :summed(Contents.of(root.read(path) catch e { return :failed(Fault { reason: e.reason }) }))
}

pub fn encode(entries: [Entry]) -> List<u8> {
  var out = copy "ROTCHECK".bytes
  out.push(if entries.any(entry => entry.standing is :missing) { 2 } else { 1 })
  for i, entry in entries {
    put_path(edit out, entry.path, if i == 0 { "" } else { entries[i - 1].path })
    put_details(edit out, entry)
  }

  out.put_le64(xxh.xxh64(out))
  out
}

fn put_path(edit out: List<u8>, path: [u8], previous: [u8]) {
  var shared: Size = 0
  while shared < min(path.size, previous.size) and path[shared] == previous[shared] { shared += 1 }
  leb128.put(edit out, u64(shared))
  cursor.put_length_prefixed(edit out, path[shared..])
}

fn put_details(edit out: List<u8>, entry: Entry) {
  leb128.put_zigzag(edit out, entry.modified.seconds)
  leb128.put(edit out, u64.wrap(entry.modified.subsecond_nanos))
  leb128.put(edit out, u64(entry.contents.size))
  out.put_le32(entry.contents.ending)
  for sum in entry.contents.sums { out.put_le64(sum) }
  match entry.standing {
    :sound => out.push(0)
    :missing => out.push(2)
    :suspect(last_seen) => out.extend(concat([[1], last_seen.le_bytes()]))
  }
}

pub fn decode(saved: [u8]) -> List<Entry> {
  if not saved.starts_with("ROTCHECK") { fail Invalid.foreign }
  end = saved.size - 8
  if end <= 8 or saved.le64(end) != xxh.xxh64(saved[..end]) { fail Invalid.damaged }
  if saved[8] is not 1 | 2 { fail Invalid.newer }

  var input = cursor.new(saved[9..end]), entries = List<Entry>()
  while not input.is_at_end() {
    previous: Str = if entries.last() is some(last) { last.path } else { "" }
    entry = read_entry(edit input, previous) catch cursor.Error(_) { fail Invalid.damaged }
    if entry.path <= previous { fail Invalid.damaged }
    entries.push(entry)
  }

  entries
}

fn read_entry(edit input: cursor.Cursor, previous: [u8]) -> Entry {
  shared = previous.slice(0, input.varint_size()) else fail Invalid.damaged
  path = concat([shared, input.length_prefixed()]).into_text() else fail Invalid.damaged
  seconds = input.zigzag_varint()
  nanos = input.varint_size()
  if nanos >= 1_000_000_000 { fail Invalid.damaged }

  contents = read_contents(edit input)
  standing: Standing = match input.u8() {
    0 => :sound
    1 => :suspect(input.le64())
    2 => :missing
    else => fail Invalid.damaged
  }

  Entry { path, modified: FileTime.from_seconds(seconds, nanos), contents, standing }
}

fn read_contents(edit input: cursor.Cursor) -> Contents {
  size = input.varint_size()
  ending = input.le32()
  count = blocks.count(size)
  sums = input.bytes(count * 8)
  Contents { size, sums: List.filled_by(count, block => sums.load_le64(block * 8)), ending }
}
