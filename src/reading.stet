// Reads and sums one file. Each core holds at most one buffer.
import cores
import io
import system { FileTime, FsError }
import tasks
import ./blocks { Contents }
import ./manifest { Entry }
import ./summing { Summer }

const buffer_length = 128 << 10  // This stays in a core's own cache between the read and the sum.
const piece_length = 8 * blocks.max_length
const attempts = 3

pub data Stamp { size: Size, modified: FileTime }

pub data File { path: Text, stamp: Stamp, reading: Reading }

pub type Reading =
  | summed(Contents)
  | failed(Fault)
  | excluded  // It wasn't looked for, and only stands in for an entry that can't be dropped.

// No two files have the same path either.
pub spec fn is_in_order(files: [File]) -> Bool {
  every j in 0..files.size {
    every i in 0..j { files[i].path < files[j].path }
  }
}

// `offset` is where the read that failed began, if it got that far.
pub data Fault { reason: FsError, offset: Size? = none }

// A file as its folder's listing showed it.
pub data Listed { name: Text, stat: io.Stat }

pub fn Stamp.of(stat: io.Stat) -> Stamp { Stamp { size: stat.size, modified: stat.modified } }

// The size and time that the entry's good version had.
pub fn Stamp.of_entry(entry: Entry) -> Stamp {
  Stamp { size: entry.contents.size, modified: entry.modified }
}

// `path` is what to call the file. Several cores share a large one, unless this is inside a map.
//
// A file is looked up again after it's read, so that new sums are never saved with the wrong time.
// If `is_recorded` says that the manifest has this time and these sums already, none are new.
pub fn read_file(
  folder: io.Folder,
  listed: Listed,
  take path: Text,
  is_recorded: fn(FileTime, Contents) -> Bool,
) -> File {
  claim result.path == old path

  if read_small(folder, listed) is some(contents)
      and (is_recorded(listed.stat.modified, contents) or is_as_listed(folder, listed)) {
    return File { path, stamp: Stamp.of(listed.stat), reading: :summed(contents) }
  }

  read_with_handle(folder, listed, path)
}

// Reads a small file in one call. That's about twice as fast on several cores as opening it, since
// they would all wait for the runtime's table of handles. Returns none if anything is unusual, and
// leaves it to `read_with_handle` to say what.
fn read_small(folder: io.Folder, listed: Listed) -> Contents? {
  size = listed.stat.size
  if size > buffer_length or time_to_settle(listed.stat.modified, Clock.now()) > 0s { return none }
  bytes = folder.read(listed.name, max_bytes: size) catch _ { return none }
  if bytes.size == size { Contents.of(bytes) } else { none }
}

// Whether the name still has the same file, with the same size and time.
fn is_as_listed(folder: io.Folder, listed: Listed) -> Bool {
  (folder.stat(listed.name) catch _ { return false }) == listed.stat
}

fn read_with_handle(folder: io.Folder, listed: Listed, take path: Text) -> File {
  (stamp, contents) = read_while_unchanged(folder, listed.name) catch e {
    return match e {
      Fault(fault) => unread(listed, path, fault)
      io.Error(error) => unread(listed, path, Fault { reason: error.reason })
    }
  }

  File { path, stamp, reading: :summed(contents) }
}

pub fn unread(listed: Listed, take path: Text, fault: Fault) -> File {
  File { path, stamp: Stamp.of(listed.stat), reading: :failed(fault) }
}

// Sums that mixed two versions, or went with the wrong time, would later look like damage.
fn read_while_unchanged(folder: io.Folder, name: Str) -> (Stamp, Contents) {
  for _ in 0..attempts {
    file = folder.open(name)
    stamp = Stamp.of(file.stat())
    pause = time_to_settle(stamp.modified, Clock.now())
    if pause > 0s { _ = tasks.sleep(pause) }

    contents = read_contents(file, stamp.size) catch Fault { reason: :changed, .. } { continue }
    if Stamp.of(file.stat()) == stamp { return (stamp, contents) }
  }

  fail Fault { reason: :changed }
}

// A second write within one tick of the disk's clock leaves the time as it was. So a file that has
// just been written isn't read until that tick is over. A time with no fraction of a second may be
// from a disk such as FAT, whose tick is 2 s.
fn time_to_settle(modified: FileTime, now: Moment) -> Duration {
  tick = 20ms + (if modified.subsecond_nanos == 0 { 2s } else { 0s })
  age = now - modified.moment()
  if 0s - tick < age < tick { tick - age } else { 0s }
}

fn read_contents(file: io.File, size: Size) -> Contents {
  if size <= buffer_length { return Contents.of(read_range(file, 0, size)) }

  offsets: List<Size> = List.filled_by(size.ceil_div(piece_length), i => i * piece_length)
  pieces = cores.map(offsets, offset => sum_piece(file, offset, min(offset + piece_length, size)))
  ending = read_range(file, size - blocks.ending_length, blocks.ending_length)
  Contents { size, sums: pieces.flatten(), ending: blocks.ending_sum(ending) }
}

// A fault is placed at the start of its mebibyte, whatever the buffer's length.
fn sum_piece(file: io.File, from: Size, to: Size) -> List<u64> {
  var summer = Summer(from), buffer = List.filled(buffer_length, u8(0))
  for offset in from..to by buffer_length {
    edit part = buffer[..min(to - offset, buffer_length)]
    length = file.read_at(offset, edit part) catch e {
      fail Fault { reason: e.reason, offset: offset - offset % blocks.max_length }
    }

    if length < part.size { fail Fault { reason: :changed } }
    summer.add(part)
  }

  summer.finish()
}

fn read_range(file: io.File, offset: Size, length: Size) -> List<u8> {
  bytes = file.read_exact(offset, length) catch e { fail Fault { reason: e.reason, offset } }
  bytes else fail Fault { reason: :changed }
}
