// Reads files on all cores. Each core holds at most one buffer.
import cores
import io
import system { FileTime, FsError }
import tasks
import ./blocks { Contents }

const buffer_length = 128 << 10  // This stays in a core's own cache between the read and the sum.
const piece_length = 8 * blocks.max_length
const large_size = 8 * piece_length  // Several cores share a file that's larger than this.
const attempts = 3

pub data Stamp { size: Size, modified: FileTime }

pub data File { path: Text, stamp: Stamp, reading: Reading }
pub type Reading = summed(Contents) | failed(Fault)

// `offset` is where the read that failed began, if it got that far.
pub data Fault { reason: FsError, offset: Size? = none }

// A file as its folder's listing showed it.
pub data Listed { path: Text, stamp: Stamp }

pub fn Stamp.of(stat: io.Stat) -> Stamp { Stamp { size: stat.size, modified: stat.modified } }

// Returns a File for each one that was listed, in the same order.
pub fn read_files(root: io.Folder, listed: [Listed], large: Size = large_size) -> List<File> {
  // A map inside another runs on one core. So the small files are spread over the cores first,
  // and then each large file's pieces are. Until its turn, a large file counts as unread.
  var files = cores.map(listed, file => {
    if file.stamp.size <= large {
      read_file(root, file)
    } else {
      unread(file, Fault { reason: :busy })
    }
  })

  for i, file in listed {
    if file.stamp.size > large { files[i] = read_file(root, file) }
  }

  files
}

fn unread(file: Listed, fault: Fault) -> File {
  File { path: file.path, stamp: file.stamp, reading: :failed(fault) }
}

fn read_file(root: io.Folder, listed: Listed) -> File {
  read_while_unchanged(root, listed.path) catch e {
    match e {
      Fault(fault) => unread(listed, fault)
      io.Error(error) => unread(listed, Fault { reason: error.reason })
    }
  }
}

// Sums that mixed two versions, or went with the wrong time, would later look like damage.
fn read_while_unchanged(root: io.Folder, path: Str) -> File {
  for _ in 0..attempts {
    file = root.open(path)
    stamp = Stamp.of(file.stat())
    pause = time_to_settle(stamp.modified, Clock.now())
    if pause > 0s { _ = tasks.sleep(pause) }

    contents = read_contents(file, stamp.size) catch Fault { reason: :changed, .. } { continue }
    if Stamp.of(file.stat()) == stamp { return File { path, stamp, reading: :summed(contents) } }
  }

  fail Fault { reason: :changed }
}

// A second write within one tick of the disk's clock leaves the time as it was. So a file that has
// just been written isn't read until that tick is over. A time with no fraction of a second may be
// from a disk such as FAT, whose tick is 2 s.
fn time_to_settle(modified: FileTime, now: Moment) -> Duration {
  tick = 20ms + (if modified.subsecond_nanos == 0 { 2s } else { 0s })
  age = now - modified.moment()
  if 0s - tick < age < tick { tick - age } else { 0s }
}

fn read_contents(file: io.File, size: Size) -> Contents {
  if size <= buffer_length { return Contents.of(read_range(file, 0, size)) }

  offsets: List<Size> = List.filled_by(size.ceil_div(piece_length), i => i * piece_length)
  pieces = cores.map(offsets, offset => sum_piece(file, offset, min(offset + piece_length, size)))
  ending = read_range(file, size - blocks.ending_length, blocks.ending_length)
  Contents { size, sums: pieces.flatten(), ending: blocks.ending_sum(ending) }
}

// A fault is placed at the start of its mebibyte, whatever the buffer's length.
fn sum_piece(file: io.File, from: Size, to: Size) -> List<u64> {
  var summer = blocks.Summer(from), buffer = List.filled(buffer_length, u8(0))
  for offset in from..to by buffer_length {
    edit part = buffer[..min(to - offset, buffer_length)]
    length = file.read_at(offset, edit part) catch e {
      fail Fault { reason: e.reason, offset: offset - offset % blocks.max_length }
    }

    if length < part.size { fail Fault { reason: :changed } }
    summer.add(part)
  }

  summer.finish()
}

fn read_range(file: io.File, offset: Size, length: Size) -> List<u8> {
  bytes = file.read_exact(offset, length) catch e { fail Fault { reason: e.reason, offset } }
  bytes else fail Fault { reason: :changed }
}
