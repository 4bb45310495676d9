import file_details
import system { FakeDisk }
import ./samples { entry, flipped, noise }

with Fs, Disk, FileInfo, FileControl = FakeDisk.new()

const good = noise(1_300)
const good_blocks: List<List<u8>?> = [copy good[..512], copy good[512..1_024], copy good[1_024..]]

fn open_roots() -> List<io.Folder> {
  [io.Folder.open_or_create("top"), io.Folder.open_or_create("usb")]
}

fn Sources.find_all(edit self, wanted: Entry) -> List<List<u8>?> {
  List.filled_by(wanted.contents.sums.size, block => @find(wanted, block))
}

// Returns the blocks of a/x that are found, and what was named on standard error.
fn look_for_one() -> (List<Size>, List<Text>) {
  roots = open_roots()
  wanted = entry("a/x", good)
  var sources = Sources(roots, [wanted]), found = List<Size>()
  for block, bytes in sources.find_all(wanted) {
    if bytes is none { continue }
    expect bytes == good_blocks[block]
    found.push(block)
  }

  (found, sources.named.keys())
}

test "each block comes from whichever file at the path has it" {
  Fs.files["top/a/x"] = flipped(good, [0, 1_299])
  expect look_for_one() == ([1], [])
  Fs.files["usb/a/x"] = flipped(good, [600])
  expect look_for_one() == ([0, 1, 2], [])
}

test "a shorter file gives its whole blocks, and a longer one even the short last block" {
  Fs.files["usb/a/x"] = good[..1_299]
  expect look_for_one() == ([0, 1], [])
  Fs.files["usb/a/x"] = concat([good, "more"])
  expect look_for_one() == ([0, 1, 2], [])
}

test "links aren't followed, and only regular files are sources" {
  Fs.files["top/b/x"] = concat([good, "more"])
  file_details.make_symlink("b", "top/a")
  io.make_folders("usb/a")
  match each(0..3) {
    0 => file_details.make_symlink("../../top/b/x", "usb/a/x")
    1 => file_details.make_pipe("usb/a/x", 0o644)
    else => io.make_folders("usb/a/x")
  }

  expect look_for_one() == ([], [])
}

test "a source that can't be opened is named, whether or not it's needed" {
  for path in ["top/a/x", "usb/a/x"] { Fs.files[path] = good }
  locked: Path = each("top/a/x", "usb/a/x")
  file_details.chmod(locked, 0)
  expect look_for_one() == ([0, 1, 2], [locked.display()])
}

test "a read error only costs its own block" {
  Fs.files["top/a/x"] = concat([good, "more"])
  Disk.read_at.answer_next(:failed(:other))
  expect look_for_one() == ([1, 2], ["top/a/x"])
}
