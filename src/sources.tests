import file_details
import system { FakeDisk }
import ./samples { entry, flipped, noise }

with Fs, Disk, FileInfo, FileControl = FakeDisk.new()

const good = noise(1_300)
const good_blocks: List<List<u8>?> = [copy good[..512], copy good[512..1_024], copy good[1_024..]]

fn open_roots() -> List<io.Folder> {
  [io.Folder.open_or_create("top"), io.Folder.open_or_create("usb")]
}

fn Sources.find_all(edit self, wanted: Entry) -> List<List<u8>?> {
  List.filled_by(wanted.contents.sums.size, block => @find(wanted, block))
}

// Returns the blocks of a/x that are found, and what was named on standard error.
fn look_for_one() -> (List<Size>, List<Text>) {
  roots = open_roots()
  wanted = entry("a/x", good)
  var sources = Sources(roots, [wanted]), found = List<Size>()
  for block, bytes in sources.find_all(wanted) {
    if bytes is none { continue }
    expect bytes == good_blocks[block]
    found.push(block)
  }

  (found, sources.named.keys())
}

test "each block comes from whichever file at the path has it" {
  Fs.files["top/a/x"] = flipped(good, [0, 1_299])
  expect look_for_one() == ([1], [])
  Fs.files["usb/a/x"] = flipped(good, [600])
  expect look_for_one() == ([0, 1, 2], [])
}

test "a shorter file gives its whole blocks, and a longer one even the short last block" {
  Fs.files["usb/a/x"] = good[..1_299]
  expect look_for_one() == ([0, 1], [])
  Fs.files["usb/a/x"] = concat([good, "more"])
  expect look_for_one() == ([0, 1, 2], [])
}

test "links aren't followed, and only regular files are sources" {
  Fs.files["top/b/x"] = concat([good, "more"])
  file_details.make_symlink("b", "top/a")
  io.make_folders("usb/a")
  match each(0..3) {
    0 => file_details.make_symlink("../../top/b/x", "usb/a/x")
    1 => file_details.make_pipe("usb/a/x", 0o644)
    else => io.make_folders("usb/a/x")
  }

  expect look_for_one() == ([], [])
}

test "a source that can't be opened is named, whether or not it's needed" {
  for path in ["top/a/x", "usb/a/x"] { Fs.files[path] = good }
  locked: Path = each("top/a/x", "usb/a/x")
  file_details.chmod(locked, 0)
  expect look_for_one() == ([0, 1, 2], [locked.display()])
}

test "a read error only costs its own block" {
  Fs.files["top/a/x"] = concat([good, "more"])
  Disk.read_at.answer_next(:failed(:other))
  expect look_for_one() == ([1, 2], ["top/a/x"])
}

test "a file at another path is a source just if it has the recorded size" {
  Fs.files["usb/old/longer"] = concat([good, "more"])
  Fs.files["usb/old/shorter"] = good[..1_024]
  expect look_for_one() == ([], []) and Disk.read_at never called
  Fs.files["top/b/c/renamed"] = flipped(good, [0, 600])
  Fs.files["usb/.rotcheck"] = flipped(good, [600, 1_299])
  expect look_for_one() == ([0, 2], [])
}

test "a folder that can't be read is named, and the rest are still searched" {
  Fs.files["top/locked/y"] = good
  Fs.files["top/open/y"] = flipped(good, [0])
  file_details.chmod("top/locked", 0)
  expect look_for_one() == ([1, 2], ["top/locked"])
}

test "a file is found at its path in a folder that can be entered but not listed" {
  Fs.files["top/a/x"] = good
  file_details.chmod("top/a", 0o111)
  expect look_for_one() == ([0, 1, 2], ["top/a"])
}

test "a source that has changed since it was searched gives way to another" {
  (first, second) = (entry("x", noise(1_300, seed: 2)), entry("y", good))
  for path in ["top/1", "top/2", "usb/3"] { Fs.files[path] = good }
  Fs.files[each("top/4", "usb/4")] = noise(1_300, seed: 2)
  roots = open_roots()
  var sources = Sources(roots, [first, second])
  expect not sources.find_all(first).has(none)

  Fs.files["top/1"] = flipped(good, [0, 600, 1_299])
  io.remove("top/2")
  expect sources.find_all(second) == good_blocks
}

test "files of one size share their search" {
  wanted = List.filled_by(50, i => entry("{i}", noise(600, seed: u64(i))))
  for i in 0..50 {
    Fs.files["usb/old/{i}"] = flipped(noise(600, seed: u64(i)), [599])
  }

  roots = open_roots()
  var sources = Sources(roots, wanted)
  for one in wanted {
    expect sources.find_all(one).map(bytes => bytes is none) == [false, true]
  }

  // Each block is read once in the search, and at most once more for its own file.
  expect Disk.read_at.calls.size <= 50 * 2 * 2
}

// A file of up to three blocks, which come in two versions each, so that files share many.
table Length | size: Size {
  empty      | 0
  short      | 1_024
  usual      | 1_300
  long       | 1_400
}

data Mix { length: Length, flips: [Bool; 3] }

fn Mix.bytes(self) -> List<u8> {
  var bytes = noise(1_400)
  for block, is_flipped in @flips {
    if is_flipped { bytes[block * 512] ^= 1 }
  }

  bytes[..@length.size]
}

test "a block is found just if a file with the path or the size has it" (
  recorded: [Mix; 3],
  present: [Mix?; 8],
) {
  paths: List<Text> = ["a/x", "a/y", "b", "c/unknown"]
  var files = List<(Text, List<u8>)>()
  for i, slot in present {
    mix = slot else continue
    Fs.files["{if i < 4 { "top" } else { "usb" }}/{paths[i % 4]}"] = mix.bytes()
    files.push((paths[i % 4], mix.bytes()))
  }

  roots = open_roots()
  chosen = List.filled_by(3, i => entry(paths[i], recorded[i].bytes()))
  var sources = Sources(roots, chosen)
  for i, wanted in chosen {
    original = recorded[i].bytes()
    for block, found in sources.find_all(wanted) {
      (from, to) = (block * 512, min(block * 512 + 512, original.size))
      is_there = files.any(((path, bytes)) => {
        (path == wanted.path or bytes.size == original.size)
          and bytes.slice(from, to) == original[from..to]
      })

      expect if is_there { found == copy original[from..to] } else { found is none }
    }
  }
}
