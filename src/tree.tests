import file_details
import system { FakeDisk }
import tasks
import ./blocks
import ./pages { Pages }
import ./plain
import ./samples { Spot, any_pace, entry, noise }
import ./sifting

with Fs, Disk, FileInfo, FileControl = FakeDisk.new()

// No file here is as its entry says, so none is set aside.
fn read(root: io.Folder, known: [Entry], pace: Pace = Pace {}) -> Tree {
  sifting.sift(root, Pages.of(plain.encode(known.sorted_by(each => each.path[..]))), pace).seen
}

fn read_with(paths: [Str], known: [Entry] = []) -> Tree {
  for path in paths { Fs.files["top/{path}"] = copy path.bytes }
  read(io.Folder.open_to_read("top"), known)
}

fn Tree.paths(self) -> List<Text> { @files.map(file => copy file.path) }

test "files at every depth are found, in order, apart from the manifest" {
  tree = read_with(["z", "a/b/c", "a.txt", ".rotcheck", "a/.rotcheck", ".hidden"])
  expect tree.paths() == [".hidden", "a.txt", "a/.rotcheck", "a/b/c", "z"]
}

test "links are counted, and not followed" {
  Fs.files["top/a/b"] = []
  file_details.make_symlink("a", "top/to-folder")
  file_details.make_symlink("a/b", "top/to-file")
  tree = read_with([])
  expect tree.paths() == ["a/b"] and tree.skipped == 2
}

test "a folder that can't be listed is a blind spot, and the rest is still read" {
  _ = read_with(["a/b", "lost+found/c", "z"])
  file_details.chmod("top/a", 0)
  file_details.chmod("top/lost+found", 0)
  tree = read_with([])
  expect tree.paths() == ["z"] and tree.skipped == 1
  expect tree.blind_spots == [BlindSpot { path: "a", reason: :denied }]
}

expect not is_harmless(BlindSpot { path: "lost+found", reason: :other }, [])
expect not is_harmless(BlindSpot { path: "a/lost+found", reason: :denied }, [])

test "a known file that's listed but can't be looked up is unreadable, and not missing" {
  Fs.list.answer_next(:ok(["a", "b"]))
  tree = read_with(["b"], known: [entry("a", "1")])
  expect tree.blind_spots == [BlindSpot { path: "a", reason: :missing }]
  expect tree.paths() == ["a", "b"] and tree.files[0].reading == :failed(Fault { reason: :missing })
}

test "only regular files are read by path, and none through a link" {
  Fs.files["top/a/b"] = []
  file_details.make_symlink("a", "top/to-folder")
  file_details.make_symlink("a/b", "top/to-file")
  files = read_paths(io.Folder.open_to_read("top"), [
    "a", "a/b", "a/b/c", "gone", "to-file", "to-folder/b",
  ])
  expect files.map(file => copy file.path) == ["a/b"]
}

test "a name that's listed twice is one file" {
  Fs.list.answer_next(:ok(["a", "a", "b"]))
  expect read_with(["a", "b"]).paths() == ["a", "b"]
}

test "a draft of the manifest is left out, but not another program's draft" {
  tree = read_with(["..rotcheck.7d1ef5fa3d9d6ee2.saving~", ".notes.7d1ef5fa3d9d6ee2.saving~"])
  expect tree.paths() == [".notes.7d1ef5fa3d9d6ee2.saving~"]
}

test "known files in a blind spot are unreadable, and others that are gone aren't" {
  _ = read_with(["a/b/c", "z"])
  file_details.chmod("top/a", 0)
  tree = read_with([], known: [entry("a/b/c", "1"), entry("ab", "2")])
  expect tree.paths() == ["a/b/c", "z"]
  expect tree.files[0].reading == :failed(Fault { reason: :denied })
}

test "small and large files come back in order" {
  for (path, size) in [("a", 900), ("b", 5), ("c", 700)] { Fs.files["top/{path}"] = noise(size) }
  root = io.Folder.open_to_read("top")
  expect read(root, [], Pace { bytes_per_job: 100, shared_size: 100 }).files
      .map(file => file.reading)
    == [900, 5, 700].map(size => reading.Reading.summed(blocks.Contents.of(noise(size))))
}

test "at any pace, a tree is read as the plain version reads it" (
  files: List<(Spot, u8)>,
  locked: Spot?,
) {
  io.make_folders("top")
  for (spot, size) in files { Fs.files["top/{spot.path}"] = noise(size) }
  root = io.Folder.open_to_edit("top")
  if locked is some(spot) and root.exists(spot.folder) {
    file_details.set_metadata(root, spot.folder, mode: 0)
  }

  _ = tasks.sleep(each(0s, 1m))
  known = Spot.all.map(spot => entry(spot.path, "old"))
  expect read(root, known, any_pace()) == plain.read_tree(root, known)
}

test "whatever is locked, a known file that's still there is never left out" (locked: List<Spot>) {
  paths = Spot.all.map(spot => copy spot.path).sorted()
  _ = read_with(paths)
  root = io.Folder.open_to_edit("top")
  for spot in Set.of(locked).keys().sorted_by(each => -each.folder.size) {
    file_details.set_metadata(root, spot.folder, mode: 0)
  }

  expect read_with([], known: paths.map(path => entry(path, "old"))).paths() == paths
}
