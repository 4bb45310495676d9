import file_details
import system { FakeDisk }
import ./samples { entry }

with Fs, Disk, FileInfo, FileControl = FakeDisk.new()

fn read_with(paths: [Str], known: [Entry] = []) -> Tree {
  for path in paths { Fs.files["top/{path}"] = copy path.bytes }
  read(io.Folder.open_to_read("top"), known)
}

fn Tree.paths(self) -> List<Text> { @files.map(file => copy file.path) }

test "files at every depth are found, in order, apart from the manifest" {
  tree = read_with(["z", "a/b/c", "a.txt", ".rotcheck", "a/.rotcheck", ".hidden"])
  expect tree.paths() == [".hidden", "a.txt", "a/.rotcheck", "a/b/c", "z"]
}

test "links are counted, and not followed" {
  Fs.files["top/a/b"] = []
  file_details.make_symlink("a", "top/to-folder")
  file_details.make_symlink("a/b", "top/to-file")
  tree = read_with([])
  expect tree.paths() == ["a/b"] and tree.skipped == 2
}

test "a folder that can't be listed is a blind spot, and the rest is still read" {
  _ = read_with(["a/b", "lost+found/c", "z"])
  file_details.chmod("top/a", 0)
  file_details.chmod("top/lost+found", 0)
  tree = read_with([])
  expect tree.paths() == ["z"] and tree.skipped == 1
  expect tree.blind_spots == [BlindSpot { path: "a", reason: :denied }]
}

test "a draft of the manifest is left out, but not another program's draft" {
  tree = read_with(["..rotcheck.7d1ef5fa3d9d6ee2.saving~", ".notes.7d1ef5fa3d9d6ee2.saving~"])
  expect tree.paths() == [".notes.7d1ef5fa3d9d6ee2.saving~"]
}

test "known files in a blind spot are unreadable, and others that are gone aren't" {
  _ = read_with(["a/b/c", "z"])
  file_details.chmod("top/a", 0)
  tree = read_with([], known: [entry("a/b/c", "1"), entry("ab", "2")])
  expect tree.paths() == ["a/b/c", "z"]
  expect tree.files[0].reading == :failed(Fault { reason: :denied })
}
