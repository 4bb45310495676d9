import system { FakeDisk }
import ./samples { entry, flipped, noise }

with Fs, Disk, FileInfo, FileControl = FakeDisk.new()

const good = noise(2_300)

fn rebuild_from_usb(chosen: [Entry]) -> List<Attempt> {
  roots = [io.Folder.open_or_create("usb")]
  var sources = Sources(roots, chosen)
  rebuild(io.Folder.open_or_create("out"), chosen, draft_prefix(chosen), edit sources)
}

// Returns the files and folders in out.
fn written() -> List<Text> { io.walk("out", _ => true).map(found => copy found.name) }

fn failure(path: Str, reason: system.FsError) -> Attempt { :unwritten(io.Error { path, reason }) }

test "a file is written with its recorded size and time, even if it's empty" {
  Fs.files["usb/a/b/x"] = concat([good, "more"])
  chosen = [entry("a/b/x", good, time: 5), entry("empty", "", time: 7)]
  expect rebuild_from_usb(chosen) == [:rescued, :rescued]
  expect written() == ["a", "a/b", "a/b/x", "empty"]
  expect io.read("out/a/b/x") == good and io.read("out/empty").is_empty()
  for one in chosen {
    expect io.Folder.open_to_read("out").stat(one.path)?.modified == one.modified
  }
}

test "a file with gaps leaves nothing behind, and its gaps are joined" {
  Fs.files["usb/a/x"] = flipped(good, [512, 1_535, 2_299])
  expect rebuild_from_usb([entry("a/x", good), entry("b/y", noise(600))]) == [
    :incomplete([Gap { from: 512, to: 1_536 }, Gap { from: 2_048, to: 2_300 }]),
    :incomplete([Gap { from: 0, to: 600 }]),
  ]

  expect written().is_empty()
}

test "a file that doesn't fit makes room for those that do" {
  large = noise(50_000)
  Fs.files["usb/1"] = good
  Fs.files["usb/2"] = large
  Fs.free_bytes = 20_000
  expect rebuild_from_usb([entry("a", good), entry("b", large), entry("c", good)])
    == [:rescued, failure("out/b", :full), :rescued]

  expect written() == ["a", "c"]
}

test "a file can't share its name with a folder, or with another file" {
  Fs.files["usb/1"] = good
  Fs.files["usb/2"] = flipped(good, [0])
  Fs.ignores_case = true
  chosen = [entry("B", good), entry("a", good), entry("a/x", good), entry("b", flipped(good, [0]))]
  expect rebuild_from_usb(chosen)
    == [:rescued, :rescued, failure("out/a/x", :not_folder), failure("out/b", :exists)]

  expect written() == ["B", "a"] and io.read("out/B") == good
}

test "a forged path can't lead out of the folder" {
  Fs.files["usb/1"] = good
  expect rebuild_from_usb([entry(each("../x", "/x", "a/../../x"), good)]) is [:unwritten(_)]
  expect Fs.files.keys() == ["usb/1"]
}

test "a file whose sync fails doesn't get its path" {
  Fs.files["usb/1"] = good
  io.make_folders("out")
  roots = [io.Folder.open_to_read("usb")]
  chosen = [entry("a", good)]
  var sources = Sources(roots, chosen)
  Fs.failing_syncs = 1
  expect rebuild(io.Folder.open_to_edit("out"), chosen, "draft", edit sources)
    == [failure("out/a", :other)]

  expect written().is_empty()
}

test "a batch has many small files, or one large one" {
  small = entry("a", "small")
  large = Entry {
    ..small,
    contents: blocks.Contents { ..small.contents, size: bytes_per_batch + 1 },
  }

  expect first_batch(List.filled(files_per_batch + 1, small)).size == files_per_batch
  expect first_batch([small, small, large]).size == 2 and first_batch([large, small]).size == 1
}

expect draft_prefix([entry(".unfinished-0-7/x", ""), entry(".unfinished-1-0", "")])
  == ".unfinished-2-"
