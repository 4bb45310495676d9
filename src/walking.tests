import system { FakeDisk }
import tasks
import ./findings
import ./plain
import ./samples { entry }

with Fs, Disk, FileInfo, FileControl = FakeDisk.new()

test "files whose folder has gone since its listing are unreadable" {
  for name in ["x", "y"] { Fs.files["top/a/{name}"] = [] }
  root = io.Folder.open_to_read("top")
  listed = list_children(root.subfolder("a"), "a/", []).children
  io.remove_tree("top/a")

  known = Pages.empty()
  batch = Walk { root, known, patterns: [], pace: Pace {} }.read_later("a/", listed)
  expect batch.files.map(file => copy file.path) == ["a/x", "a/y"]
  expect batch.files.all(file => file.reading == :failed(Fault { reason: :missing }))
}

test "a known file that's edited just after its listing isn't called damaged" {
  Fs.files["top/a"] = copy "good".bytes
  root = io.Folder.open_to_read("top")
  _ = tasks.sleep(1m)
  listed = list_children(root, "", []).children
  io.open_to_write("top/a").write_at(0, "gold")

  entries = [manifest.Entry { ..entry("a", "good"), modified: listed[0].stat.modified }]
  known = Pages.of(plain.encode(entries))
  batch = Walk { root, known, patterns: [], pace: Pace {} }.read_later("", listed)
  expect findings.compare(entries, batch.files) == [:paired(0, 0, :edited)]
}
