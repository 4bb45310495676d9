import system { FakeDisk }
import ./samples { noise }

with Fs, Disk, FileInfo, FileControl = FakeDisk.new()

fn listing(root: io.Folder, path: Str) -> Listed {
  Listed { path, stamp: Stamp.of(root.stat(path) else panic("the test made it")) }
}

fn read_one(path: Str) -> Reading {
  root = io.Folder.open_to_read("top")
  read_files(root, [listing(root, path)])[0].reading
}

test "a file read in pieces has the sums of the whole" {
  size =
    each(0, 1, 513, buffer_length + 1, blocks.max_length, blocks.max_length + 1, piece_length + 5)
  bytes = noise(1_001).repeat(size / 1_001 + 1)[..size]
  Fs.files["top/a"] = bytes
  expect read_one("a") == :summed(Contents.of(bytes))
}

test "small and large files come back in the listing's order" {
  for (path, size) in [("a", 900), ("b", 5), ("c", 700)] { Fs.files["top/{path}"] = noise(size) }
  root = io.Folder.open_to_read("top")
  files = read_files(root, ["a", "b", "c"].map(path => listing(root, path)), large: 100)
  expect files.map(file => file.reading)
    == [900, 5, 700].map(size => Reading.summed(Contents.of(noise(size))))
}

test "a failing disk is reported with the offset" {
  Fs.files["top/a"] = noise(600)
  Disk.read_at.answer_next(:failed(:other))
  expect read_one("a") == :failed(Fault { reason: :other, offset: 0 })
}

test "a file that's rewritten during the read is read again" {
  Fs.files["top/a"] = noise(600)
  (reading, _) = tasks.all(() => read_one("a"), () => io.open_to_write("top/a").add("more"))
  expect reading == :summed(Contents.of(concat([noise(600), "more"])))
}

test "only a file that has just been written is waited for" {
  now = Moment.from_ms(100_500)
  expect time_to_settle(FileTime.of(now - 5ms), now) == 15ms
  expect time_to_settle(FileTime.of(now - 20ms), now) == 0s
  expect time_to_settle(FileTime.from_seconds(100), now) == 1_520ms
  expect time_to_settle(FileTime.of(now + 24h), now) == 0s
  expect time_to_settle(FileTime.from_seconds(each(Int.min_value(), Int.max_value())), now) == 0s
}
