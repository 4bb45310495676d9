import system { FakeDisk }
import ./samples { noise }

with Fs, Disk, FileInfo, FileControl = FakeDisk.new()

fn listing(root: io.Folder, name: Str) -> Listed {
  Listed { name, stat: root.stat(name) else panic("the test made it") }
}

// A file that has just been written takes a slower way, so by default this waits first.
fn read_one(name: Str, wait: Duration = 1m) -> Reading {
  if wait > 0s { _ = tasks.sleep(wait) }
  root = io.Folder.open_to_read("top")
  read_file(root, listing(root, name), name, (_, _) => false).reading
}

test "a file read in pieces has the sums of the whole" {
  size =
    each(0, 1, 513, buffer_length + 1, blocks.max_length, blocks.max_length + 1, piece_length + 5)
  bytes = noise(1_001).repeat(size / 1_001 + 1)[..size]
  Fs.files["top/a"] = bytes
  expect read_one("a", wait: each(0s, 1m)) == :summed(Contents.of(bytes))
}

test "a failing disk is reported with the offset" {
  Fs.files["top/a"] = noise(600)
  Fs.read.answer_next(:failed(:other))
  Disk.read_at.answer_next(:failed(:other))
  expect read_one("a") == :failed(Fault { reason: :other, offset: 0 })
}

test "a large file's fault is placed at the start of its mebibyte" {
  Fs.files["top/a"] = List.filled(2 << 20, u8(0))
  for _ in 0..9 { Disk.read_at_yielding.answer_next(:ok(buffer_length)) }
  Disk.read_at_yielding.answer_next(:failed(:other))
  expect read_one("a") == :failed(Fault { reason: :other, offset: 1 << 20 })
}

test "a file that ends early is read again, and is unreadable the third time" {
  bytes = noise(each(600, buffer_length + 1))
  Fs.files["top/a"] = bytes
  short_reads = each(2, 3)
  for _ in 0..short_reads {
    if bytes.size > buffer_length {
      Disk.read_at_yielding.answer_next(:ok(0))
    } else {
      Disk.read_at.answer_next(:ok(0))
    }
  }

  expect read_one("a", wait: 0s)
    == if short_reads == 3 {
      :failed(Fault { reason: :changed })
    } else {
      :summed(Contents.of(bytes))
    }
}

test "a file that's rewritten during the read is read again" {
  Fs.files["top/a"] = noise(600)
  (reading, _) =
    tasks.all(() => read_one("a", wait: 0s), () => io.open_to_write("top/a").add("more"))
  expect reading == :summed(Contents.of(concat([noise(600), "more"])))
}

test "a file that's edited during the read gets its new time, even if its size stays" {
  Fs.files["top/a"] = noise(600)
  root = io.Folder.open_to_read("top")
  listed = listing(root, "a")
  (file, _) = tasks.all(
    () => read_file(root, listed, "a", (_, _) => false),
    () => {
      _ = tasks.sleep(10ms)
      io.open_to_write("top/a").write_at(0, noise(600, seed: 2))
    },
  )

  expect file.stamp == Stamp.of(listing(root, "a").stat) and file.stamp != Stamp.of(listed.stat)
  expect file.reading == :summed(Contents.of(noise(600, seed: 2)))
}

test "a file that's replaced after its listing gets its new time with its new sums" {
  Fs.files["top/a"] = noise(600)
  root = io.Folder.open_to_read("top")
  _ = tasks.sleep(1m)
  listed = listing(root, "a")
  bytes = noise(each(599, 600, 601), seed: 2)
  io.save("top/a", bytes)
  file = read_file(root, listed, "a", (_, _) => false)
  expect file.stamp == Stamp.of(listing(root, "a").stat) and file.stamp != Stamp.of(listed.stat)
  expect file.reading == :summed(Contents.of(bytes))
}

test "only a file that has just been written is waited for" {
  now = Moment.from_ms(100_500)
  expect time_to_settle(FileTime.of(now - 5ms), now) == 15ms
  expect time_to_settle(FileTime.of(now - 20ms), now) == 0s
  expect time_to_settle(FileTime.from_seconds(100), now) == 1_520ms
  expect time_to_settle(FileTime.of(now + 24h), now) == 0s
  expect time_to_settle(FileTime.from_seconds(each(Int.min_value(), Int.max_value())), now) == 0s
}
