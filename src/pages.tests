import system { FakeDisk }
import ./plain
import ./samples { entry, flipped, noise, suspect_entry }

with Fs, Disk, FileInfo, FileControl = FakeDisk.new()

fn sample() -> List<Entry> {
  [
    entry("a", ""),
    entry("a/large", noise(9_000)),
    suspect_entry("a/é", "good", "gold"),
    entry("a/ê", "2", time: -5),
    entry("b", "3"),
    entry("bb", "4"),
  ]
}

type Decoded = taken(List<Entry>) | refused(Invalid)

fn decode(saved: [u8], page_length: Positive) -> Decoded {
  :taken(Pages.of(saved, page_length).entries() catch Invalid(problem) { return :refused(problem) })
}

fn plain_decode(saved: [u8]) -> Decoded {
  :taken(plain.decode(saved) catch problem { return :refused(problem) })
}

test "pages of any length have all of the entries" {
  for length in 1..300 {
    expect decode(plain.encode(sample()), length) == :taken(sample())
  }

  expect decode(plain.encode([]), 1) == :taken([])
}

test "a finder finds each path that has an entry, and no other" (length: u8, skips: u16) {
  entries = sample()
  pages = Pages.of(plain.encode(entries), 1 + Int(length))
  var finder = Finder(pages)
  for i, path in [".", "a", "a/l", "a/large", "a/larger", "a/é", "a/ê", "b", "ba", "bb", "c"] {
    if (skips >> i) % 2 == 1 { continue }
    number = finder.find(path)
    expect number == entries.find_where(each => each.path == path)
    if number is some(found) {
      expect finder.reader.entry() == entries[found]
      expect finder.reader.fingerprint() == entries[found].contents.fingerprint()
    }
  }
}

test "a finder goes to entries in any order" (length: u8, numbers: List<u8>) {
  entries = sample()
  pages = Pages.of(plain.encode(entries), 1 + Int(length))
  var finder = Finder(pages)
  for number in numbers.map(each => Int(each) % entries.size) {
    finder.go_to(number)
    expect finder.reader.entry() == entries[number]
  }
}

test "altered bytes with a good checksum are taken or refused as by the plain version" (
  changes: List<(u8, u8)>,
  cut: u8?,
  length: u8,
) {
  var body = plain.encode(sample())
  body.truncate(min(body.size - checksum_size, Int(cut else 255)))
  for (place, byte) in changes.first_items(2) {
    if place < body.size { body[place] = byte }
  }

  body.put_le64(xxh.xxh64(body))
  expect decode(body, 1 + Int(length)) == plain_decode(body)
}

test "a path that isn't UTF-8 is refused at once, even if its entry is never needed" {
  var body = plain.encode([entry("first", ""), entry("second", "")])
  body.truncate(body.size - checksum_size)
  body[(body.find_bytes(each("first", "second")) else panic("it was saved")) + 1] = 0xff
  body.put_le64(xxh.xxh64(body))
  expect Pages.of(body) fails Invalid.damaged
}

test "a manifest that's damaged or cut short after it was opened isn't trusted" {
  saved = plain.encode(sample())
  io.save("sums", saved)
  pages = Pages.open("sums")
  expect pages.entries() == sample()

  file = io.open_to_write("sums")
  if each(true, false) { file.write_at(0, flipped(saved, [50])) } else { file.resize(50) }
  expect pages.entries() fails Invalid.damaged
}

test "a page that was overwritten with valid entries isn't trusted" {
  io.save("sums", plain.encode([entry("a", "good")]))
  pages = Pages.open("sums")
  io.open_to_write("sums").write_at(0, plain.encode([entry("a", "gold")]))
  var finder = Finder(pages)
  expect finder.find("a") fails Invalid.damaged
}

test "a manifest can still be read once another run has replaced it" {
  io.save("sums", plain.encode(sample()))
  pages = Pages.open("sums")
  io.save("sums", plain.encode([]))
  expect pages.entries() == sample()
}
