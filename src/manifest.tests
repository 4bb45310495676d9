import codec
import leb128
import xxh
import ./packing
import ./pages { Pages }
import ./plain
import ./samples { flipped, noise }

fn sample() -> List<Entry> {
  [
    Entry { path: "a/é", modified: FileTime.from_seconds(-1, 5), contents: Contents.of("abc") },
    Entry {
      path: "a/ê",
      modified: FileTime.from_seconds(9),
      contents: Contents.of([]),
      standing: :suspect(7),
    },
  ]
}

fn encode(entries: [Entry]) -> List<u8> {
  var saved = List<u8>()
  packing.write_all(entries, piece => saved.extend(piece))
  expect saved == plain.encode(entries)
  saved
}

fn decode(saved: [u8]) -> List<Entry> { Pages.of(saved).entries() }

// Adds a checksum that's right, so that a test reaches the code behind that check.
fn sealed(body: [u8]) -> List<u8> { concat([body, xxh.xxh64(body).le_bytes()]) }

// Manifests last for years, so these bytes have to stay readable.
test "version 1 has these bytes" {
  fields = [
    "524f54434845434b 01",
    "00 04 612fc3a9 01 05 03 ff53d132 990977adf52cbc44 00",
    "03 01 aa 12 00 00 055dcc02 01 0700000000000000",
  ]

  saved = sealed(codec.from_hex(fields.join("").replace(" ", "")) else panic("it's hex"))
  expect encode(sample()) == saved
  expect decode(saved) == sample()
}

test "version 2 has these bytes" {
  fields = "524f54434845434b 02 00 04 612fc3a9 01 05 03 ff53d132 990977adf52cbc44 02"
  saved = sealed(codec.from_hex(fields.replace(" ", "")) else panic("it's hex"))
  entries = [Entry { ..sample()[0], standing: :missing }]
  expect encode(entries) == saved
  expect decode(saved) == entries
}

data Drawn { path: Text, seconds: Int, nanos: u16, size: u16, standing: Standing }

test "what is written reads back" (drawn: List<Drawn>) {
  var entries = drawn.map(file => Entry {
    path: "dir/{file.path}",
    modified: FileTime.from_seconds(file.seconds, Int(file.nanos) * 15_259),
    contents: Contents.of(noise(file.size % 5_000)),
    standing: file.standing,
  })

  entries.sort_by(entry => entry.path[..])
  entries.dedup_by(entry => copy entry.path)
  expect decode(encode(entries)) == entries
}

test "a manifest of several pieces reads back" {
  entries = List.filled_by(3_000, i => samples.entry("a/long/way/down/{i.zero_pad(4)}/é", "{i}"))
  expect decode(encode(entries)) == entries
}

test "a manifest with any byte changed, or cut short anywhere, is refused" {
  saved = encode(sample())
  for offset in 0..saved.size {
    expected: Invalid = if offset < magic.size { :foreign } else { :damaged }
    for bad in [flipped(saved, [offset]), copy saved[..offset]] {
      _ = decode(bad) catch Invalid(e) {
        expect e == expected
        continue
      }

      panic("damage at {offset} wasn't noticed")
    }
  }
}

expect decode(sealed(concat([magic, [3]]))) fails :newer
expect decode(plain.encode(sample().reversed())) fails :damaged
expect decode(plain.encode([sample()[0], sample()[0]])) fails :damaged

test "a huge size is refused before memory is set aside for its sums" {
  var body = concat([magic, [1, 0, 1, 'a', 0, 0]])
  leb128.put(edit body, 1 << 55)
  body.put_le32(0)
  expect decode(sealed(body)) fails :damaged
}
