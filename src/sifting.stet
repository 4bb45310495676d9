// Sets aside the files that are unchanged, so that only the rest are held in memory and compared.
//
// Leaving those out changes no other finding, unless one has the same contents as a file or an
// entry that's left. It may then be a copy's original or a healthy duplicate, so it's put back.
import io
import ./manifest { Entry, Invalid, Reader }
import ./packing { Draft }
import ./pages { Page, Pages }
import ./reading { File, Stamp }
import ./tree { Tree }
import ./walking { Pace }

// `entries` and `seen` are what's left to compare. `is_aside` has a place for each old entry.
pub type Sifted { pub readonly entries: List<Entry>, pub readonly seen: Tree, is_aside: List<Bool> }

// How many files were set aside.
pub data Aside { unchanged: Size = 0, new: Size = 0 }

pub fn sift(root: io.Folder, known: Pages, pace: Pace = Pace {}) -> Sifted {
  var seen = Tree {}, is_aside = List.filled(known.count, false)
  walking.walk(root, known, pace, (take batch) => {
    for number in batch.unchanged { is_aside[number] = true }
    seen.add(batch)
    var reader = Reader(batch.arrivals.bytes)
    while reader.advance() { seen.files.push(file_of(reader.entry())) }
  })

  wanted = fingerprints_left(known, is_aside, seen.files)
  var entries = List<Entry>()
  for (number, entry) in take known.gather(
    _ => not wanted.is_empty(),
    (number, reader) => {
      if not is_aside[number] or wanted.has(reader.fingerprint()) {
        (number, reader.entry())
      } else {
        none
      }
    },
  ) {
    if replace(edit is_aside[number], false) { seen.files.push(file_of(entry)) }
    entries.push(entry)
  }

  seen.complete(entries)
  Sifted { entries, seen, is_aside }
}

fn fingerprints_left(known: Pages, is_aside: [Bool], files: [File]) -> Set<u64> {
  var found = Set.of(
    known.gather(
      page => is_aside[page.from..page.to].has(false),
      (number, reader) => if is_aside[number] { none } else { reader.fingerprint() },
    )
  )

  for file in files {
    if file.reading is :summed(contents) { _ = found.add(contents.fingerprint()) }
  }

  found
}

fn file_of(entry: Entry) -> File {
  stamp = Stamp { size: entry.contents.size, modified: entry.modified }
  File { path: entry.path, stamp, reading: :summed(entry.contents) }
}

pub fn Sifted.aside(self) -> Aside { Aside { unchanged: @is_aside.count(each => each) } }

// Writes a manifest of the entries that were set aside, and those in `next`.
pub fn Sifted.write_manifest<E>(
  self,
  known: Pages,
  next: [Entry],
  write: fn([u8]) fails E | io.Error | Invalid,
) {
  var draft = Draft(), rest = next
  for page in known.all {
    known.for_each(page, (number, reader) => {
      if not @is_aside[number] { return }
      while rest.first() is some(entry) and entry.path.bytes < reader.path {
        draft.packer.add_entry(entry)
        draft.spill(write)
        rest = rest[1..]
      }

      draft.packer.add_packed(reader)
      draft.spill(write)
    })
  }

  for entry in rest {
    draft.packer.add_entry(entry)
    draft.spill(write)
  }

  draft.finish(write)
}

// Writes a folder's first manifest as its files are read, and sets aside all that go into it.
pub fn record<E>(
  root: io.Folder,
  pace: Pace,
  write: fn([u8]) fails E | io.Error | Invalid,
) -> (Tree, Aside) {
  var seen = Tree {}, draft = Draft()
  walking.walk(root, Pages.empty(), pace, (take batch) => {
    seen.add(batch)
    draft.packer.append(take batch.arrivals)
    draft.spill(write)
  })

  aside = Aside { new: draft.packer.count }
  draft.finish(write)
  seen.complete([])
  (seen, aside)
}
