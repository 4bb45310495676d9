// Sets aside the files that are unchanged or have simply moved, so that only the rest are unpacked
// and compared.
//
// Leaving those out changes no other finding, unless an unchanged file has the same contents as a
// file or an entry that's left. It may then be a copy's original or a healthy duplicate, so it
// stays.
import io
import ./manifest { Entry, Invalid, Reader }
import ./matching
import ./packing { Draft }
import ./pages { Finder, Pages }
import ./reading { File, Stamp }
import ./simple_moves { Leads }
import ./tree { Tree }
import ./walking { Pace }

pub type Sifted {
  // These are left to compare.
  pub readonly entries: List<Entry>,
  pub readonly seen: Tree,

  pub readonly known: Pages,
  is_kept: List<Bool>,  // whether each of the known entries was set aside as unchanged
  arrivals: Pages,      // the files that were read at new paths
  moves: List<Move>,    // in order of their new paths
}
  claim matching.are_in_order(@entries, @seen.files)

// The numbers of a known entry and an arrival.
data Move { from: Size, to: Size }

// How many files were set aside.
pub data Aside { unchanged: Size = 0, moved: Size = 0, new: Size = 0 }

pub fn sift(root: io.Folder, take known: Pages, pace: Pace = Pace {}) -> Sifted {
  var is_kept = List.filled(known.count, false), packed = List<u8>()
  var seen =
    read(root, known, pace, number => is_kept[number] = true, piece => packed.extend(piece)).0
  arrivals = Pages.of(packed)
  leads = Leads(known, is_kept, arrivals, seen)

  var moves = List<Move>(), entries = List<Entry>()
  for page in arrivals.all {
    arrivals.for_each(page, (to, reader) => match leads.origin(reader.fingerprint()) {
      some(from) => moves.push(Move { from, to })
      none => seen.files.push(file_of(reader.entry()))
    })
  }

  for (number, entry) in take entries_left(known, is_kept, leads) {
    if replace(edit is_kept[number], false) { seen.files.push(file_of(entry)) }
    if entries.last() is some(last) and entry.path <= last.path { fail Invalid.damaged }
    entries.push(entry)
  }

  seen.complete(entries)
  Sifted { entries, seen, known, is_kept, arrivals, moves }
}

// Writes a folder's first manifest as its files are read, and sets aside all that go into it.
pub fn record<E>(
  root: io.Folder,
  pace: Pace,
  write: fn([u8]) fails E | io.Error | Invalid,
) -> (Tree, Aside) {
  claim if succeeds { reading.is_in_order(result.0.files) }

  var (seen, new) = read(root, Pages.empty(), pace, _ => {}, write)
  seen.complete([])
  (seen, Aside { new })
}

// Passes on the numbers of the unchanged entries, and a manifest of the files that were read at new
// paths. Returns the rest of the tree, and how many files that manifest has.
fn read<E>(
  root: io.Folder,
  known: Pages,
  pace: Pace,
  unchanged: fn(Size),
  write: fn([u8]) fails E | io.Error | Invalid,
) -> (Tree, Size) {
  var seen = Tree {}, draft = Draft()
  walking.walk(root, known, pace, (take batch) => {
    for number in batch.unchanged { unchanged(number) }
    seen.add(batch)
    draft.packer.append(take batch.arrivals)
    draft.spill(write)
  })

  count = draft.packer.count
  draft.finish(write)
  (seen, count)
}

// Returns the entries that can't be set aside, with their numbers.
fn entries_left(known: Pages, is_unchanged: [Bool], leads: Leads) -> List<(Size, Entry)> {
  has_open = leads.has_open()
  known.gather(
    page => has_open or is_unchanged[page.from..page.to].has(false),
    (number, reader) => {
      fingerprint = reader.fingerprint()
      is_left = if is_unchanged[number] {
        leads.is_open(fingerprint)
      } else {
        leads.origin(fingerprint) is none
      }

      if is_left { (number, reader.entry()) } else { none }
    },
  )
}

fn file_of(entry: Entry) -> File {
  stamp = Stamp { size: entry.contents.size, modified: entry.modified }
  File { path: entry.path, stamp, reading: :summed(entry.contents) }
}

pub fn Sifted.aside(self) -> Aside {
  Aside { unchanged: @is_kept.count(each => each), moved: @moves.size }
}

// Goes through the moves that were set aside.
pub type MoveReader { moves: [Move], from: Finder, to: Finder }

pub fn MoveReader.new(sifted: Sifted) -> MoveReader {
  MoveReader { moves: sifted.moves, from: Finder(sifted.known), to: Finder(sifted.arrivals) }
}

// Returns the next move's old path and its new one.
pub fn MoveReader.next(edit self) -> (Text, Text)? {
  move = try @moves.first()
  @moves = @moves[1..]
  @from.go_to(move.from)
  @to.go_to(move.to)
  (@from.reader.path_text(), @to.reader.path_text())
}

// Writes a manifest of the files that were set aside, and the entries in `next`.
pub fn Sifted.write_manifest<E>(self, next: [Entry], write: fn([u8]) fails E | io.Error | Invalid) {
  proved require manifest.is_in_order(next)

  var merge = Merge { entries: next, moves: @moves, finder: Finder(@arrivals) }
  for page in @known.all {
    @known.for_each(page, (number, reader) => {
      if not @is_kept[number] { return }
      while merge.add_one_before(reader.path) { merge.draft.spill(write) }
      merge.draft.packer.add_packed(reader)
      merge.draft.spill(write)
    })
  }

  while merge.add_one_before(none) { merge.draft.spill(write) }
  merge.draft.finish(write)
}

// A draft, and the entries and moves that have yet to go into it.
type Merge {
  draft: Draft = Draft(),
  entries: [Entry],
  moves: [Move],
  finder: Finder,  // of the arrivals
}

// Adds the first of those in order of path. Returns false if there's none before `limit`.
fn Merge.add_one_before(edit self, limit: [u8]?) -> Bool {
  if @moves.first() is some(move) {
    @finder.go_to(move.to)
    path = @finder.reader.path
    if is_before(path, limit) and is_before(path, @entries.first()?.path.bytes) {
      @draft.packer.add_packed(@finder.reader)
      @moves = @moves[1..]
      return true
    }
  }

  entry = @entries.first() else return false
  if not is_before(entry.path, limit) { return false }
  @draft.packer.add_entry(entry)
  @entries = @entries[1..]
  true
}

fn is_before(path: [u8], limit: [u8]?) -> Bool { path < (limit else return true) }
