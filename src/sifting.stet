// Sets aside the files that are unchanged or have simply moved, so that only the rest are unpacked
// and compared.
//
// Leaving those out changes no other finding, unless an unchanged file has the same contents as a
// file or an entry that's left. It may then be a copy's original or a healthy duplicate, so it
// stays.
import io
import ./manifest { Entry, Invalid, Reader }
import ./matching
import ./packing { Draft }
import ./pages { Finder, Pages }
import ./reading { File, Stamp }
import ./simple_moves { Leads }
import ./tree { Tree }
import ./walking { Pace }

pub type Sifted {
  // These are left to compare.
  pub readonly entries: List<Entry>,
  pub readonly seen: Tree,

  pub readonly known: Pages,
  fates: List<Fate>,                           // one for each of the known entries
  arrivals: Pages,                             // the files that were read at new paths
  moves: List<Move>,                           // in order of their new paths
  pub readonly is_unaltered: ProofOnly<Bool>,  // as in `pages.are_unaltered`
}
  claim matching.are_in_order(@entries, @seen.files)
  // Each known entry is either unchanged, or in one move, or left to compare just as it was saved.
  claim @fates.size == @known.count and are_paired(@moves, @fates, @arrivals.count)
  claim @entries.size == @fates.count(fate => fate.is_left)
  claim if @is_unaltered { @entries == left_entries(@known, @fates, @fates.size) }
  claim if @is_unaltered {
    every move in @moves {
      simple_moves.is_simple(@known.entry(move.from), @arrivals.entry(move.to))
    }
  }

// What becomes of a known entry. A `twin` is unchanged, but has the contents of one that's left.
table Fate  | is_left: Bool {
  unchanged | false
  moved     | false
  twin      | true
  changed   | true
}

// The numbers of a known entry and an arrival.
data Move { from: Size, to: Size }

// Whether just the entries that have moved are in a move, and no entry or arrival is in two.
spec fn are_paired(moves: [Move], fates: [Fate], arrival_count: Int) -> Bool {
  moves.size == fates.count(fate => fate is :moved)
    and (every move in moves { move.from < fates.size and move.to < arrival_count })
    and (every number, fate in fates {
      moves.count(move => move.from == number) == Int(fate is :moved)
    })
    and every j in 0..moves.size {
      every i in 0..j { moves[i].to < moves[j].to }
    }
}

// These three are about the numbers below `end`.
spec fn left_entries(known: Pages, fates: [Fate], end: Int) -> List<Entry> {
  range_list(0, end)
    .filter(number => fates.get(number)?.is_left == true)
    .map(number => known.entry(number))
}

spec fn twin_files(known: Pages, fates: [Fate], end: Int) -> List<File> {
  range_list(0, end)
    .filter(number => fates.get(number) == :twin)
    .map(number => file_of(known.entry(number)))
}

spec fn unmoved_files(arrivals: Pages, moves: [Move], end: Int) -> List<File> {
  range_list(0, end)
    .filter(number => not moves.any(move => move.to == number))
    .map(number => file_of(arrivals.entry(number)))
}

// How many files were set aside.
pub data Aside { unchanged: Size = 0, moved: Size = 0, new: Size = 0 }

pub fn sift(root: io.Folder, take known: Pages, pace: Pace = Pace {}) -> Sifted {
  claim if succeeds { identical(result.known, old known) }

  var is_unchanged = List.filled(known.count, false), packed = List<u8>()
  seen =
    read(root, known, pace, number => is_unchanged[number] = true, piece => packed.extend(piece)).0
  set_aside(known, is_unchanged, Pages.of(packed), seen)
}

// Each file that the walk found is one that `is_unchanged`, or one of the `arrivals`, or in `seen`.
// The leads only make proposals, so no claim here depends on them.
fn set_aside(
  take known: Pages,
  is_unchanged: [Bool],
  take arrivals: Pages,
  take seen: Tree,
) -> Sifted {
  require is_unchanged.size == known.count
  claim if succeeds {
    identical(result.known, old known) and identical(result.arrivals, old arrivals)
  }

  claim if succeeds {
    every number, fate in result.fates { is_unchanged[number] == (fate is :unchanged | :twin) }
  }

  // No move explains away an entry that's under suspicion, or whose path has a file that changed.
  claim if succeeds and result.is_unaltered {
    every number in 0..is_unchanged.size {
      entry = result.known.entry(number)
      if entry.suspect is not none or any file in old seen.files { file.path == entry.path } {
        is_unchanged[number] or result.entries.has(entry)
      }
    }
  }

  // Each file that isn't set aside is left to compare, exactly once.
  claim if succeeds and result.is_unaltered {
    is_permutation(
      result.seen.files,
      old seen.files
        + unmoved_files(result.arrivals, result.moves, result.arrivals.count)
        + twin_files(result.known, result.fates, result.fates.size)
        + tree.hidden_files(result.entries, old seen.blind_spots),
    )
  }

  taken = Set.of(seen.files.map(file => file.path[..]))
  leads = Leads(known, is_unchanged, arrivals, seen, taken)
  var fates = first_fates(is_unchanged, leads.twins(known, is_unchanged))
  var was = Finder(known), now = Finder(arrivals)
  moves = confirm_moves(leads, taken, edit fates, edit was, edit now)
  prove if was.is_unaltered and now.is_unaltered {
    every move in moves {
      every file in seen.files { file.path != known.entry(move.from).path }
    }
  }

  add_unmoved(edit seen.files, moves, edit now)
  entries = unpack_left(fates, edit seen.files, edit was)
  seen.complete(entries)
  spec is_unaltered = was.is_unaltered and now.is_unaltered
  prove every number, fate in fates {
    if is_unaltered and fate is :moved {
      known.entry(number).suspect is none
        and every file in old seen.files { file.path != known.entry(number).path }
    }
  } by {
    count_range(moves, move => move.from == number)
  }

  Sifted { entries, seen, known, fates, arrivals, moves, is_unaltered: proof_only(is_unaltered) }
}

fn first_fates(is_unchanged: [Bool], twins: [Size]) -> List<Fate> {
  claim result.size == is_unchanged.size
  claim every number, fate in result {
    if is_unchanged[number] { fate is :unchanged | :twin } else { fate is :changed }
  }

  var fates = is_unchanged.map(each => if each { Fate.unchanged } else { Fate.changed })
  for number in twins {
    if is_unchanged[number] { fates[number] = :twin }
  }

  fates
}

// Returns the moves that the leads propose, if they really are simple. `was` finds the known
// entries, and `now` the arrivals. `taken` has the paths of the files that changed in place.
fn confirm_moves(
  leads: Leads,
  taken: Set<Str>,
  edit fates: List<Fate>,
  edit was: Finder,
  edit now: Finder,
) -> List<Move> {
  proved require not fates.has(:moved)
  claim was.follows(old was) and now.follows(old now) and fates.size == old fates.size
  claim every number, fate in old fates {
    fates[number] == fate or (fate is :changed and fates[number] is :moved)
  }

  claim if succeeds { are_paired(result, fates, now.pages.count) }
  claim if succeeds and was.is_unaltered and now.is_unaltered {
    every move in result { move.is_simple(was.pages, now.pages, taken) }
  }

  var moves = List<Move>()
  if not leads.has_moves() { return moves }
  for to in 0..now.pages.count {
    invariant was.follows(old was) and now.follows(old now) and fates.size == old fates.size
    invariant are_paired(moves, fates, to)
    invariant if was.is_unaltered and now.is_unaltered {
      every move in moves { move.is_simple(was.pages, now.pages, taken) }
    }

    now.go_to(to)
    from = leads.origin(now.reader.fingerprint()) else continue
    was.go_to(from)
    if fates[from] is :changed
        and not taken.has(was.reader.path_text())
        and simple_moves.confirms(was.reader, now.reader) {
      fates[from] = :moved
      moves.push(Move { from, to })
    }
  }

  moves
}

spec fn Move.is_simple(self, known: Pages, arrivals: Pages, taken: Set<Str>) -> Bool {
  simple_moves.is_simple(known.entry(@from), arrivals.entry(@to))
    and not taken.has(known.entry(@from).path)
}

// Adds the arrivals that aren't in a move.
fn add_unmoved(edit files: List<File>, moves: [Move], edit now: Finder) {
  claim now.follows(old now)
  claim if succeeds and now.is_unaltered {
    files == old files + unmoved_files(now.pages, moves, now.pages.count)
  }

  var has_moved = List.filled(now.pages.count, false)
  for done, move in moves {
    invariant has_moved.size == now.pages.count
    invariant every number, flag in has_moved {
      flag == moves[..done].any(each => each.to == number)
    }

    has_moved[move.to] = true
  }

  for number in 0..has_moved.size {
    invariant now.follows(old now)
    invariant if now.is_unaltered { files == old files + unmoved_files(now.pages, moves, number) }

    if has_moved[number] { continue }
    now.go_to(number)
    files.push(file_of(now.reader.entry()))
  }
}

// Returns the entries that are left, and adds the twins' files.
fn unpack_left(fates: [Fate], edit files: List<File>, edit was: Finder) -> List<Entry> {
  claim was.follows(old was)
  claim if succeeds {
    manifest.is_in_order(result) and result.size == fates.count(fate => fate.is_left)
  }

  claim if succeeds and was.is_unaltered {
    result == left_entries(was.pages, fates, fates.size)
      and files == old files + twin_files(was.pages, fates, fates.size)
  }

  claim if succeeds and was.is_unaltered {
    every number, fate in fates { not fate.is_left or result.has(was.pages.entry(number)) }
  }

  var entries = List<Entry>()
  for number, fate in fates {
    invariant was.follows(old was) and manifest.is_in_order(entries)
    invariant entries.size == fates[..number].count(each => each.is_left)
    invariant if was.is_unaltered { entries == left_entries(was.pages, fates, number) }
    invariant if was.is_unaltered { files == old files + twin_files(was.pages, fates, number) }

    if not fate.is_left { continue }
    was.go_to(number)
    entry = was.reader.entry()
    if entries.last() is some(last) and entry.path <= last.path { fail Invalid.damaged }
    if fate is :twin { files.push(file_of(entry)) }
    entries.push(entry)
  }

  entries
}

// Writes a folder's first manifest as its files are read, and sets aside all that go into it.
pub fn record<E>(
  root: io.Folder,
  pace: Pace,
  write: fn([u8]) fails E | io.Error | Invalid,
) -> (Tree, Aside) {
  claim if succeeds { reading.is_in_order(result.0.files) }

  var (seen, new) = read(root, Pages.empty(), pace, _ => {}, write)
  seen.complete([])
  (seen, Aside { new })
}

// Passes on the numbers of the unchanged entries, and a manifest of the files that were read at new
// paths. Returns the rest of the tree, and how many files that manifest has.
fn read<E>(
  root: io.Folder,
  known: Pages,
  pace: Pace,
  unchanged: fn(Size),
  write: fn([u8]) fails E | io.Error | Invalid,
) -> (Tree, Size) {
  var seen = Tree {}, draft = Draft()
  walking.walk(root, known, pace, (take batch) => {
    for number in batch.unchanged { unchanged(number) }
    seen.add(batch)
    draft.packer.append(take batch.arrivals)
    draft.spill(write)
  })

  count = draft.packer.count
  draft.finish(write)
  (seen, count)
}

fn file_of(entry: Entry) -> File {
  stamp = Stamp { size: entry.contents.size, modified: entry.modified }
  File { path: entry.path, stamp, reading: :summed(entry.contents) }
}

pub fn Sifted.aside(self) -> Aside {
  // Each known entry is counted once.
  claim @entries.size + result.unchanged + result.moved == @known.count and result.new == 0
  claim result.moved == @fates.count(fate => fate is :moved)

  Aside { unchanged: @fates.count(fate => fate is :unchanged), moved: @moves.size }
}

// Goes through the moves that were set aside.
pub type MoveReader { moves: [Move], from: Finder, to: Finder }

pub fn MoveReader.new(sifted: Sifted) -> MoveReader {
  MoveReader { moves: sifted.moves, from: Finder(sifted.known), to: Finder(sifted.arrivals) }
}

// Returns the next move's old path and its new one.
pub fn MoveReader.next(edit self) -> (Text, Text)? {
  move = try @moves.first()
  @moves = @moves[1..]
  @from.go_to(move.from)
  @to.go_to(move.to)
  (@from.reader.path_text(), @to.reader.path_text())
}

// Writes a manifest of the files that were set aside, and the entries in `next`.
pub fn Sifted.write_manifest<E>(self, next: [Entry], write: fn([u8]) fails E | io.Error | Invalid) {
  proved require manifest.is_in_order(next)

  var merge = Merge { entries: next, moves: @moves, finder: Finder(@arrivals) }
  for page in @known.all {
    @known.for_each(page, (number, reader) => {
      if @fates[number] is not :unchanged { return }
      while merge.add_one_before(reader.path) { merge.draft.spill(write) }
      merge.draft.packer.add_packed(reader)
      merge.draft.spill(write)
    })
  }

  while merge.add_one_before(none) { merge.draft.spill(write) }
  merge.draft.finish(write)
}

// A draft, and the entries and moves that have yet to go into it.
type Merge {
  draft: Draft = Draft(),
  entries: [Entry],
  moves: [Move],
  finder: Finder,  // of the arrivals
}

// Adds the first of those in order of path. Returns false if there's none before `limit`.
fn Merge.add_one_before(edit self, limit: [u8]?) -> Bool {
  if @moves.first() is some(move) {
    @finder.go_to(move.to)
    path = @finder.reader.path
    if is_before(path, limit) and is_before(path, @entries.first()?.path.bytes) {
      @draft.packer.add_packed(@finder.reader)
      @moves = @moves[1..]
      return true
    }
  }

  entry = @entries.first() else return false
  if not is_before(entry.path, limit) { return false }
  @draft.packer.add_entry(entry)
  @entries = @entries[1..]
  true
}

fn is_before(path: [u8], limit: [u8]?) -> Bool { path < (limit else return true) }
