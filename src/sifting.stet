// Sets aside the files that are unchanged or have simply moved, so that only the rest are unpacked
// and compared.
//
// Leaving those out changes no other finding, unless an unchanged file has the same contents as a
// file or an entry that's left. It may then be a copy's original or a healthy duplicate, so it
// stays.
import io
import ./manifest { Entry, Invalid, Reader }
import ./matching
import ./packing { Draft, Packer }
import ./pages { Finder, Pages }
import ./reading { File, Stamp }
import ./simple_moves { Leads, Move }
import ./tree { Tree }
import ./verdicts
import ./walking { Batch, Pace }

// Moves are confirmed in order of their old paths, so each may need another page of the arrivals.
const arrival_page_length = 512

pub type Sifted {
  // These are left to compare.
  pub readonly entries: List<Entry>,
  pub readonly seen: Tree,

  pub readonly known: Pages,
  fates: List<Fate>,                           // one for each of the known entries
  arrivals: Pages,                             // the files that were read at new paths
  moves: List<Move>,                           // in order of their new paths
  pub readonly is_unaltered: ProofOnly<Bool>,  // as in `pages.are_unaltered`
}
  claim matching.are_in_order(@entries, @seen.files)
  // Each known entry is either unchanged, or in one move, or left to compare just as it was saved.
  claim @fates.size == @known.count and are_paired(@moves, @fates, @arrivals.count)
  claim @entries.size == @fates.count(fate => fate.is_left)
  claim if @is_unaltered { @entries == left_entries(@known, @fates, @fates.size) }
  claim if @is_unaltered {
    every move in @moves {
      simple_moves.is_simple(@known.entry(move.from), @arrivals.entry(move.to))
    }
  }

// What becomes of a known entry. A `twin` is unchanged, but has the contents of one that's left.
table Fate  | is_left: Bool {
  unchanged | false
  moved     | false
  twin      | true
  changed   | true
}

// Whether just the entries that have moved are in a move, and no entry or arrival is in two.
spec fn are_paired(moves: [Move], fates: [Fate], arrival_count: Int) -> Bool {
  moves.size == fates.count(fate => fate is :moved)
    and (every move in moves { move.from < fates.size and move.to < arrival_count })
    and (every number, fate in fates {
      moves.count(move => move.from == number) == Int(fate is :moved)
    })
    and every j in 0..moves.size {
      every i in 0..j { moves[i].to < moves[j].to }
    }
}

// These three are about the numbers below `end`.
spec fn left_entries(known: Pages, fates: [Fate], end: Int) -> List<Entry> {
  range_list(0, end)
    .filter(number => fates.get(number)?.is_left == true)
    .map(number => known.entry(number))
}

spec fn twin_files(known: Pages, fates: [Fate], end: Int) -> List<File> {
  range_list(0, end)
    .filter(number => fates.get(number) == :twin)
    .map(number => file_of(known.entry(number)))
}

spec fn unmoved_files(arrivals: Pages, moves: [Move], end: Int) -> List<File> {
  range_list(0, end)
    .filter(number => not moves.any(move => move.to == number))
    .map(number => file_of(arrivals.entry(number)))
}

// How many files were set aside.
pub data Aside { unchanged: Size = 0, moved: Size = 0, new: Size = 0 }

pub fn sift(root: io.Folder, take known: Pages, pace: Pace = Pace {}) -> Sifted {
  claim if succeeds { identical(result.known, old known) }

  var packed = List<u8>()
  walked = read(root, known, pace, piece => packed.extend(piece))
  set_aside(known, walked.is_unchanged, Pages.of(packed, arrival_page_length), take walked.seen)
}

// Each file that the walk found is one that `is_unchanged`, or one of the `arrivals`, or in `seen`.
// The leads only make proposals, so no claim here depends on them.
fn set_aside(
  take known: Pages,
  is_unchanged: [Bool],
  take arrivals: Pages,
  take seen: Tree,
) -> Sifted {
  require is_unchanged.size == known.count
  claim if succeeds {
    identical(result.known, old known) and identical(result.arrivals, old arrivals)
  }

  claim if succeeds {
    every number, fate in result.fates { is_unchanged[number] == (fate is :unchanged | :twin) }
  }

  // No move explains away an entry that's under suspicion, or whose path has a file that changed.
  claim if succeeds and result.is_unaltered {
    every number in 0..is_unchanged.size {
      entry = result.known.entry(number)
      if entry.suspect is not none or any file in old seen.files { file.path == entry.path } {
        is_unchanged[number] or result.entries.has(entry)
      }
    }
  }

  // Each file that isn't set aside is left to compare, exactly once.
  claim if succeeds and result.is_unaltered {
    is_permutation(
      result.seen.files,
      old seen.files
        + unmoved_files(result.arrivals, result.moves, result.arrivals.count)
        + twin_files(result.known, result.fates, result.fates.size)
        + tree.hidden_files(result.entries, old seen.blind_spots),
    )
  }

  taken = Set.of(seen.files.map(file => file.path[..]))
  leads = Leads(known, is_unchanged, arrivals, seen, taken)
  var fates = first_fates(is_unchanged, leads.twins(known, is_unchanged))
  var was = Finder(known), now = Finder(arrivals)
  moves = make_moves(confirm_origins(leads.moves(), taken, edit was, edit now), edit fates)
  prove if was.is_unaltered and now.is_unaltered {
    every move in moves {
      every file in seen.files { file.path != known.entry(move.from).path }
    }
  }

  add_unmoved(edit seen.files, moves, edit now)
  entries = unpack_left(fates, edit seen.files, edit was)
  seen.complete(entries)
  spec is_unaltered = was.is_unaltered and now.is_unaltered
  prove every number, fate in fates {
    if is_unaltered and fate is :moved {
      known.entry(number).suspect is none
        and every file in old seen.files { file.path != known.entry(number).path }
    }
  } by {
    count_range(moves, move => move.from == number)
  }

  Sifted { entries, seen, known, fates, arrivals, moves, is_unaltered: proof_only(is_unaltered) }
}

fn first_fates(is_unchanged: [Bool], twins: [Size]) -> List<Fate> {
  claim result.size == is_unchanged.size
  claim every number, fate in result {
    if is_unchanged[number] { fate is :unchanged | :twin } else { fate is :changed }
  }

  var fates = is_unchanged.map(each => if each { Fate.unchanged } else { Fate.changed })
  for number in twins {
    if is_unchanged[number] { fates[number] = :twin }
  }

  fates
}

// Returns the entry that each arrival came from, if that was proposed and really is a simple move.
// `was` finds the known entries, and `now` the arrivals. `taken` has the paths of the files that
// changed in place.
fn confirm_origins(
  proposed: [Move],
  taken: Set<Str>,
  edit was: Finder,
  edit now: Finder,
) -> List<Size?> {
  claim was.follows(old was) and now.follows(old now)
  claim if succeeds { result.size == now.pages.count }
  claim if succeeds and was.is_unaltered and now.is_unaltered {
    are_simple(result, was.pages, now.pages, taken)
  }

  var origins = List<Size?>.filled(now.pages.count, none)
  for move in proposed {
    invariant was.follows(old was) and now.follows(old now) and origins.size == now.pages.count
    invariant if was.is_unaltered and now.is_unaltered {
      are_simple(origins, was.pages, now.pages, taken)
    }

    was.go_to(move.from)
    now.go_to(move.to)
    if not taken.has(was.reader.path_text()) and simple_moves.confirms(was.reader, now.reader) {
      origins[move.to] = move.from
    }
  }

  origins
}

spec fn are_simple(origins: [Size?], known: Pages, arrivals: Pages, taken: Set<Str>) -> Bool {
  every to, origin in origins {
    if origin is some(from) {
      simple_moves.is_simple(known.entry(from), arrivals.entry(to))
        and not taken.has(known.entry(from).path)
    }
  }
}

// An entry only moves once, and not if its file is unchanged.
fn make_moves(origins: [Size?], edit fates: List<Fate>) -> List<Move> {
  proved require not fates.has(:moved)
  claim fates.size == old fates.size and every number, fate in old fates {
    fates[number] == fate or (fate is :changed and fates[number] is :moved)
  }

  claim are_paired(result, fates, origins.size)
  claim every move in result { origins[move.to] == move.from }

  var moves = List<Move>()
  for to, origin in origins {
    invariant fates.size == old fates.size and are_paired(moves, fates, to)

    if origin is some(from) and fates[from] is :changed {
      fates[from] = :moved
      moves.push(Move { from, to })
    }
  }

  moves
}

// Adds the arrivals that aren't in a move.
fn add_unmoved(edit files: List<File>, moves: [Move], edit now: Finder) {
  claim now.follows(old now)
  claim if succeeds and now.is_unaltered {
    files == old files + unmoved_files(now.pages, moves, now.pages.count)
  }

  var has_moved = List.filled(now.pages.count, false)
  for done, move in moves {
    invariant has_moved.size == now.pages.count
    invariant every number, flag in has_moved {
      flag == moves[..done].any(each => each.to == number)
    }

    has_moved[move.to] = true
  }

  for number in 0..has_moved.size {
    invariant now.follows(old now)
    invariant if now.is_unaltered { files == old files + unmoved_files(now.pages, moves, number) }

    if has_moved[number] { continue }
    now.go_to(number)
    files.push(file_of(now.reader.entry()))
  }
}

// Returns the entries that are left, and adds the twins' files.
fn unpack_left(fates: [Fate], edit files: List<File>, edit was: Finder) -> List<Entry> {
  claim was.follows(old was)
  claim if succeeds {
    manifest.is_in_order(result) and result.size == fates.count(fate => fate.is_left)
  }

  claim if succeeds and was.is_unaltered {
    result == left_entries(was.pages, fates, fates.size)
      and files == old files + twin_files(was.pages, fates, fates.size)
  }

  claim if succeeds and was.is_unaltered {
    every number, fate in fates { not fate.is_left or result.has(was.pages.entry(number)) }
  }

  var entries = List<Entry>()
  for number, fate in fates {
    invariant was.follows(old was) and manifest.is_in_order(entries)
    invariant entries.size == fates[..number].count(each => each.is_left)
    invariant if was.is_unaltered { entries == left_entries(was.pages, fates, number) }
    invariant if was.is_unaltered { files == old files + twin_files(was.pages, fates, number) }

    if not fate.is_left { continue }
    was.go_to(number)
    entry = was.reader.entry()
    if entries.last() is some(last) and entry.path <= last.path { fail Invalid.damaged }
    if fate is :twin { files.push(file_of(entry)) }
    entries.push(entry)
  }

  entries
}

// Writes a folder's first manifest as its files are read, and sets aside all that go into it.
pub fn record<E>(
  root: io.Folder,
  pace: Pace,
  write: fn([u8]) fails E | io.Error | Invalid,
) -> (Tree, Aside) {
  claim if succeeds { reading.is_in_order(result.0.files) }

  var walked = read(root, Pages.empty(), pace, write)
  walked.seen.complete([])
  (take walked.seen, Aside { new: walked.arrival_count })
}

// What a walk has found. `seen` has the files that are neither unchanged nor arrivals.
data Walked { is_unchanged: List<Bool>, arrival_count: Size = 0, seen: Tree = Tree {} }

// Passes on a manifest of the files that were read at new paths.
fn read<E>(
  root: io.Folder,
  known: Pages,
  pace: Pace,
  write: fn([u8]) fails E | io.Error | Invalid,
) -> Walked {
  var walked = Walked { is_unchanged: List.filled(known.count, false) }, draft = Draft()
  walking.walk(root, known, pace, (take batch) => {
    walked.add(batch, edit draft.packer)
    draft.spill(write)
  })

  draft.finish(write)
  walked
}

fn Walked.add(edit self, take batch: Batch, edit arrivals: Packer) {
  // All that the batch has is added, and nothing else.
  claim @is_unchanged.size == old @is_unchanged.size and every number, was in old @is_unchanged {
    @is_unchanged[number] == (was or (old batch.unchanged).has(number))
  }

  claim arrivals.added == old arrivals.added + old batch.arrivals.added
  claim @arrival_count == old @arrival_count + old batch.arrivals.count
  claim @seen.files == old @seen.files + old batch.files
  claim @seen.blind_spots == old @seen.blind_spots + old batch.blind_spots

  for number in batch.unchanged { @is_unchanged[number] = true }
  @seen.add(batch)
  @arrival_count += batch.arrivals.count
  arrivals.append(take batch.arrivals)
}

fn file_of(entry: Entry) -> File {
  claim verdicts.is_unchanged(Entry { ..entry, suspect: none }, result)

  stamp = Stamp { size: entry.contents.size, modified: entry.modified }
  File { path: entry.path, stamp, reading: :summed(entry.contents) }
}

pub fn Sifted.aside(self) -> Aside {
  // Each known entry is counted once.
  claim @entries.size + result.unchanged + result.moved == @known.count and result.new == 0
  claim result.moved == @fates.count(fate => fate is :moved)

  Aside { unchanged: @fates.count(fate => fate is :unchanged), moved: @moves.size }
}

// Goes through the moves that were set aside.
pub type MoveReader { moves: [Move], from: Finder, to: Finder }

pub fn MoveReader.new(sifted: Sifted) -> MoveReader {
  MoveReader { moves: sifted.moves, from: Finder(sifted.known), to: Finder(sifted.arrivals) }
}

// Returns the next move's old path and its new one.
pub fn MoveReader.next(edit self) -> (Text, Text)? {
  // Each move is given once, in turn.
  claim if succeeds { (result is none) == (old @moves).is_empty() }
  claim if succeeds and result is some((from, to)) {
    move = (old @moves)[0]
    @moves == (old @moves)[1..]
      and (if @from.is_unaltered { from == @from.pages.entry(move.from).path })
      and (if @to.is_unaltered { to == @to.pages.entry(move.to).path })
  }

  move = try @moves.first()
  @moves = @moves[1..]
  @from.go_to(move.from)
  @to.go_to(move.to)
  (@from.reader.path_text(), @to.reader.path_text())
}

// The unchanged files' entries, those of the moved files at their new paths, and `next`.
pub spec fn Sifted.to_save(self, next: [Entry]) -> List<Entry> {
  unchanged_entries(@known, @fates, @fates.size) + moved_entries(@arrivals, @moves) + next
}

spec fn unchanged_entries(known: Pages, fates: [Fate], end: Int) -> List<Entry> {
  range_list(0, end)
    .filter(number => fates.get(number) == :unchanged)
    .map(number => known.entry(number))
}

spec fn moved_entries(arrivals: Pages, moves: [Move]) -> List<Entry> {
  moves.map(move => arrivals.entry(move.to))
}

// Whether `write_manifest` would write the entries that the manifest has already.
pub fn Sifted.is_up_to_date(self, next: [Entry]) -> Bool {
  claim if result and @is_unaltered {
    is_permutation(@to_save(next), @known.first_entries(@known.count))
  }

  proof if @moves.is_empty() { unmoved_entries_stay(@known, @fates, @fates.size) }
  @moves.is_empty() and next == @entries
}

proof fn unmoved_entries_stay(known: Pages, fates: [Fate], end: Int) {
  require 0 <= end <= fates.size and not fates.has(:moved)
  claim is_permutation(
    unchanged_entries(known, fates, end) + left_entries(known, fates, end),
    known.first_entries(end),
  )

  if end > 0 {
    spec last = end - 1
    unmoved_entries_stay(known, fates, last)
    prove known.first_entries(end) == known.first_entries(last) + [known.entry(last)]
    if fates[last].is_left {
      prove left_entries(known, fates, end)
        == left_entries(known, fates, last) + [known.entry(last)]
      prove unchanged_entries(known, fates, end) == unchanged_entries(known, fates, last)
    } else {
      prove left_entries(known, fates, end) == left_entries(known, fates, last)
      prove unchanged_entries(known, fates, end)
        == unchanged_entries(known, fates, last) + [known.entry(last)]
    }
  }
}

// Writes a manifest of the files that were set aside, and the entries in `next`.
pub fn Sifted.write_manifest<E>(self, next: [Entry], write: fn([u8]) fails E | io.Error | Invalid) {
  proved require manifest.is_in_order(next)

  // Each is saved exactly once, and nothing else is.
  claim before Draft.finish(draft, _) {
    if pages.are_unaltered() { is_permutation(draft.packer.added, @to_save(next)) }
  }

  claim if succeeds { Draft.finish returned _ }

  var merge = Merge { entries: next, moves: @moves, finder: Finder(@arrivals) }
  var was = Finder(@known)
  for number, fate in @fates {
    invariant identical(was.pages, @known)
    invariant if pages.are_unaltered() { was.is_unaltered and merge.finder.is_unaltered }
    invariant if was.is_unaltered and merge.finder.is_unaltered {
      is_permutation(
        merge.all(),
        unchanged_entries(@known, @fates, number) + moved_entries(@arrivals, @moves) + next,
      )
    }

    if fate is not :unchanged { continue }
    was.go_to(number)
    merge.add_before(was.reader.path, write)
    merge.draft.packer.add_packed(was.reader)
    merge.draft.spill(write)
  }

  merge.add_before(none, write)
  merge.draft.finish(write)
}

// A draft, and the entries and moves that have yet to go into it.
type Merge {
  draft: Draft = Draft(),
  entries: [Entry],
  moves: [Move],
  finder: Finder,  // of the arrivals
}

spec fn Merge.all(self) -> List<Entry> {
  @draft.packer.added + moved_entries(@finder.pages, @moves) + @entries
}

// Whether nothing has been lost or repeated since then.
spec fn Merge.follows(self, earlier: Merge) -> Bool {
  @finder.follows(earlier.finder)
    and if @finder.is_unaltered { is_permutation(@all(), earlier.all()) }
}

// Adds those whose paths are before `limit`, or all if there's none.
fn Merge.add_before<E>(edit self, limit: [u8]?, write: fn([u8]) fails E | io.Error | Invalid) {
  claim if succeeds { @follows(old self) }
  claim if succeeds and limit is none { @entries.is_empty() and @moves.is_empty() }
  claim if pages.are_unaltered() and old @finder.is_unaltered { @finder.is_unaltered }

  while @add_one_before(limit) {
    invariant @follows(old self)
    invariant if pages.are_unaltered() and old @finder.is_unaltered { @finder.is_unaltered }

    @draft.spill(write)
  }
}

// Adds the first of those in order of path. Returns false if there's none before `limit`.
fn Merge.add_one_before(edit self, limit: [u8]?) -> Bool {
  claim if succeeds { @follows(old self) }
  claim if succeeds and limit is none { result or (@entries.is_empty() and @moves.is_empty()) }
  claim if pages.are_unaltered() and old @finder.is_unaltered { @finder.is_unaltered }

  if @moves.first() is some(move) {
    @finder.go_to(move.to)
    path = @finder.reader.path
    if is_before(path, limit) and is_before(path, @entries.first()?.path.bytes) {
      @draft.packer.add_packed(@finder.reader)
      @moves = @moves[1..]
      return true
    }
  }

  entry = @entries.first() else return false
  if not is_before(entry.path, limit) { return false }
  @draft.packer.add_entry(entry)
  @entries = @entries[1..]
  true
}

fn is_before(path: [u8], limit: [u8]?) -> Bool { path < (limit else return true) }
