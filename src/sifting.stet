// Sets aside the files that are unchanged, still missing or have simply moved, so that only the
// rest are unpacked and compared.
//
// Leaving those out changes no other finding, unless an unchanged file has the same contents as a
// file or an entry that's left. It may then be a copy's original or a healthy duplicate, so it
// stays. The entries that are dropped are set aside first, and nothing is compared with them.
part merging

import io
import ./excluding
import ./manifest { Entry, Invalid, Reader }
import ./matching
import ./packing { Draft, Packer }
import ./pages { Finder, Pages }
import ./reading { File, Stamp }
import ./simple_moves { Leads, Move }
import ./tree { Tree }
import ./verdicts { Role }
import ./walking { Batch, Pace }

// Moves are confirmed in order of their old paths, so each may need another page of the arrivals.
const arrival_page_length = 512

pub type Sifted {
  // These are left to compare.
  pub readonly entries: List<Entry>,
  pub readonly seen: Tree,

  pub readonly known: Pages,
  fates: List<Fate>,                           // one for each of the known entries
  arrivals: Pages,                             // the files that were read at new paths
  moves: List<Move>,                           // in order of their new paths
  dropped: List<Dropped>,                      // in order of path
  pub readonly is_unaltered: ProofOnly<Bool>,  // as in `pages.are_unaltered`
}
  claim matching.are_in_order(@entries, @seen.files)
  // Each known entry is unchanged, away, dropped, in one move, or left to compare as it was saved.
  claim @fates.size == @known.count and are_paired(@moves, @fates, @arrivals.count)
  claim @entries.size == @fates.count(fate => fate.is_left)
  claim @dropped.size == @fates.count(fate => fate is :dropped)
  claim if @is_unaltered { @entries == left_entries(@known, @fates, @fates.size) }
  claim if @is_unaltered { @dropped == dropped_entries(@known, @fates, @fates.size) }
  claim if @is_unaltered { are_missing_if_away(@known, @fates) }
  claim if @is_unaltered {
    every move in @moves {
      simple_moves.is_simple(@known.entry(move.from), @arrivals.entry(move.to))
    }
  }

// What becomes of a known entry. A `twin` is unchanged, but has the contents of one that's left.
// One that's `away` is still missing, and no file could be taken for it.
table Fate  | is_left: Bool {
  unchanged | false
  away      | false
  dropped   | false
  moved     | false
  twin      | true
  changed   | true
}

spec fn are_missing_if_away(known: Pages, fates: [Fate]) -> Bool {
  every number, fate in fates {
    fate is not :away or known.entry(number).standing is :missing
  }
}

// Whether just the entries that have moved are in a move, and no entry or arrival is in two.
spec fn are_paired(moves: [Move], fates: [Fate], arrival_count: Int) -> Bool {
  moves.size == fates.count(fate => fate is :moved)
    and (every move in moves { move.from < fates.size and move.to < arrival_count })
    and (every number, fate in fates {
      moves.count(move => move.from == number) == Int(fate is :moved)
    })
    and every j in 0..moves.size {
      every i in 0..j { moves[i].to < moves[j].to }
    }
}

// These four are about the numbers below `end`.
spec fn left_entries(known: Pages, fates: [Fate], end: Int) -> List<Entry> {
  range_list(0, end)
    .filter(number => fates.get(number)?.is_left == true)
    .map(number => known.entry(number))
}

spec fn dropped_entries(known: Pages, fates: [Fate], end: Int) -> List<Dropped> {
  range_list(0, end)
    .filter(number => fates.get(number) == :dropped)
    .map(number => dropped_of(known.entry(number)))
}

spec fn twin_files(known: Pages, fates: [Fate], end: Int) -> List<File> {
  range_list(0, end)
    .filter(number => fates.get(number) == :twin)
    .map(number => file_of(known.entry(number)))
}

spec fn unmoved_files(arrivals: Pages, moves: [Move], end: Int) -> List<File> {
  range_list(0, end)
    .filter(number => not moves.any(move => move.to == number))
    .map(number => file_of(arrivals.entry(number)))
}

// An entry that's left out of the run, and out of the next manifest.
pub data Dropped { path: Text, was_missing: Bool }

spec fn dropped_of(entry: Entry) -> Dropped {
  Dropped { path: entry.path, was_missing: entry.standing is :missing }
}

// Only the user can give up the good sums of a file that's under suspicion, by accepting it. A
// backup's check saves nothing, and ignores suspicion.
spec fn is_to_be_dropped(entry: Entry, patterns: [Text], role: Role) -> Bool {
  excluding.is_excluded(entry.path, patterns)
    and (role is :backup or entry.standing is not :suspect(_))
}

// How many files were set aside, and which entries were dropped.
pub data Aside {
  unchanged: Size = 0,
  moved: Size = 0,
  new: Size = 0,
  still_missing: Size = 0,
  dropped: [Dropped] = [],
}

// Whether a file that should be there wasn't looked for.
pub fn Aside.drops_expected(self) -> Bool { @dropped.any(each => not each.was_missing) }

pub fn sift(
  root: io.Folder,
  take known: Pages,
  pace: Pace = Pace {},
  role: Role = :original,
  patterns: [Text] = [],
) -> Sifted {
  claim if succeeds { identical(result.known, old known) }
  claim if succeeds and role is :backup { result.aside().moved == 0 }

  // No entry is dropped unless a pattern matches a name in its path.
  claim if succeeds {
    every each in result.aside().dropped { excluding.is_excluded(each.path, patterns) }
  }

  var packed = List<u8>()
  walked = read(root, known, patterns, pace, piece => packed.extend(piece))
  set_aside(
    known,
    walked.is_unchanged,
    Pages.of(packed, arrival_page_length),
    take walked.seen,
    role,
    patterns,
  )
}

// Each file that the walk found is one that `is_unchanged`, or one of the `arrivals`, or in `seen`.
// The leads only make proposals, so no claim here depends on them.
fn set_aside(
  take known: Pages,
  is_unchanged: [Bool],
  take arrivals: Pages,
  take seen: Tree,
  role: Role,
  patterns: [Text],
) -> Sifted {
  require is_unchanged.size == known.count
  claim if succeeds {
    identical(result.known, old known) and identical(result.arrivals, old arrivals)
  }

  claim if succeeds {
    every number, fate in result.fates { is_unchanged[number] == (fate is :unchanged | :twin) }
  }

  claim if succeeds and role is :backup { result.moves.is_empty() }

  claim if succeeds {
    every each in result.dropped { excluding.is_excluded(each.path, patterns) }
  }

  claim if succeeds and result.is_unaltered {
    every number, fate in result.fates {
      (fate is :dropped)
        == (not is_unchanged[number]
          and is_to_be_dropped(result.known.entry(number), patterns, role))
    }
  }

  // No pattern costs a damaged file its good sums.
  claim if succeeds and role is :original and result.is_unaltered {
    every number, fate in result.fates {
      fate is not :dropped or result.known.entry(number).standing is not :suspect(_)
    }
  }

  // Unless it's dropped, no entry is set aside if it's under suspicion, or if its path has a file
  // that changed.
  claim if succeeds and result.is_unaltered {
    every number in 0..is_unchanged.size {
      entry = result.known.entry(number)
      if entry.standing is :suspect(_) or any file in old seen.files { file.path == entry.path } {
        is_unchanged[number] or result.fates[number] is :dropped or result.entries.has(entry)
      }
    }
  }

  // Each file that isn't set aside is left to compare, exactly once.
  claim if succeeds and result.is_unaltered {
    is_permutation(
      result.seen.files,
      old seen.files
        + unmoved_files(result.arrivals, result.moves, result.arrivals.count)
        + twin_files(result.known, result.fates, result.fates.size)
        + tree.stand_ins(result.entries, old seen.blind_spots, patterns),
    )
  }

  var fates = is_unchanged.map(each => if each { Fate.unchanged } else { Fate.changed })
  var was = Finder(known), now = Finder(arrivals)
  dropped = mark_dropped(edit fates, patterns, role, edit was)
  spec after_drops = fates
  taken = Set.of(seen.files.map(file => file.path[..]))
  leads = Leads(known, fates.map(fate => fate is not :changed), arrivals, seen, taken, role)
  mark_twins(edit fates, leads.twins(known, is_unchanged))
  mark_away(edit fates, leads, taken, edit was)
  origins: List<Size?> = match role {
    :original => confirm_origins(leads.moves(), taken, edit was, edit now)
    :backup => []
  }

  moves = make_moves(origins, edit fates)
  add_unmoved(edit seen.files, moves, edit now)
  entries = unpack_left(fates, edit seen.files, edit was)
  seen.complete(entries, patterns)
  proof same_drops(known, after_drops, fates, fates.size)
  spec is_unaltered = was.is_unaltered and now.is_unaltered
  prove every number, fate in fates {
    if is_unaltered and fate is :moved {
      known.entry(number).standing is :sound
        and every file in old seen.files { file.path != known.entry(number).path }
    }
  } by {
    count_range(moves, move => move.from == number)
  }

  Sifted {
    entries,
    seen,
    known,
    fates,
    arrivals,
    moves,
    dropped,
    is_unaltered: proof_only(is_unaltered),
  }
}

fn mark_dropped(
  edit fates: List<Fate>,
  patterns: [Text],
  role: Role,
  edit was: Finder,
) -> List<Dropped> {
  proved require not fates.has(:dropped)
  claim was.follows(old was)
  claim fates.size == old fates.size and every number, fate in old fates {
    fates[number] == fate or (fate is :changed and fates[number] is :dropped)
  }

  claim if succeeds {
    result.size == fates.count(fate => fate is :dropped)
      and every each in result { excluding.is_excluded(each.path, patterns) }
  }

  claim if succeeds and was.is_unaltered {
    result == dropped_entries(was.pages, fates, fates.size) and every number, fate in old fates {
      (fates[number] is :dropped)
        == (fate is :changed and is_to_be_dropped(was.pages.entry(number), patterns, role))
    }
  }

  var dropped = List<Dropped>()
  if patterns.is_empty() { return dropped }
  for number in 0..fates.size {
    invariant dropped.size == fates.count(fate => fate is :dropped)
    invariant if was.is_unaltered { dropped == dropped_entries(was.pages, fates, number) }

    if fates[number] is not :changed { continue }
    was.go_to(number)
    standing = was.reader.details.standing
    path = was.reader.path_text()
    if role is :original and standing is :suspect(_) { continue }
    if excluding.excludes_path(patterns, path) {
      spec before = fates
      fates[number] = :dropped
      proof same_drops(was.pages, before, fates, number)
      dropped.push(Dropped { path, was_missing: standing is :missing })
    }
  }

  dropped
}

proof fn same_drops(known: Pages, before: [Fate], after: [Fate], end: Int) {
  require 0 <= end <= before.size and before.size == after.size
  require every number in 0..end { (before[number] is :dropped) == (after[number] is :dropped) }
  claim dropped_entries(known, before, end) == dropped_entries(known, after, end)

  if end > 0 { same_drops(known, before, after, end - 1) }
}

fn mark_twins(edit fates: List<Fate>, twins: [Size]) {
  claim fates.size == old fates.size and every number, fate in old fates {
    fates[number] == fate or (fate is :unchanged and fates[number] is :twin)
  }

  for number in twins {
    if fates[number] is :unchanged { fates[number] = :twin }
  }
}

// `was` finds the known entries. `taken` has the paths of the files that changed in place.
fn mark_away(edit fates: List<Fate>, leads: Leads, taken: Set<Str>, edit was: Finder) {
  claim was.follows(old was)
  claim fates.size == old fates.size and every number, fate in old fates {
    fates[number] == fate or (fate is :changed and fates[number] is :away)
  }

  claim if was.is_unaltered {
    every number, fate in old fates {
      entry = was.pages.entry(number)
      fates[number] == fate or (entry.standing is :missing and not taken.has(entry.path))
    }
  }

  for number in 0..fates.size {
    if fates[number] is not :changed { continue }
    was.go_to(number)
    if was.reader.details.standing is :missing
        and not taken.has(was.reader.path_text())
        and not leads.is_open(was.reader.fingerprint()) {
      fates[number] = :away
    }
  }
}

// Returns the entry that each arrival came from, if that was proposed and really is a simple move.
// `was` finds the known entries, and `now` the arrivals. `taken` has the paths of the files that
// changed in place.
fn confirm_origins(
  proposed: [Move],
  taken: Set<Str>,
  edit was: Finder,
  edit now: Finder,
) -> List<Size?> {
  claim was.follows(old was) and now.follows(old now)
  claim if succeeds { result.size == now.pages.count }
  claim if succeeds and was.is_unaltered and now.is_unaltered {
    are_simple(result, was.pages, now.pages, taken)
  }

  var origins = List<Size?>.filled(now.pages.count, none)
  for move in proposed {
    was.go_to(move.from)
    now.go_to(move.to)
    if not taken.has(was.reader.path_text()) and simple_moves.confirms(was.reader, now.reader) {
      origins[move.to] = move.from
    }
  }

  origins
}

spec fn are_simple(origins: [Size?], known: Pages, arrivals: Pages, taken: Set<Str>) -> Bool {
  every to, origin in origins {
    if origin is some(from) {
      simple_moves.is_simple(known.entry(from), arrivals.entry(to))
        and not taken.has(known.entry(from).path)
    }
  }
}

// An entry only moves once, and not if its file is unchanged.
fn make_moves(origins: [Size?], edit fates: List<Fate>) -> List<Move> {
  proved require not fates.has(:moved)
  claim fates.size == old fates.size and every number, fate in old fates {
    fates[number] == fate or (fate is :changed and fates[number] is :moved)
  }

  claim are_paired(result, fates, origins.size)
  claim every move in result { origins[move.to] == move.from }

  var moves = List<Move>()
  for to, origin in origins {
    invariant fates.size == old fates.size and are_paired(moves, fates, to)

    if origin is some(from) and fates[from] is :changed {
      fates[from] = :moved
      moves.push(Move { from, to })
    }
  }

  moves
}

// Adds the arrivals that aren't in a move.
fn add_unmoved(edit files: List<File>, moves: [Move], edit now: Finder) {
  claim now.follows(old now)
  claim if succeeds and now.is_unaltered {
    files == old files + unmoved_files(now.pages, moves, now.pages.count)
  }

  var has_moved = List.filled(now.pages.count, false)
  for done, move in moves {
    invariant every number, flag in has_moved {
      flag == moves[..done].any(each => each.to == number)
    }

    has_moved[move.to] = true
  }

  for number in 0..has_moved.size {
    invariant if now.is_unaltered { files == old files + unmoved_files(now.pages, moves, number) }

    if has_moved[number] { continue }
    now.go_to(number)
    files.push(file_of(now.reader.entry()))
  }
}

// Returns the entries that are left, and adds the twins' files.
fn unpack_left(fates: [Fate], edit files: List<File>, edit was: Finder) -> List<Entry> {
  claim was.follows(old was)
  claim if succeeds {
    manifest.is_in_order(result) and result.size == fates.count(fate => fate.is_left)
  }

  claim if succeeds and was.is_unaltered {
    result == left_entries(was.pages, fates, fates.size)
      and files == old files + twin_files(was.pages, fates, fates.size)
  }

  claim if succeeds and was.is_unaltered {
    every number, fate in fates { not fate.is_left or result.has(was.pages.entry(number)) }
  }

  var entries = List<Entry>()
  for number, fate in fates {
    invariant was.follows(old was) and manifest.is_in_order(entries)
    invariant entries.size == fates[..number].count(each => each.is_left)
    invariant if was.is_unaltered { entries == left_entries(was.pages, fates, number) }
    invariant if was.is_unaltered { files == old files + twin_files(was.pages, fates, number) }

    if not fate.is_left { continue }
    was.go_to(number)
    entry = was.reader.entry()
    if entries.last() is some(last) and entry.path <= last.path { fail Invalid.damaged }
    if fate is :twin { files.push(file_of(entry)) }
    entries.push(entry)
  }

  entries
}

// Writes a folder's first manifest as its files are read, and sets aside all that go into it.
pub fn record<E>(
  root: io.Folder,
  patterns: [Text],
  pace: Pace,
  write: fn([u8]) fails E | io.Error | Invalid,
) -> (Tree, Aside) {
  claim if succeeds { reading.is_in_order(result.0.files) }

  var walked = read(root, Pages.empty(), patterns, pace, write)
  walked.seen.complete([], patterns)
  (take walked.seen, Aside { new: walked.arrival_count })
}

// What a walk has found. `seen` has the files that are neither unchanged nor arrivals.
data Walked { is_unchanged: List<Bool>, arrival_count: Size = 0, seen: Tree = Tree {} }

// Passes on a manifest of the files that were read at new paths.
fn read<E>(
  root: io.Folder,
  known: Pages,
  patterns: [Text],
  pace: Pace,
  write: fn([u8]) fails E | io.Error | Invalid,
) -> Walked {
  var walked = Walked { is_unchanged: List.filled(known.count, false) }
  var draft = Draft(has_missing: false)
  walking.walk(root, known, patterns, pace, (take batch) => {
    walked.add(batch, edit draft.packer)
    draft.spill(write)
  })

  draft.finish(write)
  walked
}

fn Walked.add(edit self, take batch: Batch, edit arrivals: Packer) {
  // All that the batch has is added, and nothing else.
  claim @is_unchanged.size == old @is_unchanged.size and every number, was in old @is_unchanged {
    @is_unchanged[number] == (was or (old batch.unchanged).has(number))
  }

  claim arrivals.added == old arrivals.added + old batch.arrivals.added
  claim @arrival_count == old @arrival_count + old batch.arrivals.count
  claim @seen.files == old @seen.files + old batch.files
  claim @seen.blind_spots == old @seen.blind_spots + old batch.blind_spots

  for number in batch.unchanged { @is_unchanged[number] = true }
  @seen.add(batch)
  @arrival_count += batch.arrivals.count
  arrivals.append(take batch.arrivals)
}

fn file_of(entry: Entry) -> File {
  claim verdicts.is_unchanged(Entry { ..entry, standing: :sound }, result)

  File { path: entry.path, stamp: Stamp.of_entry(entry), reading: :summed(entry.contents) }
}
