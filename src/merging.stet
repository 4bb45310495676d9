// Brings the files that were set aside back into the report and the next manifest.
part of sifting

pub fn Sifted.aside(self) -> Aside {
  // Each known entry is counted once.
  claim @entries.size + result.unchanged + result.moved + result.still_missing + result.dropped.size
      == @known.count
    and result.new == 0
  claim result.moved == @fates.count(fate => fate is :moved)
  claim result.dropped == @dropped
  claim result.still_missing == @fates.count(fate => fate is :away)

  Aside {
    unchanged: @fates.count(fate => fate is :unchanged),
    moved: @moves.size,
    still_missing: @fates.count(fate => fate is :away),
    dropped: @dropped,
  }
}

// Goes through the moves that were set aside.
pub type MoveReader { moves: [Move], from: Finder, to: Finder }

pub fn MoveReader.new(sifted: Sifted) -> MoveReader {
  MoveReader { moves: sifted.moves, from: Finder(sifted.known), to: Finder(sifted.arrivals) }
}

// Returns the next move's old path and its new one.
pub fn MoveReader.next(edit self) -> (Text, Text)? {
  // Each move is given once, in turn.
  claim if succeeds { (result is none) == (old @moves).is_empty() }
  claim if succeeds and result is some((from, to)) {
    move = (old @moves)[0]
    @moves == (old @moves)[1..]
      and (if @from.is_unaltered { from == @from.pages.entry(move.from).path })
      and (if @to.is_unaltered { to == @to.pages.entry(move.to).path })
  }

  move = try @moves.first()
  @moves = @moves[1..]
  @from.go_to(move.from)
  @to.go_to(move.to)
  (@from.reader.path_text(), @to.reader.path_text())
}

// The entries that are unchanged or away, those of the moved files at their new paths, and `next`.
pub spec fn Sifted.to_save(self, next: [Entry]) -> List<Entry> {
  kept_entries(@known, @fates, @fates.size) + moved_entries(@arrivals, @moves) + next
}

spec fn kept_entries(known: Pages, fates: [Fate], end: Int) -> List<Entry> {
  range_list(0, end)
    .filter(number => fates.get(number) is some(:unchanged | :away))
    .map(number => known.entry(number))
}

proof fn keeps_one_more(known: Pages, fates: [Fate], number: Size) {
  require number < fates.size
  claim kept_entries(known, fates, number + 1)
    == if fates[number] is :unchanged | :away {
      kept_entries(known, fates, number) + [known.entry(number)]
    } else {
      kept_entries(known, fates, number)
    }
}

spec fn moved_entries(arrivals: Pages, moves: [Move]) -> List<Entry> {
  moves.map(move => arrivals.entry(move.to))
}

// Whether `write_manifest` would write the entries that the manifest has already.
pub fn Sifted.is_up_to_date(self, next: [Entry]) -> Bool {
  claim if result and @is_unaltered {
    is_permutation(@to_save(next), @known.first_entries(@known.count))
  }

  proof if @moves.is_empty() and @dropped.is_empty() {
    unmoved_entries_stay(@known, @fates, @fates.size)
  }

  @moves.is_empty() and @dropped.is_empty() and next == @entries
}

proof fn unmoved_entries_stay(known: Pages, fates: [Fate], end: Int) {
  require 0 <= end <= fates.size and not fates.has(:moved) and not fates.has(:dropped)
  claim is_permutation(
    kept_entries(known, fates, end) + left_entries(known, fates, end),
    known.first_entries(end),
  )

  if end > 0 {
    spec last = end - 1
    unmoved_entries_stay(known, fates, last)
    prove known.first_entries(end) == known.first_entries(last) + [known.entry(last)]
    if fates[last].is_left {
      prove left_entries(known, fates, end)
        == left_entries(known, fates, last) + [known.entry(last)]
      prove kept_entries(known, fates, end) == kept_entries(known, fates, last)
    } else {
      prove left_entries(known, fates, end) == left_entries(known, fates, last)
      prove kept_entries(known, fates, end)
        == kept_entries(known, fates, last) + [known.entry(last)]
    }
  }
}

// Writes a manifest of the files that were set aside, and the entries in `next`.
pub fn Sifted.write_manifest<E>(self, next: [Entry], write: fn([u8]) fails E | io.Error | Invalid) {
  proved require manifest.is_in_order(next)

  // Each is saved exactly once, and nothing else is.
  claim before Draft.finish(draft, _) {
    if pages.are_unaltered() { is_permutation(draft.packer.added, @to_save(next)) }
  }

  claim if succeeds { Draft.finish returned _ }

  draft = Draft(has_missing: @fates.has(:away) or manifest.has_missing(next))
  var merge = Merge { draft, entries: next, moves: @moves, finder: Finder(@arrivals) }
  var was = Finder(@known)
  for number, fate in @fates {
    invariant identical(was.pages, @known)
    invariant if pages.are_unaltered() { was.is_unaltered and merge.finder.is_unaltered }
    invariant if was.is_unaltered and merge.finder.is_unaltered {
      is_permutation(
        merge.all(),
        kept_entries(@known, @fates, number) + moved_entries(@arrivals, @moves) + next,
      )
    }

    proof keeps_one_more(@known, @fates, number)
    if fate is not :unchanged | :away { continue }
    was.go_to(number)
    spec before = merge.all()
    merge.add_kept(was.reader, write)
    proof if was.is_unaltered and merge.finder.is_unaltered {
      joins_kept(
        before,
        merge.all(),
        kept_entries(@known, @fates, number),
        moved_entries(@arrivals, @moves),
        next,
        @known.entry(number),
      )
    }
  }

  merge.add_before(none, write)
  merge.draft.finish(write)
}

proof fn joins_kept(
  before: [Entry],
  after: [Entry],
  kept: [Entry],
  moved: [Entry],
  next: [Entry],
  entry: Entry,
) {
  require is_permutation(before, kept + moved + next) and is_permutation(after, before + [entry])
  claim is_permutation(after, kept + [entry] + moved + next)
}

// A draft, and the entries and moves that have yet to go into it.
type Merge {
  draft: Draft,
  entries: [Entry],
  moves: [Move],
  finder: Finder,  // of the arrivals
}

spec fn Merge.all(self) -> List<Entry> {
  @draft.packer.added + moved_entries(@finder.pages, @moves) + @entries
}

// Whether nothing has been lost or repeated since then.
spec fn Merge.follows(self, earlier: Merge) -> Bool {
  @finder.follows(earlier.finder)
    and if @finder.is_unaltered { is_permutation(@all(), earlier.all()) }
}

// Adds the entry that the reader is on, after those that come before it.
fn Merge.add_kept<E>(edit self, reader: Reader, write: fn([u8]) fails E | io.Error | Invalid) {
  claim if succeeds { @finder.follows(old @finder) }
  claim if succeeds and @finder.is_unaltered {
    is_permutation(@all(), (old self).all() + [reader.current()])
  }

  claim if pages.are_unaltered() and old @finder.is_unaltered { @finder.is_unaltered }

  @add_before(reader.path, write)
  @draft.packer.add_packed(reader)
  @draft.spill(write)
}

// Adds those whose paths are before `limit`, or all if there's none.
fn Merge.add_before<E>(edit self, limit: [u8]?, write: fn([u8]) fails E | io.Error | Invalid) {
  claim if succeeds { @follows(old self) }
  claim if succeeds and limit is none { @entries.is_empty() and @moves.is_empty() }
  claim if pages.are_unaltered() and old @finder.is_unaltered { @finder.is_unaltered }

  while @add_one_before(limit) { @draft.spill(write) }
}

// Adds the first of those in order of path. Returns false if there's none before `limit`.
fn Merge.add_one_before(edit self, limit: [u8]?) -> Bool {
  claim if succeeds { @follows(old self) }
  claim if succeeds and limit is none { result or (@entries.is_empty() and @moves.is_empty()) }
  claim if pages.are_unaltered() and old @finder.is_unaltered { @finder.is_unaltered }

  if @moves.first() is some(move) {
    @finder.go_to(move.to)
    path = @finder.reader.path
    if is_before(path, limit) and is_before(path, @entries.first()?.path.bytes) {
      @draft.packer.add_packed(@finder.reader)
      @moves = @moves[1..]
      return true
    }
  }

  entry = @entries.first() else return false
  if not is_before(entry.path, limit) { return false }
  @draft.packer.add_entry(entry)
  @entries = @entries[1..]
  true
}

fn is_before(path: [u8], limit: [u8]?) -> Bool { path < (limit else return true) }
