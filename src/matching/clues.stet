// What an entry and a file can have in common, and how to pair those that do. A clue has no rank of
// its own, so each step of the pairing lists the ones that it tries.
import system { FileTime }
import xxh
import ../manifest { Entry }
import ../reading { File, Stamp }
import ./pairing { Pairing }

// What a clue asks of the contents. The `same` sums imply the same size. A damaged file is
// `closest` to the good version that has most of its blocks.
pub type Sums = same | closest | ignored

// What an entry and a file have to share to be paired.
pub data Clue {
  sums: Sums = :ignored,
  by_size: Bool = false,
  by_time: Bool = false,
  by_name: Bool = false,
}

// An entry or a file, reduced to what the clues look at. The u64s are fingerprints.
pub data Candidate {
  position: Size,
  stamp: Stamp,
  name: u64,
  sums: u64?,                // A file that couldn't be read has none.
  closest: u64? = none,      // the good sums of an entry, or those that a file is most like
  is_known: Bool = false,    // It's a file that has an origin, as evidence.stet says.
  is_missing: Bool = false,  // It's an entry that an earlier scan found missing.
}

pub fn Candidate.of_entry(position: Size, entry: Entry) -> Candidate {
  good = entry.contents.fingerprint()
  Candidate {
    position,
    stamp: Stamp.of_entry(entry),
    name: name_fingerprint(entry.path),
    sums: good,
    closest: good,
    is_missing: entry.standing is :missing,
  }
}

// Returns the entry with the sums that its file had when it was last read, if it's under suspicion.
pub fn Candidate.of_suspect(position: Size, entry: Entry) -> Candidate? {
  last_seen = try entry.standing.last_seen()
  Candidate {
    position,
    stamp: Stamp.of_entry(entry),
    name: name_fingerprint(entry.path),
    sums: last_seen,
  }
}

pub fn Candidate.of_file(position: Size, file: File, is_known: Bool) -> Candidate {
  sums: u64? = if file.reading is :summed(contents) { contents.fingerprint() } else { none }
  Candidate { position, stamp: file.stamp, name: name_fingerprint(file.path), sums, is_known }
}

pub fn name_fingerprint(path: Str) -> u64 { xxh.xxh64(manifest.name_of(path)) }

// What a clue sees of a candidate. Two candidates share the clue if these are equal.
pub data Match { sums: u64?, size: Size?, time: FileTime?, name: u64? }

// Returns none if the clue doesn't apply to this candidate.
pub fn Candidate.seen_by(self, clue: Clue) -> Match? {
  // All empty files have the same sums, so those alone say nothing.
  if @stamp.size == 0 and not clue.by_time and not clue.by_name { return none }

  // Missing entries pile up over the years, so weaker clues would raise more and more false alarms.
  is_strong = clue.sums is :same or (clue.by_name and clue.by_size and clue.by_time)
  if @is_missing and not is_strong { return none }

  sums: u64? = match clue.sums {
    :same => try @sums
    :closest => try @closest
    :ignored if @is_known => return none  // It isn't a damaged version of anything.
    :ignored => none
  }

  Match {
    sums,
    size: if clue.by_size { @stamp.size } else { none },
    time: if clue.by_time { @stamp.modified } else { none },
    name: if clue.by_name { @name } else { none },
  }
}

// What one clue sees in some candidates.
pub type Sightings { clue: Clue, matches: Set<Match> }

pub fn Sightings.new(candidates: [Candidate], clue: Clue) -> Sightings {
  Sightings { clue, matches: Set.of(candidates.filter_map(candidate => candidate.seen_by(clue))) }
}

// Whether the candidate shares the clue with any of them.
pub fn Sightings.has(self, candidate: Candidate) -> Bool {
  candidate.seen_by(@clue) is some(key) and @matches.has(key)
}

// Pairs the entries and files that share the clue. Where several do, they're paired in the order
// that they're given in, but twins that are still missing go last.
pub fn pair_by(edit pairs: Pairing, clue: Clue, entries: [Candidate], files: [Candidate]) {
  claim pairs.extends(old pairs)

  var waiting = Map<Match, List<Size>>()
  for goes_last in [true, false] {
    for entry in reverse entries {
      if goes_last != (entry.is_missing and clue.sums is :same) { continue }
      if entry.seen_by(clue) is some(key) { waiting.get_or_insert(key, []).push(entry.position) }
    }
  }

  for file in files {
    key = file.seen_by(clue) else continue
    edit group = waiting.get(key) else continue
    if group.pop() is some(entry) { pairs.add(entry, file.position) }
  }
}
