// Finds where files have gone, among the entries and files that have no partner yet.
part suspects

import system { FileTime }
import xxh
import ../blocks { Contents }
import ./likeness { Versions }
import ../manifest { Entry }
import ./pairing { Pairing }
import ../reading { File, Stamp }

type Sums = last_seen | good | closest | ignored

// What an entry and a file have to share to be paired. The suspects' rows are for
// `follow_suspects`, and the rest are then tried in order. Those that go by size and time come
// before those that go by sums alone, since otherwise a healthy twin could take the entry of a file
// that was both moved and damaged. Each row that goes by the closest sums only chooses among the
// pairs that a later row would allow.
table Clue         | sums: Sums | by_size: Bool | by_time: Bool | by_name: Bool {
  suspect_in_full  | :last_seen | false         | true          | true
  suspect_and_name | :last_seen | false         | false         | true
  suspect_and_time | :last_seen | false         | true          | false
  suspect          | :last_seen | false         | false         | false
  everything       | :good      | true          | true          | true
  sums_and_stamp   | :good      | true          | true          | false
  blocks_and_name  | :closest   | true          | true          | true
  blocks           | :closest   | true          | true          | false
  stamp_and_name   | :ignored   | true          | true          | true
  stamp            | :ignored   | true          | true          | false
  sums_and_name    | :good      | true          | false         | true
  sums_alone       | :good      | true          | false         | false
  blocks_left      | :closest   | false         | true          | true
  time_and_name    | :ignored   | false         | true          | true
}

// An entry or a file, reduced to what the clues look at. The u64s are fingerprints.
data Candidate {
  position: Size,
  stamp: Stamp,
  name: u64,
  good: u64?,
  last_seen: u64?,
  closest: u64? = none,  // the good sums of an entry, or those that a file is most like
  is_intact: Bool = false,  // It's a file that has some entry's time and contents, and isn't empty.
  is_missing: Bool = false,  // It's an entry that an earlier scan found missing.
}

data Match { sums: u64?, size: Size?, time: FileTime?, name: u64? }

fn Candidate.of_entry(position: Size, entry: Entry) -> Candidate {
  good = entry.contents.fingerprint()
  Candidate {
    position,
    stamp: entry.stamp(),
    name: name_fingerprint(entry.path),
    good,
    last_seen: entry.standing.last_seen(),
    closest: good,
    is_missing: entry.standing is :missing,
  }
}

// `recorded` has each entry's time and fingerprint.
fn Candidate.of_file(position: Size, file: File, recorded: Set<(FileTime, u64)>) -> Candidate {
  sums: u64? = if file.reading is :summed(contents) { contents.fingerprint() } else { none }
  Candidate {
    position,
    stamp: file.stamp,
    name: name_fingerprint(file.path),
    good: sums,
    last_seen: sums,
    is_intact: file.stamp.size > 0
      and sums is some(now)
      and recorded.has((file.stamp.modified, now)),
  }
}

fn name_fingerprint(path: Str) -> u64 { xxh.xxh64(manifest.name_of(path)) }

// Returns none if the clue doesn't apply to this candidate.
fn Candidate.seen_by(self, clue: Clue) -> Match? {
  // All empty files have the same sums, so those alone say nothing.
  if @stamp.size == 0 and not clue.by_time and not clue.by_name { return none }

  // Missing entries pile up over the years, so weaker clues would raise more and more false alarms.
  is_strong = clue.sums is :good or (clue.by_name and clue.by_size and clue.by_time)
  if @is_missing and not is_strong { return none }

  sums: u64? = match clue.sums {
    :last_seen => try @last_seen
    :good => try @good
    :closest => try @closest
    :ignored if @is_intact => return none  // It isn't a damaged version of anything.
    :ignored => none
  }

  Match {
    sums,
    size: if clue.by_size { @stamp.size } else { none },
    time: if clue.by_time { @stamp.modified } else { none },
    name: if clue.by_name { @name } else { none },
  }
}

// `occupants` has the file that's now at each entry's path.
pub fn follow(edit pairs: Pairing, entries: [Entry], files: [File], occupants: [Size?]) {
  claim pairs.extends(old pairs)

  var free = List<Candidate>(), targets = List<Candidate>()
  var owners = Map<Size, Size>()  // for a file, the free entry that has its path
  for entry, partner in pairs.file_of {
    if partner is not none { continue }
    free.push(Candidate.of_entry(entry, entries[entry]))
    if occupants[entry] is some(file) { owners[file] = entry }
  }

  if free.is_empty() { return }
  recorded = Set.of(entries.map(entry => (entry.modified, entry.contents.fingerprint())))
  for file, partner in pairs.entry_of {
    if partner is none { targets.push(Candidate.of_file(file, files[file], recorded)) }
  }

  follow_suspects(edit pairs, entries, files, targets, owners)
  var sources = movable(free, targets, owners), likely = copy pairs
  for clue in Clue.all {
    if clue.sums is :last_seen { continue }
    sources.retain(source => likely.file_of[source.position] is none)
    targets.retain(target => likely.entry_of[target.position] is none)
    if clue is :blocks_and_name { find_closest(edit targets, sources, entries, files) }
    offered = targets.filter(target => {
      owner = owners.get(target.position) else return true
      likely.file_of[owner] is not none or overrules(clue, target.stamp, entries[owner])
    })

    pair_by(edit likely, clue, sources, offered)
  }

  prefer_just_gone(edit pairs, likely, entries, files, occupants)
  blanks = Blanks(entries)
  for entry, partner in likely.file_of {
    file = partner else continue
    if pairs.are_free(entry, file) and not blanks.vouch_for(files[file], entries[entry]) {
      pairs.add(entry, file)
    }
  }
}

// Gives a file that's `likely` to be a still missing entry's to a twin that has just gone, if that
// would be left with none. This comes after all the clues, so that it can't take the entry of a
// file that was both moved and damaged.
fn prefer_just_gone(
  edit pairs: Pairing,
  likely: Pairing,
  entries: [Entry],
  files: [File],
  occupants: [Size?],
) {
  claim pairs.extends(old pairs)

  var gone = List<Candidate>(), returned = List<Candidate>()
  for position, entry in entries {
    if pairs.file_of[position] is not none { continue }
    is_in_place = occupants[position] is some(file) and likely.entry_of[file] is none
    match (entry.standing, likely.file_of[position]) {
      (:missing, some(file)) if files[file].reading is :summed(now) and now == entry.contents =>
        returned.push(Candidate.of_file(file, files[file], Set()))
      (:sound | :suspect(_), none) if not is_in_place =>
        gone.push(Candidate.of_entry(position, entry))
      else => {}
    }
  }

  for clue in Clue.all {
    if clue.sums is not :good { continue }
    gone.retain(source => pairs.file_of[source.position] is none)
    returned.retain(target => pairs.entry_of[target.position] is none)
    pair_by(edit pairs, clue, gone, returned)
  }
}

// This waits until the intact moves are paired, so that few entries' blocks have to be indexed.
fn find_closest(edit targets: [Candidate], sources: [Candidate], entries: [Entry], files: [File]) {
  times = Set.of(targets.map(target => target.stamp.modified))
  namesakes = Sightings(targets, :stamp_and_name)
  var good = List<read Contents>()
  for source in sources {
    if source.is_missing and not namesakes.has(source) { continue }
    if times.has(source.stamp.modified) { good.push(entries[source.position].contents) }
  }

  versions = Versions(good)
  for edit target in targets {
    if not target.is_intact and files[target.position].reading is :summed(now) {
      target.closest = versions.closest(now)
    }
  }
}

// Whether the clue can show that a file isn't just what's left of the entry at its path. A cut
// keeps the name, may keep the time, and may leave nothing, so those don't show it.
fn overrules(clue: Clue, stamp: Stamp, owner: Entry) -> Bool {
  (stamp.size > 0 and (clue.by_size or clue.sums is :last_seen | :good))
    or (clue.by_time and stamp.modified != owner.modified)
}

// An entry can have moved if its path is vacant, if another entry's file has taken it, as in a
// swap, or if its size and time turn up elsewhere with other sums. Otherwise it was changed in
// place, and any twin is a copy. A missing entry's size and time only count along with its name.
fn movable(free: [Candidate], targets: [Candidate], owners: Map<Size, Size>) -> List<Candidate> {
  if owners.is_empty() { return free }

  stamps = Sightings(free, :stamp)
  missing = Sightings(free.filter(entry => entry.is_missing), :stamp_and_name)
  sums = Sightings(free, :sums_alone)
  suspects = Sightings(free, :suspect)
  var stayed = Set<Size>()
  for target in targets {
    owner = owners.get(target.position) else continue
    if not (stamps.has(target) or missing.has(target) or sums.has(target) or suspects.has(target)) {
      stayed.add(owner)
    }
  }

  filled = targets.filter(target => target.stamp.size > 0)
  altered = Sightings(filled, :stamp)
  namesakes = Sightings(filled, :stamp_and_name)
  free.filter(entry => not stayed.has(entry.position) or altered.has(entry) or namesakes.has(entry))
}

// What one clue sees in some candidates.
type Sightings { clue: Clue, matches: Set<Match> }

fn Sightings.new(candidates: [Candidate], clue: Clue) -> Sightings {
  Sightings { clue, matches: Set.of(candidates.filter_map(candidate => candidate.seen_by(clue))) }
}

fn Sightings.has(self, candidate: Candidate) -> Bool {
  candidate.seen_by(@clue) is some(key) and @matches.has(key)
}

// Where several match, they're paired in order of path, but twins that are still missing go last.
fn pair_by(edit pairs: Pairing, clue: Clue, sources: [Candidate], targets: [Candidate]) {
  claim pairs.extends(old pairs)

  var waiting = Map<Match, List<Size>>()
  for goes_last in [true, false] {
    for source in reverse sources {
      if goes_last != (source.is_missing and clue.sums is :good) { continue }
      if source.seen_by(clue) is some(key) { waiting.get_or_insert(key, []).push(source.position) }
    }
  }

  for target in targets {
    key = target.seen_by(clue) else continue
    edit group = waiting.get(key) else continue
    if group.pop() is some(entry) { pairs.add(entry, target.position) }
  }
}
