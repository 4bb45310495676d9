// Decides whether a file belongs to its owner, which is the entry that has its path.
//
// A file that `has_stayed` does, whatever else is in the folder. Any other does too, unless a move
// parts them. There are three checks on such a move, so that damage can't pass for one:
// - The owner is only looked for elsewhere if it's among the `entries_that_may_have_left`.
// - A clue is only tried on the `files_on_offer`, for which it's strong enough.
// - If the file would be damage to its owner, the move that was found has to be a convincing one.
//   That takes the whole pairing to tell, so `find_wronged` looks at it afterward.
import ../manifest { Entry }
import ../reading { File }
import ../verdicts
import ./clues { Candidate, Clue, Sightings }
import ./evidence { Evidence, Free }
import ./pairing { Pairing }

// No move can explain away silent damage or a failed read, or put another entry at the path of one
// that's under suspicion.
pub fn has_stayed(owner: Entry, file: File) -> Bool {
  :summed(now) = file.reading else return true
  owner.standing is :suspect(_)
    or (now.size == owner.contents.size and file.stamp.modified == owner.modified)
    or now == owner.contents
}

// An entry may have left if its path is vacant, if the file there could be a free entry's, as in a
// swap, or if its size and time turn up elsewhere with other sums. Otherwise it was changed in
// place, and any twin is a copy. A missing entry's size and time only count along with its name.
pub fn entries_that_may_have_left(free: Free, evidence: Evidence) -> List<Candidate> {
  owner_of = evidence.in_place.entry_of
  if free.files.all(file => owner_of[file.position] is none) { return free.entries }

  by_stamp = Clue { by_size: true, by_time: true }
  by_stamp_and_name = Clue { ..by_stamp, by_name: true }
  stamps = Sightings(free.entries, by_stamp)
  missing = Sightings(free.entries.filter(entry => entry.is_missing), by_stamp_and_name)
  sums = Sightings(free.entries, Clue { sums: :same })
  last_seen = Sightings(free.suspects, Clue { sums: :same })
  var changed_in_place = Set<Size>()
  for file in free.files {
    owner = owner_of[file.position] else continue
    if not (stamps.has(file) or missing.has(file) or sums.has(file) or last_seen.has(file)) {
      changed_in_place.add(owner)
    }
  }

  filled = free.files.filter(file => file.stamp.size > 0)
  altered = Sightings(filled, by_stamp)
  namesakes = Sightings(filled, by_stamp_and_name)
  free.entries.filter(entry => {
    not changed_in_place.has(entry.position) or altered.has(entry) or namesakes.has(entry)
  })
}

// Returns the files that the clue may give to other entries. Unless `pairs` has found a file's
// owner elsewhere, the clue has to show that the file isn't just what's left of it. A cut keeps the
// name, may keep the time, and may leave nothing, so those don't show it.
pub fn files_on_offer(
  files: [Candidate],
  clue: Clue,
  pairs: Pairing,
  evidence: Evidence,
) -> List<Candidate> {
  files.filter(file => {
    owner = evidence.in_place.entry_of[file.position] else return true
    pairs.file_of[owner] is not none
      or (file.stamp.size > 0 and (clue.by_size or clue.sums is :same))
      or (clue.by_time and file.stamp.modified != evidence.entries[owner].modified)
  })
}

// Returns each free owner whose file would be damage to it, and that file. One whose origin is free
// too is left out, since that one has moved there intact.
pub fn find_harmed(stayed: Pairing, evidence: Evidence) -> List<(Size, Size)> {
  require evidence.in_place.file_of.size == evidence.entries.size,
    stayed.file_of.size == evidence.entries.size
  claim every e, occupant in evidence.in_place.file_of {
    if occupant is some(f)
        and f < evidence.files.size
        and verdicts.judge(evidence.entries[e], evidence.files[f]).is_damage {
      stayed.file_of[e] is not none
        or result.has((e, f))
        or verdicts.is_known(evidence.files[f], evidence.entries)
    }
  }

  var harmed = List<(Size, Size)>()
  for entry, occupant in evidence.in_place.file_of {
    if occupant is some(file)
        and stayed.file_of[entry] is none
        and verdicts.judge(evidence.entries[entry], evidence.files[file]).is_damage
        and not (evidence.origins[file] is some(origin) and stayed.file_of[origin] is none) {
      harmed.push((entry, file))
    }
  }

  harmed
}

// Returns those of the `harmed` that `pairs` has parted without a convincing move.
pub fn find_wronged(
  harmed: [(Size, Size)],
  pairs: Pairing,
  entries: [Entry],
  files: [File],
) -> List<(Size, Size)> {
  claim if result.is_empty() {
    every (entry, file) in harmed {
      pairs.file_of[entry] == file
        or (pairs.entry_of[file] is not none and not has_size_of(entries[entry], files[file]))
    }
  }

  parted = harmed.filter(((entry, file)) => pairs.file_of[entry] != file)
  if parted.is_empty() { return [] }

  var holders = Map<u64, Int>()
  for entry in entries { holders.increment(entry.contents.fingerprint()) }
  parted.filter(((position, file)) => {
    other = pairs.entry_of[file] else return true
    owner = entries[position]
    if has_size_of(owner, files[file]) { return true }  // Its time was only rounded.

    // If the owner has a twin, a good file elsewhere may be the twin's.
    has_left = pairs.file_of[position] is some(moved)
      and files[moved].reading is :summed(now)
      and now == owner.contents
      and holders[now.fingerprint()] == 1
    not (has_left or came_from(entries[other], files[file], owner))
  })
}

fn has_size_of(entry: Entry, file: File) -> Bool {
  file.reading is :summed(now) and now.size == entry.contents.size
}

// Whether the file shows by itself that it's this entry's, and not what's left of its owner: it has
// brought another time, or it has the entry's contents and not the owner's first block.
fn came_from(entry: Entry, file: File, owner: Entry) -> Bool {
  :summed(now) = file.reading else return false
  (file.stamp.modified == entry.modified and entry.modified != owner.modified)
    or (now == entry.contents and now.size > 0 and now.sums.first() != owner.contents.sums.first())
}
