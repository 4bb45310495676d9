// Matches old entries to present files.
import ./manifest { Entry }
import ./matching/evidence { Evidence }
import ./matching/moves
import ./matching/pairing { Pairing }
import ./reading { File }
import ./verdicts

pub spec fn are_in_order(entries: [Entry], files: [File]) -> Bool {
  manifest.is_in_order(entries) and reading.is_in_order(files)
}

pub fn pair_up(entries: [Entry], files: [File]) -> Pairing {
  proved require are_in_order(entries, files)
  claim result.file_of.size == entries.size and result.entry_of.size == files.size
  claim every e, entry in entries {
    every f, file in files {
      if entry.path == file.path
          and (verdicts.changed_silently(entry, file) or entry.standing is :suspect(_)) {
        result.file_of[e] == f
      }
    }
  }

  claim every entry in entries {
    every f, file in files {
      if entry.path == file.path and verdicts.judge(entry, file).is_damage {
        result.entry_of[f] is not none or verdicts.is_known(file, entries)
      }
    }
  }

  claim every e, entry in entries {
    every f, file in files {
      if verdicts.changed_under_rounding(entry, file) and not verdicts.is_known(file, entries) {
        result.file_of[e] == f
      }
    }
  }

  in_place = pair_by_path(entries, files)
  var settled = Pairing.new(entries.size, files.size)
  for entry, occupant in in_place.file_of {
    if occupant is some(file) and has_stayed(entries[entry], files[file]) {
      settled.add(entry, file)
    }
  }

  if not settled.file_of.has(none) { return settled }
  evidence = Evidence(entries, files, in_place, stayed: settled)

  // A file that looks harmed where it lies keeps its entry, unless the moves show it to be another
  // file. Settling it frees whatever that entry was paired with, so they're then followed again.
  harmed = find_harmed(settled, evidence)
  spec stayed = settled
  loop {
    invariant settled.extends(stayed)

    pairs = pair_the_rest(settled, evidence)
    wronged = find_wronged(harmed, pairs, entries, files)
    if wronged.is_empty() { return pairs }
    for (entry, file) in wronged { settled.add(entry, file) }
  }
}

fn pair_the_rest(settled: Pairing, evidence: Evidence) -> Pairing {
  claim result.extends(settled)

  var pairs = copy settled
  moves.follow(edit pairs, evidence)

  // What still shares a path was changed in place.
  for entry, occupant in evidence.in_place.file_of {
    if occupant is some(file) and pairs.are_free(entry, file) { pairs.add(entry, file) }
  }

  pairs
}

// Returns each free entry whose path has a file that would be damage to it, and that file. One
// whose origin is free too is left out, since that one has moved there intact.
fn find_harmed(stayed: Pairing, evidence: Evidence) -> List<(Size, Size)> {
  require evidence.in_place.file_of.size == evidence.entries.size,
    stayed.file_of.size == evidence.entries.size
  claim every e, occupant in evidence.in_place.file_of {
    if occupant is some(f)
        and f < evidence.files.size
        and verdicts.judge(evidence.entries[e], evidence.files[f]).is_damage {
      stayed.file_of[e] is not none
        or result.has((e, f))
        or verdicts.is_known(evidence.files[f], evidence.entries)
    }
  }

  var harmed = List<(Size, Size)>()
  for entry, occupant in evidence.in_place.file_of {
    if occupant is some(file)
        and stayed.file_of[entry] is none
        and verdicts.judge(evidence.entries[entry], evidence.files[file]).is_damage
        and not (evidence.origins[file] is some(origin) and stayed.file_of[origin] is none) {
      harmed.push((entry, file))
    }
  }

  harmed
}

// Returns those of the `harmed` that were parted without good reason.
fn find_wronged(
  harmed: [(Size, Size)],
  pairs: Pairing,
  entries: [Entry],
  files: [File],
) -> List<(Size, Size)> {
  claim if result.is_empty() {
    every (entry, file) in harmed {
      pairs.file_of[entry] == file
        or (pairs.entry_of[file] is not none and not has_size_of(entries[entry], files[file]))
    }
  }

  parted = harmed.filter(((entry, file)) => pairs.file_of[entry] != file)
  if parted.is_empty() { return [] }

  var holders = Map<u64, Int>()
  for entry in entries { holders.increment(entry.contents.fingerprint()) }
  parted.filter(((position, file)) => {
    other = pairs.entry_of[file] else return true
    owner = entries[position]
    if has_size_of(owner, files[file]) { return true }  // Its time was only rounded.

    // If the entry has a twin, a good file elsewhere may be the twin's.
    has_left = pairs.file_of[position] is some(moved)
      and files[moved].reading is :summed(now)
      and now == owner.contents
      and holders[now.fingerprint()] == 1
    not (has_left or came_from(entries[other], files[file], owner))
  })
}

fn has_size_of(entry: Entry, file: File) -> Bool {
  file.reading is :summed(now) and now.size == entry.contents.size
}

// Whether the file shows by itself that it's this entry's, and not what's left of its path's owner:
// it has brought another time, or it has the entry's contents and not the owner's first block.
fn came_from(entry: Entry, file: File, owner: Entry) -> Bool {
  :summed(now) = file.reading else return false
  (file.stamp.modified == entry.modified and entry.modified != owner.modified)
    or (now == entry.contents and now.size > 0 and now.sums.first() != owner.contents.sums.first())
}

pub fn pair_by_path(entries: [Entry], files: [File]) -> Pairing {
  proved require are_in_order(entries, files)
  claim result.file_of.size == entries.size and result.entry_of.size == files.size
  claim every e, entry in entries {
    every f, file in files { (entry.path == file.path) == (result.file_of[e] == f) }
  }

  var pairs = Pairing.new(entries.size, files.size)
  for entry, occupant in find_occupants(entries, files) {
    if occupant is some(file) { pairs.add(entry, file) }
  }

  pairs
}

// Whether the file at an entry's path is that entry's, whatever else is in the folder. So no move
// can explain damage away, or put another entry at the path of one that's under suspicion.
fn has_stayed(entry: Entry, file: File) -> Bool {
  :summed(now) = file.reading else return true
  entry.standing is :suspect(_)
    or (now.size == entry.contents.size and file.stamp.modified == entry.modified)
    or now == entry.contents
}

// Returns the file that's now at each entry's path.
fn find_occupants(entries: [Entry], files: [File]) -> List<Size?> {
  claim result.size == entries.size
  claim if are_in_order(entries, files) {
    every e, entry in entries {
      every f, file in files { (entry.path == file.path) == (result[e] == f) }
    }
  }

  var occupants = List<Size?>(), next: Size = 0
  for done, entry in entries {
    invariant occupants.size == done and next <= files.size
    invariant if are_in_order(entries, files) and done < entries.size {
      every f in 0..next { files[f].path < entries[done].path }
    }

    invariant if are_in_order(entries, files) {
      every e in 0..done {
        every f, file in files { (entries[e].path == file.path) == (occupants[e] == f) }
      }
    }

    while next < files.size and files[next].path < entry.path { next += 1 }

    occupants.push(if next < files.size and files[next].path == entry.path { next } else { none })
  }

  occupants
}
