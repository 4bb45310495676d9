// Matches old entries to present files.
import ./manifest { Entry }
import ./matching/evidence { Evidence }
import ./matching/moves
import ./matching/owners
import ./matching/pairing { Pairing }
import ./reading { File }
import ./verdicts

pub spec fn are_in_order(entries: [Entry], files: [File]) -> Bool {
  manifest.is_in_order(entries) and reading.is_in_order(files)
}

pub fn pair_up(entries: [Entry], files: [File]) -> Pairing {
  proved require are_in_order(entries, files)
  claim result.file_of.size == entries.size and result.entry_of.size == files.size
  claim every e, entry in entries {
    every f, file in files {
      if entry.path == file.path
          and (verdicts.changed_silently(entry, file) or entry.standing is :suspect(_)) {
        result.file_of[e] == f
      }
    }
  }

  claim every entry in entries {
    every f, file in files {
      if entry.path == file.path and verdicts.judge(entry, file).is_damage {
        result.entry_of[f] is not none or verdicts.is_known(file, entries)
      }
    }
  }

  claim every e, entry in entries {
    every f, file in files {
      if verdicts.changed_under_rounding(entry, file) and not verdicts.is_known(file, entries) {
        result.file_of[e] == f
      }
    }
  }

  in_place = pair_by_path(entries, files)
  var settled = Pairing.new(entries.size, files.size)
  for entry, occupant in in_place.file_of {
    if occupant is some(file) and owners.has_stayed(entries[entry], files[file]) {
      settled.add(entry, file)
    }
  }

  if not settled.file_of.has(none) { return settled }
  evidence = Evidence(entries, files, in_place, stayed: settled)

  // A file that looks harmed where it lies keeps its entry, unless the moves show it to be another
  // file. Settling it frees whatever that entry was paired with, so they're then followed again.
  harmed = owners.find_harmed(settled, evidence)
  spec stayed = settled
  loop {
    invariant settled.extends(stayed)

    pairs = pair_the_rest(settled, evidence)
    wronged = owners.find_wronged(harmed, pairs, entries, files)
    if wronged.is_empty() { return pairs }
    for (entry, file) in wronged { settled.add(entry, file) }
  }
}

fn pair_the_rest(settled: Pairing, evidence: Evidence) -> Pairing {
  claim result.extends(settled)

  var pairs = copy settled
  moves.follow(edit pairs, evidence)

  // What still shares a path was changed in place.
  for entry, occupant in evidence.in_place.file_of {
    if occupant is some(file) and pairs.are_free(entry, file) { pairs.add(entry, file) }
  }

  pairs
}

pub fn pair_by_path(entries: [Entry], files: [File]) -> Pairing {
  proved require are_in_order(entries, files)
  claim result.file_of.size == entries.size and result.entry_of.size == files.size
  claim every e, entry in entries {
    every f, file in files { (entry.path == file.path) == (result.file_of[e] == f) }
  }

  var pairs = Pairing.new(entries.size, files.size)
  for entry, occupant in find_occupants(entries, files) {
    if occupant is some(file) { pairs.add(entry, file) }
  }

  pairs
}

// Returns the file that's now at each entry's path.
fn find_occupants(entries: [Entry], files: [File]) -> List<Size?> {
  claim result.size == entries.size
  claim if are_in_order(entries, files) {
    every e, entry in entries {
      every f, file in files { (entry.path == file.path) == (result[e] == f) }
    }
  }

  var occupants = List<Size?>(), next: Size = 0
  for done, entry in entries {
    invariant occupants.size == done and next <= files.size
    invariant if are_in_order(entries, files) and done < entries.size {
      every f in 0..next { files[f].path < entries[done].path }
    }

    invariant if are_in_order(entries, files) {
      every e in 0..done {
        every f, file in files { (entries[e].path == file.path) == (occupants[e] == f) }
      }
    }

    while next < files.size and files[next].path < entry.path { next += 1 }

    occupants.push(if next < files.size and files[next].path == entry.path { next } else { none })
  }

  occupants
}
