// Matches old entries to present files. `pair_up` has the steps in order, and the modules in
// matching/ have the details of each.
import ./manifest { Entry }
import ./matching/evidence { Evidence }
import ./matching/moves
import ./matching/owners
import ./matching/pairing { Pairing }
import ./matching/suspects
import ./reading { File }
import ./verdicts

pub spec fn are_in_order(entries: [Entry], files: [File]) -> Bool {
  manifest.is_in_order(entries) and reading.is_in_order(files)
}

pub fn pair_up(entries: [Entry], files: [File]) -> Pairing {
  proved require are_in_order(entries, files)
  claim result.file_of.size == entries.size and result.entry_of.size == files.size
  claim every e, entry in entries {
    every f, file in files {
      if entry.path == file.path
          and (verdicts.changed_silently(entry, file) or entry.standing is :suspect(_)) {
        result.file_of[e] == f
      }
    }
  }

  claim every entry in entries {
    every f, file in files {
      if entry.path == file.path and verdicts.judge(entry, file).is_damage {
        result.entry_of[f] is not none or verdicts.is_known(file, entries)
      }
    }
  }

  claim every e, entry in entries {
    every f, file in files {
      if verdicts.changed_under_rounding(entry, file) and not verdicts.is_known(file, entries) {
        result.file_of[e] == f
      }
    }
  }

  // 1. Some files belong to the entry at their path, whatever else is in the folder.
  in_place = pair_by_path(entries, files)
  var settled = Pairing.new(entries.size, files.size)
  settled.adopt(in_place, (entry, file) => owners.has_stayed(entries[entry], files[file]))
  prove every e, partner in settled.file_of { partner is none or partner == in_place.file_of[e] }
  if not settled.file_of.has(none) { return settled }

  evidence = Evidence(entries, files, in_place, stayed: settled)
  harmed = owners.find_harmed(settled, evidence)
  spec stayed = settled

  // Step 7 watches over each file that looks harmed, unless it has stayed or is a known file.
  prove every e, entry in entries {
    every f, file in files {
      if entry.path == file.path and verdicts.judge(entry, file).is_damage {
        stayed.file_of[e] == f or harmed.has((e, f)) or verdicts.is_known(file, entries)
      }
    }
  }

  loop {
    invariant settled.extends(stayed)

    var pairs = copy settled
    free = evidence.free_in(pairs)

    // 2. Suspects that have moved go first, so that a good copy can't lift the suspicion while the
    // damaged file is still about.
    suspects.follow(edit pairs, free, evidence)

    // 3. The clues suggest where the other entries have gone.
    likely = moves.guess(pairs, free, evidence)

    // 4. An entry that has just gone takes a file from its still missing twin. This waits for all
    // the clues, so that it can't take the entry of a file that was both moved and damaged.
    moves.prefer_just_gone(edit pairs, likely, evidence)

    // 5. The other guesses stand, unless one would put suspicion on a healthy empty file.
    blanks = suspects.Blanks(entries)
    pairs.adopt(likely, (entry, file) => not blanks.vouch_for(files[file], entries[entry]))

    // 6. What still shares a path was changed in place.
    pairs.adopt(evidence.in_place, (_, _) => true)

    // 7. A file that looks harmed where it lies gets its entry back, unless a convincing move has
    // parted them. That frees whatever each was paired with, so it's all done again from step 2.
    wronged = owners.find_wronged(harmed, pairs, entries, files)
    if wronged.is_empty() { return pairs }
    for (entry, file) in wronged { settled.add(entry, file) }
  }
}

// Pairs each entry with the file at its path, and no others. That's all that a backup needs.
pub fn pair_by_path(entries: [Entry], files: [File]) -> Pairing {
  proved require are_in_order(entries, files)
  claim result.file_of.size == entries.size and result.entry_of.size == files.size
  claim every e, entry in entries {
    every f, file in files { (entry.path == file.path) == (result.file_of[e] == f) }
  }

  var pairs = Pairing.new(entries.size, files.size)
  for entry, occupant in find_occupants(entries, files) {
    if occupant is some(file) { pairs.add(entry, file) }
  }

  pairs
}

// Returns the file that's now at each entry's path.
fn find_occupants(entries: [Entry], files: [File]) -> List<Size?> {
  claim result.size == entries.size
  claim if are_in_order(entries, files) {
    every e, entry in entries {
      every f, file in files { (entry.path == file.path) == (result[e] == f) }
    }
  }

  var occupants = List<Size?>(), next: Size = 0
  for done, entry in entries {
    invariant occupants.size == done and next <= files.size
    invariant if are_in_order(entries, files) and done < entries.size {
      every f in 0..next { files[f].path < entries[done].path }
    }

    // Each entry that's done has the file at its path, if there is one.
    invariant if are_in_order(entries, files) {
      every e in 0..done {
        every f, file in files { (entries[e].path == file.path) == (occupants[e] == f) }
      }
    }

    while next < files.size and files[next].path < entry.path { next += 1 }

    occupants.push(if next < files.size and files[next].path == entry.path { next } else { none })
  }

  occupants
}
