// Matches old entries to present files.
import ./manifest { Entry }
import ./moves
import ./pairing { Pairing }
import ./reading { File }
import ./verdicts

pub spec fn are_in_order(entries: [Entry], files: [File]) -> Bool {
  manifest.is_in_order(entries) and reading.is_in_order(files)
}

pub fn pair_up(entries: [Entry], files: [File]) -> Pairing {
  proved require are_in_order(entries, files)
  claim result.file_of.size == entries.size and result.entry_of.size == files.size
  claim every e, entry in entries {
    every f, file in files {
      if entry.path == file.path
          and (verdicts.changed_silently(entry, file) or entry.standing is :suspect(_)) {
        result.file_of[e] == f
      }
    }
  }

  var pairs = Pairing.new(entries.size, files.size)
  occupants = find_occupants(entries, files)
  for entry, occupant in occupants {
    if occupant is some(file) and has_stayed(entries[entry], files[file]) { pairs.add(entry, file) }
  }

  moves.follow(edit pairs, entries, files, occupants)

  // What still shares a path was changed in place.
  for entry, occupant in occupants {
    if occupant is some(file) and pairs.are_free(entry, file) { pairs.add(entry, file) }
  }

  pairs
}

pub fn pair_by_path(entries: [Entry], files: [File]) -> Pairing {
  proved require are_in_order(entries, files)
  claim result.file_of.size == entries.size and result.entry_of.size == files.size
  claim every e, entry in entries {
    every f, file in files { (entry.path == file.path) == (result.file_of[e] == f) }
  }

  var pairs = Pairing.new(entries.size, files.size)
  for entry, occupant in find_occupants(entries, files) {
    if occupant is some(file) { pairs.add(entry, file) }
  }

  pairs
}

// Whether the file at an entry's path is that entry's, whatever else is in the folder. So no move
// can explain damage away, or put another entry at the path of one that's under suspicion.
fn has_stayed(entry: Entry, file: File) -> Bool {
  :summed(now) = file.reading else return true
  entry.standing is :suspect(_)
    or (now.size == entry.contents.size and file.stamp.modified == entry.modified)
    or now == entry.contents
}

// Returns the file that's now at each entry's path.
fn find_occupants(entries: [Entry], files: [File]) -> List<Size?> {
  claim result.size == entries.size
  claim if are_in_order(entries, files) {
    every e, entry in entries {
      every f, file in files { (entry.path == file.path) == (result[e] == f) }
    }
  }

  var occupants = List<Size?>(), next: Size = 0
  for done, entry in entries {
    invariant occupants.size == done and next <= files.size
    invariant if are_in_order(entries, files) and done < entries.size {
      every f in 0..next { files[f].path < entries[done].path }
    }

    invariant if are_in_order(entries, files) {
      every e in 0..done {
        every f, file in files { (entries[e].path == file.path) == (occupants[e] == f) }
      }
    }

    while next < files.size and files[next].path < entry.path {
      invariant if are_in_order(entries, files) {
        every f in 0..next { files[f].path < entry.path }
      }

      next += 1
    }

    occupants.push(if next < files.size and files[next].path == entry.path { next } else { none })
  }

  occupants
}
