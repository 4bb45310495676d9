// What all the steps of the pairing go by.
import system { FileTime }
import ../manifest { Entry }
import ../reading { File }
import ../verdicts
import ./clues { Candidate }
import ./pairing { Pairing }

pub type Evidence {
  pub readonly entries: [Entry],
  pub readonly files: [File],
  // Each entry, with the file that's now at its path.
  pub readonly in_place: Pairing,
  // For each file that hasn't stayed and isn't empty, an entry that has its time and contents, as
  // after a move or a copy. If there are several, it's one that hasn't stayed either.
  pub readonly origins: List<Size?>,
}
  claim @origins.size == @files.size
    and every f, origin in @origins { origin is none or verdicts.is_known(@files[f], @entries) }

// `stayed` has the pairs that are certain, whatever else is in the folder.
pub fn Evidence.new(
  entries: [Entry],
  files: [File],
  take in_place: Pairing,
  stayed: Pairing,
) -> Evidence {
  from entries, files

  var positions = Map<(FileTime, u64), Size>()
  for has_stayed in [true, false] {
    for position, entry in entries {
      if has_stayed != (stayed.file_of[position] is not none) { continue }
      positions[(entry.modified, entry.contents.fingerprint())] = position
    }
  }

  origins: List<Size?> = List.filled_by(files.size, file => {
    if stayed.entry_of[file] is none { origin_of(files[file], entries, positions) } else { none }
  })

  Evidence { entries, files, in_place, origins }
}

// `positions` has the entries, by time and fingerprint.
fn origin_of(file: File, entries: [Entry], positions: Map<(FileTime, u64), Size>) -> Size? {
  claim result is none or verdicts.is_known(file, entries)

  :summed(now) = file.reading else return none
  origin = try positions.get((file.stamp.modified, now.fingerprint()))
  is_same = entries[origin].modified == file.stamp.modified and entries[origin].contents == now
  if is_same and file.stamp.size > 0 { origin } else { none }
}

pub fn Evidence.entry(self, position: Size) -> Candidate {
  Candidate.of_entry(position, @entries[position])
}

pub fn Evidence.file(self, position: Size) -> Candidate {
  Candidate.of_file(position, @files[position], is_known: @origins[position] is not none)
}

// The entries and files that have no partner, in order of path.
pub data Free {
  entries: List<Candidate> = [],
  suspects: List<Candidate> = [],  // those of the entries, with the sums that they last had
  files: List<Candidate> = [],
}

pub fn Evidence.free_in(self, pairs: Pairing) -> Free {
  var free = Free {}
  for position, partner in pairs.file_of {
    if partner is not none { continue }
    free.entries.push(@entry(position))
    if Candidate.of_suspect(position, @entries[position]) is some(suspect) {
      free.suspects.push(suspect)
    }
  }

  for position, partner in pairs.entry_of {
    if partner is none { free.files.push(@file(position)) }
  }

  free
}
