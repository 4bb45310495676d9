// Matches old entries to present files.
import ./manifest { Entry }
import ./pairing { Pairing }
import ./reading { File }

// Both lists are in order of path.
pub fn pair_up(entries: [Entry], files: [File]) -> Pairing {
  var pairs = Pairing.new(entries.size, files.size)
  for entry, occupant in find_occupants(entries, files) {
    if occupant is some(file) { pairs.add(entry, file) }
  }

  pairs
}

// Returns the file that's now at each entry's path.
fn find_occupants(entries: [Entry], files: [File]) -> List<Size?> {
  var occupants = List<Size?>(), next: Size = 0
  for entry in entries {
    while next < files.size and files[next].path < entry.path { next += 1 }
    occupants.push(if next < files.size and files[next].path == entry.path { next } else { none })
  }

  occupants
}
