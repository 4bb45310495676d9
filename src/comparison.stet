// All that a run has found out about a folder, and so all that its report has to say.
import ./findings { Finding }
import ./manifest { Entry }
import ./matching
import ./sifting { Aside, MoveReader, Sifted }
import ./tree { Tree }
import ./verdicts { Role }

pub data Comparison {
  role: Role,
  entries: [Entry],
  seen: read Tree,
  found: List<Finding>,       // about those entries and files
  aside: Aside,               // what didn't have to be compared
  moves: MoveReader? = none,  // the paths of the moves that were set aside
}

// This is for a run that has set no moves aside.
pub fn Comparison.new(
  entries: [Entry],
  seen: Tree,
  aside: Aside = Aside {},
  role: Role = :original,
) -> Comparison {
  proved require matching.are_in_order(entries, seen.files)

  found = match role {
    :original => findings.compare(entries, seen.files)
    :backup => findings.compare_backup(entries, seen.files)
  }

  Comparison { role, entries, seen, found, aside }
}

pub fn Comparison.of(sifted: Sifted, role: Role = :original) -> Comparison {
  var comparison = Comparison(sifted.entries, sifted.seen, sifted.aside(), role)
  comparison.moves = MoveReader(sifted)
  comparison
}
