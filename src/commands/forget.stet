// `forget` gives up the sums of missing files, which only the user may ask for.
import error
import io
import ../choosing { Choice, is_to_be_forgotten }
import ../manifest { Entry }
import ../packing
import ../pages { Pages }
import ../place { Place }
import ../report { Outcome }

pub fn run(place: Place, names: [Text]) -> Outcome {
  // Just the missing entries that the user named are given up.
  claim before packing.write_all(next, _) {
    last Pages.entries returned entries
      and next == entries.filter(entry => not is_to_be_forgotten(entry, names))
  }

  claim if succeeds { Place.save returned _ and packing.write_all returned _ }

  _lock = place.lock()
  (next, paths) = next_manifest(place.load().entries(), names)
  if choosing.unused_name(names, paths) is some(name) {
    fail error.other("no scan has recorded a missing file at {name}, so nothing was forgotten")
  }

  place.save(write => packing.write_all(next, write))
  io.write_stdout(report.describe_given_up(paths, present: []))
  :all_clear
}

// Returns the next manifest, and the paths of the entries that it leaves out.
fn next_manifest(entries: [Entry], names: [Text]) -> (List<Entry>, List<Text>) {
  claim result.0 == entries.filter(entry => not is_to_be_forgotten(entry, names))
  claim result.1
    == entries.filter(entry => is_to_be_forgotten(entry, names)).map(entry => entry.path)

  choice = Choice(names)
  var next = List<Entry>(), paths = List<Text>()
  for entry in entries {
    if choice.forgets(entry) { paths.push(entry.path) } else { next.push(entry) }
  }

  (next, paths)
}
