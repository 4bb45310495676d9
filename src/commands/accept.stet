// `accept` gives up the good sums of files under suspicion, which only the user may ask for.
import error
import io
import ../choosing { Choice, is_to_be_accepted }
import ../findings
import ../manifest { Entry }
import ../matching
import ../packing
import ../pages { Pages }
import ../place { Place }
import ../reading { File }
import ../report { Outcome }
import ../tree
import ../verdicts

// The files are read again, in case they were restored after the last scan.
pub fn run(place: Place, names: [Text]) -> Outcome {
  // Just the chosen files are read, and what's saved is what `next_manifest` makes of them.
  claim before tree.read_paths(_, paths) {
    last Pages.entries returned entries
      and paths == entries.filter(entry => is_to_be_accepted(entry, names)).map(entry => entry.path)
  }

  claim before packing.write_all(next, _) {
    last Pages.entries returned entries
      and last tree.read_paths returned present
      and next == next_manifest(entries, names, present)
  }

  _lock = place.lock()
  entries = place.load().entries()
  choice = Choice(names)
  paths = entries.filter(entry => choice.accepts(entry)).map(entry => copy entry.path)
  if choosing.unused_name(names, paths) is some(name) {
    fail error.other("no scan has recorded damage at {name}, so nothing was accepted")
  }

  present = tree.read_paths(io.Folder.open_to_read(place.folder), paths)
  next = next_manifest(entries, names, present)
  place.save(write => packing.write_all(next, write))
  io.write_stdout(report.describe_given_up(paths, present))
  :all_clear
}

// `present` has those of the chosen files that still exist.
pub fn next_manifest(entries: [Entry], names: [Text], present: [File]) -> List<Entry> {
  // An entry is only given up if it's under suspicion, and the user named it.
  claim every entry in entries { is_to_be_accepted(entry, names) or result.has(entry) }

  // Each file that was read is recorded as it is now, and nothing else is added.
  claim every file in present {
    file.reading is not :summed(_) or any entry in result { verdicts.is_unchanged(entry, file) }
  }

  claim every entry in result {
    entries.has(entry) or any file in present { verdicts.is_unchanged(entry, file) }
  }

  // Nothing that the user named stays under suspicion.
  claim every entry in result { not is_to_be_accepted(entry, names) }

  claim if matching.are_in_order(entries, present) and every file in present {
    any entry in entries { entry.path == file.path and is_to_be_accepted(entry, names) }
  } {
    manifest.is_in_order(result)
  }

  choice = Choice(names)
  var next = entries.filter(entry => not choice.accepts(entry))
  added = present.filter_map(file => findings.first_entry(file))
  prove if manifest.is_in_order(entries) { manifest.is_in_order(next) }
  prove if reading.is_in_order(present) { manifest.is_in_order(added) }
  prove every entry in next { entries.has(entry) and not is_to_be_accepted(entry, names) }
  prove every entry in added {
    any file in present { file.path == entry.path }
  }

  next.append(added)
  manifest.put_in_order(next)
}
