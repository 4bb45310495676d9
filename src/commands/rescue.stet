// `rescue` rebuilds the recorded versions of files in a folder of their own, which is called OUT.
import error
import file_details
import io
import ../choosing { Choice, is_to_be_rescued }
import ../pages { Pages }
import ../place { Place }
import ../rebuilding
import ../report { Outcome }
import ../sources { Sources }
import ./output

pub fn run(place: Place, names: [Text], into: Path, backups: [Path]) -> Outcome {
  // Nothing outside OUT is changed, since no other folder is made, or opened to be changed.
  claim never uses files except [
    files.read,
    file_details.make_folder,
    io.Folder.open_to_edit,
    io.Folder.lock,
    rebuilding.rebuild,
  ]

  claim before file_details.make_folder(path, mode, _) {
    identical(path, into) and mode == 0o700 and output.is_apart(into, place.folder, backups)
  }

  claim before io.Folder.open_to_edit(path) {
    identical(path, into) and output.is_apart(into, place.folder, backups)
  }

  // Just the chosen files are rebuilt, in a folder that was empty, from drafts at no recorded path.
  claim before rebuilding.rebuild(_, rebuilt, prefix, _) {
    last Pages.entries returned entries
      and rebuilt == entries.filter(entry => is_to_be_rescued(entry, names))
      and (every entry in entries { not entry.path.starts_with(prefix) })
      and output.is_empty returned true
  }

  claim if succeeds {
    last rebuilding.rebuild returned attempts
      and result.exit_code == if attempts.all(attempt => attempt is :rescued) { 0 } else { 1 }
  }

  entries = place.load().entries()
  choice = Choice(names)
  chosen = entries.filter(entry => choice.rescues(entry))
  if choosing.unused_in_rescue(names, chosen) is some(name) {
    fail error.other("no scan has recorded damage at {name} or a file with that path")
  }

  roots = open_roots(place.folder, backups)
  out = output.open(into, place.folder, backups)

  // Another rescue may be about to fill it.
  _lock = out.lock()
  if not output.is_empty(out) { fail out.error("", :not_empty) }

  var sources = Sources(roots, chosen)
  attempts = rebuilding.rebuild(out, chosen, rebuilding.draft_prefix(entries), edit sources)
  expect_written(attempts)
  io.write_stdout(report.describe_rescue(chosen, attempts))
  if attempts.all(attempt => attempt is :rescued) { :all_clear } else { :alarm }
}

// The folder's own disk may have died, so the backups will do without it.
fn open_roots(folder: Path, backups: [Path]) -> List<io.Folder> {
  var roots = backups.map(backup => io.Folder.open_to_read(backup))
  roots.insert(0, io.Folder.open_to_read(folder)) catch e { Log.line("rotcheck: {e}") }
  roots
}

fn expect_written(attempts: [rebuilding.Attempt]) {
  for attempt in attempts {
    if attempt is :unwritten(failure) { Log.line("rotcheck: {failure}") }
  }

  if attempts.any(attempt => attempt is :unwritten(_)) {
    rescued = attempts.count(attempt => attempt is :rescued)
    fail error.other("not every file could be written: {rescued} of {attempts.size} rescued")
  }
}
