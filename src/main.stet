// The command line, and everything that writes, apart from what's below a rescue's OUT.
import cli
import error
import io
import ./commands/accept
import ./commands/forget
import ./commands/output
import ./commands/rescue
import ./comparison { Comparison }
import ./findings { Finding }
import ./manifest { Entry }
import ./options { Options }
import ./pages { Pages }
import ./place { Place }
import ./report { Outcome }
import ./sifting { Sifted }
import ./verdicts
import ./walking

// The user's files are never changed.
claim never uses files except [files.read, Place.lock, Place.save, Place.keep, rescue.run]

// No other program is ever started.
claim never uses programs

// A manifest is only replaced once the lock was taken, and never unless it passed its checks.
claim before Place.save(_, _) {
  Place.lock returned _ and (Pages.open returned _ or io.exists returned false)
}

const failure_exit_code: u8 = 2

fn expect_no_manifest(place: Place) {
  if io.exists(place.manifest) {
    fail error.other("{place.manifest} already exists. To bring it up to date, run rotcheck scan")
  }
}

fn init(place: Place, patterns: [Text]) -> Outcome {
  _lock = place.lock()
  expect_no_manifest(place)
  root = io.Folder.open_to_read(place.folder)
  var has_begun = false, outcome = Outcome.intact
  place.save(write => {
    has_begun = true

    // The report is owed even if a write fails, which then fails the save as a whole.
    outcome = record(root, patterns, piece => write(piece) catch _ {})

    // That may have taken hours, and the lock doesn't keep out a run on another folder.
    expect_no_manifest(place)
  }) catch e {
    if not has_begun {
      _ = record(root, patterns, _ => {})
    }

    fail e
  }

  outcome
}

// Reads a folder that has no manifest, passes on the bytes of its first, and prints the report.
fn record(root: io.Folder, patterns: [Text], write: fn([u8])) -> Outcome {
  (seen, aside) = sifting.record(root, patterns, walking.Pace {}, write)
  report.show(Comparison([], seen, aside))
}

fn scan(place: Place, patterns: [Text]) -> Outcome {
  _lock = place.lock()
  survey(place, place.load(), :scan, patterns)
}

type Mode = scan | check

// Whether the whole report of this comparison has been printed.
spec fn is_reported(sifted: Sifted, found: [Finding]) -> Bool {
  any report.write(listed, _) returned _ {
    listed.entries == sifted.entries
      and listed.seen == sifted.seen
      and listed.found == found
      and listed.aside == sifted.aside()
  }
}

// Whether `next` is what follows from the report of the folder that was read.
spec fn follows_report(sifted: Sifted, next: [Entry]) -> Bool {
  found = findings.compare(sifted.entries, sifted.seen.files)
  (any sifting.sift returned read { identical(read, sifted) })
    and is_reported(sifted, found)
    and next == findings.next_manifest(sifted.entries, sifted.seen.files, found)
}

spec fn has_rotted(entry: Entry, sifted: Sifted) -> Bool {
  any file in sifted.seen.files {
    (file.path == entry.path and verdicts.changed_silently(entry, file))
      or (verdicts.changed_under_rounding(entry, file)
        and not verdicts.is_known(file, sifted.entries))
  }
}

fn survey(place: Place, take known: Pages, mode: Mode, patterns: [Text]) -> Outcome {
  claim if mode is :check { Place.save never called and Place.keep never called }
  claim before sifting.sift(_, compared, _, role, given) {
    identical(compared, old known) and role is :original and given == patterns
  }

  claim report.write.calls.size <= 1
  claim if succeeds { last report.write returned outcome and outcome == result }

  // A scan saves what it has reported, unless the manifest has just those entries already.
  claim before Sifted.write_manifest(sifted, next, _) { follows_report(sifted, next) }
  claim before Place.keep(_) {
    any Sifted.is_up_to_date(sifted, next) returned true { follows_report(sifted, next) }
  }

  claim if succeeds and mode is :scan {
    Place.keep returned _ or (Place.save returned _ and Sifted.write_manifest returned _)
  }

  // The exit code is 1 just if a file would stay under suspicion.
  claim if succeeds {
    every sifting.sift returned sifted {
      if findings.compare(sifted.entries, sifted.seen.files) returns found
          and findings.next_manifest(sifted.entries, sifted.seen.files, found) returns next {
        (result.exit_code == 1) == any entry in next { entry.standing is :suspect(_) }
      }
    }
  }

  // Silent damage always shows in the exit code, and never costs the good sums.
  claim if succeeds {
    every sifting.sift returned sifted {
      every entry in sifted.entries { not has_rotted(entry, sifted) or result.exit_code == 1 }
    }
  }

  claim before Sifted.write_manifest(sifted, next, _) {
    every entry in sifted.entries {
      not has_rotted(entry, sifted) or findings.has_sums_of(next, entry, true)
    }
  }

  sifted = sifting.sift(io.Folder.open_to_read(place.folder), known, patterns: patterns)
  comparison = Comparison.of(sifted)
  Comparison { entries, seen, found, aside, .. } = comparison

  // The report goes first, so that nothing is forgotten before the user has been told of it.
  outcome = report.show(comparison)
  if mode is :scan {
    has_files = seen.file_count() + aside.unchanged + aside.moved + seen.excluded > 0
    had_files = entries.any(entry => entry.standing is not :missing) or aside.drops_expected()
    if not has_files and had_files and not place.holds_manifest {
      fail error.other("{place.folder} has no files, so nothing was recorded. Is its disk mounted?")
    }

    next = findings.next_manifest(entries, seen.files, found)
    if sifted.is_up_to_date(next) {
      place.keep()
    } else {
      place.save(write => sifted.write_manifest(next, write))
    }
  }

  outcome
}

fn check_backup(place: Place, patterns: [Text]) -> Outcome {
  claim before sifting.sift(_, _, _, role, given) { role is :backup and given == patterns }
  claim report.write.calls.size <= 1
  claim if succeeds { last report.write returned outcome and outcome == result }

  // It only passes if each entry was set aside as unchanged, or is missing, or has a file at its
  // path that was read with its good contents.
  claim if succeeds and result.exit_code == 0 {
    any sifting.sift returned sifted {
      aside = sifted.aside()
      aside.unchanged + aside.still_missing + aside.dropped.size + sifted.entries.size
          == sifted.known.count
        and (every each in aside.dropped { each.was_missing })
        and every entry in sifted.entries {
          entry.standing is :missing or findings.is_backed_up(entry, sifted.seen.files)
        }
    }
  }

  known = place.load()
  sifted =
    sifting.sift(io.Folder.open_to_read(place.folder), known, role: :backup, patterns: patterns)
  if sifted.aside().drops_expected() {
    Log.line("rotcheck: the backup can't pass, since --exclude leaves out recorded files")
  }

  report.show(Comparison.of(sifted, :backup))
}

fn run(options: Options) -> Outcome {
  // Whatever the command, --manifest never gets a folder's own manifest written.
  claim if options.manifest is some(file)
      and (file.text() == ".rotcheck" or file.text().ends_with("/.rotcheck")) {
    Place.save never called
  }

  claim if options.command is :check(_) { Place.save never called }
  claim if succeeds and options.command is :scan(_) { survey(mode: :scan) returned _ }
  claim if succeeds and options.backup { check_backup returned _ }
  claim if options.command is :rescue(_, _, _) {
    Place.lock never called and Place.save never called and Place.keep never called
  } else {
    rescue.run never called
  }

  elsewhere = options.manifest?.path()
  place = match options.command {
    :init(folder) | :scan(folder) | :check(folder) | :accept(folder, _) | :forget(folder, _) =>
      Place(folder.path(), elsewhere, io.is_within)
    // A rescue goes on even if its folder can't be reached.
    :rescue(folder, _, _) => Place(folder.path(), elsewhere, output.is_seen_within)
  }

  patterns = options.exclude.map(pattern => pattern.text())
  match options.command {
    :init(_) => init(place, patterns)
    :scan(_) => scan(place, patterns)
    :check(_) if options.backup => check_backup(place, patterns)
    :check(_) => survey(place, place.load(), :check, patterns)
    :accept(_, paths) => accept.run(place, paths)
    :forget(_, paths) => forget.run(place, paths)
    :rescue(_, paths, places) =>
      rescue.run(place, paths, places.into.path(), places.from.map(backup => backup.path()))
  } catch manifest.Invalid(problem) {
    fail error.other("{place.manifest}: {problem.message}")
  }
}

fn main() -> u8 {
  // The exit code is the report's, unless the command failed.
  claim every run failed _ { result == failure_exit_code }
  claim run failed _ or every report.write returned outcome { result == outcome.exit_code }

  options = cli.read<Options>("rotcheck") catch e { return cli.report(e) }
  outcome = run(options) catch e { return io.report(failure_exit_code, "rotcheck: {e}") }
  outcome.exit_code
}
