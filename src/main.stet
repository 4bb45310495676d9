// Runs the command that the options name, and claims what holds whichever one that is. Each has a
// module in commands/.
import cli
import error
import io
import ./commands/accept
import ./commands/check
import ./commands/forget
import ./commands/init
import ./commands/output
import ./commands/rescue
import ./commands/scan
import ./manifest
import ./options { Options }
import ./pages { Pages }
import ./place { Place }
import ./report { Outcome }

// The user's files are never changed.
claim never uses files except [files.read, Place.lock, Place.save, Place.keep, rescue.run]

// No other program is ever started.
claim never uses programs

// A manifest is only replaced once the lock was taken, and never unless it passed its checks.
claim before Place.save(_, _) {
  Place.lock returned _ and (Pages.open returned _ or io.exists returned false)
}

const failure_exit_code: u8 = 2

fn run(options: Options) -> Outcome {
  // Whatever the command, --manifest never gets a folder's own manifest written.
  claim if options.manifest is some(file)
      and (file.text() == ".rotcheck" or file.text().ends_with("/.rotcheck")) {
    Place.save never called
  }

  claim if succeeds {
    every report.write returned outcome { outcome == result }
  }

  claim if options.command is :check(_) { Place.save never called }
  claim if succeeds and options.command is :scan(_) { scan.run returned _ }
  claim if succeeds and options.backup { check.run_on_backup returned _ }
  claim if options.command is :rescue(_, _, _) {
    Place.lock never called and Place.save never called and Place.keep never called
  } else {
    rescue.run never called
  }

  elsewhere = options.manifest?.path()
  place = match options.command {
    :init(folder) | :scan(folder) | :check(folder) | :accept(folder, _) | :forget(folder, _) =>
      Place(folder.path(), elsewhere, io.is_within)
    // A rescue goes on even if its folder can't be reached.
    :rescue(folder, _, _) => Place(folder.path(), elsewhere, output.is_seen_within)
  }

  patterns = options.exclude.map(pattern => pattern.text())
  match options.command {
    :init(_) => init.run(place, patterns)
    :scan(_) => scan.run(place, patterns)
    :check(_) if options.backup => check.run_on_backup(place, patterns)
    :check(_) => check.run(place, patterns)
    :accept(_, paths) => accept.run(place, paths)
    :forget(_, paths) => forget.run(place, paths)
    :rescue(_, paths, places) =>
      rescue.run(place, paths, places.into.path(), places.from.map(backup => backup.path()))
  } catch manifest.Invalid(problem) {
    fail error.other("{place.manifest}: {problem.message}")
  }
}

fn main() -> u8 {
  // The exit code is the report's, unless the command failed.
  claim every run failed _ { result == failure_exit_code }
  claim run failed _ or every report.write returned outcome { result == outcome.exit_code }

  options = cli.read<Options>("rotcheck") catch e { return cli.report(e) }
  outcome = run(options) catch e { return io.report(failure_exit_code, "rotcheck: {e}") }
  outcome.exit_code
}
