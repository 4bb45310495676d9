// `init` records a folder for the first time.
import error
import io
import ../comparison { Comparison }
import ../place { Place }
import ../report { Outcome }
import ../sifting
import ../walking { Pace }

// The manifest is written as the files are read, so the reading is done inside the save. The report
// is owed even if that save fails, since it lists the files that can't be read.
pub fn run(place: Place, patterns: [Text]) -> Outcome {
  claim if succeeds {
    every report.write returned outcome { outcome == result }
  }

  _lock = place.lock()
  expect_no_manifest(place)
  root = io.Folder.open_to_read(place.folder)
  var has_started_reading = false, outcome = Outcome.all_clear
  place.save(write => {
    has_started_reading = true

    // A failed write doesn't stop the reading, though it still fails the save as a whole.
    outcome = record(root, patterns, piece => write(piece) catch _ {})

    // That may have taken hours, and the lock doesn't keep out a run on another folder.
    expect_no_manifest(place)
  }) catch e {
    // A save that can't even make its draft never starts the reading, so it's done here instead.
    if not has_started_reading {
      _ = record(root, patterns, _ => {})
    }

    fail e
  }

  outcome
}

fn expect_no_manifest(place: Place) {
  if io.exists(place.manifest) {
    fail error.other("{place.manifest} already exists. To bring it up to date, run rotcheck scan")
  }
}

// Reads a folder that has no manifest, passes on the bytes of its first, and prints the report.
fn record(root: io.Folder, patterns: [Text], write: fn([u8])) -> Outcome {
  (seen, aside) = sifting.record(root, patterns, Pace {}, write)
  report.show(Comparison([], seen, aside))
}
