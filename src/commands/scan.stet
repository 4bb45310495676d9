// `scan` reports what has changed in a folder, and records all of it but damage.
import error
import ../comparison { Comparison }
import ../findings { Finding }
import ../manifest { Entry }
import ../place { Place }
import ../report { Outcome }
import ../sifting { Sifted }
import ./survey

// Whether the whole report of this comparison has been printed.
spec fn is_reported(sifted: Sifted, found: [Finding]) -> Bool {
  any report.write(listed, _) returned _ {
    listed.entries == sifted.entries
      and listed.seen == sifted.seen
      and listed.found == found
      and listed.aside == sifted.aside()
  }
}

// Whether `next` is what follows from the report of the folder that was read.
spec fn follows_report(sifted: Sifted, next: [Entry]) -> Bool {
  found = findings.compare(sifted.entries, sifted.seen.files)
  (any sifting.sift returned read { identical(read, sifted) })
    and is_reported(sifted, found)
    and next == findings.next_manifest(sifted.entries, sifted.seen.files, found)
}

pub fn run(place: Place, patterns: [Text]) -> Outcome {
  claim before sifting.sift(_, known, _, role, given) {
    survey.was_loaded(known) and role is :original and given == patterns
  }

  claim report.write.calls.size <= 1
  claim if succeeds { last report.write returned outcome and outcome == result }
  claim if succeeds { survey.tells_of_suspicion(result) }
  claim if succeeds { survey.tells_of_rot(result) }

  // It saves what it has reported, unless the manifest has just those entries already.
  claim before Sifted.write_manifest(sifted, next, _) { follows_report(sifted, next) }
  claim before Place.keep(_) {
    any Sifted.is_up_to_date(sifted, next) returned true { follows_report(sifted, next) }
  }

  claim if succeeds {
    Place.keep returned _ or (Place.save returned _ and Sifted.write_manifest returned _)
  }

  // Silent damage never costs the good sums.
  claim before Sifted.write_manifest(sifted, next, _) {
    every entry in sifted.entries {
      not survey.has_rotted(entry, sifted) or findings.has_sums_of(next, entry, true)
    }
  }

  _lock = place.lock()
  sifted = survey.read(place, patterns, :original)
  comparison = Comparison.of(sifted)

  // The report goes first, so that nothing is forgotten before the user has been told of it.
  outcome = report.show(comparison)
  if seems_unmounted(place, comparison) {
    fail error.other("{place.folder} has no files, so nothing was recorded. Is its disk mounted?")
  }

  next = findings.next_manifest(sifted.entries, sifted.seen.files, comparison.found)
  if sifted.is_up_to_date(next) {
    place.keep()
  } else {
    place.save(write => sifted.write_manifest(next, write))
  }

  outcome
}

// A disk that isn't mounted leaves an empty folder where files are expected. If the manifest is in
// that folder, then the disk is there, and the files are really gone.
fn seems_unmounted(place: Place, comparison: Comparison) -> Bool {
  Comparison { entries, seen, aside, .. } = comparison
  has_files = seen.file_count() + aside.unchanged + aside.moved + seen.excluded > 0
  expects_files = entries.any(entry => entry.standing is not :missing) or aside.drops_expected()
  expects_files and not has_files and not place.holds_manifest
}
