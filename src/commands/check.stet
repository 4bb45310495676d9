// `check` reports how a folder or its backup differs from the manifest, and records nothing.
import ../comparison { Comparison }
import ../findings
import ../place { Place }
import ../report { Outcome }
import ../sifting
import ./survey

pub fn run(place: Place, patterns: [Text]) -> Outcome {
  claim Place.save never called and Place.keep never called
  claim before sifting.sift(_, known, _, role, given) {
    survey.was_loaded(known) and role is :original and given == patterns
  }

  claim report.write.calls.size <= 1
  claim if succeeds { last report.write returned outcome and outcome == result }
  claim if succeeds { survey.tells_of_suspicion(result) }
  claim if succeeds { survey.tells_of_rot(result) }

  sifted = survey.read(place, patterns, :original)
  report.show(Comparison.of(sifted))
}

pub fn run_on_backup(place: Place, patterns: [Text]) -> Outcome {
  claim before sifting.sift(_, _, _, role, given) { role is :backup and given == patterns }
  claim report.write.calls.size <= 1
  claim if succeeds { last report.write returned outcome and outcome == result }

  // It only passes if each entry was set aside as unchanged, or is missing, or has a file at its
  // path that was read with its good contents.
  claim if succeeds and result.exit_code == 0 {
    any sifting.sift returned sifted {
      aside = sifted.aside()
      aside.unchanged + aside.still_missing + aside.dropped.size + sifted.entries.size
          == sifted.known.count
        and (every each in aside.dropped { each.was_missing })
        and every entry in sifted.entries {
          entry.standing is :missing or findings.is_backed_up(entry, sifted.seen.files)
        }
    }
  }

  sifted = survey.read(place, patterns, :backup)
  if sifted.aside().drops_expected() {
    Log.line("rotcheck: the backup can't pass, since --exclude leaves out recorded files")
  }

  report.show(Comparison.of(sifted, :backup))
}
