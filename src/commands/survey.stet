// What `scan` and `check` share: how they read a folder, and what their exit codes mean.
import io
import ../findings
import ../manifest { Entry }
import ../pages { Pages }
import ../place { Place }
import ../report { Outcome }
import ../sifting { Sifted }
import ../verdicts { Role }

// Loads the manifest, and reads the folder against it.
pub fn read(place: Place, patterns: [Text], role: Role) -> Sifted {
  known = place.load()
  sifting.sift(io.Folder.open_to_read(place.folder), known, role: role, patterns: patterns)
}

pub spec fn was_loaded(known: Pages) -> Bool {
  any Place.load returned loaded { identical(loaded, known) }
}

// Whether the exit code is 1 just if a file would stay under suspicion.
pub spec fn tells_of_suspicion(outcome: Outcome) -> Bool {
  every sifting.sift returned sifted {
    if findings.compare(sifted.entries, sifted.seen.files) returns found
        and findings.next_manifest(sifted.entries, sifted.seen.files, found) returns next {
      (outcome.exit_code == 1) == any entry in next { entry.standing is :suspect(_) }
    }
  }
}

// Whether the exit code is 1 if any file has silently changed.
pub spec fn tells_of_rot(outcome: Outcome) -> Bool {
  every sifting.sift returned sifted {
    every entry in sifted.entries { not has_rotted(entry, sifted) or outcome.exit_code == 1 }
  }
}

pub spec fn has_rotted(entry: Entry, sifted: Sifted) -> Bool {
  any file in sifted.seen.files {
    (file.path == entry.path and verdicts.changed_silently(entry, file))
      or (verdicts.changed_under_rounding(entry, file)
        and not verdicts.is_known(file, sifted.entries))
  }
}
