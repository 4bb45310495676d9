// Compares the manifest with the folder, and works out the next manifest.
import ./manifest { Entry }
import ./matching
import ./matching/pairing { Pairing }
import ./reading { File }
import ./verdicts { Role, Verdict }

// `entry` and `file` are positions in the lists that were compared.
pub type Finding =
  | paired(entry: Size, file: Size, verdict: Verdict)
  | missing(entry: Size)
  | copied(file: Size, source: Size)  // The source is an entry that has a finding of its own.
  | added(file: Size)

spec fn is_about_entry(finding: Finding, position: Int) -> Bool {
  finding is :paired(entry, _, _) | :missing(entry) and entry == position
}

spec fn is_about_file(finding: Finding, position: Int) -> Bool {
  finding is :paired(_, file, _) | :copied(file, _) | :added(file) and file == position
}

spec fn is_judged(finding: Finding, entries: [Entry], files: [File], role: Role) -> Bool {
  :paired(entry, file, verdict) = finding else return true
  entry < entries.size and file < files.size and match role {
    :original => verdicts.is_fair(verdict, entries[entry], files[file])
    :backup => verdicts.is_fair_to_backup(verdict, entries[entry], files[file])
  }
}

// A file is only called a copy if it has its source's recorded contents.
spec fn has_its_source(finding: Finding, entries: [Entry], files: [File]) -> Bool {
  :copied(file, source) = finding else return true
  source < entries.size
    and file < files.size
    and verdicts.has_good_contents(entries[source], files[file])
}

spec fn is_vacant(path: Str, files: [File]) -> Bool {
  opaque

  every file in files { file.path != path }
}

// The path that a finding's entry may be saved under.
spec fn saved_path(finding: Finding, entries: [Entry], files: [File]) -> Text? {
  match finding {
    :paired(_, file, _) | :copied(file, _) | :added(file) => files.get(file)?.path
    :missing(entry) => if entries.get(entry) is some(gone)
        and (gone.standing is :suspect(_) or is_vacant(gone.path, files)) {
      gone.path
    } else {
      none
    }
  }
}

pub spec fn have_own_paths(found: [Finding], entries: [Entry], files: [File]) -> Bool {
  every j in 0..found.size {
    every i in 0..j {
      path = saved_path(found[j], entries, files)
      path is none or path != saved_path(found[i], entries, files)
    }
  }
}

// The result has a finding for each file in turn, and then one for each entry that's missing.
pub fn compare(entries: [Entry], files: [File]) -> List<Finding> {
  proved require matching.are_in_order(entries, files)

  // Every old entry and every present file is accounted for exactly once.
  claim every entry in 0..entries.size { result.count(each => is_about_entry(each, entry)) == 1 }
  claim every file in 0..files.size { result.count(each => is_about_file(each, file)) == 1 }
  claim every finding in result { is_judged(finding, entries, files, :original) }
  claim every finding in result { has_its_source(finding, entries, files) }

  // Whatever else is in the folder, a file that changed silently is reported as damaged.
  claim every e, entry in entries {
    every f, file in files {
      if entry.path == file.path and verdicts.changed_silently(entry, file) {
        result[f] == :paired(e, f, :damaged)
      }
    }
  }

  // So is one whose time was only rounded, unless it's a known file that was put at that path.
  claim every e, entry in entries {
    every f, file in files {
      if verdicts.changed_under_rounding(entry, file) and not verdicts.is_known(file, entries) {
        result[f] == :paired(e, f, :damaged)
      }
    }
  }

  // A file that looks damaged or cut short where it lies is never taken for a new one.
  claim every entry in entries {
    every f, file in files {
      if entry.path == file.path and verdicts.judge(entry, file).is_damage {
        result[f] is :paired(_, _, _) or verdicts.is_known(file, entries)
      }
    }
  }

  claim have_own_paths(result, entries, files)

  account_for(matching.pair_up(entries, files), entries, files, :original)
}

pub spec fn is_backed_up(entry: Entry, files: [File]) -> Bool {
  any file in files {
    file.path == entry.path and verdicts.has_good_contents(entry, file)
  }
}

// This is `compare` for a backup, in which nothing is moved or copied.
pub fn compare_backup(entries: [Entry], files: [File]) -> List<Finding> {
  proved require matching.are_in_order(entries, files)
  claim every entry in 0..entries.size { result.count(each => is_about_entry(each, entry)) == 1 }
  claim every file in 0..files.size { result.count(each => is_about_file(each, file)) == 1 }

  // Whatever the backup lacks is found, unless a scan has recorded it as missing.
  claim if every finding in result {
    not raises_alarm(finding, entries, :backup) and finding is not :paired(_, _, :unreadable)
  } {
    every entry in entries { entry.standing is :missing or is_backed_up(entry, files) }
  }

  account_for(matching.pair_by_path(entries, files), entries, files, :backup)
}

fn account_for(pairs: Pairing, entries: [Entry], files: [File], role: Role) -> List<Finding> {
  require pairs.file_of.size == entries.size, pairs.entry_of.size == files.size
  claim every entry in 0..entries.size { result.count(each => is_about_entry(each, entry)) == 1 }
  claim every file in 0..files.size { result.count(each => is_about_file(each, file)) == 1 }
  claim every finding in result { is_judged(finding, entries, files, role) }
  claim every finding in result { has_its_source(finding, entries, files) }
  claim result.size >= files.size and every f, partner in pairs.entry_of {
    if partner is some(e) {
      result[f] is :paired(entry, file, _) and entry == e and file == f
    }
  }

  claim every e, partner in pairs.file_of { partner is not none or result.has(:missing(e)) }
  claim every f in 0..files.size { is_about_file(result[f], f) }
  claim every j in files.size..result.size {
    result[j] is :missing(entry)
      and entry < entries.size
      and pairs.file_of[entry] is none
      and every i in files.size..j { result[i] != result[j] }
  }

  may_have_copies = role is :original and pairs.entry_of.has(none)
  originals = if may_have_copies { by_fingerprint(entries) } else { Map() }
  var found = List<Finding>()
  for file, partner in pairs.entry_of {
    invariant every other in 0..files.size {
      found.count(each => is_about_file(each, other)) == Int(other < file)
    }

    invariant every entry in 0..entries.size {
      found.count(each => is_about_entry(each, entry))
        == Int(pairs.file_of[entry] is some(other) and other < file)
    }

    found.push(match partner {
      some(entry) => :paired(entry, file, match role {
        :original => verdicts.judge(entries[entry], files[file])
        :backup => verdicts.judge_backup(entries[entry], files[file])
      })
      none => if source_of(files[file], entries, originals) is some(source) {
        :copied(file, source)
      } else {
        :added(file)
      }
    })
  }

  for entry, partner in pairs.file_of {
    // The entries that have a file got their findings above.
    invariant every other in 0..entries.size {
      found.count(each => is_about_entry(each, other))
        == Int(other < entry or pairs.file_of[other] is not none)
    }

    if partner is none { found.push(:missing(entry)) }
  }

  found
}

// Returns the first entry that has each fingerprint. Empty files are nobody's original.
fn by_fingerprint(entries: [Entry]) -> Map<u64, Size> {
  var originals = Map<u64, Size>()
  for position, entry in reverse entries {
    if entry.contents.size > 0 { originals[entry.contents.fingerprint()] = position }
  }

  originals
}

fn source_of(file: File, entries: [Entry], originals: Map<u64, Size>) -> Size? {
  :summed(contents) = file.reading else return none
  source = try originals.get(contents.fingerprint())
  if entries[source].contents == contents { source } else { none }
}

pub spec fn has_sums_of(next: [Entry], entry: Entry, is_suspect: Bool) -> Bool {
  any kept in next {
    kept.contents == entry.contents
      and kept.modified == entry.modified
      and (kept.standing is :suspect(_)) == is_suspect
  }
}

// Whether the file is damaged or cut short, or was under suspicion and is now unreadable or gone. A
// backup isn't blamed for earlier suspicion, but has to have every file that isn't missing.
pub spec fn raises_alarm(finding: Finding, entries: [Entry], role: Role) -> Bool {
  match finding {
    :missing(entry) if role is :backup => entries[entry].standing is not :missing
    :paired(entry, _, :unreadable) | :missing(entry) =>
      role is :original and entries[entry].standing is :suspect(_)
    :paired(_, _, verdict) => verdict.is_damage
    else => false
  }
}

// The good sums are kept for a file that's damaged, unreadable or gone. Only one that isn't under
// suspicion can lose them, to a file that has taken its path.
spec fn keeps_sums(next: [Entry], finding: Finding, entries: [Entry], files: [File]) -> Bool {
  match finding {
    :paired(e, f, _) if files[f].reading is not :summed(_) =>
      has_sums_of(next, entries[e], entries[e].standing is :suspect(_))
    :paired(e, _, verdict) if verdict.is_damage => has_sums_of(next, entries[e], true)
    :missing(e) if entries[e].standing is :suspect(_) => has_sums_of(next, entries[e], true)
    :missing(e) if is_vacant(entries[e].path, files) =>
      next.has(Entry { ..entries[e], standing: :missing })
    else => true
  }
}

// Returns the entries to save, in order of path.
pub fn next_manifest(entries: [Entry], files: [File], found: [Finding]) -> List<Entry> {
  claim every finding in found { keeps_sums(result, finding, entries, files) }
  claim if every finding in found { is_judged(finding, entries, files, :original) } {
    (any entry in result { entry.standing is :suspect(_) })
      == any finding in found { raises_alarm(finding, entries, :original) }
  }

  claim if have_own_paths(found, entries, files) { manifest.is_in_order(result) }

  taken = paths_of(files)
  var next = List<Entry>()
  for done, finding in found {
    invariant every i in 0..done { keeps_sums(next, found[i], entries, files) }
    invariant every kept in next {
      any i in 0..done { saved_path(found[i], entries, files) == kept.path }
    }

    invariant if have_own_paths(found, entries, files) { next.all_distinct(entry => entry.path) }
    invariant if every each in found { is_judged(each, entries, files, :original) } {
      (any entry in next { entry.standing is :suspect(_) })
        == any i in 0..done { raises_alarm(found[i], entries, :original) }
    }

    if remembered(entries, files, taken, finding) is some(kept) { next.push(kept) }
  }

  manifest.put_in_order(next)
}

fn paths_of(files: [File]) -> Set<Str> {
  claim every path: Text { result.has(path) != is_vacant(path, files) }

  Set.of(files.map(file => file.path[..]))
}

// `taken` has the files' paths.
fn remembered(entries: [Entry], files: [File], taken: Set<Str>, finding: Finding) -> Entry? {
  proved require every path: Text { taken.has(path) != is_vacant(path, files) }
  claim if result is some(kept) { saved_path(finding, entries, files) == kept.path }
  claim if is_judged(finding, entries, files, :original) {
    (result?.standing is some(:suspect(_))) == raises_alarm(finding, entries, :original)
  }

  match finding {
    :paired(entry, file, verdict) => verdicts.next_entry(entries[entry], files[file], verdict)
    :missing(entry) if entries[entry].standing is :suspect(_) => entries[entry]
    :missing(entry) if taken.has(entries[entry].path) => none  // A known file has moved there.
    :missing(entry) => Entry { ..entries[entry], standing: :missing }
    :added(file) | :copied(file, _) => first_entry(files[file])
  }
}

// Returns none if the file couldn't be read.
pub fn first_entry(file: File) -> Entry? {
  :summed(contents) = file.reading else return none
  Entry { path: file.path, modified: file.stamp.modified, contents }
}

// No scan loses a suspect file's good sums, unless it has just read a file that has them.
pub proof fn suspicion_lasts(entries: [Entry], files: [File], e: Size) {
  require matching.are_in_order(entries, files)
  require e < entries.size and entries[e].standing is :suspect(_)
  claim if compare(entries, files) returns found
      and next_manifest(entries, files, found) returns next {
    has_sums_of(next, entries[e], true)
      or any file in files { verdicts.has_good_contents(entries[e], file) }
  }

  if compare(entries, files) returns found {
    count_range(found, each => is_about_entry(each, e))
    spec at = found.find_where(each => is_about_entry(each, e)) else 0
    prove is_about_entry(found[at], e) and is_judged(found[at], entries, files, :original)
  }
}
