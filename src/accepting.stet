// Gives up the good sums of files under suspicion, which only the user may ask for.
import ./findings
import ./manifest { Entry }
import ./matching
import ./reading { File }
import ./verdicts

// A name may have "./" before it and "/" after it, as a shell completes it.
spec fn bare(name: Str) -> [u8] {
  rest = if name.starts_with("./") { name.bytes[2..] } else { name.bytes }
  if rest.ends_with("/") { rest[..rest.size - 1] } else { rest }
}

// Whether `name` is that path, or a folder above it. "." is the whole tree.
pub fn covers(name: Str, path: Str) -> Bool {
  claim result
    == (name is "." | "./" or path.bytes == bare(name) or (bare(name) + ['/']).is_prefix_of(path))

  if name is "." | "./" { return true }
  rest = path.strip_prefix(name.trim_prefix("./").trim_suffix("/")) else return false
  rest.is_empty() or rest.starts_with("/")
}

pub fn is_chosen(entry: Entry, names: [Text]) -> Bool {
  claim result == (entry.suspect is not none and any name in names { covers(name, entry.path) })

  entry.suspect is not none and names.any(name => covers(name, entry.path))
}

// Returns the next manifest. `present` has those of the chosen files that still exist.
pub fn accept(entries: [Entry], names: [Text], present: [File]) -> List<Entry> {
  // An entry is only given up if it's under suspicion, and the user named it.
  claim every entry in entries { is_chosen(entry, names) or result.has(entry) }
  claim every entry in entries { entry.suspect is not none or result.has(entry) }

  // Each file that was read is recorded as it is now, and nothing else is added.
  claim every file in present {
    file.reading is :failed(_) or any entry in result { verdicts.is_unchanged(entry, file) }
  }

  claim every entry in result {
    entries.has(entry) or any file in present { verdicts.is_unchanged(entry, file) }
  }

  // Nothing that the user named stays under suspicion.
  claim every entry in result { not is_chosen(entry, names) }

  claim if matching.are_in_order(entries, present) and every file in present {
    any entry in entries { entry.path == file.path and is_chosen(entry, names) }
  } {
    manifest.is_in_order(result)
  }

  var next = entries.filter(entry => not is_chosen(entry, names))
  next.append(present.filter_map(file => findings.first_entry(file)))
  manifest.put_in_order(next)
}

expect ["a/b", "./a/b", "a", "a/", ".", "./"].all(name => covers(name, "a/b"))
expect not ["", "/", "a/bc", "a/b/c", "b", ".."].any(name => covers(name, "a/b"))
expect not covers("a", "ab")
