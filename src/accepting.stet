// Gives up the good sums of files under suspicion, which only the user may ask for.
import ./findings
import ./manifest { Entry }
import ./reading { File }

// Whether `name` is that path, or a folder above it. "." is the whole tree.
pub fn covers(name: Str, path: Str) -> Bool {
  if name is "." | "./" { return true }
  rest = path.strip_prefix(name.trim_prefix("./").trim_suffix("/")) else return false
  rest.is_empty() or rest.starts_with("/")
}

pub fn is_chosen(entry: Entry, names: [Text]) -> Bool {
  entry.suspect is not none and names.any(name => covers(name, entry.path))
}

// Returns the next manifest. `present` has those of the chosen files that still exist.
pub fn accept(entries: [Entry], names: [Text], present: [File]) -> List<Entry> {
  // An entry is only given up if it's under suspicion, and the user named it.
  claim every entry in entries { is_chosen(entry, names) or result.has(entry) }
  claim every entry in entries { entry.suspect is not none or result.has(entry) }

  var next = entries.filter(entry => not is_chosen(entry, names))
  next.append(present.filter_map(file => findings.first_entry(file)))
  next.sort_by(entry => entry.path[..])
  next
}

expect ["a/b", "./a/b", "a", "a/", ".", "./"].all(name => covers(name, "a/b"))
expect not ["", "/", "a/bc", "a/b/c", "b", ".."].any(name => covers(name, "a/b"))
expect not covers("a", "ab")
