// Says which entries the names on the command line choose, for `accept`, `forget` and `rescue`.
import ./manifest { Entry }

// A name may have "./" before it and "/" after it, as a shell completes it.
spec fn bare(name: Str) -> [u8] {
  rest = if name.starts_with("./") { name.bytes[2..] } else { name.bytes }
  if rest.ends_with("/") { rest[..rest.size - 1] } else { rest }
}

// Whether `name` is that path, or a folder above it. "." is the whole tree.
spec fn covers(name: Str, path: Str) -> Bool {
  opaque

  name is "." | "./" or path.bytes == bare(name) or (bare(name) + ['/']).is_prefix_of(path)
}

pub spec fn is_to_be_accepted(entry: Entry, names: [Text]) -> Bool {
  entry.standing is :suspect(_) and any name in names { covers(name, entry.path) }
}

pub spec fn is_to_be_forgotten(entry: Entry, names: [Text]) -> Bool {
  entry.standing is :missing and any name in names { covers(name, entry.path) }
}

// A rescue takes what `accept` would, and any other file that's named by its own path.
pub spec fn is_to_be_rescued(entry: Entry, names: [Text]) -> Bool {
  is_to_be_accepted(entry, names)
    or any name in names { name is not "." | "./" and bare(name) == entry.path.bytes }
}

// The path of a file or a folder, or none for the whole tree.
fn place_of(name: Str) -> List<u8>? {
  if name is "." | "./" { none } else { name.trim_prefix("./").trim_suffix("/").bytes }
}

// Returns the whole tree, each folder above the path, and the path itself.
fn places_around(path: Str) -> List<List<u8>?> {
  claim every name: Text { result.has(place_of(name)) == covers(name, path) }

  var places: List<List<u8>?> = [none, copy path.bytes]
  for end, byte in path.bytes {
    if byte == '/' { places.push(copy path.bytes[..end]) }
  }

  places
}

// There may be as many names as files, so they're looked up, and not tried in turn.
pub type Choice { pub readonly names: [Text], places: Set<List<u8>?> }
  claim every name in @names { @places.has(place_of(name)) }
  claim every place: List<u8>? {
    not @places.has(place) or any name in @names { place_of(name) == place }
  }

pub fn Choice.new(names: [Text]) -> Choice {
  Choice { names, places: Set.of(names.map(name => place_of(name))) }
}

pub fn Choice.accepts(self, entry: Entry) -> Bool {
  claim result == is_to_be_accepted(entry, @names)

  entry.standing is :suspect(_) and @reaches(entry.path)
}

pub fn Choice.forgets(self, entry: Entry) -> Bool {
  claim result == is_to_be_forgotten(entry, @names)

  entry.standing is :missing and @reaches(entry.path)
}

pub fn Choice.rescues(self, entry: Entry) -> Bool {
  claim result == is_to_be_rescued(entry, @names)

  @accepts(entry) or @places.has(copy entry.path.bytes)
}

fn Choice.reaches(self, path: Str) -> Bool {
  claim result == any name in @names { covers(name, path) }

  places_around(path).any(place => @places.has(place))
}

// Returns the first name that covers none of the paths.
pub fn unused_name(names: [Text], paths: [Text]) -> Text? {
  var used = Set<List<u8>?>()
  for path in paths { used.extend(places_around(path)) }
  names.first_where(name => not used.has(place_of(name)))
}

// Returns the first name that chooses none of these entries for a rescue. A folder's name doesn't
// choose a file that's only there because it was named itself.
pub fn unused_in_rescue(names: [Text], chosen: [Entry]) -> Text? {
  var used = Set<List<u8>?>()
  for entry in chosen {
    used.add(copy entry.path.bytes)
    if entry.standing is :suspect(_) { used.extend(places_around(entry.path)) }
  }

  names.first_where(name => not used.has(place_of(name)))
}

expect unused_name(["a/b", "./a/b", "a", "a/", ".", "./"], ["a/b"]) is none
expect ["", "/", "a/bc", "a/b/c", "b", ".."].all(name => unused_name([name], ["a/b"]) == name)
expect unused_name(["a"], ["ab"]) == "a"
expect unused_name(["."], []) == "."
