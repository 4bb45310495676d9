// Says which names and paths the user's patterns leave out of a run.

// Whether the whole name fits the pattern, in which only `*` is special. Both are UTF-8, so going
// by bytes gives the same answer as going by characters.
spec fn fits(pattern: [u8], name: [u8]) -> Bool {
  decreases pattern.size + name.size

  first = pattern.first() else return name.is_empty()
  if first == '*' {
    fits(pattern[1..], name) or (not name.is_empty() and fits(pattern, name[1..]))
  } else {
    name.first() == first and fits(pattern[1..], name[1..])
  }
}

pub spec fn is_matched(name: [u8], patterns: [Text]) -> Bool {
  any pattern in patterns { fits(pattern, name) }
}

// Whether the path's own name matches, or that of a folder above it.
pub spec fn is_excluded(path: [u8], patterns: [Text]) -> Bool {
  any name in path.split('/').list() { is_matched(name, patterns) }
}

pub fn is_pattern(text: Str) -> Bool { not text.is_empty() and not text.has('/') }

pub fn excludes_name(patterns: [Text], name: [u8]) -> Bool {
  patterns.any(pattern => matches(pattern, name))
}

pub fn excludes_path(patterns: [Text], path: [u8]) -> Bool {
  path.split('/').any(name => excludes_name(patterns, name))
}

// After a mismatch, only the latest star has to take more, so this is never worse than quadratic.
fn matches(pattern: [u8], name: [u8]) -> Bool {
  var p: Size = 0, n: Size = 0
  var star: Size? = none, star_end: Size = 0  // where it is, and where its run ends in the name
  while n < name.size {
    if pattern.get(p) == '*' {
      star = p
      star_end = n
      p += 1
    } else if pattern.get(p) == name[n] {
      p += 1
      n += 1
    } else {
      p = (star else return false) + 1
      star_end += 1
      n = star_end
    }
  }

  pattern[p..].all(byte => byte == '*')
}
