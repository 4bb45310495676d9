// Says which names and paths the user's patterns leave out of a run.

// Whether the whole name fits the pattern, in which only `*` is special. Both are UTF-8, so going
// by bytes gives the same answer as going by characters.
spec fn fits(pattern: [u8], name: [u8]) -> Bool {
  decreases pattern.size + name.size

  first = pattern.first() else return name.is_empty()
  if first == '*' {
    fits(pattern[1..], name) or (not name.is_empty() and fits(pattern, name[1..]))
  } else {
    name.first() == first and fits(pattern[1..], name[1..])
  }
}

pub spec fn is_matched(name: [u8], patterns: [Text]) -> Bool {
  any pattern in patterns { fits(pattern, name) }
}

// Whether the path's own name matches, or that of a folder above it.
pub spec fn is_excluded(path: [u8], patterns: [Text]) -> Bool {
  any name in path.split('/').list() { is_matched(name, patterns) }
}

pub fn is_pattern(text: Str) -> Bool { not text.is_empty() and not text.has('/') }

pub fn excludes_name(patterns: [Text], name: [u8]) -> Bool {
  claim result == is_matched(name, patterns)

  patterns.any(pattern => matches(pattern, name))
}

pub fn excludes_path(patterns: [Text], path: [u8]) -> Bool {
  claim result == is_excluded(path, patterns)
  claim if patterns.is_empty() { not result }

  path.split('/').any(name => excludes_name(patterns, name))
}

// After a mismatch, only the latest star has to take more, so this is never worse than quadratic.
fn matches(pattern: [u8], name: [u8]) -> Bool {
  claim result == fits(pattern, name)

  var p: Size = 0, n: Size = 0
  var star: Size? = none, star_end: Size = 0  // where it is, and where its run ends in the name
  while n < name.size {
    invariant if star is some(at) {
      at < p
        and has_matched(pattern[at..], name[star_end..], p - at - 1)
        and n - star_end == p - at - 1
        and fits(pattern, name) == fits(pattern[at..], name[star_end..])
    } else {
      fits(pattern, name) == fits(pattern[p..], name[n..])
    }

    proof if star is some(at) { after_match(pattern[at..], name[star_end..], n - star_end) }
    if pattern.get(p) == '*' {
      star = p
      star_end = n
      p += 1
    } else if pattern.get(p) == name[n] {
      p += 1
      n += 1
    } else {
      p = (star else return false) + 1
      star_end += 1
      n = star_end
    }
  }

  proof if star is some(at) { after_match(pattern[at..], name[star_end..], n - star_end) }
  proof only_stars_fit_nothing(pattern[p..])
  pattern[p..].all(byte => byte == '*')
}

// Whether the pattern has a star, and then `count` other bytes that the name begins with.
spec fn has_matched(pattern: [u8], name: [u8], count: Int) -> Bool {
  0 <= count < pattern.size
    and count <= name.size
    and pattern[0] == '*'
    and every i in 0..count { pattern[i + 1] != '*' and pattern[i + 1] == name[i] }
}

// Either the rest fits or the star takes more, which can't help if another star is next, or if the
// name has ended.
proof fn after_match(pattern: [u8], name: [u8], count: Int) {
  require has_matched(pattern, name, count)
  claim fits(pattern, name)
    == (fits(pattern[count + 1..], name[count..]) or (name.size > 0 and fits(pattern, name[1..])))
  claim if pattern.get(count + 1) == '*' or count == name.size {
    fits(pattern, name) == fits(pattern[count + 1..], name[count..])
  }

  if name.size > 0 { plain_bytes_remain(pattern, name[1..], count) }
}

proof fn plain_bytes_fit(pattern: [u8], name: [u8], count: Int) {
  require 0 <= count <= pattern.size and every i in 0..count { pattern[i] != '*' }
  claim fits(pattern, name)
    == (count <= name.size
      and (every i in 0..count { pattern[i] == name[i] })
      and fits(pattern[count..], name[count..]))

  if count > 0 and name.size > 0 { plain_bytes_fit(pattern[1..], name[1..], count - 1) }
}

// Whatever a star takes, the `count` other bytes after it need room, and a later star could take
// it.
proof fn plain_bytes_remain(pattern: [u8], name: [u8], count: Int) {
  require 0 <= count < pattern.size
    and pattern[0] == '*'
    and every i in 0..count { pattern[i + 1] != '*' }
  claim if fits(pattern, name) {
    count <= name.size
      and (pattern.get(count + 1) != '*' or fits(pattern[count + 1..], name[count..]))
  }

  plain_bytes_fit(pattern[1..], name, count)
  if name.size > 0 { plain_bytes_remain(pattern, name[1..], count) }
}

proof fn only_stars_fit_nothing(pattern: [u8]) {
  claim fits(pattern, []) == pattern.all(byte => byte == '*')

  if pattern.size > 0 { only_stars_fit_nothing(pattern[1..]) }
}
