// Tells which of several good versions a damaged file is most like, by the blocks that it still
// has.
import ../blocks { Contents }

// `holders` gives the version that has each block's sum, or none if several different ones do.
pub type Versions { all: List<read Contents>, fingerprints: List<u64>, holders: Map<u64, Size?> }

pub fn Versions.new(take all: List<read Contents>) -> Versions {
  fingerprints = all.map(version => version.fingerprint())
  var holders = Map<u64, Size?>()
  for position, version in all {
    for sum in version.sums {
      edit holder = holders.get_or_insert(sum, position)
      if holder is some(first) and fingerprints[first] != fingerprints[position] { holder = none }
    }
  }

  Versions { all, fingerprints, holders }
}

// Returns the fingerprint of the version that the most blocks point to. That has to have half of
// the file's blocks, since unrelated files can share a header or a blank block.
pub fn Versions.closest(self, now: Contents) -> u64? {
  var votes = Map<Size, Int>()
  for sum in now.sums {
    if @holders.get(sum) is some(some(holder)) { votes.increment(holder) }
  }

  best = (try votes.entry_list().max_by(each => each.value)).key
  var shared = 0
  for block, sum in now.sums {
    if @all[best].sums.get(block) == sum { shared += 1 }
  }

  if 2 * shared >= now.sums.size { @fingerprints[best] } else { none }
}
