// Says where a damaged file differs from its good version, and where else that version is.
import ./blocks { Contents }
import ./reading { File }

// If the size changed, the block that the shorter version ends in is `unchecked`.
pub type Harm = changed | unchecked | missing | added

// The bytes at `from..to`.
pub data Range { from: Int, to: Int, harm: Harm }

spec fn Range.has(self, offset: Int) -> Bool { @from <= offset < @to }

// The blocks at `from..to`.
data Run { from: Size, to: Size }

spec fn may_differ(good: Contents, now: Contents, offset: Size) -> Bool {
  offset >= min(good.size, now.size)
    or good.sums.get(blocks.holding(offset)) != now.sums.get(blocks.holding(offset))
}

// Returns the ranges in order.
pub fn ranges(good: Contents, now: Contents) -> List<Range> {
  // Every byte that's in only one version, or in a block whose sum differs, is in a range.
  claim every offset in 0..max(good.size, now.size) {
    if may_differ(good, now, offset) {
      any range in result { range.has(offset) }
    }
  }

  // No range is empty or goes past the end, and a byte is only called changed if its block's sum
  // is.
  claim every range in result { 0 <= range.from < range.to <= max(good.size, now.size) }
  claim every offset in 0..max(good.size, now.size) {
    every range in result {
      if range.harm is :changed and range.has(offset) { may_differ(good, now, offset) }
    }
  }

  shorter = if now.size < good.size { now } else { good }
  comparable = if now.size == good.size { good.sums.size } else { shorter.whole_blocks() }
  var found = changed_ranges(good.sums[..comparable], now.sums[..comparable], shorter.size)
  found.extend([
    Range { from: blocks.start(comparable), to: shorter.size, harm: :unchecked },
    Range { from: now.size, to: good.size, harm: :missing },
    Range { from: good.size, to: now.size, harm: :added },
  ])

  prove every offset in 0..shorter.size {
    (blocks.start(comparable) <= offset) == (comparable <= blocks.holding(offset))
  } by {
    blocks.starts_before(comparable, offset + 1)
  }

  found.filter(range => range.from < range.to)
}

// The sums are those of the first blocks of a file that has `size` bytes.
fn changed_ranges(good: [u64], now: [u64], size: Size) -> List<Range> {
  claim every range in result { 0 <= range.from and range.to <= size }
  claim every offset in 0..size {
    block = blocks.holding(offset)
    (good.get(block) != now.get(block)) == any range in result { range.has(offset) }
  }

  differing_runs(good, now).map(run => run.bytes(size))
}

fn Run.bytes(self, size: Size) -> Range {
  claim 0 <= result.from and result.to <= size
  claim every offset in 0..size {
    result.has(offset) == (@from <= blocks.holding(offset) < @to)
  } by {
    blocks.starts_before(@from, offset + 1)
    blocks.starts_before(@to, offset + 1)
  }

  Range { from: blocks.start(@from), to: min(blocks.start(@to), size), harm: :changed }
}

fn differing_runs(good: [u64], now: [u64]) -> List<Run> {
  require good.size == now.size

  claim every run in result { run.to <= good.size }

  // A block is listed just if its sum differs.
  claim every block in 0..good.size {
    (good[block] != now[block]) == any run in result { run.from <= block < run.to }
  }

  var runs = List<Run>(), from: Size = 0
  for block in 0..good.size {
    if good[block] == now[block] {
      if from < block { runs.push(Run { from, to: block }) }
      from = block + 1
    }
  }

  if from < good.size { runs.push(Run { from, to: good.size }) }
  runs
}

// The present files, by fingerprint.
pub type Duplicates { positions: Map<u64, List<Size>> }

// Indexes only the files that have one of the `wanted` fingerprints.
pub fn Duplicates.new(files: [File], wanted: Set<u64>) -> Duplicates {
  var positions = Map<u64, List<Size>>()
  if wanted.is_empty() { return Duplicates { positions } }
  for position, file in files {
    :summed(contents) = file.reading else continue
    fingerprint = contents.fingerprint()
    if wanted.has(fingerprint) { positions.get_or_insert(fingerprint, []).push(position) }
  }

  Duplicates { positions }
}

// Returns the first few files that were just read with the good contents, and how many more there
// are.
pub fn Duplicates.of(self, good: Contents, files: [File], limit: Size) -> (List<Size>, Size) {
  claim every position in result.0 { files[position].reading is :summed(now) and now == good }

  all = @positions.get(good.fingerprint()) else return ([], 0)
  first = all.first_items(limit)
  (
    first.filter(position => files[position].reading is :summed(now) and now == good),
    all.size - first.size,
  )
}
