// Says where a damaged file differs from its good version, and where else that version is.
import ./blocks { Contents }
import ./reading { File }

// If the size changed, the block that the shorter version ends in is `unchecked`.
pub type Harm = changed | unchecked | missing | added

// The bytes at `from..to`.
pub data Range { from: Int, to: Int, harm: Harm }

// The blocks at `from..to`.
data Run { from: Size, to: Size }

// Returns the ranges in order. None is empty.
pub fn ranges(good: Contents, now: Contents) -> List<Range> {
  shorter = if now.size < good.size { now } else { good }
  comparable = if now.size == good.size { good.sums.size } else { shorter.whole_blocks() }
  var found = differing_runs(good.sums[..comparable], now.sums[..comparable]).map(run => {
    Range {
      from: blocks.start(run.from),
      to: min(blocks.start(run.to), shorter.size),
      harm: :changed,
    }
  })

  found.extend([
    Range { from: blocks.start(comparable), to: shorter.size, harm: :unchecked },
    Range { from: now.size, to: good.size, harm: :missing },
    Range { from: good.size, to: now.size, harm: :added },
  ])

  found.filter(range => range.from < range.to)
}

fn differing_runs(good: [u64], now: [u64]) -> List<Run> {
  require good.size == now.size

  // A block is listed just if its sum differs.
  claim every block in 0..good.size {
    (good[block] != now[block]) == any run in result { run.from <= block < run.to }
  }

  var runs = List<Run>(), from: Size = 0
  for block in 0..good.size {
    if good[block] == now[block] {
      if from < block { runs.push(Run { from, to: block }) }
      from = block + 1
    }
  }

  if from < good.size { runs.push(Run { from, to: good.size }) }
  runs
}

// The present files, by fingerprint.
pub type Duplicates { positions: Map<u64, List<Size>> }

// Indexes only the files that have one of the `wanted` fingerprints.
pub fn Duplicates.new(files: [File], wanted: Set<u64>) -> Duplicates {
  var positions = Map<u64, List<Size>>()
  if wanted.is_empty() { return Duplicates { positions } }
  for position, file in files {
    :summed(contents) = file.reading else continue
    fingerprint = contents.fingerprint()
    if wanted.has(fingerprint) { positions.get_or_insert(fingerprint, []).push(position) }
  }

  Duplicates { positions }
}

// Returns the first few files that were just read with the good contents, and how many more there
// are.
pub fn Duplicates.of(self, good: Contents, files: [File], limit: Size) -> (List<Size>, Size) {
  claim every position in result.0 { files[position].reading is :summed(now) and now == good }

  all = @positions.get(good.fingerprint()) else return ([], 0)
  first = all.first_items(limit)
  (
    first.filter(position => files[position].reading is :summed(now) and now == good),
    all.size - first.size,
  )
}
