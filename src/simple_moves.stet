// Finds the moves that can be told without looking at any other file, such as a renamed folder's.
//
// A move is simple if an entry's path is vacant, and a file with its name, time and contents is at
// a path that had no entry, and nothing else that changed has those contents. matching.stet would
// pair the two by its strongest clue, and they'd have no bearing on how it pairs the rest.
import xxh
import ./manifest { Entry, Reader, name_of }
import ./pages { Pages }
import ./reading { Stamp }
import ./tree { Tree }
import ./verdicts { Role }

// Whether two entries differ only in their folders, and both are sound.
pub spec fn is_simple(was: Entry, now: Entry) -> Bool {
  now == Entry { ..was, path: now.path }
    and was.standing is :sound
    and name_of(now.path) == name_of(was.path)
}

// The leads go by fingerprints. This compares the entries themselves.
pub fn confirms(was: Reader, now: Reader) -> Bool {
  claim if succeeds and result { is_simple(was.current(), now.current()) }

  name_of(was.path_text()) == name_of(now.path_text())
    and was.details.standing is :sound
    and was.has_details_of(now)
}

// The numbers of a known entry and an arrival.
pub data Move { from: Size, to: Size }

// What has become of some contents. Those that are `tangled` can't be a simple move.
type Lead = vacated(entry: Size, identity: u64) | moved(Move) | tangled

// The keys are fingerprints.
pub type Leads { by_contents: Map<u64, Lead> }

// What's known of an entry that isn't settled.
data Trace { good: u64, last_seen: u64?, lead: Lead }

// An entry `is_settled` if it's unchanged or dropped. `arrivals` has the files that were read at
// new paths, and `seen` the others that changed, whose paths are `taken`. Nothing moves in a
// backup.
pub fn Leads.new(
  known: Pages,
  is_settled: [Bool],
  arrivals: Pages,
  seen: Tree,
  taken: Set<Str>,
  role: Role,
) -> Leads {
  var stamps = Set.of(seen.files.map(file => file.stamp))
  var leads = Leads.of_entries(known, is_settled, seen, taken, stamps)
  for file in seen.files {
    if file.reading is :summed(contents) { leads.by_contents[contents.fingerprint()] = :tangled }
  }

  for page in arrivals.all {
    arrivals.for_each(page, (to, reader) => {
      edit lead = leads.by_contents.get_or_insert(reader.fingerprint(), :tangled)
      lead = match lead {
        :vacated(entry, identity) if role is :original and identity == identity_of(reader) =>
          :moved(Move { from: entry, to })
        else => :tangled
      }

      if lead is :tangled { stamps.add(stamp_of(reader)) }
    })
  }

  // A missing entry only matters if something that changed has its path, stamp or contents.
  sought = known.gather(
    page => is_settled[page.from..page.to].has(false),
    (number, reader) => {
      if is_settled[number] or reader.details.standing is not :missing { return none }
      good = reader.fingerprint()
      is_sought =
        taken.has(reader.path_text()) or stamps.has(stamp_of(reader)) or leads.by_contents.has(good)
      if is_sought { good } else { none }
    },
  )

  for good in sought { leads.by_contents[good] = :tangled }
  leads
}

fn stamp_of(reader: Reader) -> Stamp {
  Stamp { size: reader.details.size, modified: reader.details.modified }
}

// `stamps` are those of the files in `seen`. One that has another entry's size and time may have
// taken its own entry's path by a move.
fn Leads.of_entries(
  known: Pages,
  is_settled: [Bool],
  seen: Tree,
  taken: Set<Str>,
  stamps: Set<Stamp>,
) -> Leads {
  blind_spots = tree.BlindSpots(seen.blind_spots)
  known.fold(
    Leads { by_contents: Map() },
    wants: page => is_settled[page.from..page.to].has(false),
    pick: (number, reader) => {
      if is_settled[number] or reader.details.standing is :missing { return none }
      path = reader.path_text()
      details = reader.details
      is_tangled = details.standing is :suspect(_)
        or taken.has(path)
        or blind_spots.reason(path) is not none
        or stamps.has(stamp_of(reader))

      lead: Lead = if is_tangled { :tangled } else { :vacated(number, identity_of(reader)) }
      Trace { good: reader.fingerprint(), last_seen: details.standing.last_seen(), lead }
    },
    add: (edit leads, take trace) => leads.add(trace),
  )
}

fn Leads.add(edit self, trace: Trace) {
  @by_contents[trace.good] = if @by_contents.has(trace.good) { :tangled } else { trace.lead }
  if trace.last_seen is some(fingerprint) { @by_contents[fingerprint] = :tangled }
}

// Returns one number for the entry's name, time and contents.
fn identity_of(reader: Reader) -> u64 {
  xxh.xxh64(reader.packed_details(), seed: xxh.xxh64(name_of(reader.path)))
}

// Returns the moves that seem to be simple, in order of their old paths.
pub fn Leads.moves(self) -> List<Move> {
  var moves = @by_contents.filter_map((_, lead) => if lead is :moved(move) { move } else { none })
  moves.sort_by_int(move => move.from)
  moves
}

// Returns the unchanged entries whose contents are also left to the full comparison.
pub fn Leads.twins(self, known: Pages, is_unchanged: [Bool]) -> List<Size> {
  if @by_contents.all((_, lead) => lead is :moved(_)) { return [] }
  known.gather(
    page => is_unchanged[page.from..page.to].has(true),
    (number, reader) => if is_unchanged[number] and @is_open(reader.fingerprint()) {
      number
    } else {
      none
    },
  )
}

// Whether these contents are left to the full comparison.
pub fn Leads.is_open(self, fingerprint: u64) -> Bool {
  @by_contents.get(fingerprint) is some(lead) and lead is not :moved(_)
}
