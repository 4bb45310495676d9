// Finds the moves that can be told without looking at any other file, such as a renamed folder's.
//
// A move is simple if an entry's path is vacant, and a file with its name, time and contents is at
// a path that had no entry, and nothing else that changed has those contents. moves.stet would pair
// the two by its `everything` clue, and they'd have no bearing on how it pairs the rest.
import xxh
import ./manifest { Reader }
import ./pages { Pages }
import ./reading { Stamp }
import ./tree { Tree }

// What has become of some contents. Those that are `tangled` can't be a simple move.
type Lead = vacated(entry: Size, identity: u64) | moved(entry: Size) | tangled

// The keys are fingerprints.
pub type Leads { by_contents: Map<u64, Lead> }

// What's known of an entry whose file isn't unchanged.
data Trace { good: u64, last_seen: u64?, lead: Lead }

// `arrivals` has the files that were read at new paths, and `seen` the others that changed.
pub fn Leads.new(known: Pages, is_unchanged: [Bool], arrivals: Pages, seen: Tree) -> Leads {
  var leads = Leads.of_entries(known, is_unchanged, seen)
  for file in seen.files {
    if file.reading is :summed(contents) { leads.by_contents[contents.fingerprint()] = :tangled }
  }

  for page in arrivals.all {
    arrivals.for_each(page, (_, reader) => {
      edit lead = leads.by_contents.get_or_insert(reader.fingerprint(), :tangled)
      lead = match lead {
        :vacated(entry, identity) if identity == identity_of(reader) => :moved(entry)
        else => :tangled
      }
    })
  }

  leads
}

fn Leads.of_entries(known: Pages, is_unchanged: [Bool], seen: Tree) -> Leads {
  taken = Set.of(seen.files.map(file => file.path[..]))
  hidden = tree.Hidden(seen.blind_spots)

  // A file that has another entry's size and time may have taken its own entry's path by a move.
  stamps = Set.of(seen.files.map(file => file.stamp))
  known.fold(
    Leads { by_contents: Map() },
    wants: page => is_unchanged[page.from..page.to].has(false),
    pick: (number, reader) => {
      if is_unchanged[number] { return none }
      path = reader.path_text()
      details = reader.details
      is_tangled = details.suspect is not none
        or taken.has(path)
        or hidden.reason(path) is not none
        or stamps.has(Stamp { size: details.size, modified: details.modified })

      lead: Lead = if is_tangled { :tangled } else { :vacated(number, identity_of(reader)) }
      Trace { good: reader.fingerprint(), last_seen: details.suspect, lead }
    },
    add: (edit leads, take trace) => leads.add(trace),
  )
}

fn Leads.add(edit self, trace: Trace) {
  @by_contents[trace.good] = if @by_contents.has(trace.good) { :tangled } else { trace.lead }
  if trace.last_seen is some(fingerprint) { @by_contents[fingerprint] = :tangled }
}

// Returns one number for the entry's name, time and contents.
fn identity_of(reader: Reader) -> u64 {
  (before, after) = reader.path.cut_last('/')
  xxh.xxh64(reader.packed_details(), seed: xxh.xxh64(after else before))
}

// Returns the number of the entry that had these contents, if they've made a simple move.
pub fn Leads.origin(self, fingerprint: u64) -> Size? {
  if @by_contents.get(fingerprint) is some(:moved(entry)) { entry } else { none }
}

// Whether an entry or a file that has these contents is left to the full comparison.
pub fn Leads.is_open(self, fingerprint: u64) -> Bool {
  @by_contents.get(fingerprint) is some(lead) and lead is not :moved(_)
}

pub fn Leads.has_open(self) -> Bool { @by_contents.any((_, lead) => lead is not :moved(_)) }
