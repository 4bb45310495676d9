// Finds where files have gone, by what they share with their entries' good versions.
import ../blocks { Contents }
import ./clues { Candidate, Clue, Sightings, pair_by }
import ./evidence { Evidence, Free }
import ./likeness { Versions }
import ./owners
import ./pairing { Pairing }

// These four lists are tried in order, and so are the clues in each. First come the files that have
// moved intact.
const intact_clues: List<Clue> = [
  Clue { sums: :same, by_time: true, by_name: true },
  Clue { sums: :same, by_time: true },
]

// Then come those that have rotted too, before a healthy twin with a new time can take their
// entries. The closest sums only choose among the pairs that a later clue would allow.
const rotten_clues: List<Clue> = [
  Clue { sums: :closest, by_size: true, by_time: true, by_name: true },
  Clue { sums: :closest, by_size: true, by_time: true },
  Clue { by_size: true, by_time: true, by_name: true },
  Clue { by_size: true, by_time: true },
]

// Then those that got a new time on the way.
const touched_clues: List<Clue> = [Clue { sums: :same, by_name: true }, Clue { sums: :same }]

// And last, those that were cut short or have grown.
const resized_clues: List<Clue> = [
  Clue { sums: :closest, by_time: true, by_name: true },
  Clue { by_time: true, by_name: true },
]

// Returns the pairs so far, with those that the clues suggest among the rest of the `free`.
pub fn guess(pairs: Pairing, take free: Free, evidence: Evidence) -> Pairing {
  entries = owners.entries_that_may_have_left(free, evidence)
  var search = Search { likely: pairs, entries, files: take free.files }
  search.leave_out_paired()
  search.try_clues(intact_clues, evidence)
  search.find_closest(evidence)
  search.try_clues(rotten_clues + touched_clues + resized_clues, evidence)
  take search.likely
}

// `entries` and `files` are those that have no `likely` partner yet.
type Search { likely: Pairing, entries: List<Candidate>, files: List<Candidate> }

fn Search.try_clues(edit self, clues: [Clue], evidence: Evidence) {
  for clue in clues {
    if @entries.is_empty() { return }
    offered = owners.files_on_offer(@files, clue, @likely, evidence)
    pair_by(edit @likely, clue, @entries, offered)
    @leave_out_paired()
  }
}

fn Search.leave_out_paired(edit self) {
  @entries.retain(entry => @likely.file_of[entry.position] is none)
  @files.retain(file => @likely.entry_of[file.position] is none)
}

// This waits until the intact moves are paired, so that few entries' blocks have to be indexed.
fn Search.find_closest(edit self, evidence: Evidence) {
  times = Set.of(@files.map(file => file.stamp.modified))
  namesakes = Sightings(@files, Clue { by_size: true, by_time: true, by_name: true })
  var good = List<read Contents>()
  for entry in @entries {
    if entry.is_missing and not namesakes.has(entry) { continue }
    if times.has(entry.stamp.modified) { good.push(evidence.entries[entry.position].contents) }
  }

  versions = Versions(good)
  for edit file in @files {
    if not file.is_known and evidence.files[file.position].reading is :summed(now) {
      file.closest = versions.closest(now)
    }
  }
}

// Gives an intact file that's `likely` to be a still missing entry's to a twin that has just gone,
// if that would be left with none.
pub fn prefer_just_gone(edit pairs: Pairing, likely: Pairing, evidence: Evidence) {
  claim pairs.extends(old pairs)

  var gone = List<Candidate>(), returned = List<Candidate>()
  for position, entry in evidence.entries {
    if pairs.file_of[position] is not none { continue }
    is_in_place =
      evidence.in_place.file_of[position] is some(file) and likely.entry_of[file] is none
    match (entry.standing, likely.file_of[position]) {
      (:missing, some(file))
        if evidence.files[file].reading is :summed(now) and now == entry.contents =>
          returned.push(evidence.file(file))
      (:sound | :suspect(_), none) if not is_in_place => gone.push(evidence.entry(position))
      else => {}
    }
  }

  for clue in intact_clues + touched_clues {
    gone.retain(entry => pairs.file_of[entry.position] is none)
    returned.retain(file => pairs.entry_of[file.position] is none)
    pair_by(edit pairs, clue, gone, returned)
  }
}
