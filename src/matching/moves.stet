// Finds where files have gone, among the entries and files that have no partner yet.
part suspects

import system { FileTime }
import ./clues { Candidate, Clue, Match, Sightings, name_fingerprint, pair_by }
import ../blocks { Contents }
import ./evidence { Evidence, Free }
import ./likeness { Versions }
import ../manifest { Entry }
import ./owners
import ./pairing { Pairing }
import ../reading { File }

// These four lists are tried in order, and so are the clues in each. First come the files that have
// moved intact.
const intact_clues: List<Clue> = [
  Clue { sums: :same, by_time: true, by_name: true },
  Clue { sums: :same, by_time: true },
]

// Then come those that have rotted too, before a healthy twin with a new time can take their
// entries. The closest sums only choose among the pairs that a later clue would allow.
const rotten_clues: List<Clue> = [
  Clue { sums: :closest, by_size: true, by_time: true, by_name: true },
  Clue { sums: :closest, by_size: true, by_time: true },
  Clue { by_size: true, by_time: true, by_name: true },
  Clue { by_size: true, by_time: true },
]

// Then those that got a new time on the way.
const touched_clues: List<Clue> = [Clue { sums: :same, by_name: true }, Clue { sums: :same }]

// And last, those that were cut short or have grown.
const resized_clues: List<Clue> = [
  Clue { sums: :closest, by_time: true, by_name: true },
  Clue { by_time: true, by_name: true },
]

pub fn follow(edit pairs: Pairing, evidence: Evidence) {
  claim pairs.extends(old pairs)

  (entries, files) = (evidence.entries, evidence.files)
  free = evidence.free_in(pairs)
  follow_suspects(edit pairs, free, evidence)
  var sources = owners.entries_that_may_have_left(free, evidence)
  var targets = take free.files
  var likely = copy pairs
  for clue in intact_clues + rotten_clues + touched_clues + resized_clues {
    sources.retain(source => likely.file_of[source.position] is none)
    targets.retain(target => likely.entry_of[target.position] is none)
    if clue == rotten_clues[0] { find_closest(edit targets, sources, entries, files) }
    pair_by(edit likely, clue, sources, owners.files_on_offer(targets, clue, likely, evidence))
  }

  prefer_just_gone(edit pairs, likely, evidence)
  blanks = Blanks(entries)
  for entry, partner in likely.file_of {
    file = partner else continue
    if pairs.are_free(entry, file) and not blanks.vouch_for(files[file], entries[entry]) {
      pairs.add(entry, file)
    }
  }
}

// Gives a file that's `likely` to be a still missing entry's to a twin that has just gone, if that
// would be left with none. This comes after all the clues, so that it can't take the entry of a
// file that was both moved and damaged.
fn prefer_just_gone(edit pairs: Pairing, likely: Pairing, evidence: Evidence) {
  claim pairs.extends(old pairs)

  var gone = List<Candidate>(), returned = List<Candidate>()
  for position, entry in evidence.entries {
    if pairs.file_of[position] is not none { continue }
    is_in_place =
      evidence.in_place.file_of[position] is some(file) and likely.entry_of[file] is none
    match (entry.standing, likely.file_of[position]) {
      (:missing, some(file))
        if evidence.files[file].reading is :summed(now) and now == entry.contents =>
          returned.push(evidence.file(file))
      (:sound | :suspect(_), none) if not is_in_place => gone.push(evidence.entry(position))
      else => {}
    }
  }

  for clue in intact_clues + touched_clues {
    gone.retain(source => pairs.file_of[source.position] is none)
    returned.retain(target => pairs.entry_of[target.position] is none)
    pair_by(edit pairs, clue, gone, returned)
  }
}

// This waits until the intact moves are paired, so that few entries' blocks have to be indexed.
fn find_closest(edit targets: [Candidate], sources: [Candidate], entries: [Entry], files: [File]) {
  times = Set.of(targets.map(target => target.stamp.modified))
  namesakes = Sightings(targets, Clue { by_size: true, by_time: true, by_name: true })
  var good = List<read Contents>()
  for source in sources {
    if source.is_missing and not namesakes.has(source) { continue }
    if times.has(source.stamp.modified) { good.push(entries[source.position].contents) }
  }

  versions = Versions(good)
  for edit target in targets {
    if not target.is_known and files[target.position].reading is :summed(now) {
      target.closest = versions.closest(now)
    }
  }
}
