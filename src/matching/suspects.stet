// Finds where the files that are under suspicion have gone, by what they held when last read.
//
// That may be just what a healthy file holds, as when both are empty. So the healthy entries with
// those contents compete for the files, though only the suspects' pairs are kept.
import system { FileTime }
import ../manifest { Entry }
import ../reading { File }
import ./clues { Candidate, Clue, Match, Sightings, name_fingerprint, pair_by }
import ./evidence { Evidence, Free }
import ./owners
import ./pairing { Pairing }

type Side = healthy | suspects

// The sides take these turns in order, and each pairs the files that have the same sums and share
// what its row asks for. The healthy side wins a tie, since a suspect with no file still raises an
// alarm. But a name alone counts for a suspect first: its damage may have given it a new time, and
// a rename gives a healthy file none.
table Turn        | side: Side | by_time: Bool | by_name: Bool {
  healthy_by_both | :healthy   | true          | true
  suspect_by_both | :suspects  | true          | true
  suspect_by_name | :suspects  | false         | true
  healthy_by_time | :healthy   | true          | false
  suspect_by_time | :suspects  | true          | false
  healthy_by_name | :healthy   | false         | true
  suspect_by_sums | :suspects  | false         | false
}

pub fn follow(edit pairs: Pairing, free: Free, evidence: Evidence) {
  claim pairs.extends(old pairs)

  if free.suspects.is_empty() { return }
  sought = Set.of(free.suspects.filter_map(suspect => suspect.sums))
  contested = free.files.filter(file => file.sums is some(sums) and sought.has(sums))
  healthy = healthy_with(sought, evidence.entries)

  // A healthy entry whose file is in place, with its time, needs no other.
  rivals = healthy.filter(entry => {
    not (pairs.file_of[entry.position] is some(file) and evidence.files[file].stamp == entry.stamp)
  })

  copies = Sightings(healthy, Clue { sums: :same, by_time: true, by_name: true })
  known_times = Sightings(healthy + free.suspects, Clue { sums: :same, by_time: true })
  var contest = Pairing.new(evidence.entries.size, evidence.files.size)
  for turn in Turn.all {
    clue = Clue { sums: :same, by_time: turn.by_time, by_name: turn.by_name }
    var offered = owners.files_on_offer(contested, clue, pairs, evidence)
    offered.retain(file => contest.entry_of[file.position] is none)

    // Only a suspect with its name can take an exact copy of a healthy file.
    if turn.side is :suspects and not turn.by_name { offered.retain(file => not copies.has(file)) }

    // A file that has an entry's time and contents is more likely to be that entry's.
    if not turn.by_time { offered.sort_by(file => known_times.has(file)) }
    side = if turn.side is :healthy { rivals } else { free.suspects }
    waiting = side.filter(entry => contest.file_of[entry.position] is none)
    pair_by(edit contest, clue, waiting, offered)
  }

  for (entry, file) in in_order_of_path(contest, contested, known_times) {
    if evidence.entries[entry].standing is :suspect(_) { pairs.add(entry, file) }
  }
}

// Returns the entries that aren't under suspicion, and have one of these fingerprints.
fn healthy_with(fingerprints: Set<u64>, entries: [Entry]) -> List<Candidate> {
  var healthy = List<Candidate>()
  for position, entry in entries {
    if entry.standing is not :suspect(_) and fingerprints.has(entry.contents.fingerprint()) {
      healthy.push(Candidate.of_entry(position, entry))
    }
  }

  healthy
}

// Returns the contest's pairs, dealt again in order of path among the files that can't be told
// apart. That's the order which a renamed folder keeps. Only a known time tells files apart.
fn in_order_of_path(
  contest: Pairing,
  files: [Candidate],
  known_times: Sightings,
) -> List<(Size, Size)> {
  var alike = Map<Match?, List<(Size, Size)>>()
  for file in files {
    entry = contest.entry_of[file.position] else continue
    clue = Clue { sums: :same, by_time: known_times.has(file), by_name: true }
    alike.get_or_insert(file.seen_by(clue), []).push((entry, file.position))
  }

  alike.values().flat_map(group => {
    entries = group.map(pair => pair.0).sorted()
    List.filled_by(group.size, i => (entries[i], group[i].1))
  })
}

// The names and times of the empty entries that aren't under suspicion.
pub type Blanks { keys: Set<(u64, FileTime)> }

pub fn Blanks.new(entries: [Entry]) -> Blanks {
  var keys = Set<(u64, FileTime)>()
  for entry in entries {
    if entry.contents.size == 0 and entry.standing is not :suspect(_) {
      keys.add((name_fingerprint(entry.path), entry.modified))
    }
  }

  Blanks { keys }
}

// Whether the file is one of those, and so isn't a suspect that has now been emptied too.
pub fn Blanks.vouch_for(self, file: File, entry: Entry) -> Bool {
  entry.standing is :suspect(_)
    and entry.contents.size > 0
    and file.stamp.size == 0
    and @keys.has((name_fingerprint(file.path), file.stamp.modified))
}
