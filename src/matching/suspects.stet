// Finds where the files that are under suspicion have gone, by what they held when last read.
//
// That may be just what a healthy file holds, as when both are empty. So the healthy entries with
// those contents compete for the files, though only the suspects' pairs are kept.
part of moves

// The clues that go by good sums are the healthy entries' turns. They win a tie, since a suspect
// with no file still raises an alarm. But a name alone counts for a suspect first: its damage may
// have given it a new time, and a rename gives a healthy file none.
const turns: List<Clue> = [
  :everything,
  :suspect_in_full,
  :suspect_and_name,
  :sums_and_stamp,
  :suspect_and_time,
  :sums_and_name,
  :suspect,
]

// `owners` gives, for a file, the free entry that has its path.
fn follow_suspects(
  edit pairs: Pairing,
  entries: [Entry],
  files: [File],
  targets: [Candidate],
  owners: Map<Size, Size>,
) {
  claim pairs.extends(old pairs)

  var suspects = List<Candidate>()
  for position, entry in entries {
    if entry.standing is :suspect(_) and pairs.file_of[position] is none {
      suspects.push(Candidate.of_entry(position, entry))
    }
  }

  if suspects.is_empty() { return }
  sought = Set.of(suspects.filter_map(suspect => suspect.last_seen))
  healthy = healthy_with(sought, entries)
  copies = Sightings(healthy, :everything)
  known = Set.of((healthy + suspects).map(each => each.last_read()))
  contested = targets.filter(target => target.good is some(sums) and sought.has(sums))

  // An entry whose file is in place, with its time, needs no other.
  rivals = healthy.filter(each => {
    not (pairs.file_of[each.position] is some(file) and files[file].stamp == each.stamp)
  })

  var trial = Pairing.new(entries.size, files.size)
  for clue in turns {
    var offered = contested.filter(target => {
      trial.entry_of[target.position] is none
        and (clue.by_name or clue.sums is :good or not copies.has(target))
        and not (owners.get(target.position) is some(owner)
          and not overrules(clue, target.stamp, entries[owner]))
    })

    // A file that has an entry's time and contents is more likely to be that entry's.
    if not clue.by_time { offered.sort_by(target => known.has(target.last_read())) }
    players = if clue.sums is :good { rivals } else { suspects }
    pair_by(edit trial, clue, players.filter(each => trial.file_of[each.position] is none), offered)
  }

  for (entry, file) in in_order_of_path(trial, contested, known) {
    if entries[entry].standing is :suspect(_) { pairs.add(entry, file) }
  }
}

// A time, and the fingerprint that a file had when it was last read.
type LastRead = (FileTime, u64?)

fn Candidate.last_read(self) -> LastRead { (@stamp.modified, @last_seen else @good) }

// Returns the entries that aren't under suspicion, and have one of these fingerprints.
fn healthy_with(fingerprints: Set<u64>, entries: [Entry]) -> List<Candidate> {
  var healthy = List<Candidate>()
  for position, entry in entries {
    if entry.standing is not :suspect(_) and fingerprints.has(entry.contents.fingerprint()) {
      healthy.push(Candidate.of_entry(position, entry))
    }
  }

  healthy
}

// Returns the trial's entries and files, dealt again in order of path among the files that can't be
// told apart. That's the order which a renamed folder keeps. A time that isn't `known` tells
// nothing.
fn in_order_of_path(
  trial: Pairing,
  targets: [Candidate],
  known: Set<LastRead>,
) -> List<(Size, Size)> {
  var alike = Map<Match?, List<(Size, Size)>>()
  for target in targets {
    entry = trial.entry_of[target.position] else continue
    clue: Clue = if known.has(target.last_read()) { :suspect_in_full } else { :suspect_and_name }
    alike.get_or_insert(target.seen_by(clue), []).push((entry, target.position))
  }

  alike.values().flat_map(group => {
    entries = group.map(pair => pair.0).sorted()
    List.filled_by(group.size, i => (entries[i], group[i].1))
  })
}

// The names and times of the empty entries that aren't under suspicion.
type Blanks { keys: Set<(u64, FileTime)> }

fn Blanks.new(entries: [Entry]) -> Blanks {
  var keys = Set<(u64, FileTime)>()
  for entry in entries {
    if entry.contents.size == 0 and entry.standing is not :suspect(_) {
      keys.add((name_fingerprint(entry.path), entry.modified))
    }
  }

  Blanks { keys }
}

// Whether the file is one of those, and so isn't a suspect that has now been emptied too.
fn Blanks.vouch_for(self, file: File, entry: Entry) -> Bool {
  entry.standing is :suspect(_)
    and entry.contents.size > 0
    and file.stamp.size == 0
    and @keys.has((name_fingerprint(file.path), file.stamp.modified))
}
