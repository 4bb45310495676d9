// Finds where the files that are under suspicion have gone, by what they held when last read.
//
// That may be just what a healthy file holds, as when both are empty. So the healthy entries with
// those contents compete for the files, though only the suspects' pairs are kept.
part of moves

type Side = healthy | suspects

// The sides take these turns in order, and each pairs the files that have the same sums and share
// what its row asks for. The healthy side wins a tie, since a suspect with no file still raises an
// alarm. But a name alone counts for a suspect first: its damage may have given it a new time, and
// a rename gives a healthy file none.
table Turn        | side: Side | by_time: Bool | by_name: Bool {
  healthy_by_both | :healthy   | true          | true
  suspect_by_both | :suspects  | true          | true
  suspect_by_name | :suspects  | false         | true
  healthy_by_time | :healthy   | true          | false
  suspect_by_time | :suspects  | true          | false
  healthy_by_name | :healthy   | false         | true
  suspect_by_sums | :suspects  | false         | false
}

fn follow_suspects(edit pairs: Pairing, free: Free, evidence: Evidence) {
  claim pairs.extends(old pairs)

  (entries, files) = (evidence.entries, evidence.files)
  suspects = free.suspects
  if suspects.is_empty() { return }
  sought = Set.of(suspects.filter_map(suspect => suspect.sums))
  healthy = healthy_with(sought, entries)
  copies = Sightings(healthy, Clue { sums: :same, by_time: true, by_name: true })
  timed = Sightings(healthy + suspects, Clue { sums: :same, by_time: true })
  contested = free.files.filter(target => target.sums is some(sums) and sought.has(sums))

  // An entry whose file is in place, with its time, needs no other.
  rivals = healthy.filter(each => {
    not (pairs.file_of[each.position] is some(file) and files[file].stamp == each.stamp)
  })

  var trial = Pairing.new(entries.size, files.size)
  for turn in Turn.all {
    clue = Clue { sums: :same, by_time: turn.by_time, by_name: turn.by_name }
    var offered = owners.files_on_offer(contested, clue, pairs, evidence)
    offered.retain(target => {
      trial.entry_of[target.position] is none
        and (turn.by_name or turn.side is :healthy or not copies.has(target))
    })

    // A file that has an entry's time and contents is more likely to be that entry's.
    if not turn.by_time { offered.sort_by(target => timed.has(target)) }
    players = if turn.side is :healthy { rivals } else { suspects }
    pair_by(edit trial, clue, players.filter(each => trial.file_of[each.position] is none), offered)
  }

  for (entry, file) in in_order_of_path(trial, contested, timed) {
    if entries[entry].standing is :suspect(_) { pairs.add(entry, file) }
  }
}

// Returns the entries that aren't under suspicion, and have one of these fingerprints.
fn healthy_with(fingerprints: Set<u64>, entries: [Entry]) -> List<Candidate> {
  var healthy = List<Candidate>()
  for position, entry in entries {
    if entry.standing is not :suspect(_) and fingerprints.has(entry.contents.fingerprint()) {
      healthy.push(Candidate.of_entry(position, entry))
    }
  }

  healthy
}

// Returns the trial's entries and files, dealt again in order of path among the files that can't be
// told apart. That's the order which a renamed folder keeps. A time that isn't among the `timed`
// tells nothing.
fn in_order_of_path(trial: Pairing, targets: [Candidate], timed: Sightings) -> List<(Size, Size)> {
  var alike = Map<Match?, List<(Size, Size)>>()
  for target in targets {
    entry = trial.entry_of[target.position] else continue
    clue = Clue { sums: :same, by_time: timed.has(target), by_name: true }
    alike.get_or_insert(target.seen_by(clue), []).push((entry, target.position))
  }

  alike.values().flat_map(group => {
    entries = group.map(pair => pair.0).sorted()
    List.filled_by(group.size, i => (entries[i], group[i].1))
  })
}

// The names and times of the empty entries that aren't under suspicion.
type Blanks { keys: Set<(u64, FileTime)> }

fn Blanks.new(entries: [Entry]) -> Blanks {
  var keys = Set<(u64, FileTime)>()
  for entry in entries {
    if entry.contents.size == 0 and entry.standing is not :suspect(_) {
      keys.add((name_fingerprint(entry.path), entry.modified))
    }
  }

  Blanks { keys }
}

// Whether the file is one of those, and so isn't a suspect that has now been emptied too.
fn Blanks.vouch_for(self, file: File, entry: Entry) -> Bool {
  entry.standing is :suspect(_)
    and entry.contents.size > 0
    and file.stamp.size == 0
    and @keys.has((name_fingerprint(file.path), file.stamp.modified))
}
