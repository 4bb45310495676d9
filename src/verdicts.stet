// Says what has happened to one file, given its entry in the manifest and what was read now.
import system { FileTime }
import ./blocks { Contents }
import ./manifest { Entry, Standing }
import ./reading { File }

// A file of this size is unlikely to be edited down to less than one block.
const large_size = 64 << 10

// What the folder is taken for: the one that was recorded, where files get edited, moved and
// deleted, or a backup of it, where only paths and contents count.
pub type Role = original | backup

// A verdict that `is_damage` puts a file under suspicion, until the user accepts it or it's
// restored.
pub table Verdict | is_damage: Bool {
  unchanged       | false
  touched         | false
  moved           | false
  restored        | false
  edited          | false
  cut_short       | true
  damaged         | true
  unreadable      | false
}

pub spec fn changed_silently(entry: Entry, file: File) -> Bool {
  file.reading is :summed(now)
    and now.sums != entry.contents.sums
    and now.size == entry.contents.size
    and file.stamp.modified == entry.modified
}

// Whether `now` is `was` rounded, up or down, to two seconds, one second, a tenth and so on.
spec fn is_rounded(was: FileTime, now: FileTime) -> Bool {
  from = was.seconds * 1_000_000_000 + was.subsecond_nanos
  to = now.seconds * 1_000_000_000 + now.subsecond_nanos
  any unit in [
    2_000_000_000, 1_000_000_000, 100_000_000, 10_000_000, 1_000_000, 100_000, 10_000, 1_000, 100,
    10, 1,
  ] {
    to == from.floor_div(unit) * unit or to == from.ceil_div(unit) * unit
  }
}

// The file has its entry's path and size, but other contents, and its time was at most rounded.
pub spec fn changed_under_rounding(entry: Entry, file: File) -> Bool {
  file.reading is :summed(now)
    and now != entry.contents
    and now.size == entry.contents.size
    and file.path == entry.path
    and is_rounded(entry.modified, file.stamp.modified)
}

pub spec fn has_good_contents(entry: Entry, file: File) -> Bool {
  file.reading is :summed(now) and now == entry.contents
}

// Whether the file isn't empty, and has some entry's time and contents, as after a move or a copy.
pub spec fn is_known(file: File, entries: [Entry]) -> Bool {
  file.stamp.size > 0 and any entry in entries {
    entry.modified == file.stamp.modified and has_good_contents(entry, file)
  }
}

// The entry records the file just as it is, and is neither missing nor under suspicion.
pub spec fn is_unchanged(entry: Entry, file: File) -> Bool {
  has_good_contents(entry, file)
    and entry.path == file.path
    and entry.modified == file.stamp.modified
    and entry.standing is :sound
}

pub spec fn is_fair(verdict: Verdict, entry: Entry, file: File) -> Bool {
  :summed(now) = file.reading else return verdict is :unreadable

  // A file is called intact just if it has the recorded contents.
  if has_good_contents(entry, file) { return verdict is :unchanged | :touched | :moved | :restored }
  if changed_silently(entry, file) or changed_under_rounding(entry, file) {
    return verdict is :damaged
  }

  // No time makes an edit of a large file's stub.
  if entry.contents.size >= 65_536 and now.size < 512 { return verdict is :cut_short }

  // Nothing but the good contents lifts a suspicion, and no edit leaves the time as it was.
  if entry.standing is :suspect(_) or file.stamp.modified == entry.modified {
    return verdict.is_damage
  }

  // A write that gave a file a new time raises no alarm, unless it shortened the file.
  verdict is :edited or (verdict is :cut_short and now.size < entry.contents.size)
}

pub fn judge(entry: Entry, file: File) -> Verdict {
  claim is_fair(result, entry, file)

  :summed(now) = file.reading else return :unreadable
  has_same_time = file.stamp.modified == entry.modified
  if now == entry.contents {
    if entry.standing is :suspect(_) { return :restored }
    if file.path != entry.path { return :moved }
    return if has_same_time { :unchanged } else { :touched }
  }

  if could_be_cut(entry.contents, now) and (has_same_time or is_likely_cut(entry.contents, now)) {
    return :cut_short
  }

  is_in_place = file.path == entry.path and now.size == entry.contents.size
  has_old_time =
    has_same_time or (is_in_place and could_round_to(entry.modified, file.stamp.modified))
  if has_old_time or entry.standing is :suspect(_) { :damaged } else { :edited }
}

// In nanoseconds, what a disk or an archive may round times to. FAT's is two seconds.
const ticks: List<Int> = [2_000_000_000] + List.filled_by(10, digits => 10.pow(9 - digits))

fn could_round_to(was: FileTime, now: FileTime) -> Bool {
  claim result == is_rounded(was, now)

  ticks.any(tick => nanos(now) % tick == 0 and (nanos(now) - nanos(was)).abs() < tick)
}

fn nanos(time: FileTime) -> i128 { i128(time.seconds) * 1_000_000_000 + time.subsecond_nanos }

pub spec fn is_fair_to_backup(verdict: Verdict, entry: Entry, file: File) -> Bool {
  if file.reading is not :summed(_) { return verdict is :unreadable }
  if has_good_contents(entry, file) { verdict is :unchanged } else { verdict.is_damage }
}

pub fn judge_backup(entry: Entry, file: File) -> Verdict {
  claim is_fair_to_backup(result, entry, file)

  :summed(now) = file.reading else return :unreadable
  if now == entry.contents { return :unchanged }
  if could_be_cut(entry.contents, now) { :cut_short } else { :damaged }
}

// Whether the file is shorter, and all of its whole blocks are as they were.
fn could_be_cut(was: Contents, now: Contents) -> Bool {
  whole = now.whole_blocks()
  now.size < was.size and now.sums[..whole] == was.sums[..whole]
}

// The block that a shortened file ends in can't be compared, so an edit there could pass for a cut.
// It's taken for an edit if that's all that's left of a small file, or if the file lost little and
// ends as it did.
fn is_likely_cut(was: Contents, now: Contents) -> Bool {
  whole = now.whole_blocks()
  if whole == now.sums.size { return true }
  if whole == 0 { return was.size >= large_size }
  now.ending != was.ending or was.size - now.size >= blocks.length_at(now.size)
}

// Returns what to remember about the file from now on.
pub fn next_entry(entry: Entry, file: File, verdict: Verdict) -> Entry {
  claim result.path == file.path and result.standing is not :missing
  claim if verdict.is_damage or file.reading is not :summed(_) {
    result.contents == entry.contents and result.modified == entry.modified
  }

  :summed(now) = file.reading else {
    standing: Standing = if entry.standing is :missing { :sound } else { entry.standing }
    return Entry { ..entry, path: file.path, standing }
  }

  if verdict.is_damage {
    return Entry { ..entry, path: file.path, standing: :suspect(now.fingerprint()) }
  }

  Entry { path: file.path, modified: file.stamp.modified, contents: now }
}
