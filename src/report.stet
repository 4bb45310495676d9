// Puts the findings into words.
import io
import system
import ./blocks { Contents }
import ./comparison { Comparison }
import ./damage { Duplicates }
import ./findings { Finding }
import ./manifest { Entry, Invalid, Standing }
import ./reading { Fault, File }
import ./rebuilding { Attempt }
import ./sifting { Aside, MoveReader }
import ./tree { Tree }
import ./verdicts { Role, Verdict }

// How a command ends, unless it fails.
pub table Outcome | exit_code: u8 {
  all_clear       | 0
  alarm           | 1  // A file is damaged, cut short or lost, or couldn't be rescued.
  partly_checked  | 3  // Nothing raised an alarm, but not everything was read.
}

// The report lists these in order, so that trouble ends up at the bottom of the screen.
table Label     | word: Str       | outcome: Outcome {
  unchanged     | "unchanged"     | :all_clear
  new           | "new"           | :all_clear
  copied        | "copied"        | :all_clear
  moved         | "moved"         | :all_clear
  touched       | "touched"       | :all_clear
  edited        | "edited"        | :all_clear
  restored      | "restored"      | :all_clear
  missing       | "missing"       | :all_clear
  still_missing | "still missing" | :all_clear
  dropped       | "dropped"       | :all_clear
  unreadable    | "unreadable"    | :partly_checked
  lost          | "lost"          | :alarm
  cut_short     | "cut short"     | :alarm
  damaged       | "damaged"       | :alarm
}

const label_width = 12
const piece_length = 64 << 10
const printable_ascii = ascii_set_where(byte => byte is ' '..='~')
const max_duplicates_listed = 5

table label_of_verdict(verdict: Verdict) -> Label {
  :unchanged  => :unchanged
  :touched    => :touched
  :moved      => :moved
  :restored   => :restored
  :edited     => :edited
  :cut_short  => :cut_short
  :damaged    => :damaged
  :unreadable => :unreadable
}

table label_of_absence(standing: Standing, role: Role) -> Label {
  :missing | _         => :still_missing
  :sound   | :original => :missing
  _        | _         => :lost
}

fn label_of(finding: Finding, entries: [Entry], files: [File], role: Role) -> Label {
  match finding {
    :paired(entry, _, :unreadable)
      if role is :original and entries[entry].standing is :suspect(_) => :damaged
    :paired(_, _, verdict) => label_of_verdict(verdict)
    :missing(entry) => label_of_absence(entries[entry].standing, role)
    :copied(_, _) => :copied
    :added(file) => if files[file].reading is not :summed(_) { :unreadable } else { :new }
  }
}

// Returns the finding's entry, if the user may need another copy of that file.
fn entry_in_trouble(finding: Finding, entries: [Entry], role: Role) -> Size? {
  match finding {
    :paired(entry, _, verdict) if verdict.is_damage or verdict is :unreadable => entry
    :missing(entry) if label_of_absence(entries[entry].standing, role) is :lost => entry
    else => none
  }
}

// Prints the report on standard output.
pub fn show(comparison: Comparison) -> Outcome { write(comparison, text => io.write_stdout(text)) }

// Passes on the report in pieces. Unchanged and still missing files are only counted, and so are
// new ones that were set aside.
pub fn write<E>(comparison: Comparison, print: fn(Str) fails E | io.Error | Invalid) -> Outcome {
  claim if succeeds {
    (result.exit_code == 1) == comparison.found.any(finding => {
      findings.raises_alarm(finding, comparison.entries, comparison.role)
    })
  }

  // It's never 0 unless every folder was listed, and every file read.
  claim if succeeds and result.exit_code == 0 {
    comparison.seen.blind_spots.is_empty() and every finding in comparison.found {
      finding is not :paired(_, _, :unreadable)
        and not (finding is :added(file) and comparison.seen.files[file].reading is not :summed(_))
    }
  }

  claim if succeeds and result.exit_code == 0 and comparison.role is :backup {
    every each in comparison.aside.dropped { each.was_missing }
  }

  Comparison { role, entries, seen, found, aside, .. } = comparison
  labels = found.map(finding => label_of(finding, entries, seen.files, role))
  troubled = found.filter_map(finding => entry_in_trouble(finding, entries, role))
  wanted = Set.of(troubled.map(entry => entries[entry].contents.fingerprint()))
  duplicates = Duplicates.new(seen.files, wanted)

  var text = "", counts = List<Text>(), moves = MoveLines(comparison.moves)
  for spot in seen.blind_spots {
    text.add(heading("UNSEEN", "{shown(spot.path)}: {spot.reason}"))
  }

  for label in Label.all {
    count = labels.count(each => each == label) + count_aside(aside, label)
    if count > 0 { counts.push("{count.with_commas()} {label.word}") }
    if label is :unchanged | :still_missing { continue }
    for i, finding in found {
      if labels[i] != label { continue }
      if finding is :paired(_, file, :moved) {
        moves.add_before(seen.files[file].path, edit text, print)
      }

      text.add(lines_for(finding, label, entries, seen.files))
      if entry_in_trouble(finding, entries, role) is some(entry) {
        text.add(duplicate_lines(entries[entry].contents, seen.files, duplicates))
      }

      spill(edit text, print)
    }

    if label is :moved { moves.add_before(none, edit text, print) }
    if label is :dropped { add_dropped(edit text, aside, print) }
  }

  print(text + summary(entries.size, seen, aside, counts))

  // A backup can't pass without a file that it should have, even one that's excluded.
  is_partial = role is :backup and aside.drops_expected()
  outcome_of(labels, sees_all: seen.blind_spots.is_empty() and not is_partial)
}

// The moves that were set aside and have yet to be listed. `waiting` has the first one's paths.
type MoveLines { reader: MoveReader?, waiting: (Text, Text)? = none }

fn MoveLines.new(take reader: MoveReader?) -> MoveLines {
  var lines = MoveLines { reader }
  lines.advance()
  lines
}

fn MoveLines.advance(edit self) {
  if edit @reader is some(reader) { @waiting = reader.next() }
}

// Lists those whose new paths are before `limit`, or all if there's none.
fn MoveLines.add_before<E>(
  edit self,
  limit: Str?,
  edit text: Text,
  print: fn(Str) fails E | io.Error | Invalid,
) {
  start = Label.moved.word.pad_end(label_width)
  while @waiting is some((from, to)) and not (limit is some(path) and path < to) {
    text.add("{start}{shown(to)} (from {shown(from)})\n")
    spill(edit text, print)
    @advance()
  }
}

fn add_dropped<E>(edit text: Text, aside: Aside, print: fn(Str) fails E) {
  for each in aside.dropped {
    text.add(heading(Label.dropped.word, shown(each.path)))
    spill(edit text, print)
  }
}

fn spill<E>(edit text: Text, print: fn(Str) fails E) {
  if text.size < piece_length { return }
  print(text)
  text.clear()
}

fn count_aside(aside: Aside, label: Label) -> Size {
  match label {
    :unchanged => aside.unchanged
    :new => aside.new
    :moved => aside.moved
    :still_missing => aside.still_missing
    :dropped => aside.dropped.size
    else => 0
  }
}

fn outcome_of(labels: [Label], sees_all: Bool) -> Outcome {
  if labels.any(label => label.outcome is :alarm) { return :alarm }
  if sees_all and labels.all(label => label.outcome is :all_clear) {
    :all_clear
  } else {
    :partly_checked
  }
}

fn summary(entry_count: Size, seen: Tree, aside: Aside, counts: [Text]) -> Text {
  now = seen.file_count() + aside.unchanged + aside.moved + aside.new
  before = entry_count + aside.unchanged + aside.moved + aside.still_missing + aside.dropped.size
  var text = "{now.with_noun("file", "files")} now, {before.with_commas()} before"
  if not counts.is_empty() { text.add(": {counts.join(", ")}") }
  if seen.skipped > 0 {
    text.add(" ({seen.skipped.with_commas()} not regular, and skipped)")
  }

  if seen.excluded > 0 { text.add(" ({seen.excluded.with_commas()} excluded)") }
  text + "\n"
}

fn lines_for(finding: Finding, label: Label, entries: [Entry], files: [File]) -> Text {
  word: Text = if label.outcome is :all_clear { label.word } else { label.word.upper_ascii() }
  match finding {
    :paired(entry, file, verdict) => {
      has_moved = entries[entry].path != files[file].path
      origin = if has_moved { " (from {shown(entries[entry].path)})" } else { "" }
      ranges = if verdict.is_damage { range_lines(entries[entry], files[file]) } else { "" }
      heading(word, shown(files[file].path) + origin) + ranges + fault_line(files[file])
    }
    :copied(file, source) =>
      heading(word, "{shown(files[file].path)} (from {shown(entries[source].path)})")
    :added(file) => heading(word, shown(files[file].path)) + fault_line(files[file])
    :missing(entry) => heading(word, shown(entries[entry].path))
  }
}

// `paths` are those whose sums were given up, and `present` the files that were recorded instead.
pub fn describe_given_up(paths: [Text], present: [File]) -> Text {
  kept = Set.of(present.map(file => copy file.path))
  paths
    .map(path => heading(if kept.has(path) { "accepted" } else { "forgotten" }, shown(path)))
    .join("")
}

// `attempts` has one for each of the chosen files.
pub fn describe_rescue(chosen: [Entry], attempts: [Attempt]) -> Text {
  var rescued = List<Text>(), incomplete = List<Text>()
  for i, entry in chosen {
    match attempts[i] {
      :rescued => rescued.push(heading("rescued", shown(entry.path)))
      :incomplete(gaps) => {
        ranges = gaps.map(gap => detail("bytes {gap.from}-{gap.to - 1} not found"))
        incomplete.push(heading("INCOMPLETE", shown(entry.path)) + ranges.join(""))
      }
      :unwritten(_) => panic("a rescue with a failed write has no report")
    }
  }

  var counts = List<Text>()
  if rescued.size > 0 { counts.push("{rescued.size.with_commas()} rescued") }
  if incomplete.size > 0 { counts.push("{incomplete.size.with_commas()} incomplete") }
  total = chosen.size.with_noun("file", "files")
  "{rescued.join("")}{incomplete.join("")}{total}: {counts.join(", ")}\n"
}

fn heading(word: Str, subject: Str) -> Text { "{word.pad_end(label_width)}{subject}\n" }
fn detail(text: Str) -> Text { heading("", "  {text}") }

fn range_lines(entry: Entry, file: File) -> Text {
  :summed(now) = file.reading else return ""
  damage.ranges(entry.contents, now)
    .map(range => detail("bytes {range.from}-{range.to - 1} {range.harm.name}"))
    .join("")
}

fn duplicate_lines(good: Contents, files: [File], duplicates: Duplicates) -> Text {
  (first, more) = duplicates.of(good, files, limit: max_duplicates_listed)
  var text = first.map(file => detail("healthy duplicate: {shown(files[file].path)}")).join("")
  if more > 0 { text.add(detail("and {more.with_commas()} more")) }
  text
}

fn fault_line(file: File) -> Text {
  if file.reading is :excluded {
    return detail("it's excluded, but can't be dropped until it's accepted")
  }

  :failed(fault) = file.reading else return ""
  detail(match fault {
    Fault { reason: :changed, .. } => "it kept changing while it was read"
    Fault { reason, offset: some(offset) } => "{reason}, in a read from byte {offset}"
    Fault { reason, offset: none } => "{reason}"
  })
}

// A name that could garble the terminal or forge a line is quoted as $'…', which a shell reads
// back.
pub fn shown(path: Str) -> Text {
  if path.skip(0, printable_ascii) == path.size
      or not path.chars.any(char => char.is_unsafe_to_print()) {
    return path
  }

  var text = "$'"
  for char in path.chars {
    if char.is_unsafe_to_print() or char is '\'' | '\\' {
      for byte in system.raw_name_bytes("{char}") { text.add("\\x{Int(byte).hex(2)}") }
    } else {
      text.push_char(char)
    }
  }

  text + "'"
}

expect List.filled_by(95, i => 32 + i).all(code => not Char(u8(code)).is_unsafe_to_print())
expect shown("a b/é's.txt") == "a b/é's.txt"
expect shown("it's\na") == `$'it\x27s\x0aa'`
expect shown(system.decode_file_name([0xff, 'a'])) == `$'\xffa'`
