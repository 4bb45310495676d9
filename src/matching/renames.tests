// Renames folders after a scan has put some of their files under suspicion. There are few names,
// times and contents, so a damaged file is often much like a healthy one.
import ../blocks { Contents }
import ../findings
import ../manifest { Entry, Standing }
import ../reading { File }
import ../samples { entry, file }

type Name = a | b
type Time = early | late | latest

table Version | text: Str {
  empty       | ""
  first       | "good"
  second      | "gold"
}

// All that a scan can see of a file, apart from its folder.
data Look { name: Name, time: Time, version: Version }

// What the last scan found. A damaged file may have been given any time.
type Past = healthy | away | damaged(Version, Time?)

// A folder's new name begins with the number, so it can sort anywhere. A healthy file that's
// `replaced` has a new one at its old path.
type Fate = kept | removed | renamed(u8) | replaced(u8, Version)

data Plot { recorded: Look, past: Past, fate: Fate }

fn Plot.now(self) -> Look {
  :damaged(version, time) = @past else return @recorded
  if version == @recorded.version { return @recorded }
  Look { ..@recorded, version, time: time else @recorded.time }
}

fn Plot.is_suspect(self) -> Bool { @now() != @recorded }
fn Plot.old_path(self, number: Size) -> Text { "old/{number}/{@recorded.name.name}" }

fn Plot.new_path(self, number: Size) -> Text? {
  match @fate {
    :kept => @old_path(number)
    :removed => none
    :renamed(rank) | :replaced(rank, _) => "new/{rank}-{number}/{@recorded.name.name}"
  }
}

fn Plot.entry(self, number: Size) -> Entry {
  standing: Standing = if @is_suspect() {
    :suspect(Contents.of(@now().version.text).fingerprint())
  } else if @past is :away {
    :missing
  } else {
    :sound
  }

  Entry { ..entry(@old_path(number), @recorded.version.text, Int(@recorded.time)), standing }
}

// Returns the path of each file that's reported against a suspect's sums, and that suspect.
fn blamed(plots: [Plot]) -> Map<Text, Size> {
  var files = List<File>()
  for number, plot in plots {
    path = plot.new_path(number) else continue
    files.push(file(path, plot.now().version.text, Int(plot.now().time)))
    if plot.fate is :replaced(_, version) and not plot.is_suspect() {
      files.push(file(plot.old_path(number), version.text, time: 9))
    }
  }

  files.sort_by(each => each.path[..])
  entries = List.filled_by(plots.size, number => plots[number].entry(number))
  var suspects = Map<Text, Size>()
  for finding in findings.compare(entries, files) {
    if finding is :paired(was, now, verdict) and verdict.is_damage and plots[was].is_suspect() {
      suspects[files[now].path] = was
    }
  }

  suspects
}

test "no suspicion passes to a healthy file, unless a damaged one looks just like it" (
  plots: [Plot; 6],
) {
  suspects = blamed(plots)
  for number, plot in plots {
    path = plot.new_path(number) else continue
    has_double = plots.any(other => {
      other.is_suspect() and other.fate is not :removed and other.now() == plot.now()
    })

    if not has_double { expect not suspects.has(path) }
    if plot.is_suspect() and plot.fate is :kept { expect suspects.get(path) == number }
  }
}

test "a damaged file that kept its time keeps its entry, unless another could look like it" (
  plots: [Plot; 6],
) {
  suspects = blamed(plots)
  for number, plot in plots {
    path = plot.new_path(number) else continue
    doubles = plots.count(other => {
      other.now() == plot.now() or Look { ..other.now(), time: other.recorded.time } == plot.now()
    })

    if plot.is_suspect() and plot.now().time == plot.recorded.time and doubles == 1 {
      expect suspects.get(path) == number
    }
  }
}

test "files that look just alike keep their entries if they keep their order" (
  looks: [Look; 6],
  position: u8,
  version: Version,
  time: Time?,
) {
  damaged: Size = Int(position) % looks.size
  plots = List.filled_by(looks.size, number => Plot {
    recorded: looks[number],
    past: if number == damaged { :damaged(version, time) } else { :healthy },
    fate: :renamed(0),
  })

  if plots[damaged].is_suspect() and plots[damaged].new_path(damaged) is some(path) {
    expect blamed(plots) == Map.of_pairs([(path, damaged)])
  }
}
