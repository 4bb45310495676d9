// Damages files where they lie, while anything at all happens to their twins, and to other files
// that are like what's left of them.
import system { FileTime }
import ../blocks { Contents }
import ../findings
import ../manifest { Entry }
import ../reading { File, Stamp }
import ../samples { flipped, noise }

const video = noise(66_000)

// The video, and what can become of it.
type Version = good | rotten | grown | empty | stub | one_block | most

const contents: List<Contents> = [
  Contents.of(video),
  Contents.of(flipped(video, [0])),
  Contents.of(concat([video, "!"])),
  Contents.of(video[..0]),
  Contents.of(video[..100]),
  Contents.of(video[..512]),
  Contents.of(video[..50_000]),
]

type Past = healthy | away | damaged(Version)

// What a file holds now, and whether it has a new time.
data State { version: Version, is_fresh: Bool }

// A file was recorded as the video, unless it was `other`. It may now have a file at its path, and
// one in a new folder, whose name begins with the number.
data Plot {
  other: Version?,
  has_other_name: Bool,
  is_late: Bool,
  past: Past,
  here: State?,
  there: (u8, State)?,
}

fn Plot.version(self) -> Version { @other else :good }

fn Plot.time(self, is_fresh: Bool = false) -> Int {
  if is_fresh { 9 } else { Int(@is_late) }
}

fn Plot.path(self, folder: Str) -> Text { "{folder}/{if @has_other_name { "w" } else { "v" }}" }

fn Plot.entry(self, number: Size) -> Entry {
  Entry {
    path: @path("{number}"),
    modified: FileTime.from_seconds(@time()),
    contents: contents[Int(@version())],
    standing: match @past {
      :away => :missing
      :damaged(seen) if seen != @version() => :suspect(contents[Int(seen)].fingerprint())
      else => :sound
    },
  }
}

fn Plot.file(self, folder: Str, state: State) -> File {
  now = contents[Int(state.version)]
  stamp = Stamp { size: now.size, modified: FileTime.from_seconds(@time(state.is_fresh)) }
  File { path: @path(folder), stamp, reading: :summed(now) }
}

// Whether a file that's no twin could have been moved onto the video's path.
fn could_be_replaced(plots: [Plot], video_plot: Plot, left: State) -> Bool {
  has_twin = plots.count(plot => plot.version() is :good) > 1
  is_elsewhere = plots.any(plot => {
    [plot.here, plot.there?.1].any(state => state?.version == :good)
  })

  plots.any(plot => {
    has_time = plot.time() == video_plot.time(left.is_fresh)
    is_known = left.version is :stub or (has_time and left.version is not :empty)
    plot.version() is not :good
      and ((plot.version() == left.version and is_known) or (is_elsewhere and not has_twin))
  })
}

test "a file that's damaged where it lies keeps its good sums, whatever happens to its twins" (
  plots: [Plot; 4],
) {
  var entries = List<Entry>(), files = List<File>()
  for number, plot in plots {
    entries.push(plot.entry(number))
    if plot.here is some(state) { files.push(plot.file("{number}", state)) }
    if plot.there is some((rank, state)) { files.push(plot.file("{rank}-{number}", state)) }
  }

  files.sort_by(file => file.path[..])
  next = findings.next_manifest(entries, files, findings.compare(entries, files))
  for number, plot in plots {
    left = plot.here else continue
    is_edit = left.is_fresh and left.version is :rotten | :grown
    if plot.version() is not :good or left.version is :good or is_edit { continue }
    if could_be_replaced(plots, plot, left) { continue }
    last_seen = contents[Int(left.version)].fingerprint()
    expect next.has(Entry { ..entries[number], standing: :suspect(last_seen) })
  }
}
