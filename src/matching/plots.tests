// What the drawn tests of pairing share. Each draws what has happened to a few files, makes a plot
// of each, and asks what a scan makes of the whole scene.
import system { FileTime }
import ../blocks { Contents }
import ../findings
import ../manifest { Entry, Standing }
import ../reading { File, Stamp }
import ../samples { flipped, noise }

const footage = noise(66_000)

// What a file may hold. A test narrows this to the few that it draws, so that files are often
// alike.
pub table Version | contents: Contents {
  empty           | Contents.of("")
  word            | Contents.of("good")
  typo            | Contents.of("gold")
  video           | Contents.of(footage)
  rotten          | Contents.of(flipped(footage, [0]))
  grown           | Contents.of(concat([footage, "!"]))
  stub            | Contents.of(footage[..100])
  one_block       | Contents.of(footage[..512])
  most            | Contents.of(footage[..50_000])
}

pub fn Version.file(self, path: Str, time: Int) -> File {
  stamp = Stamp { size: @contents.size, modified: FileTime.from_seconds(time) }
  File { path, stamp, reading: :summed(@contents) }
}

// What the last scan found of a file.
pub type Past = healthy | away | damaged

// `damage` is what a damaged file held then. If that's the good version, it was healthy after all.
pub fn Past.standing(self, good: Version, damage: Version) -> Standing {
  match self {
    :away => :missing
    :damaged if damage != good => :suspect(damage.contents.fingerprint())
    else => :sound
  }
}

// A file as it was recorded, and the files that have come of it or taken its place.
pub data Plot { recorded: File, standing: Standing = :sound, files: List<File> }

pub fn Plot.entry(self) -> Entry {
  entry = findings.first_entry(@recorded) else panic("a recorded file was read")
  Entry { ..entry, standing: @standing }
}

// A manifest and a folder, both in order of path.
pub data Scene { entries: List<Entry>, files: List<File> }

pub fn Scene.of(plots: [Plot]) -> Scene {
  Scene {
    entries: plots.map(plot => plot.entry()).sorted_by(entry => entry.path[..]),
    files: plots.flat_map(plot => plot.files).sorted_by(file => file.path[..]),
  }
}

// For each file that a scan calls damaged or cut short, returns its entry and its present path.
pub fn Scene.damage(self) -> List<(Entry, Text)> {
  var damage = List<(Entry, Text)>()
  for finding in findings.compare(@entries, @files) {
    if finding is :paired(was, now, verdict) and verdict.is_damage {
      damage.push((@entries[was], @files[now].path))
    }
  }

  damage
}

pub fn Scene.next_manifest(self) -> List<Entry> {
  findings.next_manifest(@entries, @files, findings.compare(@entries, @files))
}
