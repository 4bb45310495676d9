// Changes a folder whose files all have one time, as when they came from an archive. Many also
// share a name or a size, so the matching has few clues. The test knows what really happened to
// each file.
import ../findings
import ../manifest { Entry }
import ../reading { File }
import ../samples { entry, file, flipped, noise }

const places: List<(Text, Text)> = [("x", "a"), ("x", "b"), ("y", "a"), ("y", "b"), ("z", "a")]

type Length = empty | common | own

type Fate =
  | kept
  | removed
  | moved
  | renamed
  | copied
  | edited
  | cut
  | grown
  | moved_and_cut
  | rotten(offset: u16)
  | moved_and_rotten(offset: u16)
  | renamed_and_rotten(offset: u16)
  | emptied(keeps_time: Bool)

// `harmed` has the old and new path of each file that has to be reported as damage.
data Scene {
  entries: List<Entry> = [],
  originals: List<File> = [],
  files: List<File> = [],
  harmed: List<(Text, Text)> = [],
}

fn Scene.add(edit self, folder: Str, name: Str, length: Length, fate: Fate) {
  number = @entries.size
  size = match length {
    :empty => 0
    :common => 3_000
    :own => 2_000 + 10 * number
  }

  path = "{folder}/{name}"
  bytes = noise(size, seed: u64(number + 1))
  @entries.push(entry(path, bytes))
  @originals.push(file(path, bytes))
  match fate {
    :removed => {}
    :moved => @files.push(file("new-{path}", bytes))
    :renamed => @files.push(file("{path}-new", bytes))
    :edited => @files.push(file(path, concat(["!", bytes]), time: 2))
    _ if size == 0 => @files.push(file(path, bytes))
    :kept => @files.push(file(path, bytes))
    :copied => @files.extend([file(path, bytes), file("new-{path}", bytes)])
    :cut => @harm(path, file(path, bytes[..1_500]))
    :grown => @harm(path, file(path, concat([bytes, "!"])))
    :moved_and_cut => @harm(path, file("new-{path}", bytes[..1_500]))
    :rotten(offset) => @harm(path, file(path, flipped(bytes, [Int(offset) % size])))
    :moved_and_rotten(offset) =>
      @harm(path, file("new-{path}", flipped(bytes, [Int(offset) % size])))
    :renamed_and_rotten(offset) =>
      @harm(path, file("{path}-new", flipped(bytes, [Int(offset) % size])))
    :emptied(keeps_time) => @harm(path, file(path, [], time: if keeps_time { 1 } else { 2 }))
  }
}

fn Scene.harm(edit self, from: Str, now: File) {
  @harmed.push((from, now.path))
  @files.push(now)
}

fn Scene.of(plots: [(Length, Fate); 5]) -> Scene {
  var scene = Scene {}
  for i, (folder, name) in places { scene.add(folder, name, plots[i].0, plots[i].1) }
  scene
}

fn Scene.reported(self) -> List<(Text, Text)> {
  files = @files.sorted_by(each => each.path[..])
  var reported = List<(Text, Text)>()
  for finding in findings.compare(@entries, files) {
    if finding is :paired(was, now, verdict) and verdict.is_damage {
      reported.push((@entries[was].path, files[now].path))
    }
  }

  reported.sorted()
}

test "just the harmed files are reported, each against its own sums" (plots: [(Length, Fate); 5]) {
  scene = Scene.of(plots)
  expect scene.reported() == scene.harmed
}

test "so they are if some were away for any number of scans first" (
  plots: [(Length, Fate); 5],
  absences: List<[Bool; 5]>,
) {
  var scene = Scene.of(plots)
  for is_away in absences {
    var present = List<File>()
    for i, original in scene.originals {
      // A file that was away is only known at another path by its contents, or its name and size.
      if not is_away[i] or plots[i].1 is :moved_and_cut | :renamed_and_rotten(_) {
        present.push(original)
      }
    }

    found = findings.compare(scene.entries, present)
    scene.entries = findings.next_manifest(scene.entries, present, found)
  }

  expect scene.reported() == scene.harmed
}
