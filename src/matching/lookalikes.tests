// Changes a folder whose files all have one time, as when they came from an archive. Many also
// share a name or a size, so the matching has few clues. The test knows what really happened to
// each file.
import ../reading { File }
import ../samples { file, flipped, noise }
import ./plots { Plot, Scene }

const paths: List<Text> = ["x/a", "x/b", "y/a", "y/b", "z/a"]

type Length = empty | common | own

type Change =
  | kept
  | removed
  | moved
  | renamed
  | copied
  | edited
  | cut
  | grown
  | moved_and_cut
  | rotten(offset: u16)
  | moved_and_rotten(offset: u16)
  | renamed_and_rotten(offset: u16)
  | emptied(keeps_time: Bool)

data Lookalike { length: Length, change: Change }

// An empty file can't be harmed, so it's kept instead.
fn Lookalike.is_harmed(self) -> Bool {
  @length is not :empty and @change is not :kept | :removed | :moved | :renamed | :copied | :edited
}

fn Lookalike.plot(self, number: Size) -> Plot {
  size = match @length {
    :empty => 0
    :common => 3_000
    :own => 2_000 + 10 * number
  }

  path = paths[number]
  bytes = noise(size, seed: u64(number + 1))
  files: List<File> = match @change {
    :removed => []
    :moved => [file("new-{path}", bytes)]
    :renamed => [file("{path}-new", bytes)]
    :edited => [file(path, concat(["!", bytes]), time: 2)]
    _ if size == 0 => [file(path, bytes)]
    :kept => [file(path, bytes)]
    :copied => [file(path, bytes), file("new-{path}", bytes)]
    :cut => [file(path, bytes[..1_500])]
    :grown => [file(path, concat([bytes, "!"]))]
    :moved_and_cut => [file("new-{path}", bytes[..1_500])]
    :rotten(offset) => [file(path, flipped(bytes, [Int(offset) % size]))]
    :moved_and_rotten(offset) => [file("new-{path}", flipped(bytes, [Int(offset) % size]))]
    :renamed_and_rotten(offset) => [file("{path}-new", flipped(bytes, [Int(offset) % size]))]
    :emptied(keeps_time) => [file(path, [], time: if keeps_time { 1 } else { 2 })]
  }

  Plot { recorded: file(path, bytes), files }
}

// Each of the `absences` is an earlier scan, and says which files were away for it.
fn play(lookalikes: [Lookalike; 5], absences: [[Bool; 5]]) {
  plots = List.filled_by(lookalikes.size, number => lookalikes[number].plot(number))
  var scene = Scene.of(plots)
  for is_away in absences {
    var present = List<File>()
    for i, plot in plots {
      // A file that was away is only known at another path by its contents, or its name and size.
      if not is_away[i] or lookalikes[i].change is :moved_and_cut | :renamed_and_rotten(_) {
        present.push(plot.recorded)
      }
    }

    scene.entries = Scene { entries: scene.entries, files: present }.next_manifest()
  }

  var harmed = List<(Text, Text)>()
  for i, plot in plots {
    if lookalikes[i].is_harmed() { harmed.push((plot.recorded.path, plot.files[0].path)) }
  }

  expect scene.damage().map(((entry, path)) => (copy entry.path, copy path)).sorted() == harmed
}

test "just the harmed files are reported, each against its own sums" (lookalikes: [Lookalike; 5]) {
  play(lookalikes, absences: [])
}

test "so they are if some were away for any number of scans first" (
  lookalikes: [Lookalike; 5],
  absences: List<[Bool; 5]>,
) {
  play(lookalikes, absences)
}
