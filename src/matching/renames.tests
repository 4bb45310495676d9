// Renames folders after a scan has put some of their files under suspicion. There are few names,
// times and contents, so a damaged file is often much like a healthy one.
import ../reading { File }
import ./plots { Past, Plot, Scene, Version }

type Name = a | b
type Time = early | late | latest
type Note = Version where it is :empty | :word | :typo

// All that a scan can see of a file, apart from its folder.
data Look { name: Name, time: Time, version: Note }

// What a damaged file holds, and any new time that it was given.
data Damage { version: Note, time: Time? }

// A folder's new name begins with the number, so it can sort anywhere. A healthy file that's
// `replaced` has a new one at its old path.
type Change = kept | removed | renamed(u8) | replaced(u8, Note)

// A folder that has one file.
data Folder { recorded: Look, past: Past, damage: Damage, change: Change }

fn Folder.is_suspect(self) -> Bool {
  @past.standing(@recorded.version, @damage.version) is :suspect(_)
}

fn Folder.now(self) -> Look {
  if not @is_suspect() { return @recorded }
  Look { ..@recorded, version: @damage.version, time: @damage.time else @recorded.time }
}

fn Folder.old_path(self, number: Size) -> Text { "old/{number}/{@recorded.name.name}" }

fn Folder.new_path(self, number: Size) -> Text? {
  match @change {
    :kept => @old_path(number)
    :removed => none
    :renamed(rank) | :replaced(rank, _) => "new/{rank}-{number}/{@recorded.name.name}"
  }
}

fn Folder.plot(self, number: Size) -> Plot {
  var files = List<File>()
  if @new_path(number) is some(path) { files.push(@now().version.file(path, Int(@now().time))) }
  if @change is :replaced(_, version) and not @is_suspect() {
    files.push(version.file(@old_path(number), time: 9))
  }

  Plot {
    recorded: @recorded.version.file(@old_path(number), Int(@recorded.time)),
    standing: @past.standing(@recorded.version, @damage.version),
    files,
  }
}

// Returns the path of each file that's reported against a suspect's sums, and that suspect's.
fn blamed(folders: [Folder]) -> Map<Text, Text> {
  scene = Scene.of(List.filled_by(folders.size, number => folders[number].plot(number)))
  var suspects = Map<Text, Text>()
  for (entry, path) in scene.damage() {
    if entry.standing is :suspect(_) { suspects[path] = entry.path }
  }

  suspects
}

test "no suspicion passes to a healthy file, unless a damaged one looks just like it" (
  folders: [Folder; 6],
) {
  suspects = blamed(folders)
  for number, folder in folders {
    path = folder.new_path(number) else continue
    has_double = folders.any(other => {
      other.is_suspect() and other.change is not :removed and other.now() == folder.now()
    })

    if not has_double { expect not suspects.has(path) }
    if folder.is_suspect() and folder.change is :kept {
      expect suspects.get(path) == folder.old_path(number)
    }
  }
}

test "a damaged file that kept its time keeps its entry, unless another could look like it" (
  folders: [Folder; 6],
) {
  suspects = blamed(folders)
  for number, folder in folders {
    path = folder.new_path(number) else continue
    doubles = folders.count(other => {
      other.now() == folder.now()
        or Look { ..other.now(), time: other.recorded.time } == folder.now()
    })

    if folder.is_suspect() and folder.now().time == folder.recorded.time and doubles == 1 {
      expect suspects.get(path) == folder.old_path(number)
    }
  }
}

test "files that look just alike keep their entries if they keep their order" (
  looks: [Look; 6],
  position: u8,
  damage: Damage,
) {
  damaged: Size = Int(position) % looks.size
  folders = List.filled_by(looks.size, number => Folder {
    recorded: looks[number],
    past: if number == damaged { :damaged } else { :healthy },
    damage,
    change: :renamed(0),
  })

  if folders[damaged].is_suspect() and folders[damaged].new_path(damaged) is some(path) {
    expect blamed(folders) == Map.of_pairs([(path, folders[damaged].old_path(damaged))])
  }
}
