// Damages files where they lie, while anything at all happens to their twins, and to other files
// that are like what's left of them.
import ../manifest { Entry }
import ../reading { File }
import ./plots { Past, Plot, Scene, Version }

// The video, and what can become of it.
type Clip = Version where it is not :word | :typo

// What a file holds now, and whether it has a new time.
data State { version: Clip, is_fresh: Bool }

// A file was recorded as the video, unless it was `other`. It may now have a file at its path, and
// one in a new folder, whose name begins with the number.
data Twin {
  other: Clip?,
  has_other_name: Bool,
  is_late: Bool,
  past: Past,
  damage: Clip,
  here: State?,
  there: (u8, State)?,
}

fn Twin.version(self) -> Version { @other else :video }

fn Twin.time(self, is_fresh: Bool = false) -> Int {
  if is_fresh { 9 } else { Int(@is_late) }
}

fn Twin.file(self, folder: Str, version: Version, is_fresh: Bool = false) -> File {
  version.file("{folder}/{if @has_other_name { "w" } else { "v" }}", @time(is_fresh))
}

fn Twin.plot(self, number: Size) -> Plot {
  var files = List<File>()
  if @here is some(state) { files.push(@file("{number}", state.version, state.is_fresh)) }
  if @there is some((rank, state)) {
    files.push(@file("{rank}-{number}", state.version, state.is_fresh))
  }

  Plot {
    recorded: @file("{number}", @version()),
    standing: @past.standing(@version(), @damage),
    files,
  }
}

// Whether a recorded file that's no twin could have been moved onto the video's path, and be what's
// `left` there. A scan can't tell that from damage in these three cases, so the test excuses them.
fn could_be_replaced(twins: [Twin], video: Twin, left: State) -> Bool {
  others = twins.filter(twin => twin.version() is not :video)
  alike = others.filter(other => other.version() == left.version)

  // It has just the time and contents of another file, as it would if that had moved intact. This
  // is no excuse for an empty one, since any file can be cut to nothing.
  is_known =
    left.version is not :empty and alike.any(other => other.time() == video.time(left.is_fresh))

  // It has another file's contents, and is too short to have even one of the video's blocks. So its
  // sums tie it to that file, and nothing ties it to the video.
  is_known_stub = left.version is :stub and not alike.is_empty()

  // The video was recorded just once, and is found intact elsewhere. So it may have moved, and then
  // its sums are safe, whichever file has taken its path.
  has_moved_away = twins.size - others.size == 1
    and twins.any(twin => [twin.here, twin.there?.1].any(state => state?.version == :video))

  is_known or is_known_stub or (has_moved_away and not others.is_empty())
}

test "a file that's damaged where it lies keeps its good sums, whatever happens to its twins" (
  twins: [Twin; 4],
) {
  plots = List.filled_by(twins.size, number => twins[number].plot(number))
  next = Scene.of(plots).next_manifest()
  for number, twin in twins {
    left = twin.here else continue
    is_edit = left.is_fresh and left.version is :rotten | :grown
    if twin.version() is not :video or left.version is :video or is_edit { continue }
    if could_be_replaced(twins, twin, left) { continue }
    last_seen = left.version.contents.fingerprint()
    expect next.has(Entry { ..plots[number].entry(), standing: :suspect(last_seen) })
  }
}
