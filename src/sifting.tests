// Plays random histories on a fake disk. Each scan has to give the report and the manifest that
// come of comparing every entry with every file.
import file_details
import sim
import system { FakeDisk, FileTime }
import ./comparison { Comparison }
import ./findings
import ./plain
import ./report
import ./samples { Spot, any_pace, flipped, noise }

with Fs, Disk, FileInfo, FileControl = FakeDisk.new()

// There are few of each, so that files often share their contents, their size or their time.
type Version = empty | small | same_size | long | rotten | cut | unique
type Time = early | late | fresh

table Pattern | text: Str {
  folder_a    | "a"
  inner       | "b"
  any_a       | "a*"
  any_x       | "*x*"
  folder_c    | "c"
  accent      | "*é"
  special     | "lost*"
  all         | "*"
}

type Step =
  | write(Spot, Version, Time)
  | rewrite(Spot, Version)
  | move(Spot, Spot)
  | move_folder
  | duplicate(Spot, Spot, keeps_time: Bool)
  | remove(Spot)
  | scan(locked: Spot?)
  | scan_without(Spot)
  | scan_excluding(Pattern, Pattern?, locked: Spot?)

type World { root: io.Folder, saved: List<u8>, clock: Int = 10 }

fn World.put(edit self, path: Str, version: Version, modified: FileTime) {
  @clock += 1
  @put_bytes(path, modified, match version {
    :empty => []
    :small => noise(9)
    :same_size => noise(9, seed: 2)
    :long => noise(700)
    :rotten => flipped(noise(700), [600])
    :cut => noise(512)
    :unique => noise(9, seed: u64(@clock))
  })
}

fn World.put_bytes(self, path: Str, modified: FileTime, bytes: [u8]) {
  Fs.files["top/{path}"] = bytes
  file_details.set_metadata(@root, path, modified: modified)
}

fn World.time(self, time: Time) -> FileTime {
  FileTime.from_seconds(if time is :fresh { @clock } else { Int(time) })
}

fn World.duplicate(self, from: Str, to: Str, keeps_time: Bool) {
  stat = @root.stat(from) else return
  @put_bytes(to, if keeps_time { stat.modified } else { @time(:fresh) }, @root.read(from))
}

fn World.move(self, from: Str, to: Str) {
  @duplicate(from, to, keeps_time: true)
  @root.remove(from)
}

fn World.apply(edit self, step: Step) {
  match step {
    :write(spot, version, time) => @put(spot.path, version, @time(time))
    :rewrite(spot, version) => if @root.stat(spot.path) is some(stat) {
      @put(spot.path, version, stat.modified)
    }
    :move(from, to) => @move(from.path, to.path)
    :move_folder => {
      (from, to) = sim.one_of([("a/b", "c"), ("c", "a/b"), ("a", "c"), ("c", "d"), ("a", "a-")])
      for name in ["x", "y"] { @move("{from}/{name}", "{to}/{name}") }
    }
    :duplicate(from, to, keeps_time) => @duplicate(from.path, to.path, keeps_time)
    :remove(spot) => @root.remove(spot.path)
    :scan(locked) => @scan_locked(locked, [])
    :scan_excluding(first, second, locked) =>
      @scan_locked(locked, [first, second else first].map(pattern => copy pattern.text))
    :scan_without(spot) => if @root.stat(spot.path) is some(stat) {
      bytes = @root.read(spot.path)
      @root.remove(spot.path)
      @scan()
      @put_bytes(spot.path, stat.modified, bytes)
    }
  }
}

fn World.scan_locked(edit self, locked: Spot?, patterns: [Text]) {
  if locked is some(spot) and @root.exists(spot.folder) {
    file_details.set_metadata(@root, spot.folder, mode: 0)
    @scan(patterns)
    file_details.set_metadata(@root, spot.folder, mode: 0o755)
  } else {
    @scan(patterns)
  }
}

// Returns the entries to compare, and those that are dropped.
fn World.recorded(self, is_dropped: fn(Entry) -> Bool) -> (List<Entry>, List<Dropped>) {
  all = plain.decode(@saved)
  dropped = all
    .filter(entry => is_dropped(entry))
    .map(entry => Dropped { path: entry.path, was_missing: entry.standing is :missing })
  (all.filter(entry => not is_dropped(entry)), dropped)
}

fn World.scan(edit self, patterns: [Text] = []) {
  @check_as_backup(patterns)
  (entries, dropped) = @recorded(entry => {
    plain.is_excluded(entry.path, patterns) and entry.standing is not :suspect(_)
  })

  seen = plain.read_tree(@root, entries, patterns)
  whole = Comparison(entries, seen, Aside { dropped })
  sifted = sift(@root, Pages.of(@saved, 1 + 20 * Sim.below(10)), any_pace(), :original, patterns)
  left = Comparison.of(sifted)
  expect report_of(left) == report_of(whole)

  var saved = List<u8>()
  next = findings.next_manifest(sifted.entries, sifted.seen.files, left.found)
  sifted.write_manifest(next, piece => saved.extend(piece))
  expect saved == plain.encode(findings.next_manifest(entries, seen.files, whole.found))
  kept = plain.decode(saved)
  for entry in plain.decode(@saved) {
    if plain.is_excluded(entry.path, patterns) {
      expect kept.has(entry) == (entry.standing is :suspect(_))
    }
  }

  if sifted.is_up_to_date(next) { expect saved == @saved }
  @saved = saved
}

fn World.check_as_backup(self, patterns: [Text]) {
  (entries, dropped) = @recorded(entry => plain.is_excluded(entry.path, patterns))
  sifted = sift(@root, Pages.of(@saved), role: :backup, patterns: patterns)
  seen = plain.read_tree(@root, entries, patterns)
  expect report_of(Comparison.of(sifted, :backup))
    == report_of(Comparison(entries, seen, Aside { dropped }, :backup))
}

fn report_of(comparison: Comparison) -> (report.Outcome, Text) {
  var printed = ""
  outcome = report.write(comparison, text => printed.add(text))
  (outcome, printed)
}

fn World.record(self) {
  files = plain.read_tree(@root, []).files
  var saved = List<u8>()
  expect record(@root, [], any_pace(), piece => saved.extend(piece))
    == (Tree {}, Aside { new: files.size })

  expect saved == plain.encode(files.filter_map(file => findings.first_entry(file)))
}

fn play(steps: [Step]) {
  var world = World { root: io.Folder.open_or_create("top"), saved: plain.encode([]) }
  for spot in Spot.all {
    version = if Sim.below(2) == 0 { Version.unique } else { sim.one_of(Version.all) }
    if Sim.below(3) > 0 { world.apply(:write(spot, version, sim.one_of(Time.all))) }
  }

  world.scan()
  for step in steps { world.apply(step) }
  world.scan()
  world.record()
}

test "setting files aside changes neither the report nor the manifest" (steps: List<Step>) {
  play(steps)
}

test "a renamed folder's files are set aside, but not one that was also copied" {
  var world = World { root: io.Folder.open_or_create("top"), saved: plain.encode([]) }
  for path in ["a/w", "a/x", "a/y", "b"] { world.put(path, :unique, world.time(:early)) }
  world.scan()
  for name in ["w", "x", "y"] { world.move("a/{name}", "c/{name}") }
  world.duplicate("c/x", "d", keeps_time: false)

  sifted = sift(world.root, Pages.of(world.saved))
  expect sifted.aside() == Aside { unchanged: 1, moved: 2 }
  expect sifted.seen.files.map(file => copy file.path) == ["c/x", "d"]
  world.scan()
}

test "a move isn't set aside if a file that changed in place has its size and time" {
  var world = World { root: io.Folder.open_or_create("top"), saved: plain.encode([]) }
  world.put("a/x", :small, world.time(:early))
  world.put("b", :long, world.time(:late))
  world.scan()
  world.move("a/x", "c/x")
  world.move("b", "d")
  world.put("b", :same_size, world.time(:early))
  expect sift(world.root, Pages.of(world.saved)).aside() == Aside {}
  world.scan()
}

test "a file that has moved and rotted is shown with its unchanged duplicate" {
  var world = World { root: io.Folder.open_or_create("top"), saved: plain.encode([]) }
  world.put("a", :long, world.time(:early))
  world.put("b", :long, world.time(:late))
  world.scan()
  world.move("a", "c")
  world.put("c", :rotten, world.time(:early))
  expect sift(world.root, Pages.of(world.saved)).aside() == Aside {}
  world.scan()
}

test "a file and a folder can take each other's place, even under suspicion" {
  var world = World { root: io.Folder.open_or_create("top"), saved: plain.encode([]) }
  (first, second) = each(("a", "a/x"), ("a/x", "a"))
  world.put(first, :long, world.time(:early))
  world.scan()
  world.put(first, each(:long, :rotten), world.time(:early))
  world.scan()
  io.remove_tree("top/a")
  world.put(second, each(:long, :rotten, :small), world.time(:early))
  world.apply(:scan(if each(true, false) { Spot.a_x } else { none }))
  world.scan()
}

test "a file hasn't moved if its old folder can't be seen" {
  var world = World { root: io.Folder.open_or_create("top"), saved: plain.encode([]) }
  world.put("a/x", :small, world.time(:early))
  world.scan()
  world.duplicate("a/x", "c/x", keeps_time: true)
  world.apply(:scan(Spot.a_x))
  expect plain.decode(world.saved).map(entry => copy entry.path) == ["a/x", "c/x"]
}

test "a move isn't set aside if a file under suspicion last had its contents" {
  var world = World { root: io.Folder.open_or_create("top"), saved: plain.encode([]) }
  world.put("a/x", :rotten, world.time(:late))
  world.put("b", :long, world.time(:early))
  world.scan()
  world.put("b", :rotten, world.time(:early))
  world.scan()
  world.root.remove("b")
  world.move("a/x", "c/x")
  expect sift(world.root, Pages.of(world.saved)).aside() == Aside {}
  world.scan()
}

test "a missing entry is set aside until a file could be taken for it" {
  var world = World { root: io.Folder.open_or_create("top"), saved: plain.encode([]) }
  world.put("a/x", :long, world.time(:early))
  world.scan()
  world.root.remove("a/x")
  world.scan()
  world.put("b", :small, world.time(:early))
  expect sift(world.root, Pages.of(world.saved)).aside() == Aside { still_missing: 1 }

  (path, version, time) = each(
    ("a/x", Version.unique, Time.late),
    ("c/x", Version.rotten, Time.early),
    ("d", Version.long, Time.late),
  )
  world.put(path, version, world.time(time))
  expect sift(world.root, Pages.of(world.saved)).aside() == Aside {}
  world.scan()
}
