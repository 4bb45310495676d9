// Plays random histories of a folder, in which the test knows what really happened to each file.
import ../blocks { Contents }
import ../commands/accept
import ../findings { Finding }
import ../manifest { Entry }
import ../reading { File }
import ../samples { file }

table Name | path: Str {
  xa       | "x/a"
  xb       | "x/b"
  ya       | "y/a"
  yc       | "y/c"
}

type Step =
  | write(Name)
  | touch(Name)
  | rot(Name)
  | remove(Name)
  | move(Name, Name)
  | duplicate(Name, Name)
  | scan

// `recorded` is its path and its text at the last scan, unless it has been written since.
data Truth { text: Text, time: Int, recorded: (Text, Text)? = none }

data World { truths: Map<Text, Truth> = Map(), entries: List<Entry> = [], clock: Int = 0 }

// Every text has the same size, and each write or rot makes one that's new.
fn World.apply(edit self, step: Step) {
  @clock += 2  // No even second is a rounding of another, which would make an edit look like rot.
  fresh = @clock.zero_pad(8)
  match step {
    :write(name) => @truths[name.path] = Truth { text: fresh, time: @clock }
    :touch(name) => if edit @truths.get(name.path) is some(truth) {
      truth = Truth { text: truth.text, time: @clock }
    }
    :rot(name) => if edit @truths.get(name.path) is some(truth) { truth.text = fresh }
    :remove(name) => _ = @truths.swap_remove(name.path)
    :move(from, to) => if @truths.swap_remove(from.path) is some(truth) { @truths[to.path] = truth }
    :duplicate(from, to) => if @truths.get(from.path) is some(truth) {
      @truths[to.path] = Truth { text: truth.text, time: @clock }
    }
    :scan => @scan()
  }
}

// A rotten file that has moved isn't reported if a good copy has taken its place.
fn World.should_be_reported(self, path: Str) -> Bool {
  truth = @truths[path]
  some((old_path, text)) = truth.recorded else return false
  has_rotted = truth.text != text
  (has_rotted and @truths.get(old_path)?.text != text)
    or @entries.any(
      entry => entry.standing is :missing and @comes_back_bad(entry, path, has_rotted)
    )
}

// Whether the file has the entry's time and other contents, and either its path or just its name.
// A namesake is let off if it's intact by its own entry, or if a good copy has the old path.
fn World.comes_back_bad(self, entry: Entry, path: Str, has_rotted: Bool) -> Bool {
  if @truths[path].time != entry.modified.seconds or @has_contents_of(entry, path) { return false }
  is_namesake = path.cut_last('/').1 == entry.path.cut_last('/').1
  path == entry.path or (is_namesake and has_rotted and not @has_contents_of(entry, entry.path))
}

fn World.has_contents_of(self, entry: Entry, path: Str) -> Bool {
  @truths.get(path) is some(truth) and Contents.of(truth.text) == entry.contents
}

fn World.scan(edit self) {
  files = @truths.keys().sorted().map(path => file(path, @truths[path].text, @truths[path].time))
  found = findings.compare(@entries, files)
  reported = found.filter_map(finding => damaged_file(finding, files))
  expect reported.map(each => copy each.path)
    == @truths.keys().sorted().filter(path => @should_be_reported(path))

  // The user accepts all the damage, and the manifest then has just what's there or missing.
  @entries = accept.next_manifest(findings.next_manifest(@entries, files, found), ["."], reported)
  expect @entries.filter(each => each.standing is not :missing)
    == files.filter_map(each => findings.first_entry(each))
  for path in @truths.keys() { @truths[path].recorded = (path, @truths[path].text) }
}

fn damaged_file(finding: Finding, files: [File]) -> File? {
  if finding is :paired(_, position, verdict) and verdict.is_damage {
    files[position]
  } else {
    none
  }
}

fn play(steps: [Step]) {
  var world = World {}
  for name in Name.all { world.apply(:write(name)) }
  world.scan()
  for step in steps { world.apply(step) }
  world.scan()
}

test "the files that are reported as damaged are just those that rotted" (steps: List<Step>) {
  play(steps)
}

test "accepted rot is reported again at the path where its good version is still missing" {
  play([:duplicate(:yc, :ya), :scan, :move(:ya, :yc), :scan, :rot(:yc), :scan, :move(:yc, :ya)])
}

test "a missing namesake shows rot in a moved file, though a good copy has taken its place" {
  play([
    :duplicate(:yc, :ya),
    :scan,
    :move(:ya, :yc),
    :scan,
    :move(:yc, :xa),
    :duplicate(:xa, :yc),
    :rot(:xa),
  ])
}
