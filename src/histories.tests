// Plays random histories of a folder, in which the test knows what really happened to each file.
import ./accepting
import ./findings { Finding }
import ./manifest { Entry }
import ./reading { File }
import ./samples { file }

table Name | path: Str {
  xa       | "x/a"
  xb       | "x/b"
  ya       | "y/a"
  yc       | "y/c"
}

type Step =
  | write(Name)
  | touch(Name)
  | rot(Name)
  | remove(Name)
  | move(Name, Name)
  | duplicate(Name, Name)
  | scan

// `recorded` is its path and its text at the last scan, unless it has been written since.
data Truth { text: Text, time: Int, recorded: (Text, Text)? = none }

data World { truths: Map<Text, Truth> = Map(), entries: List<Entry> = [], clock: Int = 0 }

// Every text has the same size, and each write or rot makes one that's new.
fn World.apply(edit self, step: Step) {
  @clock += 1
  fresh = @clock.zero_pad(8)
  match step {
    :write(name) => @truths[name.path] = Truth { text: fresh, time: @clock }
    :touch(name) => if edit @truths.get(name.path) is some(truth) {
      truth = Truth { text: truth.text, time: @clock }
    }
    :rot(name) => if edit @truths.get(name.path) is some(truth) { truth.text = fresh }
    :remove(name) => _ = @truths.swap_remove(name.path)
    :move(from, to) => if @truths.swap_remove(from.path) is some(truth) { @truths[to.path] = truth }
    :duplicate(from, to) => if @truths.get(from.path) is some(truth) {
      @truths[to.path] = Truth { text: truth.text, time: @clock }
    }
    :scan => @scan()
  }
}

// A rotten file that has moved isn't reported if a good copy has taken its place.
fn World.should_be_reported(self, truth: Truth) -> Bool {
  some((path, text)) = truth.recorded else return false
  truth.text != text and @truths.get(path)?.text != text
}

fn World.scan(edit self) {
  files = @truths.keys().sorted().map(path => file(path, @truths[path].text, @truths[path].time))
  found = findings.compare(@entries, files)
  reported = found.filter_map(finding => damaged_file(finding, files))
  expect reported.map(each => copy each.path)
    == @truths.keys().sorted().filter(path => @should_be_reported(@truths[path]))

  // The user accepts all the damage, and the manifest then has just what's there or missing.
  @entries = accepting.accept(findings.next_manifest(@entries, files, found), ["."], reported)
  expect @entries.filter(each => each.standing is not :missing)
    == files.filter_map(each => findings.first_entry(each))
  for path in @truths.keys() { @truths[path].recorded = (path, @truths[path].text) }
}

fn damaged_file(finding: Finding, files: [File]) -> File? {
  if finding is :paired(_, position, verdict) and verdict.is_damage {
    files[position]
  } else {
    none
  }
}

fn play(steps: [Step]) {
  var world = World {}
  for name in Name.all { world.apply(:write(name)) }
  world.scan()
  for step in steps { world.apply(step) }
  world.scan()
}

test "the files that are reported as damaged are just those that rotted" (steps: List<Step>) {
  play(steps)
}
