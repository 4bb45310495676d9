// Lists and reads a folder tree on all cores, and hands over what it finds in order of path.
//
// The work goes in rounds. Each does the first jobs that are left, and a job can leave others in
// its place, such as one for each subfolder. So only a small part of the tree is held at a time.
import cores
import file_trees
import io
import system { FsError }
import ./excluding
import ./manifest { Invalid }
import ./packing { Packer }
import ./pages { Finder, Pages, Positive }
import ./reading { Fault, File, Listed }
import ./verdicts

pub const manifest_name = ".rotcheck"

// A folder that couldn't be listed, or a name that couldn't be looked up.
pub data BlindSpot { path: Text, reason: FsError }

// What one job found. Entries are given by their numbers in the manifest.
pub data Batch {
  unchanged: List<Size> = [],       // the entries whose files are just as they were recorded
  arrivals: Packer = Packer.new(),  // the files that were read at a path that has no entry
  files: List<File> = [],           // all of the other files
  blind_spots: List<BlindSpot> = [],
  skipped: Size = 0,   // links, pipes and devices
  excluded: Size = 0,  // names that matched a pattern
}

spec fn Batch.file_count(self) -> Int { @unchanged.size + @arrivals.count + @files.size }

spec fn Batch.has(self, file: File, known: Pages) -> Bool {
  @files.has(file)
    or (any entry in @arrivals.added { verdicts.is_unchanged(entry, file) })
    or any number in @unchanged { verdicts.is_unchanged(known.entry(number), file) }
}

// How the work is divided, which never changes what's found.
pub data Pace {
  jobs_per_round: Positive = 512,
  files_per_job: Positive = 64,
  bytes_per_job: Size = 2 << 20,  // unless it's a single file
  shared_size: Size = 64 << 20,   // Several cores share a file that's larger than this.
}

// A prefix is a folder's path with a slash after it, or "" for the top.
type Job = list(prefix: Text) | read(prefix: Text, files: List<Listed>)

// Most steps are folders that are waiting, so a box keeps those small.
type Step = to_do(Job) | done(Box<Batch>)

fn done(take batch: Batch) -> Step { :done(Box.of(batch)) }

type Walk { root: read io.Folder, known: read Pages, patterns: [Text], pace: Pace }

// Fails if the top folder can't be listed, or if the manifest can't be read.
pub fn walk<E>(
  root: io.Folder,
  known: Pages,
  patterns: [Text],
  pace: Pace,
  receive: fn(take Batch) fails E | io.Error | Invalid,
) {
  walker = Walk { root, known, patterns, pace }
  var agenda = List<Step>()  // This is in reverse, so the first step is at its end.
  push_in_reverse(edit agenda, walker.visit(root, "", list_children(root, "", patterns)))
  while agenda.pop() is some(step) {
    match take step {
      :done(batch) => receive(take batch.value)
      :to_do(job) => {
        agenda.push(:to_do(job))
        walker.do_round(edit agenda)
      }
    }
  }
}

fn push_in_reverse(edit agenda: List<Step>, take steps: List<Step>) {
  steps.reverse()
  agenda.append(steps)
}

// Replaces the first jobs with the steps that they lead to.
fn Walk.do_round(self, edit agenda: List<Step>) {
  var jobs = List<read Job>(), from = agenda.size
  while from > 0 and jobs.size < @pace.jobs_per_round {
    from -= 1
    if agenda[from] is :to_do(job) { jobs.push(job) }
  }

  var results = map_on_cores(jobs, job => is_shared(job, @pace), job => @run(job))
  for step in take agenda.split_off(from) {
    if step is :done(_) {
      agenda.push(step)
    } else {
      push_in_reverse(edit agenda, results.pop() else panic("each job has a result"))
    }
  }
}

// A map inside another runs on one core. So the items that start cores of their own, which are
// those that are shared, run in turn after the rest.
pub inline fn map_on_cores<T: Any, R: Copy + Owned, E: Copy>(
  items: [T],
  is_shared: concurrent fn(T) -> Bool,
  run: concurrent fn(T) -> R fails E,
) -> List<R> {
  var early: List<R?> = cores.map(items, item => if is_shared(item) { none } else { run(item) })
  List.filled_by(items.size, i => early[i].take() else run(items[i]))
}

fn is_shared(job: Job, pace: Pace) -> Bool {
  job is :read(_, files) and files[0].stat.size > pace.shared_size
}

fn Walk.run(self, job: Job) -> List<Step> {
  match job {
    :list(prefix) => {
      path = prefix.trim_suffix("/")
      folder = @root.subfolder(path) catch e { return [done(unlisted(path, e.reason))] }
      listing = list_children(folder, prefix, @patterns) catch e {
        return [done(unlisted(path, e.reason))]
      }

      @visit(folder, prefix, listing)
    }
    :read(prefix, files) => [done(@read_later(prefix, files))]
  }
}

fn unlisted(path: Str, reason: FsError) -> Batch {
  Batch { blind_spots: [BlindSpot { path, reason }] }
}

// A folder's files are read at once, while it's open, if they're no more than one job.
fn Walk.visit(self, folder: io.Folder, prefix: Str, take listing: Listing) -> List<Step> {
  Listing { children, others } = take listing
  var load = Load {}
  for child in children {
    if child.stat.kind is :file { load.add(child) }
  }

  var steps = List<Step>(), finder = Finder(@known), rest = children[..]
  if others.skipped + others.excluded > 0 or not others.blind_spots.is_empty() {
    steps.push(done(others))
  }

  while rest.first() is some(first) {
    files = first_files(rest, @pace)
    if files.is_empty() {
      steps.push(:to_do(:list(prefix + first.name)))
    } else if load.fits(@pace) {
      steps.push(done(@read_batch(folder, prefix, files, edit finder)))
    } else {
      steps.push(:to_do(:read(prefix, files)))
    }

    rest = rest[max(files.size, 1)..]
  }

  steps
}

// `children` has the files and folders, in order of path. A folder's name is given a slash, which
// puts "a.txt" before all that's in "a", and "a0" after it.
data Listing { children: List<Listed>, others: Batch }

spec fn was_looked_up(name: Str) -> Bool {
  (any look_up(_, sought) returned _ { sought == name })
    or any look_up(_, sought) failed { sought == name }
}

// Each name is looked up by itself, so that one bad inode doesn't hide the rest of its folder.
fn list_children(folder: io.Folder, prefix: Str, patterns: [Text]) -> Listing {
  // Apart from the manifest, a name is left out just if a pattern matches it.
  claim before look_up(_, name) { not excluding.is_matched(name, patterns) }
  claim if succeeds {
    last io.Folder.list_names returned names and every name in names {
      (prefix.is_empty() and is_ours(name))
        or excluding.is_matched(name, patterns)
        or was_looked_up(name)
    }
  }

  var children = List<Listed>(), others = Batch {}, names = folder.list_names()
  names.dedup()  // A name that's removed and made again during a listing may be in it twice.
  spec listed = names
  for at, name in take names {
    invariant every earlier in listed[..at] {
      (prefix.is_empty() and is_ours(earlier))
        or excluding.is_matched(earlier, patterns)
        or was_looked_up(earlier)
    }

    if prefix.is_empty() and is_ours(name) { continue }
    if excluding.excludes_name(patterns, name) {
      others.excluded += 1
      continue
    }

    stat = look_up(folder, name) catch e {
      others.blind_spots.push(BlindSpot { path: prefix + name, reason: e.reason })
      continue
    }

    match stat.kind {
      :file => children.push(Listed { name, stat })
      :folder => children.push(Listed { name: name + "/", stat })
      else => others.skipped += 1
    }
  }

  children.sort_by(child => child.name[..])
  Listing { children, others }
}

// This can't be written in place, since a `catch` after parentheses doesn't see a `fail` in them.
pub fn look_up(folder: io.Folder, name: Str) -> io.Stat {
  folder.stat(name) else fail folder.error(name, :missing)
}

// A killed run can leave a draft of the manifest beside it.
fn is_ours(name: Str) -> Bool {
  name == manifest_name
    or (file_trees.is_unfinished(name) and name.starts_with(".{manifest_name}."))
}

data Load { files: Size = 0, bytes: i128 = 0 }

fn Load.add(edit self, file: Listed) {
  @files += 1
  @bytes += file.stat.size
}

fn Load.fits(self, pace: Pace) -> Bool {
  @files <= pace.files_per_job and @bytes <= pace.bytes_per_job
}

// Returns as many files from the start as make one job, which is none if a folder is first.
fn first_files(children: [Listed], pace: Pace) -> [Listed] {
  var load = Load {}
  for count, child in children {
    load.add(child)
    if child.stat.kind is :folder or (count > 0 and not load.fits(pace)) {
      return children[..count]
    }
  }

  children
}

// Reads files whose folder was closed after its listing.
fn Walk.read_later(self, prefix: Str, files: [Listed]) -> Batch {
  var finder = Finder(@known)
  if prefix.is_empty() { return @read_batch(@root, prefix, files, edit finder) }
  folder = @root.subfolder(prefix.trim_suffix("/")) catch e {
    fault = Fault { reason: e.reason }
    return Batch { files: files.map(file => reading.unread(file, prefix + file.name, fault)) }
  }

  @read_batch(folder, prefix, files, edit finder)
}

spec fn was_read(path: [u8]) -> Bool {
  any reading.read_file returned file { file.path.bytes == path }
}

fn Walk.read_batch(
  self,
  folder: io.Folder,
  prefix: Str,
  files: [Listed],
  edit finder: Finder,
) -> Batch {
  proved require identical(finder.pages, @known)
  claim identical(finder.pages, @known)

  // Each file is read, and the batch has it as it was read, and has no more files than that.
  claim if succeeds { result.file_count() == files.size }
  claim if succeeds {
    every listed in files { was_read(prefix.bytes + listed.name.bytes) }
  }

  claim if succeeds and finder.is_unaltered {
    every reading.read_file returned file { result.has(file, @known) }
  }

  var batch = Batch {}
  for listed in files {
    // Adding a file never takes an earlier one out.
    invariant if finder.is_unaltered {
      every reading.read_file returned file { batch.has(file, @known) }
    }

    path = prefix + listed.name
    number = finder.find(path)
    file = reading.read_file(folder, listed, path, (modified, contents) => {
      number is not none and finder.reader.describes(modified, contents)
    })

    batch.add(file, number, finder)
  }

  batch
}

// `number` is that of the entry at the file's path, which the finder is on.
fn Batch.add(edit self, take file: File, number: Size?, finder: Finder) {
  proved require if number is some(entry) {
    finder.is_on(entry) and finder.reader.path == file.path.bytes
  }

  // A file is set aside as unchanged just if its entry has its path, time, size and sums, and is
  // sound.
  claim if finder.is_unaltered {
    if number is some(entry) and verdicts.is_unchanged(finder.pages.entry(entry), old file) {
      @unchanged == old @unchanged + [entry]
    } else {
      @unchanged == old @unchanged
    }
  }

  claim @file_count() == (old self).file_count() + 1
  claim if finder.is_unaltered { @has(old file, finder.pages) }
  claim every other: File {
    if (old self).has(other, finder.pages) { @has(other, finder.pages) }
  }

  match (number, file.reading) {
    (some(entry), :summed(contents)) if finder.reader.describes(file.stamp.modified, contents) =>
      @unchanged.push(entry)
    (none, :summed(contents)) => @arrivals.add(file.path, file.stamp.modified, contents)
    else => @files.push(file)
  }
}
