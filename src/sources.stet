// Finds the good blocks of recorded files, in the folder and its backups.
import io
import xxh
import ./blocks { Block, Contents }
import ./manifest { Entry }

// A regular file, and the position of the root that it's below.
data Source { root: Size, path: Text }

// Elsewhere, a source is given by its position in `all`.
pub type Sources {
  roots: [io.Folder],
  all: List<Source> = [],
  // For each chosen path, the sources to try first. The one that last had a block leads.
  leads: Map<Text, List<Size>> = Map(),
  opened: (Size, io.File)? = none,
  named: Set<Text> = Set(),  // what couldn't be read
}

pub fn Sources.new(roots: [io.Folder], chosen: [Entry]) -> Sources {
  var sources = Sources { roots }
  for entry in chosen {
    var leads = List<Size>()
    for root in 0..roots.size {
      if sources.look_up(root, entry.path)?.kind == :file {
        leads.push(sources.add(root, entry.path))
      }
    }

    sources.leads[entry.path] = leads
  }

  sources
}

fn Sources.look_up(edit self, root: Size, path: Str) -> io.Stat? {
  @roots[root].stat(path) catch e {
    if e.reason is not :link { @warn(e) }
    none
  }
}

// A source is opened at once, so that the user hears of a bad one even if it's never needed.
fn Sources.add(edit self, root: Size, path: Str) -> Size {
  _ = @roots[root].open(path) catch e { @warn(e) }
  @all.push(Source { root, path })
  @all.size - 1
}

fn Sources.warn(edit self, failure: io.Error) {
  if @named.has(failure.path) { return }
  @named.add(failure.path)
  Log.line("rotcheck: {failure}")
}

// Returns the good bytes of one of a chosen file's blocks, if some source has them.
pub fn Sources.find(edit self, entry: Entry, block: Block) -> List<u8>? {
  (source, bytes) = try @first_good(copy @leads[entry.path], entry.contents, block)
  edit leads = @leads[entry.path]
  leads.retain(lead => lead != source)
  leads.insert(0, source)
  bytes
}

fn Sources.first_good(
  edit self,
  candidates: [Size],
  good: Contents,
  block: Block,
) -> (Size, List<u8>)? {
  for source in candidates {
    bytes = @read(source, good, block) else continue
    if xxh.xxh64(bytes) == good.sums[block] { return (source, bytes) }
  }

  none
}

// Returns the source's bytes at the block's offsets, unless it ends first or can't be read.
fn Sources.read(edit self, source: Size, good: Contents, block: Block) -> List<u8>? {
  from = blocks.start(block)
  @read_range(source, from, good.end(block) - from) catch e {
    @warn(e)
    none
  }
}

// The file stays open for its next block, unless the read fails.
fn Sources.read_range(edit self, source: Size, from: Int, length: Int) -> List<u8>? {
  file = match @opened.take() {
    some((last, opened)) if last == source => opened
    else => @roots[@all[source].root].open(@all[source].path)
  }

  bytes = file.read_exact(from, length)
  @opened = (source, file)
  bytes
}
