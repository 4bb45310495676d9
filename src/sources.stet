// Finds the good blocks of recorded files, in the folder and its backups.
//
// A file's sources are the regular files that have its path or its size. What's remembered of them
// only says where to look, so a block is summed each time that it's read.
import io
import xxh
import ./blocks { Block, Contents }
import ./manifest { Entry }
import ./walking

// A regular file, and the position of the root that it's below.
data Source { root: Size, path: Text }

// The chosen files of one size, and the sources that have it. There may be thousands of each, so
// the files share one search for each block, which goes on from where it stopped.
data Pool {
  wanted: List<read Contents> = [],
  members: List<Size> = [],
  searched: Map<Block, Size> = Map(),              // how many members have been tried
  holders: Map<(Block, u64), List<Size>> = Map(),  // those of them that had each wanted sum
}

// Elsewhere, a source is given by its position in `all`.
pub type Sources {
  roots: [io.Folder],
  all: List<Source> = [],
  // For each chosen path, the sources to try first. The one that last had a block leads.
  leads: Map<Text, List<Size>> = Map(),
  pools: Map<Size, Pool> = Map(),
  opened: (Size, io.File)? = none,
  named: Set<Text> = Set(),  // what couldn't be read
}

pub fn Sources.new(roots: [io.Folder], chosen: [Entry]) -> Sources {
  var sources = Sources { roots }
  for entry in chosen {
    var leads = List<Size>()
    for root in 0..roots.size {
      if sources.look_up(root, entry.path)?.kind == :file {
        leads.push(sources.add(root, entry.path))
      }
    }

    sources.leads[entry.path] = leads
    sources.pools.get_or_insert(entry.contents.size, Pool {}).wanted.push(entry.contents)
  }

  for root in 0..roots.size {
    var waiting = List<Text>()
    sources.visit(root, roots[root], "", edit waiting) catch e { sources.warn(e) }
    while waiting.pop() is some(path) {
      {
        sources.visit(root, roots[root].subfolder(path), "{path}/", edit waiting)
      } catch e {
        sources.warn(e)
      }
    }
  }

  sources
}

// Adds a folder's files to the pools of their sizes, and its subfolders to `waiting`. A prefix is a
// folder's path with a slash after it, or "" for the top.
fn Sources.visit(edit self, root: Size, folder: io.Folder, prefix: Str, edit waiting: List<Text>) {
  for name in folder.list_names() {
    stat = walking.look_up(folder, name) catch e {
      @warn(e)
      continue
    }

    if stat.kind is :folder { waiting.push(prefix + name) }
    if stat.kind is :file and @pools.has(stat.size) {
      source = @add(root, prefix + name)
      @pools[stat.size].members.push(source)
    }
  }
}

fn Sources.look_up(edit self, root: Size, path: Str) -> io.Stat? {
  @roots[root].stat(path) catch e {
    if e.reason is not :link { @warn(e) }
    none
  }
}

// A source is opened at once, so that the user hears of a bad one even if it's never needed.
fn Sources.add(edit self, root: Size, path: Str) -> Size {
  _ = @roots[root].open(path) catch e { @warn(e) }
  @all.push(Source { root, path })
  @all.size - 1
}

fn Sources.warn(edit self, failure: io.Error) {
  if @named.has(failure.path) { return }
  @named.add(failure.path)
  Log.line("rotcheck: {failure}")
}

// Whether the bytes have the block's length and its good sum.
pub spec fn is_good(bytes: [u8], good: Contents, block: Block) -> Bool {
  block < blocks.count(good.size)
    and bytes.size == min(blocks.start(block + 1), good.size) - blocks.start(block)
    and good.sums.get(block) == xxh.xxh64_spec(bytes, 0)
}

// Whether the block was sought in this source, which didn't give its good bytes.
spec fn lacks(source: Size, good: Contents, block: Block) -> Bool {
  any Sources.read(_, tried, contents, number) returned answer {
    tried == source
      and contents == good
      and number == block
      and not (answer is some(bytes) and is_good(bytes, good, block))
  }
}

// Returns the good bytes of one of a chosen file's blocks, if some source has them.
pub fn Sources.find(edit self, entry: Entry, block: Block) -> List<u8>? {
  claim if result is some(bytes) { is_good(bytes, entry.contents, block) }

  // A block is only given up once each of the file's leads has been read in vain.
  claim if result is none and (old @leads).get(entry.path) is some(leads) {
    every source in leads { lacks(source, entry.contents, block) }
  }

  good = entry.contents
  (source, bytes) = @first_good(copy @leads[entry.path], good, block)
    else @first_good(@pools[good.size].known_holders(block, good.sums[block]), good, block)
    else @search(good, block)
    else return none

  edit leads = @leads[entry.path]
  leads.retain(lead => lead != source)
  leads.insert(0, source)
  bytes
}

fn Sources.first_good(
  edit self,
  candidates: [Size],
  good: Contents,
  block: Block,
) -> (Size, List<u8>)? {
  claim if result is some((_, bytes)) { is_good(bytes, good, block) }
  claim if result is none {
    every source in candidates { lacks(source, good, block) }
  }

  for source in candidates {
    bytes = @read(source, good, block) else continue
    if xxh.xxh64(bytes) == good.sums[block] { return (source, bytes) }
  }

  none
}

// Reads the block from the members that haven't been tried for it, until one has it.
fn Sources.search(edit self, good: Contents, block: Block) -> (Size, List<u8>)? {
  claim if result is some((_, bytes)) { is_good(bytes, good, block) }

  while @pools[good.size].next_member(block) is some(source) {
    bytes = @read(source, good, block) else continue
    sum = xxh.xxh64(bytes)
    if edit @pools[good.size].holders.get((block, sum)) is some(holders) { holders.push(source) }
    if sum == good.sums[block] { return (source, bytes) }
  }

  none
}

fn Pool.known_holders(self, block: Block, sum: u64) -> List<Size> {
  @holders.get((block, sum)) else []
}

// Returns the next member to try for this block, if any is left.
fn Pool.next_member(edit self, block: Block) -> Size? {
  tried = @searched.get(block) else 0
  member = try @members.get(tried)
  if tried == 0 {
    for good in @wanted { @holders[(block, good.sums[block])] = [] }
  }

  @searched[block] = tried + 1
  member
}

// Returns the source's bytes at the block's offsets, unless it ends first or can't be read.
fn Sources.read(edit self, source: Size, good: Contents, block: Block) -> List<u8>? {
  claim block < blocks.count(good.size)
  claim if result is some(bytes) {
    bytes.size == min(blocks.start(block + 1), good.size) - blocks.start(block)
  }

  from = blocks.start(block)
  @read_range(source, from, good.end(block) - from) catch e {
    @warn(e)
    none
  }
}

// The file stays open for its next block, unless the read fails.
fn Sources.read_range(edit self, source: Size, from: Int, length: Int) -> List<u8>? {
  claim if succeeds and result is some(bytes) { bytes.size == length }

  file = match @opened.take() {
    some((last, opened)) if last == source => opened
    else => @roots[@all[source].root].open(@all[source].path)
  }

  bytes = file.read_exact(from, length)
  @opened = (source, file)
  bytes
}
