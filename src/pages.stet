// A saved manifest, which stays on the disk and is read a page at a time.
//
// The format has no pages. Opening a manifest checks all of it, and notes where each run of a few
// kilobytes starts, and its sum. So a page that's read again is only trusted if it's still the
// same.
import cores
import io
import xxh
import ./manifest { Checksum, Entry, Invalid, Reader, checksum_size, magic }

const usual_page_length = 8 << 10
const pages_per_job = 16
const header_size = magic.size + 1

pub type Positive = Size where it > 0

// Entries are numbered from 0, in order of path. `count` is how many there are.
pub type Pages { source: Source, pub readonly all: List<Page>, pub readonly count: Size }
  // Each number is on exactly one page.
  claim @count == count_in(@all) and are_numbered(@all)

spec fn count_in(pages: [Page]) -> Int {
  if pages.is_empty() { 0 } else { pages[pages.size - 1].to }
}

spec fn are_numbered(pages: [Page]) -> Bool {
  (every i, page in pages {
    page.from == if i == 0 { 0 } else { pages[i - 1].to }
  })
    and every j in 0..pages.size {
      every i in 0..j { pages[i].to <= pages[j].from }
    }
}

// It has the entries whose numbers are `from..to`.
pub type Page {
  pub readonly from: Size,
  pub readonly to: Size,
  first_path: List<u8>,
  offset: Size,
  length: Size,
  sum: u64,
  bytes: ProofOnly<List<u8>>,  // what it had when the manifest was checked
} where from < to and first_path.size > 0
  claim @bytes.size <= 1 << 48 and @sum == xxh.xxh64_spec(@bytes, 0)

type Source = file(io.File) | memory(List<u8>)

fn Source.read(self, offset: Size, length: Size) -> List<u8> {
  claim if succeeds { result.size == length }
  claim every saved: List<u8> {
    if succeeds and @holds(saved) and offset + length <= saved.size {
      result == saved[offset..offset + length]
    }
  }

  match self {
    :file(file) => file.read_exact(offset, length) else fail Invalid.damaged
    :memory(bytes) => bytes.slice(offset, offset + length) else fail Invalid.damaged
  }
}

// For a file, this says that nothing wrote to it between the reads.
spec fn Source.holds(self, saved: [u8]) -> Bool {
  match self {
    :file(file) => io.holds(file.name, saved)
    :memory(bytes) => bytes == saved
  }
}

// Whether `saved` is a header of a known version, just these pages, and a checksum that's right.
spec fn Pages.make_up(self, saved: [u8]) -> Bool {
  end = saved.size - checksum_size
  end >= header_size
    and saved.le64(end) == xxh.xxh64_spec(saved[..end], 0)
    and saved.starts_with(magic)
    and saved[magic.size] is 1 | 2
    and saved[header_size..end] == @all.flat_map(page => page.bytes)
}

pub fn Pages.empty() -> Pages { Pages { source: :memory([]), all: [], count: 0 } }

pub fn Pages.open(path: Path) -> Pages {
  claim never panics
  claim never uses files except [files.read]
  claim every io.read(_, _) returned saved {
    if succeeds { result.make_up(saved) }
  }

  claim every saved: List<u8> {
    if succeeds and io.holds(path.display(), saved) { io.read returned _ or result.make_up(saved) }
  }

  // A pipe can only be read once.
  if io.stat(path)?.kind != :file {
    saved = io.read(path)
    size = saved.size
    return check(:memory(saved), size, usual_page_length)
  }

  file = io.open(path)
  size = file.size()
  check(:file(file), size, usual_page_length)
}

pub fn Pages.of(take saved: List<u8>, page_length: Positive = usual_page_length) -> Pages {
  claim never panics
  claim if succeeds { result.make_up(old saved) }

  size = saved.size
  check(:memory(saved), size, page_length)
}

// A manifest is only trusted if its own checksum is right, and all of its entries are valid.
fn check(take source: Source, size: Size, page_length: Positive) -> Pages {
  claim every saved: List<u8> {
    if succeeds and (old source).holds(saved) and size == saved.size { result.make_up(saved) }
  }

  header = source.read(0, min(size, header_size))
  if not header.starts_with(magic) { fail Invalid.foreign }
  end = size - checksum_size
  if end < header_size { fail Invalid.damaged }

  var hash = Checksum(), all = List<Page>()
  hash.add(header)
  is_newer = manifest.Version.of(header[magic.size]) is none
  if is_newer {
    for at in header_size..end by page_length {
      hash.add(source.read(at, min(page_length, end - at)))
    }
  } else {
    all = divide(source, end, page_length, edit hash)
  }

  if source.read(end, checksum_size).le64(0) != hash.digest() { fail Invalid.damaged }
  if is_newer { fail Invalid.newer }
  count = all.last()?.to else 0
  Pages { source, all, count }
}

// A page has as many entries as fit in `page_length`, or just one that's longer.
fn divide(source: Source, end: Size, page_length: Size, edit hash: Checksum) -> List<Page> {
  require header_size <= end
  claim if succeeds { are_numbered(result) }
  claim every saved: List<u8> {
    if succeeds and source.holds(saved) and end <= saved.size {
      hash.added == old hash.added + saved[header_size..end]
        and result.flat_map(page => page.bytes) == saved[header_size..end]
    }
  }

  var all = List<Page>(), offset: Size = header_size, count: Size = 0, previous = List<u8>()
  while offset < end {
    invariant header_size <= offset <= end and count <= offset
    invariant count == count_in(all) and are_numbered(all)
    invariant every saved: List<u8> {
      if source.holds(saved) and end <= saved.size {
        hash.added == old hash.added + saved[header_size..offset]
          and all.flat_map(page => page.bytes) == saved[header_size..offset]
      }
    }

    var reader = read_first(source, offset, end, page_length, previous)
    first_path: List<u8> = copy reader.path_text().bytes
    from = count
    count += 1
    spec fetched = reader.bytes
    while reader.bytes.size <= page_length and reader.advance() {
      invariant from < count <= offset + reader.details.to and reader.bytes == fetched

      _ = reader.path_text()
      count += 1
    }

    bytes = reader.bytes[..reader.details.to]
    hash.add(bytes)
    all.push(Page {
      from,
      to: count,
      first_path,
      offset,
      length: bytes.size,
      sum: xxh.xxh64(bytes),
      bytes: proof_only(bytes),
    })

    offset += bytes.size
    previous = reader.path
  }

  all
}

// Returns a reader that's on the entry at this offset, however long that is.
fn read_first(
  source: Source,
  offset: Size,
  end: Size,
  page_length: Size,
  previous: [u8],
) -> Reader {
  require offset <= end
  claim if succeeds {
    result.bytes.size <= end - offset and result.details.to > 0 and result.path.size > 0
  }

  claim every saved: List<u8> {
    if succeeds and source.holds(saved) and end <= saved.size {
      result.bytes == saved[offset..offset + result.bytes.size]
    }
  }

  var length = page_length
  loop {
    var reader = Reader(source.read(offset, min(length, end - offset)), previous)
    if reader.advance() { return reader }
    if length >= end - offset { fail Invalid.damaged }
    length *= 2
  }
}

// Whether each page that was read again had the bytes that were checked. If not, the manifest was
// overwritten during the run by other bytes that have the same XXH64.
pub spec fn are_unaltered() -> Bool {
  every Pages.read(_, page) returned reader { reader.bytes == page.bytes }
}

// What the checked bytes decode to.
pub spec fn Pages.entry(self, number: Int) -> Entry {
  opaque

  page = @all.first_where(each => number < each.to) else return no_entry()
  page.reader_on(number)?.current() else no_entry()
}

pub spec fn Pages.first_entries(self, count: Int) -> List<Entry> {
  range_list(0, count).map(number => @entry(number))
}

spec fn no_entry() -> Entry { Reader([]).current() }

spec fn Page.reader_on(self, number: Int) -> Reader? {
  decreases max(number + 1, 0)

  if number < @from { return Reader(@bytes, @first_path[..@first_path.size - 1]) }
  (try @reader_on(number - 1)).advanced()
}

proof fn entry_is_on_page(pages: Pages, page: Size, number: Int) {
  require page < pages.all.size and pages.all[page].from <= number < pages.all[page].to
  claim number < pages.count
  claim pages.entry(number) == (pages.all[page].reader_on(number)?.current() else no_entry())
}

// Returns a reader that's on the page's first entry.
fn Pages.read(self, page: Page) -> Reader {
  claim if succeeds { xxh.xxh64(result.bytes) == page.sum }
  claim if succeeds and result.bytes == page.bytes { page.reader_on(page.from) == result }

  bytes = @source.read(page.offset, page.length)
  if xxh.xxh64(bytes) != page.sum { fail Invalid.damaged }

  // This comes before the first path, and has all that it shares with the real one before it.
  var reader = Reader(bytes, page.first_path[..page.first_path.size - 1])
  if not reader.advance() { fail Invalid.damaged }
  reader
}

// Passes each of the page's entries to `visit`, with its number.
pub fn Pages.for_each<E>(self, page: Page, visit: fn(Size, Reader) fails E | Invalid | io.Error) {
  var reader = @read(page)
  for number in page.from..page.to {
    visit(number, reader)
    _ = reader.advance()
  }
}

// Runs `pick` on the entries of the pages that it `wants`, on all cores, and adds up what it picks
// in order.
pub inline fn Pages.fold<S: Owned, R: Copy + Owned>(
  self,
  take initial: S,
  wants: concurrent fn(Page) -> Bool,
  pick: concurrent fn(Size, Reader) -> R? fails Invalid,
  add: concurrent fn(edit S, take R),
) -> S {
  cores.fold(
    @all.chunks(pages_per_job).list(),
    :in_order,
    initial,
    job => {
      var picked = List<R>()
      for page in job {
        if not wants(page) { continue }
        @for_each(page, (number, reader) => if pick(number, reader) is some(it) { picked.push(it) })
      }

      picked
    },
    (edit total, take picked) => for each in take picked { add(edit total, each) },
  )
}

pub inline fn Pages.gather<R: Copy + Owned>(
  self,
  wants: concurrent fn(Page) -> Bool,
  pick: concurrent fn(Size, Reader) -> R? fails Invalid,
) -> List<R> {
  @fold(List<R>(), wants, pick, (edit all, take each) => all.push(each))
}

pub fn Pages.entries(self) -> List<Entry> {
  claim never panics

  @gather(_ => true, (_, reader) => reader.entry())
}

// Looks up entries, and keeps the page that it read last. `reader` is on the entry `number`.
pub type Finder {
  pub readonly pages: read Pages,
  page: Size? = none,
  number: Size = 0,
  pub readonly reader: Reader,
  // This is `are_unaltered` for the pages that it has read.
  pub readonly is_unaltered: ProofOnly<Bool> = proof_only(true),
}
  claim if @page is some(page) {
    page < @pages.all.size and @pages.all[page].from <= @number < @pages.all[page].to
  }
  claim if @page is some(page) and @is_unaltered { @pages.all[page].reader_on(@number) == @reader }
  claim every method { @follows(old self) }
  claim every method {
    if are_unaltered() and old @is_unaltered { @is_unaltered }
  }

// Whether this could be the same finder at a later time.
pub spec fn Finder.follows(self, earlier: Finder) -> Bool {
  identical(@pages, earlier.pages) and (earlier.is_unaltered or not @is_unaltered)
}

pub spec fn Finder.is_on(self, number: Int) -> Bool {
  not @is_unaltered or @pages.entry(number) == @reader.current()
}

pub fn Finder.new(pages: Pages) -> Finder { Finder { pages, reader: Reader([]) } }

// Goes to the entry that has this path, if there is one, and returns its number. The paths have to
// be asked for in order.
pub fn Finder.find(edit self, path: [u8]) -> Size? {
  claim never panics
  claim if succeeds and result is some(number) {
    number < @pages.count and @is_on(number) and @reader.path == path
  }

  all = @pages.all
  if not (@page is some(page) and @pages.ends_after(page, path)) {
    page = try Size.of(all.partition_point(each => each.first_path <= path) - 1)

    // A huge file's entry has a page to itself, which isn't read for each of its neighbors.
    if all[page].to - all[page].from == 1 and all[page].first_path != path { return none }
    @turn_to(page)
  }

  while @reader.path < path and @is_on_page(@number + 1) { @step() }
  proof entry_is_on_page(@pages, @page else 0, @number)
  if @reader.path == path { @number } else { none }
}

// Goes to the entry that has this number. That's quickest if it's just after the last.
pub fn Finder.go_to(edit self, number: Size) {
  require number < @pages.count
  claim never panics
  claim if succeeds { @is_on(number) }

  if not @is_on_page(number) {
    @turn_to(@pages.all.partition_point(each => each.to <= number))
  }

  while @number < number { @step() }
  proof entry_is_on_page(@pages, @page else 0, @number)
}

// Whether the entry can be reached without reading a page.
fn Finder.is_on_page(self, number: Int) -> Bool {
  @page is some(page) and @number <= number < @pages.all[page].to
}

fn Pages.ends_after(self, page: Size, path: [u8]) -> Bool {
  require page < @all.size

  page + 1 == @all.size or path < @all[page + 1].first_path
}

fn Finder.turn_to(edit self, page: Size) {
  require page < @pages.all.size

  @reader = @pages.read(@pages.all[page])
  @is_unaltered = proof_only(@is_unaltered and @reader.bytes == @pages.all[page].bytes)
  @page = page
  @number = @pages.all[page].from
}

fn Finder.step(edit self) {
  proved require @is_on_page(@number + 1)

  if not @reader.advance() { fail Invalid.damaged }
  @number += 1
}
