// Writes the recorded versions of files in an empty folder.
//
// A file is written as a draft, and only gets its path once it's whole and synced. Drafts are at
// the top, so that a file that can't be finished leaves no folders behind.
import file_details
import io
import ./blocks { Block }
import ./manifest { Entry }
import ./sources { Sources, is_good }

// A batch of files shares one sync, which takes far longer than writing a small one.
const files_per_batch = 1_000
const bytes_per_batch = 16 << 20  // unless it's a single file

// The bytes at `from..to`, which no source has.
pub data Gap { from: Int, to: Int }

// What came of trying to rebuild one file.
pub type Attempt = rescued | incomplete(List<Gap>) | unwritten(io.Error)

// Returns a start for the drafts' names that no recorded path has.
pub fn draft_prefix(entries: [Entry]) -> Text {
  claim every entry in entries { not entry.path.starts_with(result) }

  var number = 0
  loop {
    prefix = ".unfinished-{number}-"
    if not entries.any(entry => entry.path.starts_with(prefix)) { return prefix }
    number += 1
  }
}

// Makes one attempt at each file. A failed write doesn't stop the others, which `out` may still
// hold.
pub fn rebuild(
  out: io.Folder,
  chosen: [Entry],
  prefix: Str,
  edit sources: Sources,
) -> List<Attempt> {
  claim if succeeds { result.size == chosen.size }
  claim if succeeds {
    every i, attempt in result { attempt is not :rescued or has_its_path(chosen[i]) }
  }

  claim before rebuild_batch(folder, batch, start, _) {
    identical(folder, out) and start == prefix and every entry in batch { chosen.has(entry) }
  }

  claim never uses files except [files.read, rebuild_batch, io.Folder.sync_tree]

  var attempts = List<Attempt>()
  while attempts.size < chosen.size {
    attempts.append(rebuild_batch(out, first_batch(chosen[attempts.size..]), prefix, edit sources))
  }

  out.sync_tree()
  attempts
}

fn first_batch(entries: [Entry]) -> [Entry] {
  claim result.is_prefix_of(entries)

  var bytes = 0
  for count, entry in entries {
    bytes += entry.contents.size
    if count == files_per_batch or (count > 0 and bytes > bytes_per_batch) {
      return entries[..count]
    }
  }

  entries
}

spec fn has_its_path(entry: Entry) -> Bool {
  any io.Folder.rename_new(_, _, to, _, _) returned _ { to == entry.path }
}

// Whether this draft was written with all of the entry's blocks.
spec fn is_whole(draft: Str, entry: Entry) -> Bool {
  any write_draft(_, name, written, _) returned :rescued { name == draft and written == entry }
}

fn rebuild_batch(
  out: io.Folder,
  batch: [Entry],
  prefix: Str,
  edit sources: Sources,
) -> List<Attempt> {
  // Only a draft is written to, and only a whole one that has been synced gets its entry's path.
  claim before write_draft(_, draft, _, _) { draft.starts_with(prefix) }
  claim before io.Folder.rename_new(_, draft, path, _, _) {
    (any entry in batch { entry.path == path and is_whole(draft, entry) })
      and any io.Folder.sync_all(_, synced) returned _ { synced.has(draft) }
  }

  claim never uses files except [
    files.read,
    write_draft,
    io.Folder.sync_all,
    io.Folder.make_folders,
    io.Folder.rename_new,
    io.Folder.remove,
  ]

  claim result.size == batch.size
  claim every i, attempt in result { attempt is not :rescued or has_its_path(batch[i]) }

  var attempts = List<Attempt>(), drafts = List<Text>()
  for number, entry in batch {
    invariant attempts.size == number and drafts.size == number
    invariant every i in 0..number { attempts[i] is not :rescued or is_whole(drafts[i], batch[i]) }

    draft = "{prefix}{number}"
    attempt = write_draft(out, draft, entry, edit sources) catch e { unwritten(out, entry, e) }
    drafts.push(draft)

    // A draft that's given up makes room for the next.
    attempts.push(clear_up(out, draft, entry, attempt))
  }

  var failed_sync: io.Error? = none
  out.sync_all(drafts) catch e { failed_sync = e }
  for number, entry in batch {
    if attempts[number] is not :rescued { continue }
    attempt: Attempt = if failed_sync is some(failure) {
      unwritten(out, entry, failure)
    } else {
      give_path(out, drafts[number], entry) catch e { unwritten(out, entry, e) }
    }

    attempts[number] = clear_up(out, drafts[number], entry, attempt)
  }

  attempts
}

spec fn was_written(block: Block) -> Bool {
  any io.File.write_at(_, at, _) returned _ { at == blocks.start(block) }
}

// Once a block is lacking, the rest are only looked for, so that all of the gaps are known.
fn write_draft(out: io.Folder, draft: Str, entry: Entry, edit sources: Sources) -> Attempt {
  // Whatever the sources do, a draft is a new file that gets only good blocks, each in its place.
  claim before io.Folder.create_new(_, name, _, _, _) { name == draft }
  claim before io.File.write_at(_, at, bytes) {
    any block in 0..blocks.count(entry.contents.size) {
      at == blocks.start(block) and is_good(bytes, entry.contents, block)
    }
  }

  claim never uses files except [
    files.read,
    io.Folder.create_new,
    io.File.write_at,
    file_details.set_metadata,
    io.File.close,
  ]

  // Unless a write fails, it's rescued just if no block was lacking, and it then has them all.
  claim if succeeds { (result is :rescued) == not Sources.find returned none }
  claim if succeeds and result is :rescued {
    every block in 0..blocks.count(entry.contents.size) { was_written(block) }
  }

  file = out.create_new(draft, replacing: none)
  var gaps = List<Gap>()
  for block in 0..blocks.count(entry.contents.size) {
    from = blocks.start(block)
    match sources.find(entry, block) {
      some(bytes) => if gaps.is_empty() { file.write_at(from, bytes) }
      none => add_gap(edit gaps, Gap { from, to: entry.contents.end(block) })
    }
  }

  if not gaps.is_empty() { return :incomplete(gaps) }
  file_details.set_metadata(file, modified: entry.modified)
  file.close()
  :rescued
}

fn add_gap(edit gaps: List<Gap>, gap: Gap) {
  if gaps.last()?.to == gap.from { gaps[gaps.size - 1].to = gap.to } else { gaps.push(gap) }
}

// This replaces nothing, so two paths that are one name on this disk don't overwrite each other.
fn give_path(out: io.Folder, draft: Str, entry: Entry) -> Attempt {
  if entry.path.cut_last('/') is (folder, some(_)) { out.make_folders(folder, durable: false) }
  out.rename_new(draft, entry.path, durable: false)
  :rescued
}

// Removes the draft of a file that won't be rescued.
fn clear_up(out: io.Folder, draft: Str, entry: Entry, take attempt: Attempt) -> Attempt {
  if attempt is :rescued { return attempt }
  out.remove(draft, durable: false) catch e {
    if attempt is :incomplete(_) { return unwritten(out, entry, e) }
  }

  attempt
}

// The user knows the file by its path, and not by its draft's.
fn unwritten(out: io.Folder, entry: Entry, failure: io.Error) -> Attempt {
  :unwritten(out.error(entry.path, failure.reason))
}
