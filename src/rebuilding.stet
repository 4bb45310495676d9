// Writes the recorded versions of files in an empty folder.
//
// A file is written as a draft, and only gets its path once it's whole and synced. Drafts are at
// the top, so that a file that can't be finished leaves no folders behind.
import file_details
import io
import ./blocks
import ./manifest { Entry }
import ./sources { Sources }

// A batch of files shares one sync, which takes far longer than writing a small one.
const files_per_batch = 1_000
const bytes_per_batch = 16 << 20  // unless it's a single file

// The bytes at `from..to`, which no source has.
pub data Gap { from: Int, to: Int }

pub type Fate = rescued | incomplete(List<Gap>) | unwritten(io.Error)

// Returns a start for the drafts' names that no recorded path has.
pub fn draft_prefix(entries: [Entry]) -> Text {
  var number = 0
  loop {
    prefix = ".unfinished-{number}-"
    if not entries.any(entry => entry.path.starts_with(prefix)) { return prefix }
    number += 1
  }
}

// Returns each file's fate. A failed write doesn't stop the others, which `out` may still hold.
pub fn rebuild(out: io.Folder, chosen: [Entry], prefix: Str, edit sources: Sources) -> List<Fate> {
  var fates = List<Fate>()
  while fates.size < chosen.size {
    fates.append(rebuild_batch(out, first_batch(chosen[fates.size..]), prefix, edit sources))
  }

  out.sync_tree()
  fates
}

fn first_batch(entries: [Entry]) -> [Entry] {
  var bytes = 0
  for count, entry in entries {
    bytes += entry.contents.size
    if count == files_per_batch or (count > 0 and bytes > bytes_per_batch) {
      return entries[..count]
    }
  }

  entries
}

fn rebuild_batch(out: io.Folder, batch: [Entry], prefix: Str, edit sources: Sources) -> List<Fate> {
  var fates = List<Fate>(), drafts = List<Text>()
  for number, entry in batch {
    draft = "{prefix}{number}"
    fate = write_draft(out, draft, entry, edit sources) catch e { unwritten(out, entry, e) }
    drafts.push(draft)

    // A draft that's given up makes room for the next.
    fates.push(clear_up(out, draft, entry, fate))
  }

  var failed_sync: io.Error? = none
  out.sync_all(drafts) catch e { failed_sync = e }
  for number, entry in batch {
    if fates[number] is not :rescued { continue }
    fate: Fate = if failed_sync is some(failure) {
      unwritten(out, entry, failure)
    } else {
      give_path(out, drafts[number], entry) catch e { unwritten(out, entry, e) }
    }

    fates[number] = clear_up(out, drafts[number], entry, fate)
  }

  fates
}

// Once a block is lacking, the rest are only looked for, so that all of the gaps are known.
fn write_draft(out: io.Folder, draft: Str, entry: Entry, edit sources: Sources) -> Fate {
  file = out.create_new(draft, replacing: none)
  var gaps = List<Gap>()
  for block in 0..blocks.count(entry.contents.size) {
    from = blocks.start(block)
    match sources.find(entry, block) {
      some(bytes) => if gaps.is_empty() { file.write_at(from, bytes) }
      none => add_gap(edit gaps, Gap { from, to: entry.contents.end(block) })
    }
  }

  if not gaps.is_empty() { return :incomplete(gaps) }
  file_details.set_metadata(file, modified: entry.modified)
  file.close()
  :rescued
}

fn add_gap(edit gaps: List<Gap>, gap: Gap) {
  if gaps.last()?.to == gap.from { gaps[gaps.size - 1].to = gap.to } else { gaps.push(gap) }
}

// This replaces nothing, so two paths that are one name on this disk don't overwrite each other.
fn give_path(out: io.Folder, draft: Str, entry: Entry) -> Fate {
  if entry.path.cut_last('/') is (folder, some(_)) { out.make_folders(folder, durable: false) }
  out.rename_new(draft, entry.path, durable: false)
  :rescued
}

// Removes the draft of a file that won't be rescued.
fn clear_up(out: io.Folder, draft: Str, entry: Entry, take fate: Fate) -> Fate {
  if fate is :rescued { return fate }
  out.remove(draft, durable: false) catch e {
    if fate is :incomplete(_) { return unwritten(out, entry, e) }
  }

  fate
}

// The user knows the file by its path, and not by its draft's.
fn unwritten(out: io.Folder, entry: Entry, failure: io.Error) -> Fate {
  :unwritten(out.error(entry.path, failure.reason))
}
