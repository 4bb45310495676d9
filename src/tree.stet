// Finds and reads the regular files below a folder.
import cores
import file_trees
import io
import system { FsError }
import ./manifest { Entry }
import ./reading { Fault, File, Listed, Stamp }

pub const manifest_name = ".rotcheck"

// A folder that couldn't be listed, or a name that couldn't be looked up.
pub data BlindSpot { path: Text, reason: FsError }

// `files` and `blind_spots` are in order of path. `skipped` counts links, pipes and devices.
pub data Tree { files: List<File>, blind_spots: List<BlindSpot>, skipped: Size }

data Listing {
  files: List<Listed> = [],
  folders: List<Text> = [],
  blind_spots: List<BlindSpot> = [],
  skipped: Size = 0,
}

// Each of the `known` files that's in a blind spot is returned as unreadable, so that it isn't
// taken for one that was deleted.
pub fn read(root: io.Folder, known: [Entry]) -> Tree {
  listing = list_tree(root)
  var files = reading.read_files(root, listing.files)
  if not listing.blind_spots.is_empty() {
    files.append(hidden_files(known, listing.blind_spots))
    files.sort_by(file => file.path[..])
  }

  Tree { files, blind_spots: listing.blind_spots, skipped: listing.skipped }
}

// Reads those of the paths that are still regular files. Fails if any of them can't be read.
pub fn read_paths(root: io.Folder, paths: [Text]) -> List<File> {
  var listed = List<Listed>()
  for path in paths {
    stat = root.stat(path) catch io.Error { reason: :link, .. } { continue }
    if stat is some(found) and found.kind is :file {
      listed.push(Listed { path, stamp: Stamp.of(found) })
    }
  }

  files = reading.read_files(root, listed)
  for file in files {
    if file.reading is :failed(fault) { fail root.error(file.path, fault.reason) }
  }

  files
}

fn hidden_files(known: [Entry], blind_spots: [BlindSpot]) -> List<File> {
  reasons = Map.of(blind_spots, spot => (copy spot.path, spot.reason))
  known.filter_map(entry => {
    reason = try reason_at_or_above(entry.path, reasons)
    stamp = Stamp { size: entry.contents.size, modified: entry.modified }
    File { path: entry.path, stamp, reading: :failed(Fault { reason }) }
  })
}

fn reason_at_or_above(path: Str, reasons: Map<Text, FsError>) -> FsError? {
  var place = path
  loop {
    if reasons.get(place) is some(reason) { return reason }
    (parent, some(_)) = place.cut_last('/') else return none
    place = parent
  }
}

// Lists one level at a time, with that level's folders spread over the cores.
fn list_tree(root: io.Folder) -> Listing {
  var all = list_names(root, "")
  while not all.folders.is_empty() {
    level = replace(edit all.folders, [])
    for found in cores.map(level, path => list_folder(root, path)) {
      all.files.extend(found.files)
      all.folders.extend(found.folders)
      all.blind_spots.extend(found.blind_spots)
      all.skipped += found.skipped
    }
  }

  all.files.sort_by(file => file.path[..])
  all.blind_spots.sort_by(spot => spot.path[..])
  all
}

fn list_folder(root: io.Folder, path: Str) -> Listing {
  list_names(root.subfolder(path), "{path}/") catch e {
    // The top of a disk has a lost+found that only root may enter.
    if path == "lost+found" and e.reason is :denied { return Listing { skipped: 1 } }
    Listing { blind_spots: [BlindSpot { path, reason: e.reason }] }
  }
}

// Each name is looked up by itself, so that one bad inode doesn't hide the rest of its folder.
fn list_names(folder: io.Folder, prefix: Str) -> Listing {
  var listing = Listing {}
  for name in folder.list_names() {
    if prefix.is_empty() and is_ours(name) { continue }
    path = prefix + name
    stat = (folder.stat(name) else fail folder.error(name, :missing)) catch e {
      listing.blind_spots.push(BlindSpot { path, reason: e.reason })
      continue
    }

    match stat.kind {
      :file => listing.files.push(Listed { path, stamp: Stamp.of(stat) })
      :folder => listing.folders.push(path)
      else => listing.skipped += 1
    }
  }

  listing
}

// A killed run can leave a draft of the manifest beside it.
fn is_ours(name: Str) -> Bool {
  name == manifest_name
    or (file_trees.is_unfinished(name) and name.starts_with(".{manifest_name}."))
}
