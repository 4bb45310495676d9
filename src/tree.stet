// The files that were seen below a folder, and the places that couldn't be seen.
import io
import system { FsError }
import ./excluding
import ./manifest { Entry }
import ./reading { Fault, File, Listed, Reading, Stamp }
import ./walking { Batch, BlindSpot, Pace }

// `files` and `blind_spots` are in order of path.
pub data Tree {
  files: List<File> = [],
  blind_spots: List<BlindSpot> = [],
  skipped: Size = 0,   // links, pipes and devices
  excluded: Size = 0,  // names that matched a pattern
}

// Adds what the batch has, apart from its unchanged files and its arrivals.
pub fn Tree.add(edit self, batch: Batch) {
  @files.extend(batch.files)
  @blind_spots.extend(batch.blind_spots)
  @skipped += batch.skipped
  @excluded += batch.excluded
}

// An excluded file isn't counted, even if it's in `files`.
pub fn Tree.file_count(self) -> Size { @files.count(file => file.reading is not :excluded) }

// Adds the `stand_ins`, so that a file that wasn't looked at isn't taken for one that was deleted.
// Then puts the tree in order.
pub fn Tree.complete(edit self, known: [Entry], patterns: [Text]) {
  claim reading.is_in_order(@files)  // That no path is repeated rests on the check below.
  claim is_permutation(@files, old @files + stand_ins(known, old @blind_spots, patterns))

  @files.append(stand_ins(known, @blind_spots, patterns))
  if @blind_spots.find_where(spot => is_harmless(spot, known)) is some(position) {
    _ = @blind_spots.remove(position)
    @skipped += 1
  }

  @blind_spots.sort_by(spot => spot.path[..])
  @files.sort_by(file => file.path[..])
  if any i in 1..@files.size { @files[i - 1].path == @files[i].path } {
    panic("a walk comes to each path once")
  }
}

// The top of a disk has a lost+found that only root may enter. That's no cause for alarm, unless
// files in it have been recorded.
fn is_harmless(spot: BlindSpot, known: [Entry]) -> Bool {
  spot == BlindSpot { path: "lost+found", reason: :denied }
    and stand_ins(known, [spot], []).is_empty()
}

// Reads those of the paths that are still regular files. Fails if any of them can't be read.
pub fn read_paths(root: io.Folder, paths: [Text]) -> List<File> {
  var listed = List<Listed>()
  for path in paths {
    found = root.stat(path) catch io.Error { reason: :link, .. } { continue }
    if found is some(stat) and stat.kind is :file { listed.push(Listed { name: path, stat }) }
  }

  files = walking.map_on_cores(
    listed,
    is_shared: file => file.stat.size > Pace {}.shared_size,
    run: file => reading.read_file(root, file, file.name, (_, _) => false),
  )

  for file in files {
    if file.reading is :failed(fault) { fail root.error(file.path, fault.reason) }
  }

  files
}

// Returns an unread file for each known one that's excluded or in a blind spot. One that's missing
// already isn't expected there, and so stays missing.
pub fn stand_ins(known: [Entry], blind_spots: [BlindSpot], patterns: [Text]) -> List<File> {
  claim every file in result {
    file.reading is not :summed(_) and any entry in known { entry.path == file.path }
  }

  if blind_spots.is_empty() and patterns.is_empty() { return [] }
  spots = BlindSpots(blind_spots)
  known.filter_map(entry => {
    if entry.standing is :missing { return none }
    why: Reading = if excluding.excludes_path(patterns, entry.path) {
      :excluded
    } else {
      :failed(Fault { reason: try spots.reason(entry.path) })
    }

    File { path: entry.path, stamp: Stamp.of_entry(entry), reading: why }
  })
}

// The blind spots, by path.
pub type BlindSpots { reasons: Map<Text, FsError> }

pub fn BlindSpots.new(blind_spots: [BlindSpot]) -> BlindSpots {
  BlindSpots { reasons: Map.of(blind_spots, spot => (copy spot.path, spot.reason)) }
}

// Returns why this path or a folder above it couldn't be seen, if that's so.
pub fn BlindSpots.reason(self, path: Str) -> FsError? {
  if @reasons.is_empty() { return none }
  var place = path
  loop {
    if @reasons.get(place) is some(reason) { return reason }
    (parent, some(_)) = place.cut_last('/') else return none
    place = parent
  }
}
