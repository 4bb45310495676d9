// Slow and obvious versions of the program's fast parts, for the tests to compare them with.
import io
import ./blocks { Contents }
import ./manifest { Entry }
import ./reading { Fault, File, Stamp }
import ./tree { Tree }
import ./walking { BlindSpot }

// Reads a tree that nothing is changing, and that has no manifest or lost+found in it.
pub fn read_tree(root: io.Folder, known: [Entry]) -> Tree {
  var seen = Tree { files: [], blind_spots: [], skipped: 0 }
  read_folder(root, "", edit seen)
  for spot in seen.blind_spots {
    for entry in known {
      if "{entry.path}/".starts_with("{spot.path}/") {
        stamp = Stamp { size: entry.contents.size, modified: entry.modified }
        reading: reading.Reading = :failed(Fault { reason: spot.reason })
        seen.files.push(File { path: entry.path, stamp, reading })
      }
    }
  }

  seen.files.sort_by(file => file.path[..])
  seen.blind_spots.sort_by(spot => spot.path[..])
  seen
}

fn read_folder(root: io.Folder, folder: Str, edit seen: Tree) {
  children = root.list(folder) catch e {
    seen.blind_spots.push(BlindSpot { path: folder, reason: e.reason })
    return
  }

  for child in children {
    path = "{folder}/{child.name}".trim_prefix("/")
    match child.stat.kind {
      :folder => read_folder(root, path, edit seen)
      :file => seen.files.push(File { path, stamp: Stamp.of(child.stat), reading: sum(root, path) })
      else => seen.skipped += 1
    }
  }
}

fn sum(root: io.Folder, path: Str) -> reading.Reading {
  :summed(Contents.of(root.read(path) catch e { return :failed(Fault { reason: e.reason }) }))
}
