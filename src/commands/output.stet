// The checks on a rescue's OUT, which has to be empty, and outside the folder and every backup.
import error
import file_details
import io

// This is `io.is_within` for a folder whose disk may have died. A path that can be followed to its
// end is taken to be outside a folder that can't be reached.
pub fn is_seen_within(path: Path, folder: Path) -> Bool {
  io.is_within(path, folder) catch _ {
    _ = io.is_within(path, path)  // This fails if the trouble is on the way to the path.

    // A dying disk may answer now, and the path may then have led through it.
    io.is_within(path, folder) catch _ { false }
  }
}

spec fn is_outside(into: Path, root: Path) -> Bool {
  any io.is_within(path, folder) returned false {
    identical(path, into) and identical(folder, root)
  }
}

// Whether OUT's own path could be followed, but it couldn't be compared with the folder's.
spec fn is_out_of_reach(into: Path, folder: Path) -> Bool {
  (any io.is_within(path, root) returned _ { identical(path, into) and identical(root, into) })
    and any io.is_within(path, root) failed { identical(path, into) and identical(root, folder) }
}

pub spec fn is_apart(into: Path, folder: Path, backups: [Path]) -> Bool {
  (is_outside(into, folder) or is_out_of_reach(into, folder))
    and every backup in backups { is_outside(into, backup) }
}

// Makes OUT if it isn't there, so that only the user can enter it.
pub fn open(into: Path, folder: Path, backups: [Path]) -> io.Folder {
  if is_seen_within(into, folder) or backups.any(backup => io.is_within(into, backup)) {
    fail error.other("--into has to be outside the folder and every backup")
  }

  if not io.exists(into) {
    file_details.make_folder(into, 0o700) catch io.Error { reason: :exists, .. } {}
  }

  io.Folder.open_to_edit(into)
}

pub fn is_empty(folder: io.Folder) -> Bool { folder.list_names().is_empty() }
