// A folder and its manifest. Apart from a rescue's files, all that the program writes is written
// here.
import error
import io
import ./pages { Pages }
import ./walking

pub data Place { folder: Path, manifest: Path, holds_manifest: Bool }

// A manifest that's kept `elsewhere` is refused if it `is_within` the folder.
pub fn Place.new(
  folder: Path,
  elsewhere: Path?,
  is_within: fn(Path, Path) -> Bool fails io.Error,
) -> Place {
  manifest = elsewhere
    else return Place { folder, manifest: "{folder}/{walking.manifest_name}", holds_manifest: true }
  if is_within(manifest, folder) {
    fail error.other("--manifest has to be outside the folder. To keep it inside, leave that out")
  }

  Place { folder, manifest, holds_manifest: false }
}

// Runs that write take turns, so that none saves over what another has just recorded.
pub fn Place.lock(self) -> io.Lock {
  claim never uses files except [files.read, io.lock]

  // The dot keeps this from making a missing folder a file. A bare slash can't follow "photos/.".
  io.lock("{@folder}/.")
}

pub fn Place.load(self) -> Pages {
  Pages.open(@manifest) catch io.Error { reason: :missing, .. } {
    fail error.other("there's no manifest at {@manifest}. To make one, run rotcheck init")
  }
}

pub fn Place.save<E>(self, fill: fn(fn([u8]) fails io.Error) fails E | io.Error) {
  claim never uses files except [files.read, io.save_with]
  claim before io.save_with(path, _, _) { identical(path, @manifest) }

  io.save_with(@manifest, fill)
}

type NothingToSave {}

// Leaves a manifest that's up to date as it is. This still fails where a save couldn't begin,
// clears away a killed run's draft, and syncs what such a run may have left unsynced.
pub fn Place.keep(self) {
  claim never uses files except [files.read, Place.save, io.sync, io.sync_parent]

  @save(_ => fail NothingToSave {}) catch NothingToSave(_) {}
  io.sync(@manifest)
  io.sync_parent(@manifest)
}
