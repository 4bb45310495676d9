// Files and entries for the other tests.
import random
import sim
import system { FileTime }
import ./blocks { Contents }
import ./manifest { Entry }
import ./reading { Fault, File, Stamp }
import ./walking { Pace }

// Returns bytes that don't repeat. The same seed gives the same ones.
pub fn noise(size: Size, seed: u64 = 1) -> List<u8> {
  var rng = random.new(seed)
  List.filled_by(size, _ => u8(rng.below(256)))
}

// Returns the bytes with one bit changed at each of the offsets.
pub fn flipped(take bytes: List<u8>, offsets: [Int]) -> List<u8> {
  for offset in offsets { bytes[offset] ^= 1 }
  bytes
}

pub fn entry(path: Str, bytes: [u8], time: Int = 1) -> Entry {
  Entry { path, modified: FileTime.from_seconds(time), contents: Contents.of(bytes) }
}

// Returns the entry of a file that had `good`, and was last seen with `bad`.
pub fn suspect_entry(path: Str, good: [u8], bad: [u8]) -> Entry {
  Entry { ..entry(path, good), standing: :suspect(Contents.of(bad).fingerprint()) }
}

pub fn missing_entry(path: Str, bytes: [u8]) -> Entry {
  Entry { ..entry(path, bytes), standing: :missing }
}

pub fn file(path: Str, bytes: [u8], time: Int = 1) -> File {
  stamp = Stamp { size: bytes.size, modified: FileTime.from_seconds(time) }
  File { path, stamp, reading: :summed(Contents.of(bytes)) }
}

pub fn unreadable_file(path: Str, bytes: [u8]) -> File {
  File { ..file(path, bytes), reading: :failed(Fault { reason: :other }) }
}

// Places for files. Some share a name, some sort differently by name than by path, and one is in
// the folder that the program treats specially.
pub table Spot | path: Str      | folder: Str {
  a_txt        | "a.txt"        | "a.txt"
  a_x          | "a/x"          | "a"
  a_b_x        | "a/b/x"        | "a/b"
  a_b_y        | "a/b/y"        | "a/b"
  a_y          | "a/y"          | "a"
  a0           | "a0"           | "a0"
  a_dash_x     | "a-/x"         | "a-"
  c_x          | "c/x"          | "c"
  c_y          | "c/y"          | "c"
  c_e          | "c/é"          | "c"
  rescued      | "lost+found/x" | "lost+found"
  x            | "x"            | "x"
}

// Returns a pace at which a few small files take several jobs and rounds.
pub fn any_pace() -> Pace {
  Pace {
    jobs_per_round: 1 + Sim.below(4),
    files_per_job: 1 + Sim.below(4),
    bytes_per_job: 100 * Sim.below(20),
    shared_size: 100 * Sim.below(20),
  }
}
