// What the commands' tests share. They run the real main on a simulated machine.
import file_details
import io
import system { FileTime }
import server/scenarios { CommandResult, main_host, remove_file, run_command, write_file }
import ../main { on_empty_disk }
import ../samples { flipped, noise }

pub const photo = noise(9_000)

pub const script = numbered("line", "of b.", 640)
pub const long_text = numbered("long", ".....", 2_048)

// Writes a file, and gives it this modification time in seconds.
pub fn put(path: Str, bytes: [u8], time: Int = 1) {
  write_file(path, bytes)
  set_time(path, FileTime.from_seconds(time))
}

pub fn set_time(path: Str, time: FileTime) {
  main_host().run_function(() => {
    file_details.set_metadata(io.Folder.open_to_edit("."), path, modified: time)
  })
}

pub fn set_mode(path: Path, mode: Int) {
  main_host().run_function(() => file_details.chmod(path, mode))
}

// Takes away all access to a file or a folder.
pub fn lock(path: Path) { set_mode(path, 0) }

pub fn make_folder(path: Path) { main_host().run_function(() => io.make_folders(path)) }

pub fn make_link(path: Path, target: Path) {
  main_host().run_function(() => file_details.make_symlink(target, path))
}

// Returns the files and folders below a folder.
pub fn names_in(folder: Path) -> List<Text> {
  main_host().run_function(() => io.walk(folder, _ => true).map(found => copy found.name))
}

pub fn mode_of(path: Path) -> Int? {
  details = try main_host().run_function(() => file_details.metadata(path, follow: true))
  details.mode & 0o777
}

// Returns the first bytes of some lines, which each have their number between the two texts.
pub fn numbered(before: Str, after: Str, size: Size) -> List<u8> {
  var text = "", line = 0
  while text.size < size {
    text.add("{before} {line.zero_pad(4)} {after}\n")
    line += 1
  }

  copy text.bytes[..size]
}

pub fn prints(exit_code: Int, lines: [Str]) -> CommandResult {
  CommandResult { exit_code, stdout: lines.join("\n") + "\n" }
}

pub fn refuses(message: Str) -> CommandResult {
  CommandResult { exit_code: 2, stderr: "rotcheck: {message}\n" }
}

pub fn refuses_to_forget(name: Str) -> CommandResult {
  refuses("no scan has recorded a missing file at {name}, so nothing was forgotten")
}

pub fn with_recorded_folder(scene: fn()) {
  on_empty_disk(() => {
    put("top/notes", "first")
    put("top/pics/a.jpg", photo)
    expect run_command("init top") == prints(0, ["2 files now, 0 before: 2 new"])
    scene()
  })
}

// The photo is gone, and a scan has recorded that.
pub fn with_missing_photo(scene: fn()) {
  with_recorded_folder(() => {
    remove_file("top/pics/a.jpg")
    expect run_command("scan top").exit_code == 0
    scene()
  })
}

// Both files are damaged, and a scan has recorded that.
pub fn with_damaged_folder(scene: fn()) {
  with_recorded_folder(() => {
    put("top/notes", "fist!")
    put("top/pics/a.jpg", flipped(photo, [600]))
    expect run_command("scan top").exit_code == 1
    scene()
  })
}

// One file is missing, and the other was lost while under suspicion.
pub fn with_missing_and_lost(scene: fn()) {
  with_missing_photo(() => {
    put("top/notes", "fist!")
    expect run_command("scan top").exit_code == 1
    remove_file("top/notes")
    expect run_command("scan top").exit_code == 1
    scene()
  })
}

// Two files are cut to just what two healthy ones hold, and a scan has recorded that.
pub fn with_cut_code(scene: fn()) {
  on_empty_disk(() => {
    put("top/code/a/init.py", "")
    put("top/code/b/init.py", script)
    put("top/code/long.txt", long_text)
    put("top/code/pics/part.txt", long_text[..1_024])
    expect run_command("init top/code -m sums") == prints(0, ["4 files now, 0 before: 4 new"])

    put("top/code/b/init.py", "", time: 2)
    put("top/code/long.txt", long_text[..1_024], time: 2)
    expect run_command("scan top/code -m sums") == prints(1, [
      "CUT SHORT   b/init.py",
      "              bytes 0-639 missing",
      "CUT SHORT   long.txt",
      "              bytes 1024-2047 missing",
      "4 files now, 4 before: 2 unchanged, 2 cut short",
    ])

    scene()
  })
}
