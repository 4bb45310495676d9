// The command line, and the rules on which options go together. The comments here are the --help.
import cli
import ./excluding
import ./walking

// Keeps checksums for a folder, and tells edits, moves and copies apart from silent damage.
// Exits with 1 for suspected damage, 2 if it failed, and 3 if some files couldn't be read.
pub data Options {
  // keep the manifest in this file outside FOLDER, and not in FOLDER/.rotcheck. Only check and
  // rescue take a file of that name
  manifest: cli.File?,
  // check a backup: it has to have each recorded file's good contents at its path, with any time
  backup: Bool,
  // leave out the files and folders with this name, in which * stands for any characters
  exclude: List<cli.AnyText>,
  command: Command,
}
  where not backup or command is :check(_), "--backup is only for check",
    exclude.is_empty() or command is :init(_) | :scan(_) | :check(_),
    "--exclude is only for init, scan and check",
    exclude.all(each => excluding.is_pattern(each.text())), "a pattern can't be empty or have a /",
    command is :check(_) | :rescue(_, _, _)
      or not (manifest is some(file) and is_own_manifest(file.text())),
    "to check a backup, run check --backup. To keep a manifest apart, don't name it .rotcheck"

pub type Command =
  | init(folder: cli.File)   // record a folder for the first time
  | scan(folder: cli.File)   // report what changed, and record all of it but damage
  | check(folder: cli.File)  // report what changed, and record nothing
  // take damaged files as they are now. Name them, or their folders, as the report does
  | accept(folder: cli.File, paths: Paths)
  // give up the sums of missing files. Name them, or their folders, as the report did
  | forget(folder: cli.File, paths: Paths)
  // rebuild damaged files elsewhere. Name them or their folders, or any other file by its path
  | rescue(folder: cli.File, paths: Paths, Rescue)

pub data Rescue {
  into: cli.File,        // write them in this new or empty folder, outside FOLDER and the backups
  from: List<cli.File>,  // look for good blocks in this backup, as well as in FOLDER
}

pub type Paths = List<Text> where it.size > 0

Options is cli.Cli {
  manifest as "-m --manifest FILE", exclude as "--exclude PATTERN", command as "COMMAND"
}

Rescue is cli.Cli { into as "--into OUT", from as "--from BACKUP" }

// Whether the path's last name is that of the manifest that a folder keeps of itself.
fn is_own_manifest(path: Str) -> Bool {
  claim if path == ".rotcheck" or path.ends_with("/.rotcheck") { result }

  var rest = path
  while rest.ends_with("/") or rest.ends_with("/.") { rest = rest[..rest.size - 1] }
  rest == walking.manifest_name or rest.ends_with("/{walking.manifest_name}")
}
