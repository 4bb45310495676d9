// Tries how the commands find, protect and share a manifest.
import server/scenarios { check_concurrent, read_file_bytes, run_command, write_file }
import ./commands/scenes { prints, put, refuses, with_damaged_folder, with_recorded_folder }
import ./samples { flipped }

test "every command takes a folder however it's spelled" with scenarios {
  with_damaged_folder(() => {
    top = each("top", "./top", "top/pics/..") + each("", "/", "//", "/.", "/./", "/./.")
    unchanged = prints(0, ["2 files now, 2 before: 2 unchanged"])
    expect run_command("accept {top} .")
      == prints(0, ["accepted    notes", "accepted    pics/a.jpg"])
    expect run_command("scan {top}") == unchanged and run_command("check {top}") == unchanged
    expect run_command("init {top} -m sums") == prints(0, ["2 files now, 0 before: 2 new"])
    expect run_command("init {top} -m top/sums").exit_code == 2
  })
}

test "a manifest can be kept outside the folder" with scenarios {
  with_recorded_folder(() => {
    expect run_command("scan top -m sums")
      == refuses("there's no manifest at sums. To make one, run rotcheck init")

    expect run_command("init top -m sums").exit_code == 0
    expect run_command("scan top -m sums") == prints(0, ["2 files now, 2 before: 2 unchanged"])
    expect run_command("init top -m top/pics/sums").exit_code == 2
    expect run_command("init nowhere") == refuses(`"nowhere/.": no such file or folder`)
  })
}

test "a manifest is never replaced by init, or once it's damaged" with scenarios {
  with_recorded_folder(() => {
    bad = flipped(read_file_bytes("top/.rotcheck") else panic("init saved it"), [30])
    write_file("top/.rotcheck", bad)
    expect run_command("scan top") == refuses(`"top/.rotcheck": the manifest itself is damaged`)
    expect run_command("init top")
      == refuses(`"top/.rotcheck" already exists. To bring it up to date, run rotcheck scan`)

    expect read_file_bytes("top/.rotcheck") == bad
  })
}

table Concurrent | arguments: Str {
  scan           | "scan top"
  check          | "check top"
  accept_notes   | "accept top notes"
  accept_pics    | "accept top pics"
}

test "two commands at once act as if one ran after the other" (
  first: Concurrent,
  second: Concurrent,
) with scenarios {
  with_damaged_folder(() => {
    put("top/todo", "new")
    check_concurrent(first.arguments, second.arguments, reads: ["check top"])
  })
}
