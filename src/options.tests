// Tries which options each command takes.
import server/scenarios { read_file_bytes, run_command, write_file }
import ./commands/scenes {
  make_folder, mode_of, prints, put, refuses, with_damaged_folder, with_missing_and_lost,
}
import ./main { on_empty_disk }

test "only check takes --backup" with scenarios {
  with_missing_and_lost(() => {
    put("top/todo", "new")
    saved = read_file_bytes("top/.rotcheck")
    command = each("init top -m sums", "scan top", "accept top .", "forget top .")
    expect run_command("{command} --backup") == refuses("--backup is only for check (see --help)")
    expect read_file_bytes("top/.rotcheck") == saved and read_file_bytes("sums") is none
  })
}

test "only rescue takes --into and --from" with scenarios {
  with_missing_and_lost(() => {
    command = each("init top -m sums", "scan top", "check top", "accept top .", "forget top .")
    result = run_command("{command} {each("--into out", "--from top")}")
    expect result.exit_code == 2 and result.stdout == ""
  })
}

test "a bad pattern is refused, and so is any for a command that takes none" with scenarios {
  with_missing_and_lost(() => {
    put("top/todo", "new")
    saved = read_file_bytes("top/.rotcheck")
    if each(true, false) {
      command = each("init top -m sums", "scan top", "check top")
      expect run_command("{command} --exclude * --exclude={each("", "/", "pics/", "pics/a.jpg")}")
        == refuses("a pattern can't be empty or have a / (see --help)")
    } else {
      command = each("accept top .", "forget top .", "rescue top . --into out")
      expect run_command("{command} --exclude cache")
        == refuses("--exclude is only for init, scan and check (see --help)")
    }

    expect read_file_bytes("top/.rotcheck") == saved and read_file_bytes("sums") is none
    expect mode_of("out") is none
  })
}

test "a scan of a backup is refused the original's own manifest, and a check isn't" with scenarios {
  on_empty_disk(() => {
    put("photos/a", "hello\n")
    put("photos/b", "the second file\n")
    expect run_command("init photos") == prints(0, ["2 files now, 0 before: 2 new"])
    saved = read_file_bytes("photos/.rotcheck")

    put("backup/a", "jello\n", time: 5)
    put("backup/b", "the second file\n", time: 5)
    result = run_command("scan backup --manifest photos/.rotcheck")
    expect result.exit_code == 2
      and result.stdout == ""
      and result.stderr.contains("check --backup")
    expect read_file_bytes("photos/.rotcheck") == saved
    expect run_command("check backup --backup --manifest photos/.rotcheck") == prints(1, [
      "DAMAGED     a",
      "              bytes 0-5 changed",
      "2 files now, 2 before: 1 unchanged, 1 damaged",
    ])
  })
}

test "no command that saves takes a .rotcheck, however it's spelled and whether or not it's there"
    with scenarios {
  with_missing_and_lost(() => {
    write_file("backup/notes", "first")
    saved = read_file_bytes("top/.rotcheck")
    command = each("init backup", "scan backup", "scan top", "accept backup .", "forget backup .")
    path = each("top/.rotcheck", "./top//.rotcheck", ".rotcheck", "top/.rotcheck/", ".rotcheck/.")
    expect run_command("{command} -m {path}") == refuses(
      "to check a backup, run check --backup. To keep a manifest apart, don't name it .rotcheck"
        + " (see --help)"
    )

    expect read_file_bytes("top/.rotcheck") == saved and read_file_bytes(".rotcheck") is none
  })
}

test "other names are taken, and rescue takes a .rotcheck too" with scenarios {
  with_damaged_folder(() => {
    write_file("backup/notes", "first")
    make_folder(".rotcheck")
    path = each("top.rotcheck", ".rotcheck.old", ".rotcheck/sums")
    expect run_command("init backup -m {path}") == prints(0, ["1 file now, 0 before: 1 new"])
    expect run_command("rescue backup notes --into out -m top/.rotcheck")
      == prints(0, ["rescued     notes", "1 file: 1 rescued"])
  })
}
