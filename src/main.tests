// These tests run the real main on a simulated machine.
import server/scenarios { check_concurrent, read_file_bytes, run_command, write_file }
import ./commands/scenes {
  make_folder, mode_of, numbered, prints, put, refuses, refuses_to_forget, with_damaged_folder,
  with_missing_and_lost, with_recorded_folder,
}
import ./samples { flipped }

// The scene starts with no files, and each command that it runs is a new process.
pub fn on_empty_disk(scene: fn()) { scenarios.run(main, autostart: false, scene) }

test "a manifest is never replaced by init, or once it's damaged" with scenarios {
  with_recorded_folder(() => {
    bad = flipped(read_file_bytes("top/.rotcheck") else panic("init saved it"), [30])
    write_file("top/.rotcheck", bad)
    expect run_command("scan top") == refuses(`"top/.rotcheck": the manifest itself is damaged`)
    expect run_command("init top")
      == refuses(`"top/.rotcheck" already exists. To bring it up to date, run rotcheck scan`)

    expect read_file_bytes("top/.rotcheck") == bad
  })
}

test "every command takes a folder however it's spelled" with scenarios {
  with_damaged_folder(() => {
    top = each("top", "./top", "top/pics/..") + each("", "/", "//", "/.", "/./", "/./.")
    unchanged = prints(0, ["2 files now, 2 before: 2 unchanged"])
    expect run_command("accept {top} .")
      == prints(0, ["accepted    notes", "accepted    pics/a.jpg"])
    expect run_command("scan {top}") == unchanged and run_command("check {top}") == unchanged
    expect run_command("init {top} -m sums") == prints(0, ["2 files now, 0 before: 2 new"])
    expect run_command("init {top} -m top/sums").exit_code == 2
  })
}

test "a manifest can be kept outside the folder" with scenarios {
  with_recorded_folder(() => {
    expect run_command("scan top -m sums")
      == refuses("there's no manifest at sums. To make one, run rotcheck init")

    expect run_command("init top -m sums").exit_code == 0
    expect run_command("scan top -m sums") == prints(0, ["2 files now, 2 before: 2 unchanged"])
    expect run_command("init top -m top/pics/sums").exit_code == 2
    expect run_command("init nowhere") == refuses(`"nowhere/.": no such file or folder`)
  })
}

test "only check takes --backup" with scenarios {
  with_missing_and_lost(() => {
    put("top/todo", "new")
    saved = read_file_bytes("top/.rotcheck")
    command = each("init top -m sums", "scan top", "accept top .", "forget top .")
    expect run_command("{command} --backup") == refuses("--backup is only for check (see --help)")
    expect read_file_bytes("top/.rotcheck") == saved and read_file_bytes("sums") is none
  })
}

test "a scan of a backup is refused the original's own manifest, and a check isn't" with scenarios {
  on_empty_disk(() => {
    put("photos/a", "hello\n")
    put("photos/b", "the second file\n")
    expect run_command("init photos") == prints(0, ["2 files now, 0 before: 2 new"])
    saved = read_file_bytes("photos/.rotcheck")

    put("backup/a", "jello\n", time: 5)
    put("backup/b", "the second file\n", time: 5)
    result = run_command("scan backup --manifest photos/.rotcheck")
    expect result.exit_code == 2
      and result.stdout == ""
      and result.stderr.contains("check --backup")
    expect read_file_bytes("photos/.rotcheck") == saved
    expect run_command("check backup --backup --manifest photos/.rotcheck") == prints(1, [
      "DAMAGED     a",
      "              bytes 0-5 changed",
      "2 files now, 2 before: 1 unchanged, 1 damaged",
    ])
  })
}

test "no command that saves takes a .rotcheck, however it's spelled and whether or not it's there"
    with scenarios {
  with_missing_and_lost(() => {
    write_file("backup/notes", "first")
    saved = read_file_bytes("top/.rotcheck")
    command = each("init backup", "scan backup", "scan top", "accept backup .", "forget backup .")
    path = each("top/.rotcheck", "./top//.rotcheck", ".rotcheck", "top/.rotcheck/", ".rotcheck/.")
    expect run_command("{command} -m {path}") == refuses(
      "to check a backup, run check --backup. To keep a manifest apart, don't name it .rotcheck"
        + " (see --help)"
    )

    expect read_file_bytes("top/.rotcheck") == saved and read_file_bytes(".rotcheck") is none
  })
}

test "other names are taken, and rescue takes a .rotcheck too" with scenarios {
  with_damaged_folder(() => {
    write_file("backup/notes", "first")
    make_folder(".rotcheck")
    path = each("top.rotcheck", ".rotcheck.old", ".rotcheck/sums")
    expect run_command("init backup -m {path}") == prints(0, ["1 file now, 0 before: 1 new"])
    expect run_command("rescue backup notes --into out -m top/.rotcheck")
      == prints(0, ["rescued     notes", "1 file: 1 rescued"])
  })
}

test "one manifest serves for a backup, a disk that's away, and its return" with scenarios {
  on_empty_disk(() => {
    video = "0123456789abcde\n".repeat(4_096)
    put("home/notes", "hello\n")
    put("home/disk/a.txt", "first file\n")
    put("home/disk/b.txt", "the second file\n")
    put("home/video", video)
    expect run_command("init home --manifest sums") == prints(0, ["4 files now, 0 before: 4 new"])

    put("backup/notes", "jello\n", time: 2)
    put("backup/disk/a.txt", "first file\n", time: 2)
    put("backup/disk/b.txt", "the sec", time: 2)
    put("backup/spare", "hello\n", time: 2)
    expect run_command("check backup --backup --manifest sums") == prints(1, [
      "new         spare",
      "LOST        video",
      "CUT SHORT   disk/b.txt",
      "              bytes 0-6 unchecked",
      "              bytes 7-15 missing",
      "DAMAGED     notes",
      "              bytes 0-5 changed",
      "              healthy duplicate: spare",
      "4 files now, 4 before: 1 unchanged, 1 new, 1 lost, 1 cut short, 1 damaged",
    ])

    expect run_command("scan backup --backup --manifest sums")
      == refuses("--backup is only for check (see --help)")

    put("away/notes", "hello\n", time: 3)
    expect run_command("scan away --manifest sums") == prints(0, [
      "touched     notes",
      "missing     disk/a.txt",
      "missing     disk/b.txt",
      "missing     video",
      "1 file now, 4 before: 1 touched, 3 missing",
    ])

    expect run_command("forget away disk/b.txt --manifest sums")
      == prints(0, ["forgotten   disk/b.txt"])
    expect run_command("forget away disk notes --manifest sums") == refuses_to_forget("notes")
    expect run_command("scan away --manifest sums")
      == prints(0, ["1 file now, 3 before: 1 unchanged, 2 still missing"])

    put("home/video", video[..100], time: 4)
    expect run_command("scan home --manifest sums") == prints(1, [
      "new         disk/b.txt",
      "touched     notes",
      "CUT SHORT   video",
      "              bytes 0-99 unchecked",
      "              bytes 100-65535 missing",
      "4 files now, 3 before: 1 unchanged, 1 new, 1 touched, 1 cut short",
    ])
  })
}

test "a bad pattern is refused, and so is any for a command that takes none" with scenarios {
  with_missing_and_lost(() => {
    put("top/todo", "new")
    saved = read_file_bytes("top/.rotcheck")
    if each(true, false) {
      command = each("init top -m sums", "scan top", "check top")
      expect run_command("{command} --exclude * --exclude={each("", "/", "pics/", "pics/a.jpg")}")
        == refuses("a pattern can't be empty or have a / (see --help)")
    } else {
      command = each("accept top .", "forget top .", "rescue top . --into out")
      expect run_command("{command} --exclude cache")
        == refuses("--exclude is only for init, scan and check (see --help)")
    }

    expect read_file_bytes("top/.rotcheck") == saved and read_file_bytes("sums") is none
    expect mode_of("out") is none
  })
}

table Concurrent | arguments: Str {
  scan           | "scan top"
  check          | "check top"
  accept_notes   | "accept top notes"
  accept_pics    | "accept top pics"
}

test "two commands at once act as if one ran after the other" (
  first: Concurrent,
  second: Concurrent,
) with scenarios {
  with_damaged_folder(() => {
    put("top/todo", "new")
    check_concurrent(first.arguments, second.arguments, reads: ["check top"])
  })
}

test "only rescue takes --into and --from" with scenarios {
  with_missing_and_lost(() => {
    command = each("init top -m sums", "scan top", "check top", "accept top .", "forget top .")
    result = run_command("{command} {each("--into out", "--from top")}")
    expect result.exit_code == 2 and result.stdout == ""
  })
}

test "cuts, copies and an odd name are reported, and then accepted one by one" with scenarios {
  on_empty_disk(() => {
    a = numbered("a line", "...", 1_280)
    b = numbered("b line", "...", 1_120)
    put("top/a.txt", a)
    put("top/docs/b.txt", b)
    put("top/notes", "first\n")
    put("top/odd\tname", "an odd name\n")
    put("top/blank", "")
    expect run_command("init top") == prints(0, ["5 files now, 0 before: 5 new"])
    expect run_command("init top")
      == refuses(`"top/.rotcheck" already exists. To bring it up to date, run rotcheck scan`)

    put("top/a.txt", a[..1_024], time: 3)
    put("top/docs/b.txt", b[..512], time: 3)
    put("top/notes", "first, and more\n", time: 3)
    for path in ["odd\tname", "another blank"] { put("top/{path}", "", time: 3) }
    for number in 1..=6 { put("top/spare/{number}", a, time: 3) }
    duplicates: List<Str> = [
      "              healthy duplicate: spare/1",
      "              healthy duplicate: spare/2",
      "              healthy duplicate: spare/3",
      "              healthy duplicate: spare/4",
      "              healthy duplicate: spare/5",
      "              and 1 more",
    ]

    cuts: List<Str> = [
      "CUT SHORT   docs/b.txt",
      "              bytes 512-1119 missing",
      `CUT SHORT   $'odd\x09name'`,
      "              bytes 0-11 missing",
    ]

    changes: List<Str> = [
      "new         another blank",
      "copied      spare/1 (from a.txt)",
      "copied      spare/2 (from a.txt)",
      "copied      spare/3 (from a.txt)",
      "copied      spare/4 (from a.txt)",
      "copied      spare/5 (from a.txt)",
      "copied      spare/6 (from a.txt)",
      "edited      notes",
      "CUT SHORT   a.txt",
      "              bytes 1024-1279 missing",
    ]

    summary = "12 files now, 5 before: 1 unchanged, 1 new, 6 copied, 1 edited, 3 cut short"
    expect run_command("scan top") == prints(1, changes + duplicates + cuts + [summary])

    put("top/a.txt", concat([flipped(a, [600]), "more\n"]), time: 5)
    damage: List<Str> = [
      "DAMAGED     a.txt",
      "              bytes 512-1023 changed",
      "              bytes 1024-1279 unchecked",
      "              bytes 1280-1284 added",
    ]

    expect run_command("scan top") == prints(
      1,
      cuts + damage + duplicates + ["12 files now, 12 before: 9 unchanged, 2 cut short, 1 damaged"],
    )

    expect run_command("accept top docs notes")
      == refuses("no scan has recorded damage at notes, so nothing was accepted")
    expect run_command("accept top 'odd\tname' ./docs/")
      == prints(0, ["accepted    docs/b.txt", `accepted    $'odd\x09name'`])
    expect run_command("check top")
      == prints(1, damage + duplicates + ["12 files now, 12 before: 11 unchanged, 1 damaged"])

    write_file("top/.rotcheck", "ROTCHECK and then what isn't a manifest\n")
    expect run_command("scan top") == refuses(`"top/.rotcheck": the manifest itself is damaged`)
  })
}
