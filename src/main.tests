// These tests run the real main on a simulated machine.
import file_details
import sim
import system { FileTime }
import server/scenarios {
  CommandResult, check_all_or_nothing, check_concurrent, main_host, read_file_bytes, remove_file,
  run_command, start_command, write_file,
}
import ./commands/scenes {
  lock, long_text, make_folder, make_link, mode_of, names_in, numbered, photo, prints, put, refuses,
  refuses_to_forget, script, set_mode, set_time, with_cut_code, with_damaged_folder,
  with_missing_and_lost, with_missing_photo, with_recorded_folder,
}
import ./samples { flipped, noise }

// The scene starts with no files, and each command that it runs is a new process.
pub fn on_empty_disk(scene: fn()) { scenarios.run(main, autostart: false, scene) }

test "a scan reports ordinary changes once, and a check records nothing" with scenarios {
  with_recorded_folder(() => {
    put("top/notes", "second", time: 2)
    put("top/todo", "new")
    remove_file("top/pics/a.jpg")
    changes = prints(0, [
      "new         todo",
      "edited      notes",
      "missing     pics/a.jpg",
      "2 files now, 2 before: 1 new, 1 edited, 1 missing",
    ])

    expect run_command("check top") == changes
    expect run_command("scan top") == changes
    expect run_command("scan top")
      == prints(0, ["2 files now, 3 before: 2 unchanged, 1 still missing"])
  })
}

test "moves and copies say where they came from" with scenarios {
  with_recorded_folder(() => {
    remove_file("top/pics/a.jpg")
    put("top/album/a.jpg", photo)
    put("top/notes.bak", "first", time: 2)
    expect run_command("scan top") == prints(0, [
      "copied      notes.bak (from notes)",
      "moved       album/a.jpg (from pics/a.jpg)",
      "3 files now, 2 before: 1 unchanged, 1 copied, 1 moved",
    ])
  })
}

test "a scan records a move that's the only change" with scenarios {
  with_recorded_folder(() => {
    remove_file("top/pics/a.jpg")
    put("top/album/a.jpg", photo)
    expect run_command("scan top").stdout.starts_with("moved")
    expect run_command("scan top") == prints(0, ["2 files now, 2 before: 2 unchanged"])
  })
}

test "damage is reported by every scan until the good bytes are back" with scenarios {
  with_recorded_folder(() => {
    for time in [1, 1, 2] {
      put("top/pics/a.jpg", flipped(photo, [600]), time)
      expect run_command("scan top") == prints(1, [
        "DAMAGED     pics/a.jpg",
        "              bytes 512-1023 changed",
        "2 files now, 2 before: 1 unchanged, 1 damaged",
      ])
    }

    put("top/pics/a.jpg", photo, time: 3)
    expect run_command("scan top")
      == prints(0, ["restored    pics/a.jpg", "2 files now, 2 before: 1 unchanged, 1 restored"])
  })
}

test "a file that's cut short, and then lost, is shown with its healthy duplicate" with scenarios {
  with_recorded_folder(() => {
    put("top/spare.jpg", photo)
    put("top/pics/a.jpg", photo[..5_000], time: 2)
    expect run_command("scan top") == prints(1, [
      "copied      spare.jpg (from pics/a.jpg)",
      "CUT SHORT   pics/a.jpg",
      "              bytes 4096-4999 unchecked",
      "              bytes 5000-8999 missing",
      "              healthy duplicate: spare.jpg",
      "3 files now, 2 before: 1 unchanged, 1 copied, 1 cut short",
    ])

    remove_file("top/pics/a.jpg")
    expect run_command("scan top") == prints(1, [
      "LOST        pics/a.jpg",
      "              healthy duplicate: spare.jpg",
      "2 files now, 3 before: 2 unchanged, 1 lost",
    ])
  })
}

test "a video that's cut to a stub keeps its sums, though it has a new time" with scenarios {
  with_recorded_folder(() => {
    video = noise(70_000)
    put("top/video", video, time: 2)
    expect run_command("scan top").exit_code == 0
    put("top/video", video[..100], time: 3)
    expect run_command("scan top") == prints(1, [
      "CUT SHORT   video",
      "              bytes 0-99 unchecked",
      "              bytes 100-69999 missing",
      "3 files now, 3 before: 2 unchanged, 1 cut short",
    ])

    put("top/video", video, time: 4)
    expect run_command("scan top")
      == prints(0, ["restored    video", "3 files now, 3 before: 2 unchanged, 1 restored"])
  })
}

test "rot is found in a copy of the folder that has rounded its times" with scenarios {
  with_recorded_folder(() => {
    fine_time = FileTime.from_seconds(10, 570_000_000)
    for path in ["top/notes", "top/pics/a.jpg"] { set_time(path, fine_time) }
    expect run_command("scan top").exit_code == 0
    time = each(10, 11, 12)
    put("top/notes", "first", time)
    put("top/pics/a.jpg", flipped(photo, [600]), time)
    expect run_command("scan top") == prints(1, [
      "touched     notes",
      "DAMAGED     pics/a.jpg",
      "              bytes 512-1023 changed",
      "2 files now, 2 before: 1 touched, 1 damaged",
    ])

    put("top/pics/a.jpg", photo, time)
    expect run_command("scan top")
      == prints(0, ["restored    pics/a.jpg", "2 files now, 2 before: 1 unchanged, 1 restored"])
  })
}

test "a file that rots while it's away for some scans is damaged when it's back" with scenarios {
  with_recorded_folder(() => {
    remove_file("top/pics/a.jpg")
    for _ in 0..each(1, 3) { expect run_command("scan top").exit_code == 0 }
    put("top/pics/a.jpg", flipped(photo, [600]))
    expect run_command("scan top") == prints(1, [
      "DAMAGED     pics/a.jpg",
      "              bytes 512-1023 changed",
      "2 files now, 2 before: 1 unchanged, 1 damaged",
    ])
  })
}

test "a file that comes back unchanged can go missing again" with scenarios {
  with_missing_photo(() => {
    put("top/pics/a.jpg", photo)
    expect run_command("scan top") == prints(0, ["2 files now, 2 before: 2 unchanged"])
    remove_file("top/pics/a.jpg")
    expect run_command("scan top")
      == prints(0, ["missing     pics/a.jpg", "1 file now, 2 before: 1 unchanged, 1 missing"])
  })
}

test "a missing file is still missing if its folder can't be read" with scenarios {
  with_missing_photo(() => {
    lock("top/pics")
    expect run_command("scan top") == prints(3, [
      "UNSEEN      pics: access is denied",
      "1 file now, 2 before: 1 unchanged, 1 still missing",
    ])
  })
}

test "a file under suspicion is still reported as damaged once it can't be read" with scenarios {
  with_damaged_folder(() => {
    expect run_command("accept top notes").exit_code == 0
    lines: List<Str> = [
      "DAMAGED     pics/a.jpg",
      "              access is denied",
      "2 files now, 2 before: 1 unchanged, 1 damaged",
    ]

    lock("top/pics/a.jpg")
    expect run_command("scan top") == prints(1, lines)
    lock("top/pics")
    expect run_command("check top") == prints(1, ["UNSEEN      pics: access is denied"] + lines)
  })
}

test "the files in a folder that can't be read keep their sums" with scenarios {
  with_recorded_folder(() => {
    put("top/pics/a.jpg", flipped(photo, [600]))
    lock("top/pics")
    expect run_command("scan top") == prints(3, [
      "UNSEEN      pics: access is denied",
      "UNREADABLE  pics/a.jpg",
      "              access is denied",
      "2 files now, 2 before: 1 unchanged, 1 unreadable",
    ])

    set_mode("top/pics", 0o755)
    expect run_command("scan top").exit_code == 1
  })
}

test "so do the files in a lost+found that can no longer be entered" with scenarios {
  with_recorded_folder(() => {
    put("top/lost+found/#12", "rescued")
    expect run_command("scan top").exit_code == 0
    saved = read_file_bytes("top/.rotcheck")
    lock("top/lost+found")
    expect run_command("scan top") == prints(3, [
      "UNSEEN      lost+found: access is denied",
      "UNREADABLE  lost+found/#12",
      "              access is denied",
      "3 files now, 3 before: 2 unchanged, 1 unreadable",
    ])

    expect read_file_bytes("top/.rotcheck") == saved
  })
}

test "a manifest is never replaced by init, or once it's damaged" with scenarios {
  with_recorded_folder(() => {
    bad = flipped(read_file_bytes("top/.rotcheck") else panic("init saved it"), [30])
    write_file("top/.rotcheck", bad)
    expect run_command("scan top") == refuses(`"top/.rotcheck": the manifest itself is damaged`)
    expect run_command("init top")
      == refuses(`"top/.rotcheck" already exists. To bring it up to date, run rotcheck scan`)

    expect read_file_bytes("top/.rotcheck") == bad
  })
}

test "every command takes a folder however it's spelled" with scenarios {
  with_damaged_folder(() => {
    top = each("top", "./top", "top/pics/..") + each("", "/", "//", "/.", "/./", "/./.")
    unchanged = prints(0, ["2 files now, 2 before: 2 unchanged"])
    expect run_command("accept {top} .")
      == prints(0, ["accepted    notes", "accepted    pics/a.jpg"])
    expect run_command("scan {top}") == unchanged and run_command("check {top}") == unchanged
    expect run_command("init {top} -m sums") == prints(0, ["2 files now, 0 before: 2 new"])
    expect run_command("init {top} -m top/sums").exit_code == 2
  })
}

test "a manifest can be kept outside the folder" with scenarios {
  with_recorded_folder(() => {
    expect run_command("scan top -m sums")
      == refuses("there's no manifest at sums. To make one, run rotcheck init")

    expect run_command("init top -m sums").exit_code == 0
    expect run_command("scan top -m sums") == prints(0, ["2 files now, 2 before: 2 unchanged"])
    expect run_command("init top -m top/pics/sums").exit_code == 2
    expect run_command("init nowhere") == refuses(`"nowhere/.": no such file or folder`)
  })
}

test "only check takes --backup" with scenarios {
  with_missing_and_lost(() => {
    put("top/todo", "new")
    saved = read_file_bytes("top/.rotcheck")
    command = each("init top -m sums", "scan top", "accept top .", "forget top .")
    expect run_command("{command} --backup") == refuses("--backup is only for check (see --help)")
    expect read_file_bytes("top/.rotcheck") == saved and read_file_bytes("sums") is none
  })
}

test "a scan of a backup is refused the original's own manifest, and a check isn't" with scenarios {
  on_empty_disk(() => {
    put("photos/a", "hello\n")
    put("photos/b", "the second file\n")
    expect run_command("init photos") == prints(0, ["2 files now, 0 before: 2 new"])
    saved = read_file_bytes("photos/.rotcheck")

    put("backup/a", "jello\n", time: 5)
    put("backup/b", "the second file\n", time: 5)
    result = run_command("scan backup --manifest photos/.rotcheck")
    expect result.exit_code == 2
      and result.stdout == ""
      and result.stderr.contains("check --backup")
    expect read_file_bytes("photos/.rotcheck") == saved
    expect run_command("check backup --backup --manifest photos/.rotcheck") == prints(1, [
      "DAMAGED     a",
      "              bytes 0-5 changed",
      "2 files now, 2 before: 1 unchanged, 1 damaged",
    ])
  })
}

test "no command that saves takes a .rotcheck, however it's spelled and whether or not it's there"
    with scenarios {
  with_missing_and_lost(() => {
    write_file("backup/notes", "first")
    saved = read_file_bytes("top/.rotcheck")
    command = each("init backup", "scan backup", "scan top", "accept backup .", "forget backup .")
    path = each("top/.rotcheck", "./top//.rotcheck", ".rotcheck", "top/.rotcheck/", ".rotcheck/.")
    expect run_command("{command} -m {path}") == refuses(
      "to check a backup, run check --backup. To keep a manifest apart, don't name it .rotcheck"
        + " (see --help)"
    )

    expect read_file_bytes("top/.rotcheck") == saved and read_file_bytes(".rotcheck") is none
  })
}

test "other names are taken, and rescue takes a .rotcheck too" with scenarios {
  with_damaged_folder(() => {
    write_file("backup/notes", "first")
    make_folder(".rotcheck")
    path = each("top.rotcheck", ".rotcheck.old", ".rotcheck/sums")
    expect run_command("init backup -m {path}") == prints(0, ["1 file now, 0 before: 1 new"])
    expect run_command("rescue backup notes --into out -m top/.rotcheck")
      == prints(0, ["rescued     notes", "1 file: 1 rescued"])
  })
}

test "one manifest serves for a backup, a disk that's away, and its return" with scenarios {
  on_empty_disk(() => {
    video = "0123456789abcde\n".repeat(4_096)
    put("home/notes", "hello\n")
    put("home/disk/a.txt", "first file\n")
    put("home/disk/b.txt", "the second file\n")
    put("home/video", video)
    expect run_command("init home --manifest sums") == prints(0, ["4 files now, 0 before: 4 new"])

    put("backup/notes", "jello\n", time: 2)
    put("backup/disk/a.txt", "first file\n", time: 2)
    put("backup/disk/b.txt", "the sec", time: 2)
    put("backup/spare", "hello\n", time: 2)
    expect run_command("check backup --backup --manifest sums") == prints(1, [
      "new         spare",
      "LOST        video",
      "CUT SHORT   disk/b.txt",
      "              bytes 0-6 unchecked",
      "              bytes 7-15 missing",
      "DAMAGED     notes",
      "              bytes 0-5 changed",
      "              healthy duplicate: spare",
      "4 files now, 4 before: 1 unchanged, 1 new, 1 lost, 1 cut short, 1 damaged",
    ])

    expect run_command("scan backup --backup --manifest sums")
      == refuses("--backup is only for check (see --help)")

    put("away/notes", "hello\n", time: 3)
    expect run_command("scan away --manifest sums") == prints(0, [
      "touched     notes",
      "missing     disk/a.txt",
      "missing     disk/b.txt",
      "missing     video",
      "1 file now, 4 before: 1 touched, 3 missing",
    ])

    expect run_command("forget away disk/b.txt --manifest sums")
      == prints(0, ["forgotten   disk/b.txt"])
    expect run_command("forget away disk notes --manifest sums") == refuses_to_forget("notes")
    expect run_command("scan away --manifest sums")
      == prints(0, ["1 file now, 3 before: 1 unchanged, 2 still missing"])

    put("home/video", video[..100], time: 4)
    expect run_command("scan home --manifest sums") == prints(1, [
      "new         disk/b.txt",
      "touched     notes",
      "CUT SHORT   video",
      "              bytes 0-99 unchecked",
      "              bytes 100-65535 missing",
      "4 files now, 3 before: 1 unchanged, 1 new, 1 touched, 1 cut short",
    ])
  })
}

// Writes files that each have contents of their own.
fn put_distinct(folder: Str, paths: [Str]) {
  for path in paths { put("{folder}/{path}", "the contents of {path}\n") }
}

test "caches and thumbnails are left out, each time by that run's patterns" with scenarios {
  on_empty_disk(() => {
    put_distinct("photos", ["a.jpg", "a.tmp", ".tmp", "a.tmp.txt", "cache/x", "cache/sub/y"])
    put_distinct("photos", ["2019/b.jpg", "2019/Thumbs.db", "2019/thumbs.db", "2019/cached.txt"])
    usual = "--exclude *.tmp --exclude Thumbs.db --manifest sums"
    expect run_command("init photos {usual}")
      == prints(0, ["7 files now, 0 before: 7 new (3 excluded)"])

    put("photos/cache/x", "other, longer contents for the cache\n", time: 2)
    put_distinct("photos", ["cache/z", "c.jpg"])
    for command in ["check", "scan"] {
      expect run_command("{command} photos --exclude cache {usual}") == prints(0, [
        "new         c.jpg",
        "dropped     cache/sub/y",
        "dropped     cache/x",
        "6 files now, 7 before: 5 unchanged, 1 new, 2 dropped (4 excluded)",
      ])
    }

    others = "--exclude *.tmp --exclude T*.d* --exclude ?.jpg --exclude photos"
    expect run_command("check photos {others} --manifest sums") == prints(0, [
      "new         cache/sub/y",
      "new         cache/x",
      "new         cache/z",
      "9 files now, 6 before: 6 unchanged, 3 new (3 excluded)",
    ])

    put("away/a.jpg", "the contents of a.jpg\n", time: 2)
    put("away/b.jpg", "the contents of 2019/b.jpg\n", time: 2)
    put("away/c.tmp", "the contents of c.jpg\n", time: 2)
    expect run_command("scan away --exclude 2019 --exclude *.tmp --manifest sums") == prints(0, [
      "new         b.jpg",
      "touched     a.jpg",
      "missing     a.tmp.txt",
      "missing     c.jpg",
      "dropped     2019/b.jpg",
      "dropped     2019/cached.txt",
      "dropped     2019/thumbs.db",
      "2 files now, 6 before: 1 new, 1 touched, 2 missing, 3 dropped (1 excluded)",
    ])

    expect run_command("check away --exclude *.txt --manifest sums") == prints(0, [
      "moved       c.tmp (from c.jpg)",
      "dropped     a.tmp.txt",
      "3 files now, 4 before: 2 unchanged, 1 moved, 1 dropped",
    ])
  })
}

test "a scan records a drop that's the only change" with scenarios {
  with_missing_photo(() => {
    expect run_command("scan top --exclude notes") == prints(0, [
      "dropped     notes",
      "0 files now, 2 before: 1 still missing, 1 dropped (1 excluded)",
    ])

    expect run_command("scan top --exclude notes --exclude *.jpg")
      == prints(0, ["dropped     pics/a.jpg", "0 files now, 1 before: 1 dropped (1 excluded)"])
    expect run_command("scan top")
      == prints(0, ["new         notes", "1 file now, 0 before: 1 new"])
  })
}

test "a file that's moved out of an excluded folder can be another's copy" with scenarios {
  with_recorded_folder(() => {
    put("top/twin.jpg", photo)
    expect run_command("scan top").exit_code == 0
    remove_file("top/pics/a.jpg")
    put("top/album/a.jpg", photo)
    expect run_command("scan top --exclude pics") == prints(0, [
      "copied      album/a.jpg (from twin.jpg)",
      "dropped     pics/a.jpg",
      "3 files now, 3 before: 2 unchanged, 1 copied, 1 dropped (1 excluded)",
    ])
  })
}

test "an excluded file that's under suspicion keeps its sums until it's accepted" with scenarios {
  with_damaged_folder(() => {
    expect run_command("accept top notes").exit_code == 0
    saved = read_file_bytes("top/.rotcheck")
    expect run_command("{each("scan", "check")} top --exclude {each("pics", "*.jpg")}")
      == prints(1, [
        "DAMAGED     pics/a.jpg",
        "              it's excluded, but can't be dropped until it's accepted",
        "1 file now, 2 before: 1 unchanged, 1 damaged (1 excluded)",
      ])

    expect read_file_bytes("top/.rotcheck") == saved
    expect run_command("accept top pics") == prints(0, ["accepted    pics/a.jpg"])
    expect run_command("scan top --exclude pics") == prints(0, [
      "dropped     pics/a.jpg",
      "1 file now, 2 before: 1 unchanged, 1 dropped (1 excluded)",
    ])
  })
}

test "a good copy doesn't lift the suspicion on an excluded file" with scenarios {
  with_damaged_folder(() => {
    expect run_command("accept top notes").exit_code == 0
    put("top/spare", photo)
    lock("top/pics")
    expect run_command("scan top --exclude *.jpg") == prints(1, [
      "UNSEEN      pics: access is denied",
      "copied      spare (from pics/a.jpg)",
      "DAMAGED     pics/a.jpg",
      "              it's excluded, but can't be dropped until it's accepted",
      "              healthy duplicate: spare",
      "2 files now, 2 before: 1 unchanged, 1 copied, 1 damaged",
    ])
  })
}

test "an excluded file that's under suspicion is no sign that its disk is mounted" with scenarios {
  with_damaged_folder(() => {
    make_folder("empty")
    write_file("sums", read_file_bytes("top/.rotcheck") else panic("the scan saved it"))
    result = run_command("scan empty -m sums --exclude pics")
    expect result.exit_code == 2 and result.stderr.contains("Is its disk mounted?")
  })
}

test "nothing is dropped for a disk that isn't mounted, but all of one that is can be"
    with scenarios {
  with_recorded_folder(() => {
    expect run_command("init top -m sums").exit_code == 0
    saved = read_file_bytes("sums")
    make_folder("empty")
    result = run_command("scan empty -m sums --exclude *")
    expect result.exit_code == 2 and result.stderr.contains("Is its disk mounted?")
    expect read_file_bytes("sums") == saved
    expect run_command("scan top -m sums --exclude *") == prints(0, [
      "dropped     notes",
      "dropped     pics/a.jpg",
      "0 files now, 2 before: 2 dropped (2 excluded)",
    ])
  })
}

test "a bad pattern is refused, and so is any for a command that takes none" with scenarios {
  with_missing_and_lost(() => {
    put("top/todo", "new")
    saved = read_file_bytes("top/.rotcheck")
    if each(true, false) {
      command = each("init top -m sums", "scan top", "check top")
      expect run_command("{command} --exclude * --exclude={each("", "/", "pics/", "pics/a.jpg")}")
        == refuses("a pattern can't be empty or have a / (see --help)")
    } else {
      command = each("accept top .", "forget top .", "rescue top . --into out")
      expect run_command("{command} --exclude cache")
        == refuses("--exclude is only for init, scan and check (see --help)")
    }

    expect read_file_bytes("top/.rotcheck") == saved and read_file_bytes("sums") is none
    expect mode_of("out") is none
  })
}

test "a disk that isn't mounted doesn't empty a manifest that's kept elsewhere" with scenarios {
  with_recorded_folder(() => {
    expect run_command("init top -m sums").exit_code == 0
    saved = read_file_bytes("sums")
    for path in ["notes", "pics/a.jpg"] { remove_file("top/{path}") }
    result = run_command("scan top -m sums")
    expect result.exit_code == 2 and result.stderr.contains("Is its disk mounted?")
    expect read_file_bytes("sums") == saved
    expect run_command("scan top").exit_code == 0

    // Files that are missing already raise no alarm.
    write_file("sums", read_file_bytes("top/.rotcheck") else panic("the scan saved it"))
    expect run_command("scan top -m sums") == prints(0, ["0 files now, 2 before: 2 still missing"])
  })
}

test "a disk isn't taken to be unmounted if it was empty before, or has any file" with scenarios {
  on_empty_disk(() => {
    make_folder("top")
    expect run_command("init top -m sums") == prints(0, ["0 files now, 0 before"])
    expect run_command("scan top -m sums") == prints(0, ["0 files now, 0 before"])

    put("top/a/notes", "first")
    expect run_command("scan top -m sums")
      == prints(0, ["new         a/notes", "1 file now, 0 before: 1 new"])

    remove_file("top/a/notes")
    put("top/b/notes", "first")
    expect run_command("scan top -m sums")
      == prints(0, ["moved       b/notes (from a/notes)", "1 file now, 1 before: 1 moved"])

    put("top/b/notes", "second", time: 2)
    expect run_command("scan top -m sums")
      == prints(0, ["edited      b/notes", "1 file now, 1 before: 1 edited"])
  })
}

test "a scan with nothing to record leaves the manifest, but fails if it's locked" with scenarios {
  with_recorded_folder(() => {
    unchanged = prints(0, ["2 files now, 2 before: 2 unchanged"])
    before = main_host().run_function(() => io.stat("top/.rotcheck"))
    expect run_command("scan top") == unchanged
    expect main_host().run_function(() => io.stat("top/.rotcheck")) == before
    expect main_host().run_function(() => io.list_names("top")) == [".rotcheck", "notes", "pics"]

    is_folder_locked = each(true, false)
    set_mode(if is_folder_locked { "top" } else { "top/.rotcheck" }, 0o555)
    why = if is_folder_locked {
      " (it's writable, but its replacement couldn't be created in the same folder)"
    } else {
      ""
    }

    expect run_command("scan top") == CommandResult {
      ..refuses("\"top/.rotcheck{why}\": access is denied"),
      stdout: unchanged.stdout,
    }
  })
}

test "nothing is recorded if the report can't be written" with scenarios {
  with_recorded_folder(() => {
    remove_file("top/notes")
    process = start_command("scan top")
    process.close_output()
    expect process.wait_for_exit(1m) == 2
    expect run_command("check top").stdout.contains("missing     notes")

    first = start_command("init top -m sums")
    first.close_output()
    expect first.wait_for_exit(1m) == 2 and read_file_bytes("sums") is none
  })
}

table Concurrent | arguments: Str {
  scan           | "scan top"
  check          | "check top"
  accept_notes   | "accept top notes"
  accept_pics    | "accept top pics"
}

test "two commands at once act as if one ran after the other" (
  first: Concurrent,
  second: Concurrent,
) with scenarios {
  with_damaged_folder(() => {
    put("top/todo", "new")
    check_concurrent(first.arguments, second.arguments, reads: ["check top"])
  })
}

test "whatever fails in a scan, the manifest is the old one or the new one" with scenarios {
  with_recorded_folder(() => {
    put("top/notes", "second", time: 2)
    check_all_or_nothing("scan top", reads: ["check top"])
  })
}

test "a photo is rescued from two damaged copies, and restored once it's copied back"
    with scenarios {
  with_damaged_folder(() => {
    write_file("usb/pics/a.jpg", flipped(photo, [8_999]))
    saved = read_file_bytes("top/.rotcheck")
    expect run_command("rescue top . --into out --from usb") == prints(1, [
      "rescued     pics/a.jpg",
      "INCOMPLETE  notes",
      "              bytes 0-4 not found",
      "2 files: 1 rescued, 1 incomplete",
    ])

    expect names_in("out") == ["pics", "pics/a.jpg"] and read_file_bytes("out/pics/a.jpg") == photo
    expect mode_of("out") == 0o700 and read_file_bytes("top/.rotcheck") == saved

    write_file("top/pics/a.jpg", photo)
    expect run_command("scan top").stdout.starts_with("restored    pics/a.jpg\n")
  })
}

fn refuses_to_rescue(name: Str) -> CommandResult {
  refuses("no scan has recorded damage at {name} or a file with that path")
}

test "a file that isn't under suspicion is only rescued by its own path" with scenarios {
  with_missing_and_lost(() => {
    write_file("usb/renamed", photo)
    expect run_command("rescue top pics/a.jpg pics --into out --from usb")
      == refuses_to_rescue("pics")

    expect run_command("rescue top . --into out --from usb") == prints(1, [
      "INCOMPLETE  notes",
      "              bytes 0-4 not found",
      "1 file: 1 incomplete",
    ])

    expect run_command("rescue top {each("pics/a.jpg", "./pics/a.jpg")} --into out --from usb")
      == prints(0, ["rescued     pics/a.jpg", "1 file: 1 rescued"])
  })
}

test "an empty folder is taken however it's spelled, and keeps its mode" with scenarios {
  with_damaged_folder(() => {
    write_file("usb/notes", "first")
    main_host().run_function(() => file_details.make_folder("out", 0o755))
    into = each("out", "./out", "top/../out") + each("", "/", "/.", "/./")
    expect run_command("rescue top notes --into {into} --from usb").exit_code == 0
    expect names_in("out") == ["notes"] and mode_of("out") == 0o755
  })
}

test "a rescue that's refused creates nothing" with scenarios {
  with_damaged_folder(() => {
    write_file("usb/notes", "first")
    write_file("full/.hidden", "")
    for folder in ["top", "usb"] { make_folder("./{folder}/empty") }
    make_folder("locked")
    lock("locked")
    make_link("shortcut", target: "top/empty")
    make_link("dangling", target: "nowhere")

    before = ["top", "usb", "full"].map(folder => names_in("./{folder}"))
    arguments = each(
      "top . --from usb",
      "top --into out",
      "top . pic --into out",
      "top . --into out --from usb --from nowhere",
      "top . --into out --from usb/notes",
      "top . --into out --from locked",
      "top . --into out/deeper",
      "top . --into full",
      "top . --into full/.hidden",
      "top . --into top/out",
      "top . --into usb/../top/empty",
      "top . --into shortcut",
      "top . --into dangling",
      "top . --into usb/empty --from full --from usb",
      "top . --into usb/empty --from usb/empty/",
      "top . --into out --backup",
    )

    result = run_command("rescue {arguments}")
    expect result.exit_code == 2 and result.stdout == "" and result.stderr != ""
    expect ["top", "usb", "full"].map(folder => names_in("./{folder}")) == before
    expect mode_of("out") is none and mode_of("nowhere") is none
  })
}

test "only rescue takes --into and --from" with scenarios {
  with_missing_and_lost(() => {
    command = each("init top -m sums", "scan top", "check top", "accept top .", "forget top .")
    result = run_command("{command} {each("--into out", "--from top")}")
    expect result.exit_code == 2 and result.stdout == ""
  })
}

test "a rescue goes on past what it can't read, even the folder itself" with scenarios {
  with_damaged_folder(() => {
    write_file("sums", read_file_bytes("top/.rotcheck") else panic("the scan saved it"))
    write_file("usb/notes", "first")
    locked: Path = each("top/notes", "top/pics", "top")
    lock(locked)
    result = run_command("rescue top notes --into out --from usb -m sums")
    expect result.exit_code == 0 and result.stdout == "rescued     notes\n1 file: 1 rescued\n"
    expect result.stderr.contains(locked.display()) and result.stderr.lines().size == 1
  })
}

// Two files in disk/p are cut short, and usb has one of them. The manifest is kept apart.
fn with_damaged_disk(scene: fn()) {
  on_empty_disk(() => {
    for (path, text) in [("a", "first"), ("b", "second")] { put("disk/p/{path}", text) }
    expect run_command("init disk/p -m sums").exit_code == 0
    for path in ["a", "b"] { put("disk/p/{path}", "") }
    expect run_command("scan disk/p -m sums").exit_code == 1
    write_file("usb/a", "first")
    scene()
  })
}

test "a rescue goes on if a folder above its own is locked" with scenarios {
  with_damaged_disk(() => {
    lock("disk")
    expect run_command("rescue disk/p a --manifest sums --into out --from usb") == CommandResult {
      ..prints(0, ["rescued     a", "1 file: 1 rescued"]),
      stderr: "rotcheck: \"disk/p\": access is denied\n",
    }
  })
}

type Obstacle = locked | gone | plain_file | looping_link | dangling_link

fn obstruct(path: Path, obstacle: Obstacle) {
  if obstacle is not :locked { main_host().run_function(() => io.remove_tree(path)) }
  match obstacle {
    :locked => lock(path)
    :gone => {}
    :plain_file => main_host().run_function(() => io.save(path, ""))
    :looping_link => make_link(path, target: "/here/disk/p")
    :dangling_link => make_link(path, target: "nowhere")
  }
}

test "whatever keeps a rescue from its folder, it says so and uses the backups" with scenarios {
  with_damaged_disk(() => {
    obstruct(each("disk", "disk/p"), each(Obstacle.all))
    folder = each("disk/p", "disk/p/", "./disk/p/.", "disk/p/../p")
    result = run_command("rescue {folder} . -m sums --into out --from usb")
    expect CommandResult { ..result, stderr: "" } == prints(1, [
      "rescued     a",
      "INCOMPLETE  b",
      "              bytes 0-5 not found",
      "2 files: 1 rescued, 1 incomplete",
    ])

    expect result.stderr.contains("disk/p") and result.stderr.lines().size == 1
    expect read_file_bytes("out/a") == "first".bytes
  })
}

test "but it still refuses to write in that folder, or in a backup" with scenarios {
  with_damaged_disk(() => {
    obstruct(each("disk", "disk/p"), each(Obstacle.all))
    into = each("disk/p", "disk/p/out", "usb/out")
    result = run_command("rescue disk/p . -m sums --into {into} --from usb")
    expect result.exit_code == 2 and result.stdout == "" and names_in("usb") == ["a"]
  })
}

test "no failed call on the folder stops a rescue, or lets it write there" with scenarios {
  with_damaged_disk(() => {
    (call, into) = (each(0..=120), each("out", "disk/p/out"))
    main_host().edit_disk(disk => disk.failing_calls = [call])
    result = run_command("rescue disk/p a -m sums --into {into} --from usb")
    main_host().edit_disk(disk => disk.failing_calls = [])
    if call == 120 and into == "out" { expect result.stderr == "" }  // So no call was left out.
    expect names_in("disk/p") == ["a", "b"]
    if into == "out" and result.stderr.contains("disk/p") { expect result.exit_code == 0 }
  })
}

test "a failed write gives 2, and the other files are still rescued" with scenarios {
  with_damaged_folder(() => {
    remove_file("top/notes")
    put("top/notes/new", "second", time: 2)
    put("top/todo", "third", time: 3)
    expect run_command("scan top").exit_code == 1
    write_file("usb/notes", "first")
    expect run_command("rescue top notes notes/new todo --into out --from usb") == CommandResult {
      exit_code: 2,
      stderr: "rotcheck: \"out/notes/new\": it isn't a folder\n"
        + "rotcheck: not every file could be written: 2 of 3 rescued\n",
    }

    expect names_in("out") == ["notes", "todo"]
  })
}

test "cut files are rescued from two backups, and a missing one from its twin" with scenarios {
  on_empty_disk(() => {
    a = numbered("a line", "...", 2_048)
    b = numbered("b line", "...", 1_500)
    c = numbered("c line", "...", 2_300)
    put("one/a.txt", a)
    put("one/docs/b.txt", b)
    put("one/docs/c.txt", c)
    for path in ["p/x", "q/x"] { put("one/{path}", "twin\n") }
    expect run_command("init one --manifest sums") == prints(0, ["5 files now, 0 before: 5 new"])

    for (folder, twin, time) in [("two", "q/x", 2), ("home", "r/x", 3)] {
      put("{folder}/a.txt", a[..1_024], time)
      put("{folder}/docs/b.txt", b[..512], time)
      put("{folder}/docs/c.txt", c[..512], time)
      put("{folder}/{twin}", "twin\n", time)
    }

    cuts: List<Str> = [
      "CUT SHORT   a.txt",
      "              bytes 1024-2047 missing",
      "CUT SHORT   docs/b.txt",
      "              bytes 512-1499 missing",
      "CUT SHORT   docs/c.txt",
      "              bytes 512-2299 missing",
    ]

    expect run_command("scan two --manifest sums") == prints(
      1,
      ["touched     q/x", "missing     p/x"]
        + cuts
        + ["4 files now, 5 before: 1 touched, 1 missing, 3 cut short"],
    )

    expect run_command("scan home --manifest sums") == prints(
      1,
      ["moved       r/x (from q/x)"]
        + cuts
        + ["4 files now, 5 before: 1 moved, 1 still missing, 3 cut short"],
    )

    write_file("usb/a.txt", flipped(a, [0, 1_023]))
    write_file("usb/old/letter.txt", flipped(b, [511]))
    write_file("usb/docs/c.txt", flipped(c, [512, 1_535, 2_299]))
    write_file("usb/old/longer.txt", concat([c, "more\n"]))
    expect run_command("rescue home . --into out --from usb --manifest sums") == prints(1, [
      "rescued     a.txt",
      "rescued     docs/b.txt",
      "INCOMPLETE  docs/c.txt",
      "              bytes 512-1535 not found",
      "              bytes 2048-2299 not found",
      "3 files: 2 rescued, 1 incomplete",
    ])

    expect run_command("rescue home docs --into out --from usb --manifest sums")
      == refuses(`"out": the folder isn't empty`)

    write_file("cloud/docs/c.txt", concat([flipped(c, [1_536]), "more\n"]))
    places = "--into second --from usb --from cloud --manifest sums"
    expect run_command("rescue home docs docs/c.txt p/x {places}") == prints(0, [
      "rescued     docs/b.txt",
      "rescued     docs/c.txt",
      "rescued     p/x",
      "3 files: 3 rescued",
    ])

    expect run_command("check second --manifest sums") == prints(1, [
      "restored    docs/b.txt",
      "restored    docs/c.txt",
      "missing     r/x",
      "LOST        a.txt",
      "3 files now, 5 before: 1 unchanged, 2 restored, 1 missing, 1 lost",
    ])

    expect run_command("rescue home . --into usb/new --from usb --manifest sums")
      == refuses("--into has to be outside the folder and every backup")
  })
}

const letter = noise(1_100, seed: 3)
const rescue_letter = "rescue top . --into out --from usb"

// The letter's blocks are each in two of its three sources, and no source has the notes.
fn with_scattered_letter(scene: fn()) {
  on_empty_disk(() => {
    put("top/docs/letter", letter)
    put("top/notes", "first")
    expect run_command("init top").exit_code == 0
    put("top/docs/letter", flipped(letter, [0]))
    put("top/notes", "fist!")
    expect run_command("scan top").exit_code == 1
    write_file("usb/docs/letter", flipped(letter, [600]))
    write_file("usb/renamed", flipped(letter, [1_099]))
    scene()
  })
}

// Returns the name, time and bytes of all that's in the folder and its backup.
fn state_of_sources() -> List<(Text, FileTime, List<u8>?)> {
  ["top", "usb"].flat_map(folder => {
    main_host()
      .run_function(
        () => io.walk("./{folder}", _ => true).map(each => (copy each.name, each.stat.modified))
      )
      .map(((name, modified)) => (copy name, modified, read_file_bytes("{folder}/{name}")))
  })
}

test "whatever fails in a rescue, it leaves no bad file and changes no source" with scenarios {
  with_scattered_letter(() => {
    main_host().run_function(() => io.sync_tree("top"))  // Or a power cut could undo its times.
    before = state_of_sources()
    result = simulate(() => run_command(rescue_letter))
    rescued = read_file_bytes("out/docs/letter")
    expect rescued is none or rescued == letter
    expect read_file_bytes("out/notes") is none and state_of_sources() == before
    if result.stdout.contains("rescued     docs/letter") { expect rescued == letter }
    if rescued is not none {
      expect main_host().run_function(() => io.stat("out/docs/letter"))?.modified
        == FileTime.from_seconds(1)
    }
  })
}

test "a file is rescued whenever one of its sources is spoiled or removed" with scenarios {
  with_scattered_letter(() => {
    source = each("top/docs/letter", "usb/docs/letter", "usb/renamed")
    is_removed = each(true, false)
    operation = each(1..=150)
    (result, change) = sim.pause_at_file_operation(
      operation,
      1m,
      () => run_command(rescue_letter),
      _ => if is_removed { remove_file(source) } else { write_file(source, noise(1_100, seed: 4)) },
    )

    if operation == 150 { expect change is none }  // So no operation was left out.
    expect result.exit_code == 1 and read_file_bytes("out/docs/letter") == letter
  })
}

test "a rescue goes by one manifest while another command saves the next" with scenarios {
  with_scattered_letter(() => {
    other = each("scan top", "accept top notes")
    put("top/todo", "new")
    check_concurrent(rescue_letter, other, reads: ["check top", "check out -m top/.rotcheck"])
  })
}

test "two rescues into one folder take turns" with scenarios {
  with_scattered_letter(() => {
    check_concurrent(rescue_letter, "rescue top docs --into out --from usb", reads: [
      "check out -m top/.rotcheck",
    ])
  })
}

test "suspicion stays with the cut files when every path changes" with scenarios {
  with_cut_code(() => {
    expect run_command("check top/code/pics -m sums") == prints(1, [
      "moved       part.txt (from pics/part.txt)",
      "missing     a/init.py",
      "LOST        b/init.py",
      "LOST        long.txt",
      "1 file now, 4 before: 1 moved, 1 missing, 2 lost",
    ])

    expect run_command("scan top -m sums") == prints(1, [
      "moved       code/a/init.py (from a/init.py)",
      "moved       code/pics/part.txt (from pics/part.txt)",
      "CUT SHORT   code/b/init.py (from b/init.py)",
      "              bytes 0-639 missing",
      "CUT SHORT   code/long.txt (from long.txt)",
      "              bytes 1024-2047 missing",
      "4 files now, 4 before: 2 moved, 2 cut short",
    ])
  })
}

test "cut files are rescued if a file is where a folder above theirs should be" with scenarios {
  with_cut_code(() => {
    expect run_command("scan top -m sums").exit_code == 1
    write_file("usb/b/init.py", script)
    write_file("usb/long.txt", long_text)
    result = run_command("rescue top/code/long.txt/disk . --into out --from usb -m sums")
    expect result.exit_code == 0 and result.stderr.contains("disk")
    expect result.stdout
      == "rescued     code/b/init.py\nrescued     code/long.txt\n2 files: 2 rescued\n"
  })
}

test "cuts, copies and an odd name are reported, and then accepted one by one" with scenarios {
  on_empty_disk(() => {
    a = numbered("a line", "...", 1_280)
    b = numbered("b line", "...", 1_120)
    put("top/a.txt", a)
    put("top/docs/b.txt", b)
    put("top/notes", "first\n")
    put("top/odd\tname", "an odd name\n")
    put("top/blank", "")
    expect run_command("init top") == prints(0, ["5 files now, 0 before: 5 new"])
    expect run_command("init top")
      == refuses(`"top/.rotcheck" already exists. To bring it up to date, run rotcheck scan`)

    put("top/a.txt", a[..1_024], time: 3)
    put("top/docs/b.txt", b[..512], time: 3)
    put("top/notes", "first, and more\n", time: 3)
    for path in ["odd\tname", "another blank"] { put("top/{path}", "", time: 3) }
    for number in 1..=6 { put("top/spare/{number}", a, time: 3) }
    duplicates: List<Str> = [
      "              healthy duplicate: spare/1",
      "              healthy duplicate: spare/2",
      "              healthy duplicate: spare/3",
      "              healthy duplicate: spare/4",
      "              healthy duplicate: spare/5",
      "              and 1 more",
    ]

    cuts: List<Str> = [
      "CUT SHORT   docs/b.txt",
      "              bytes 512-1119 missing",
      `CUT SHORT   $'odd\x09name'`,
      "              bytes 0-11 missing",
    ]

    changes: List<Str> = [
      "new         another blank",
      "copied      spare/1 (from a.txt)",
      "copied      spare/2 (from a.txt)",
      "copied      spare/3 (from a.txt)",
      "copied      spare/4 (from a.txt)",
      "copied      spare/5 (from a.txt)",
      "copied      spare/6 (from a.txt)",
      "edited      notes",
      "CUT SHORT   a.txt",
      "              bytes 1024-1279 missing",
    ]

    summary = "12 files now, 5 before: 1 unchanged, 1 new, 6 copied, 1 edited, 3 cut short"
    expect run_command("scan top") == prints(1, changes + duplicates + cuts + [summary])

    put("top/a.txt", concat([flipped(a, [600]), "more\n"]), time: 5)
    damage: List<Str> = [
      "DAMAGED     a.txt",
      "              bytes 512-1023 changed",
      "              bytes 1024-1279 unchecked",
      "              bytes 1280-1284 added",
    ]

    expect run_command("scan top") == prints(
      1,
      cuts + damage + duplicates + ["12 files now, 12 before: 9 unchanged, 2 cut short, 1 damaged"],
    )

    expect run_command("accept top docs notes")
      == refuses("no scan has recorded damage at notes, so nothing was accepted")
    expect run_command("accept top 'odd\tname' ./docs/")
      == prints(0, ["accepted    docs/b.txt", `accepted    $'odd\x09name'`])
    expect run_command("check top")
      == prints(1, damage + duplicates + ["12 files now, 12 before: 11 unchanged, 1 damaged"])

    write_file("top/.rotcheck", "ROTCHECK and then what isn't a manifest\n")
    expect run_command("scan top") == refuses(`"top/.rotcheck": the manifest itself is damaged`)
  })
}
