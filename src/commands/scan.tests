// The tests of `scan --exclude` are in scan_excluding.tests.
import io
import system { FileTime }
import server/scenarios {
  CommandResult, check_all_or_nothing, main_host, read_file_bytes, remove_file, run_command,
  start_command, write_file,
}
import ../main { on_empty_disk }
import ../samples { flipped, noise }
import ./scenes {
  lock, make_folder, photo, prints, put, refuses, set_mode, set_time, with_cut_code,
  with_damaged_folder, with_missing_photo, with_recorded_folder,
}

test "a scan reports ordinary changes once, and a check records nothing" with scenarios {
  with_recorded_folder(() => {
    put("top/notes", "second", time: 2)
    put("top/todo", "new")
    remove_file("top/pics/a.jpg")
    changes = prints(0, [
      "new         todo",
      "edited      notes",
      "missing     pics/a.jpg",
      "2 files now, 2 before: 1 new, 1 edited, 1 missing",
    ])

    expect run_command("check top") == changes
    expect run_command("scan top") == changes
    expect run_command("scan top")
      == prints(0, ["2 files now, 3 before: 2 unchanged, 1 still missing"])
  })
}

test "moves and copies say where they came from" with scenarios {
  with_recorded_folder(() => {
    remove_file("top/pics/a.jpg")
    put("top/album/a.jpg", photo)
    put("top/notes.bak", "first", time: 2)
    expect run_command("scan top") == prints(0, [
      "copied      notes.bak (from notes)",
      "moved       album/a.jpg (from pics/a.jpg)",
      "3 files now, 2 before: 1 unchanged, 1 copied, 1 moved",
    ])
  })
}

test "a scan records a move that's the only change" with scenarios {
  with_recorded_folder(() => {
    remove_file("top/pics/a.jpg")
    put("top/album/a.jpg", photo)
    expect run_command("scan top").stdout.starts_with("moved")
    expect run_command("scan top") == prints(0, ["2 files now, 2 before: 2 unchanged"])
  })
}

test "damage is reported by every scan until the good bytes are back" with scenarios {
  with_recorded_folder(() => {
    for time in [1, 1, 2] {
      put("top/pics/a.jpg", flipped(photo, [600]), time)
      expect run_command("scan top") == prints(1, [
        "DAMAGED     pics/a.jpg",
        "              bytes 512-1023 changed",
        "2 files now, 2 before: 1 unchanged, 1 damaged",
      ])
    }

    put("top/pics/a.jpg", photo, time: 3)
    expect run_command("scan top")
      == prints(0, ["restored    pics/a.jpg", "2 files now, 2 before: 1 unchanged, 1 restored"])
  })
}

test "a file that's cut short, and then lost, is shown with its healthy duplicate" with scenarios {
  with_recorded_folder(() => {
    put("top/spare.jpg", photo)
    put("top/pics/a.jpg", photo[..5_000], time: 2)
    expect run_command("scan top") == prints(1, [
      "copied      spare.jpg (from pics/a.jpg)",
      "CUT SHORT   pics/a.jpg",
      "              bytes 4096-4999 unchecked",
      "              bytes 5000-8999 missing",
      "              healthy duplicate: spare.jpg",
      "3 files now, 2 before: 1 unchanged, 1 copied, 1 cut short",
    ])

    remove_file("top/pics/a.jpg")
    expect run_command("scan top") == prints(1, [
      "LOST        pics/a.jpg",
      "              healthy duplicate: spare.jpg",
      "2 files now, 3 before: 2 unchanged, 1 lost",
    ])
  })
}

test "a video that's cut to a stub keeps its sums, though it has a new time" with scenarios {
  with_recorded_folder(() => {
    video = noise(70_000)
    put("top/video", video, time: 2)
    expect run_command("scan top").exit_code == 0
    put("top/video", video[..100], time: 3)
    expect run_command("scan top") == prints(1, [
      "CUT SHORT   video",
      "              bytes 0-99 unchecked",
      "              bytes 100-69999 missing",
      "3 files now, 3 before: 2 unchanged, 1 cut short",
    ])

    put("top/video", video, time: 4)
    expect run_command("scan top")
      == prints(0, ["restored    video", "3 files now, 3 before: 2 unchanged, 1 restored"])
  })
}

test "rot is found in a copy of the folder that has rounded its times" with scenarios {
  with_recorded_folder(() => {
    fine_time = FileTime.from_seconds(10, 570_000_000)
    for path in ["top/notes", "top/pics/a.jpg"] { set_time(path, fine_time) }
    expect run_command("scan top").exit_code == 0
    time = each(10, 11, 12)
    put("top/notes", "first", time)
    put("top/pics/a.jpg", flipped(photo, [600]), time)
    expect run_command("scan top") == prints(1, [
      "touched     notes",
      "DAMAGED     pics/a.jpg",
      "              bytes 512-1023 changed",
      "2 files now, 2 before: 1 touched, 1 damaged",
    ])

    put("top/pics/a.jpg", photo, time)
    expect run_command("scan top")
      == prints(0, ["restored    pics/a.jpg", "2 files now, 2 before: 1 unchanged, 1 restored"])
  })
}

test "suspicion stays with the cut files when every path changes" with scenarios {
  with_cut_code(() => {
    expect run_command("check top/code/pics -m sums") == prints(1, [
      "moved       part.txt (from pics/part.txt)",
      "missing     a/init.py",
      "LOST        b/init.py",
      "LOST        long.txt",
      "1 file now, 4 before: 1 moved, 1 missing, 2 lost",
    ])

    expect run_command("scan top -m sums") == prints(1, [
      "moved       code/a/init.py (from a/init.py)",
      "moved       code/pics/part.txt (from pics/part.txt)",
      "CUT SHORT   code/b/init.py (from b/init.py)",
      "              bytes 0-639 missing",
      "CUT SHORT   code/long.txt (from long.txt)",
      "              bytes 1024-2047 missing",
      "4 files now, 4 before: 2 moved, 2 cut short",
    ])
  })
}

test "a file that rots while it's away for some scans is damaged when it's back" with scenarios {
  with_recorded_folder(() => {
    remove_file("top/pics/a.jpg")
    for _ in 0..each(1, 3) { expect run_command("scan top").exit_code == 0 }
    put("top/pics/a.jpg", flipped(photo, [600]))
    expect run_command("scan top") == prints(1, [
      "DAMAGED     pics/a.jpg",
      "              bytes 512-1023 changed",
      "2 files now, 2 before: 1 unchanged, 1 damaged",
    ])
  })
}

test "a file that comes back unchanged can go missing again" with scenarios {
  with_missing_photo(() => {
    put("top/pics/a.jpg", photo)
    expect run_command("scan top") == prints(0, ["2 files now, 2 before: 2 unchanged"])
    remove_file("top/pics/a.jpg")
    expect run_command("scan top")
      == prints(0, ["missing     pics/a.jpg", "1 file now, 2 before: 1 unchanged, 1 missing"])
  })
}

test "a missing file is still missing if its folder can't be read" with scenarios {
  with_missing_photo(() => {
    lock("top/pics")
    expect run_command("scan top") == prints(3, [
      "UNSEEN      pics: access is denied",
      "1 file now, 2 before: 1 unchanged, 1 still missing",
    ])
  })
}

test "a file under suspicion is still reported as damaged once it can't be read" with scenarios {
  with_damaged_folder(() => {
    expect run_command("accept top notes").exit_code == 0
    lines: List<Str> = [
      "DAMAGED     pics/a.jpg",
      "              access is denied",
      "2 files now, 2 before: 1 unchanged, 1 damaged",
    ]

    lock("top/pics/a.jpg")
    expect run_command("scan top") == prints(1, lines)
    lock("top/pics")
    expect run_command("check top") == prints(1, ["UNSEEN      pics: access is denied"] + lines)
  })
}

test "the files in a folder that can't be read keep their sums" with scenarios {
  with_recorded_folder(() => {
    put("top/pics/a.jpg", flipped(photo, [600]))
    lock("top/pics")
    expect run_command("scan top") == prints(3, [
      "UNSEEN      pics: access is denied",
      "UNREADABLE  pics/a.jpg",
      "              access is denied",
      "2 files now, 2 before: 1 unchanged, 1 unreadable",
    ])

    set_mode("top/pics", 0o755)
    expect run_command("scan top").exit_code == 1
  })
}

test "so do the files in a lost+found that can no longer be entered" with scenarios {
  with_recorded_folder(() => {
    put("top/lost+found/#12", "rescued")
    expect run_command("scan top").exit_code == 0
    saved = read_file_bytes("top/.rotcheck")
    lock("top/lost+found")
    expect run_command("scan top") == prints(3, [
      "UNSEEN      lost+found: access is denied",
      "UNREADABLE  lost+found/#12",
      "              access is denied",
      "3 files now, 3 before: 2 unchanged, 1 unreadable",
    ])

    expect read_file_bytes("top/.rotcheck") == saved
  })
}

test "a disk that isn't mounted doesn't empty a manifest that's kept elsewhere" with scenarios {
  with_recorded_folder(() => {
    expect run_command("init top -m sums").exit_code == 0
    saved = read_file_bytes("sums")
    for path in ["notes", "pics/a.jpg"] { remove_file("top/{path}") }
    result = run_command("scan top -m sums")
    expect result.exit_code == 2 and result.stderr.contains("Is its disk mounted?")
    expect read_file_bytes("sums") == saved
    expect run_command("scan top").exit_code == 0

    // Files that are missing already raise no alarm.
    write_file("sums", read_file_bytes("top/.rotcheck") else panic("the scan saved it"))
    expect run_command("scan top -m sums") == prints(0, ["0 files now, 2 before: 2 still missing"])
  })
}

test "a disk isn't taken to be unmounted if it was empty before, or has any file" with scenarios {
  on_empty_disk(() => {
    make_folder("top")
    expect run_command("init top -m sums") == prints(0, ["0 files now, 0 before"])
    expect run_command("scan top -m sums") == prints(0, ["0 files now, 0 before"])

    put("top/a/notes", "first")
    expect run_command("scan top -m sums")
      == prints(0, ["new         a/notes", "1 file now, 0 before: 1 new"])

    remove_file("top/a/notes")
    put("top/b/notes", "first")
    expect run_command("scan top -m sums")
      == prints(0, ["moved       b/notes (from a/notes)", "1 file now, 1 before: 1 moved"])

    put("top/b/notes", "second", time: 2)
    expect run_command("scan top -m sums")
      == prints(0, ["edited      b/notes", "1 file now, 1 before: 1 edited"])
  })
}

test "a scan with nothing to record leaves the manifest, but fails if it's locked" with scenarios {
  with_recorded_folder(() => {
    unchanged = prints(0, ["2 files now, 2 before: 2 unchanged"])
    before = main_host().run_function(() => io.stat("top/.rotcheck"))
    expect run_command("scan top") == unchanged
    expect main_host().run_function(() => io.stat("top/.rotcheck")) == before
    expect main_host().run_function(() => io.list_names("top")) == [".rotcheck", "notes", "pics"]

    is_folder_locked = each(true, false)
    set_mode(if is_folder_locked { "top" } else { "top/.rotcheck" }, 0o555)
    why = if is_folder_locked {
      " (it's writable, but its replacement couldn't be created in the same folder)"
    } else {
      ""
    }

    expect run_command("scan top") == CommandResult {
      ..refuses("\"top/.rotcheck{why}\": access is denied"),
      stdout: unchanged.stdout,
    }
  })
}

test "nothing is recorded if the report can't be written" with scenarios {
  with_recorded_folder(() => {
    remove_file("top/notes")
    process = start_command("scan top")
    process.close_output()
    expect process.wait_for_exit(1m) == 2
    expect run_command("check top").stdout.contains("missing     notes")

    first = start_command("init top -m sums")
    first.close_output()
    expect first.wait_for_exit(1m) == 2 and read_file_bytes("sums") is none
  })
}

test "whatever fails in a scan, the manifest is the old one or the new one" with scenarios {
  with_recorded_folder(() => {
    put("top/notes", "second", time: 2)
    check_all_or_nothing("scan top", reads: ["check top"])
  })
}
