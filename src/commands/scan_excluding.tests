// Tries `scan --exclude`.
import server/scenarios { read_file_bytes, remove_file, run_command, write_file }
import ../main { on_empty_disk }
import ./scenes {
  lock, make_folder, photo, prints, put, with_damaged_folder, with_missing_photo,
  with_recorded_folder,
}

// Writes files that each have contents of their own.
fn put_distinct(folder: Str, paths: [Str]) {
  for path in paths { put("{folder}/{path}", "the contents of {path}\n") }
}

test "caches and thumbnails are left out, each time by that run's patterns" with scenarios {
  on_empty_disk(() => {
    put_distinct("photos", ["a.jpg", "a.tmp", ".tmp", "a.tmp.txt", "cache/x", "cache/sub/y"])
    put_distinct("photos", ["2019/b.jpg", "2019/Thumbs.db", "2019/thumbs.db", "2019/cached.txt"])
    usual = "--exclude *.tmp --exclude Thumbs.db --manifest sums"
    expect run_command("init photos {usual}")
      == prints(0, ["7 files now, 0 before: 7 new (3 excluded)"])

    put("photos/cache/x", "other, longer contents for the cache\n", time: 2)
    put_distinct("photos", ["cache/z", "c.jpg"])
    for command in ["check", "scan"] {
      expect run_command("{command} photos --exclude cache {usual}") == prints(0, [
        "new         c.jpg",
        "dropped     cache/sub/y",
        "dropped     cache/x",
        "6 files now, 7 before: 5 unchanged, 1 new, 2 dropped (4 excluded)",
      ])
    }

    others = "--exclude *.tmp --exclude T*.d* --exclude ?.jpg --exclude photos"
    expect run_command("check photos {others} --manifest sums") == prints(0, [
      "new         cache/sub/y",
      "new         cache/x",
      "new         cache/z",
      "9 files now, 6 before: 6 unchanged, 3 new (3 excluded)",
    ])

    put("away/a.jpg", "the contents of a.jpg\n", time: 2)
    put("away/b.jpg", "the contents of 2019/b.jpg\n", time: 2)
    put("away/c.tmp", "the contents of c.jpg\n", time: 2)
    expect run_command("scan away --exclude 2019 --exclude *.tmp --manifest sums") == prints(0, [
      "new         b.jpg",
      "touched     a.jpg",
      "missing     a.tmp.txt",
      "missing     c.jpg",
      "dropped     2019/b.jpg",
      "dropped     2019/cached.txt",
      "dropped     2019/thumbs.db",
      "2 files now, 6 before: 1 new, 1 touched, 2 missing, 3 dropped (1 excluded)",
    ])

    expect run_command("check away --exclude *.txt --manifest sums") == prints(0, [
      "moved       c.tmp (from c.jpg)",
      "dropped     a.tmp.txt",
      "3 files now, 4 before: 2 unchanged, 1 moved, 1 dropped",
    ])
  })
}

test "a scan records a drop that's the only change" with scenarios {
  with_missing_photo(() => {
    expect run_command("scan top --exclude notes") == prints(0, [
      "dropped     notes",
      "0 files now, 2 before: 1 still missing, 1 dropped (1 excluded)",
    ])

    expect run_command("scan top --exclude notes --exclude *.jpg")
      == prints(0, ["dropped     pics/a.jpg", "0 files now, 1 before: 1 dropped (1 excluded)"])
    expect run_command("scan top")
      == prints(0, ["new         notes", "1 file now, 0 before: 1 new"])
  })
}

test "a file that's moved out of an excluded folder can be another's copy" with scenarios {
  with_recorded_folder(() => {
    put("top/twin.jpg", photo)
    expect run_command("scan top").exit_code == 0
    remove_file("top/pics/a.jpg")
    put("top/album/a.jpg", photo)
    expect run_command("scan top --exclude pics") == prints(0, [
      "copied      album/a.jpg (from twin.jpg)",
      "dropped     pics/a.jpg",
      "3 files now, 3 before: 2 unchanged, 1 copied, 1 dropped (1 excluded)",
    ])
  })
}

test "an excluded file that's under suspicion keeps its sums until it's accepted" with scenarios {
  with_damaged_folder(() => {
    expect run_command("accept top notes").exit_code == 0
    saved = read_file_bytes("top/.rotcheck")
    expect run_command("{each("scan", "check")} top --exclude {each("pics", "*.jpg")}")
      == prints(1, [
        "DAMAGED     pics/a.jpg",
        "              it's excluded, but can't be dropped until it's accepted",
        "1 file now, 2 before: 1 unchanged, 1 damaged (1 excluded)",
      ])

    expect read_file_bytes("top/.rotcheck") == saved
    expect run_command("accept top pics") == prints(0, ["accepted    pics/a.jpg"])
    expect run_command("scan top --exclude pics") == prints(0, [
      "dropped     pics/a.jpg",
      "1 file now, 2 before: 1 unchanged, 1 dropped (1 excluded)",
    ])
  })
}

test "a good copy doesn't lift the suspicion on an excluded file" with scenarios {
  with_damaged_folder(() => {
    expect run_command("accept top notes").exit_code == 0
    put("top/spare", photo)
    lock("top/pics")
    expect run_command("scan top --exclude *.jpg") == prints(1, [
      "UNSEEN      pics: access is denied",
      "copied      spare (from pics/a.jpg)",
      "DAMAGED     pics/a.jpg",
      "              it's excluded, but can't be dropped until it's accepted",
      "              healthy duplicate: spare",
      "2 files now, 2 before: 1 unchanged, 1 copied, 1 damaged",
    ])
  })
}

test "an excluded file that's under suspicion is no sign that its disk is mounted" with scenarios {
  with_damaged_folder(() => {
    make_folder("empty")
    write_file("sums", read_file_bytes("top/.rotcheck") else panic("the scan saved it"))
    result = run_command("scan empty -m sums --exclude pics")
    expect result.exit_code == 2 and result.stderr.contains("Is its disk mounted?")
  })
}

test "nothing is dropped for a disk that isn't mounted, but all of one that is can be"
    with scenarios {
  with_recorded_folder(() => {
    expect run_command("init top -m sums").exit_code == 0
    saved = read_file_bytes("sums")
    make_folder("empty")
    result = run_command("scan empty -m sums --exclude *")
    expect result.exit_code == 2 and result.stderr.contains("Is its disk mounted?")
    expect read_file_bytes("sums") == saved
    expect run_command("scan top -m sums --exclude *") == prints(0, [
      "dropped     notes",
      "dropped     pics/a.jpg",
      "0 files now, 2 before: 2 dropped (2 excluded)",
    ])
  })
}
