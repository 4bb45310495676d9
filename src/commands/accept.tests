import server/scenarios { check_all_or_nothing, read_file_bytes, remove_file, run_command }
import ./scenes { lock, photo, prints, put, refuses, with_damaged_folder, with_missing_and_lost }

test "accept takes just the files that are named, or none if a name is wrong" with scenarios {
  with_damaged_folder(() => {
    expect run_command("accept top notes pic")
      == refuses("no scan has recorded damage at pic, so nothing was accepted")

    expect run_command("accept top pics") == prints(0, ["accepted    pics/a.jpg"])
    expect run_command("scan top") == prints(1, [
      "DAMAGED     notes",
      "              bytes 0-4 changed",
      "2 files now, 2 before: 1 unchanged, 1 damaged",
    ])
  })
}

test "accept takes files as they are now, and forgets those that are gone" with scenarios {
  with_damaged_folder(() => {
    remove_file("top/notes")
    put("top/pics/a.jpg", photo)
    expect run_command("accept top .") == prints(0, ["forgotten   notes", "accepted    pics/a.jpg"])
    expect run_command("scan top") == prints(0, ["1 file now, 1 before: 1 unchanged"])
  })
}

test "accept leaves a missing file alone" with scenarios {
  with_missing_and_lost(() => {
    expect run_command("accept top pics")
      == refuses("no scan has recorded damage at pics, so nothing was accepted")

    expect run_command("accept top .") == prints(0, ["forgotten   notes"])
    expect run_command("scan top") == prints(0, ["0 files now, 1 before: 1 still missing"])
  })
}

test "a file that can't be read isn't accepted" with scenarios {
  with_damaged_folder(() => {
    saved = read_file_bytes("top/.rotcheck")
    lock("top/notes")
    expect run_command("accept top .") == refuses(`"top/notes": access is denied`)
    expect read_file_bytes("top/.rotcheck") == saved
  })
}

test "whatever fails in an accept, the manifest is the old one or the new one" with scenarios {
  with_damaged_folder(() => check_all_or_nothing("accept top notes", reads: ["check top"]))
}
