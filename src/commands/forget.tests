import server/scenarios { check_all_or_nothing, check_concurrent, remove_file, run_command }
import ../samples { flipped }
import ./scenes { photo, prints, put, refuses_to_forget, with_missing_and_lost, with_missing_photo }

test "forget drops just the missing entries that are named, or none if a name is wrong"
    with scenarios {
  with_missing_photo(() => {
    remove_file("top/notes")
    expect run_command("forget top pics notes") == refuses_to_forget("notes")
    expect run_command("scan top")
      == prints(0, ["missing     notes", "0 files now, 2 before: 1 missing, 1 still missing"])

    expect run_command("forget top notes pic") == refuses_to_forget("pic")
    expect run_command("forget top ./pics/ pics/a.jpg") == prints(0, ["forgotten   pics/a.jpg"])
    put("top/pics/a.jpg", flipped(photo, [600]))
    expect run_command("scan top")
      == prints(0, ["new         pics/a.jpg", "1 file now, 1 before: 1 new, 1 still missing"])
  })
}

test "forget leaves a lost file alone" with scenarios {
  with_missing_and_lost(() => {
    expect run_command("forget top notes") == refuses_to_forget("notes")
    expect run_command("forget top .") == prints(0, ["forgotten   pics/a.jpg"])
    expect run_command("scan top")
      == prints(1, ["LOST        notes", "0 files now, 1 before: 1 lost"])
  })
}

test "forget and another command at once act as if one ran after the other" with scenarios {
  with_missing_and_lost(() => {
    put("top/todo", "new")
    other = each("scan top", "accept top notes", "forget top .")
    check_concurrent("forget top pics", other, reads: ["check top"])
  })
}

test "whatever fails in a forget, the manifest is the old one or the new one" with scenarios {
  with_missing_photo(() => check_all_or_nothing("forget top pics", reads: ["check top"]))
}
