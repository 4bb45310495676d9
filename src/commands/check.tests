// These are of `check --backup`. A plain check prints what a scan does, and is tried along with
// that.
import server/scenarios { CommandResult, read_file_bytes, remove_file, run_command, write_file }
import ../main { on_empty_disk }
import ../samples { flipped, noise }
import ./scenes {
  lock, make_folder, make_link, photo, prints, put, with_damaged_folder, with_missing_and_lost,
  with_recorded_folder,
}

test "a backup fails if it's empty, or has a wrong byte and new times" with scenarios {
  with_recorded_folder(() => {
    check = "check backup --backup --manifest top/.rotcheck"
    make_folder("backup")
    expect run_command(check)
      == prints(1, ["LOST        notes", "LOST        pics/a.jpg", "0 files now, 2 before: 2 lost"])

    write_file("backup/notes", "first")
    write_file("backup/pics/a.jpg", flipped(photo, [600]))
    expect run_command(check) == prints(1, [
      "DAMAGED     pics/a.jpg",
      "              bytes 512-1023 changed",
      "2 files now, 2 before: 1 unchanged, 1 damaged",
    ])
  })
}

test "nothing in a backup is moved or copied, and a lost file has its duplicates" with scenarios {
  with_recorded_folder(() => {
    put("top/twin.jpg", photo)
    expect run_command("scan top").exit_code == 0
    for path in ["album/a.jpg", "twin.jpg"] { put("backup/{path}", photo) }
    for path in ["notes", "notes.bak"] { put("backup/{path}", "first", time: 2) }
    expect run_command("check backup --backup -m top/.rotcheck") == prints(1, [
      "new         album/a.jpg",
      "new         notes.bak",
      "LOST        pics/a.jpg",
      "              healthy duplicate: album/a.jpg",
      "              healthy duplicate: twin.jpg",
      "4 files now, 3 before: 2 unchanged, 2 new, 1 lost",
    ])
  })
}

test "a backup isn't blamed for the suspicion on its original" with scenarios {
  with_damaged_folder(() => {
    write_file("backup/notes", "first")
    write_file("backup/pics/a.jpg", photo)
    lock("backup/pics")
    expect run_command("check backup --backup -m top/.rotcheck") == prints(3, [
      "UNSEEN      pics: access is denied",
      "UNREADABLE  pics/a.jpg",
      "              access is denied",
      "2 files now, 2 before: 1 unchanged, 1 unreadable",
    ])
  })
}

test "a backup only passes without an excluded file if that's new or missing" with scenarios {
  with_missing_and_lost(() => {
    write_file("backup/notes", "first")
    write_file("backup/cache/x", "new")
    check = "check backup --backup -m top/.rotcheck --exclude cache --exclude pics"
    expect run_command(check) == prints(0, [
      "dropped     pics/a.jpg",
      "1 file now, 2 before: 1 unchanged, 1 dropped (1 excluded)",
    ])

    expect run_command("{check} --exclude notes") == CommandResult {
      ..prints(3, [
        "dropped     notes",
        "dropped     pics/a.jpg",
        "0 files now, 2 before: 2 dropped (2 excluded)",
      ]),
      stderr: "rotcheck: the backup can't pass, since --exclude leaves out recorded files\n",
    }
  })
}

// What the last scan found of an original, and what the backup has of it.
type Original = sound | suspect | missing
type BackedUp = exact | absent | elsewhere | linked | rotten | cut | grown | another_file | locked

fn back_up(number: Size, how: BackedUp, time: Int) {
  good = noise(600, seed: u64(number))
  path = if how is :elsewhere | :linked { "away/{number}" } else { "{number}" }
  bytes = match how {
    :absent => return
    :rotten => flipped(good, [599])
    :cut => good[..100]
    :grown => concat([good, "!"])
    :another_file => noise(600, seed: u64((number + 1) % 3))
    else => good
  }

  put("backup/{path}", bytes, time)
  if how is :locked { lock("backup/{number}") }
  if how is :linked { make_link("backup/{number}", target: "away/0") }
}

test "a backup passes just if it has each recorded file's good contents at its path" (
  plots: [(Original, BackedUp, Bool); 3],
) with scenarios {
  on_empty_disk(() => {
    for number in 0..plots.size { put("top/{number}", noise(600, seed: u64(number))) }
    expect run_command("init top").exit_code == 0
    make_folder("backup")
    var is_bad = false, is_unread = false
    for number, (original, how, keeps_time) in plots {
      if original is :suspect {
        put("top/{number}", flipped(noise(600, seed: u64(number)), [599]))
      }

      if original is :missing { remove_file("top/{number}") }
      back_up(number, how, time: if keeps_time { 1 } else { 2 })
      match how {
        :exact => {}
        :absent | :elsewhere | :linked if original is :missing => {}
        :locked => is_unread = true
        else => is_bad = true
      }
    }

    expect run_command("scan top").exit_code == Int(plots.any(plot => plot.0 is :suspect))
    saved = read_file_bytes("top/.rotcheck")
    expect run_command("check backup --backup -m top/.rotcheck").exit_code
      == if is_bad { 1 } else if is_unread { 3 } else { 0 }

    expect run_command("check backup --backup -m top/.rotcheck --exclude *").exit_code
      == if plots.all(plot => plot.0 is :missing) { 0 } else { 3 }

    expect read_file_bytes("top/.rotcheck") == saved
  })
}
