// These tests take one folder through several commands. Each command's own are in commands/.
import server/scenarios { run_command, write_file }
import ./commands/scenes { numbered, prints, put, refuses, refuses_to_forget }
import ./samples { flipped }

// The scene starts with no files, and each command that it runs is a new process.
pub fn on_empty_disk(scene: fn()) { scenarios.run(main, autostart: false, scene) }

test "one manifest serves for a backup, a disk that's away, and its return" with scenarios {
  on_empty_disk(() => {
    video = "0123456789abcde\n".repeat(4_096)
    put("home/notes", "hello\n")
    put("home/disk/a.txt", "first file\n")
    put("home/disk/b.txt", "the second file\n")
    put("home/video", video)
    expect run_command("init home --manifest sums") == prints(0, ["4 files now, 0 before: 4 new"])

    put("backup/notes", "jello\n", time: 2)
    put("backup/disk/a.txt", "first file\n", time: 2)
    put("backup/disk/b.txt", "the sec", time: 2)
    put("backup/spare", "hello\n", time: 2)
    expect run_command("check backup --backup --manifest sums") == prints(1, [
      "new         spare",
      "LOST        video",
      "CUT SHORT   disk/b.txt",
      "              bytes 0-6 unchecked",
      "              bytes 7-15 missing",
      "DAMAGED     notes",
      "              bytes 0-5 changed",
      "              healthy duplicate: spare",
      "4 files now, 4 before: 1 unchanged, 1 new, 1 lost, 1 cut short, 1 damaged",
    ])

    expect run_command("scan backup --backup --manifest sums")
      == refuses("--backup is only for check (see --help)")

    put("away/notes", "hello\n", time: 3)
    expect run_command("scan away --manifest sums") == prints(0, [
      "touched     notes",
      "missing     disk/a.txt",
      "missing     disk/b.txt",
      "missing     video",
      "1 file now, 4 before: 1 touched, 3 missing",
    ])

    expect run_command("forget away disk/b.txt --manifest sums")
      == prints(0, ["forgotten   disk/b.txt"])
    expect run_command("forget away disk notes --manifest sums") == refuses_to_forget("notes")
    expect run_command("scan away --manifest sums")
      == prints(0, ["1 file now, 3 before: 1 unchanged, 2 still missing"])

    put("home/video", video[..100], time: 4)
    expect run_command("scan home --manifest sums") == prints(1, [
      "new         disk/b.txt",
      "touched     notes",
      "CUT SHORT   video",
      "              bytes 0-99 unchecked",
      "              bytes 100-65535 missing",
      "4 files now, 3 before: 1 unchanged, 1 new, 1 touched, 1 cut short",
    ])
  })
}

test "cuts, copies and an odd name are reported, and then accepted one by one" with scenarios {
  on_empty_disk(() => {
    a = numbered("a line", "...", 1_280)
    b = numbered("b line", "...", 1_120)
    put("top/a.txt", a)
    put("top/docs/b.txt", b)
    put("top/notes", "first\n")
    put("top/odd\tname", "an odd name\n")
    put("top/blank", "")
    expect run_command("init top") == prints(0, ["5 files now, 0 before: 5 new"])
    expect run_command("init top")
      == refuses(`"top/.rotcheck" already exists. To bring it up to date, run rotcheck scan`)

    put("top/a.txt", a[..1_024], time: 3)
    put("top/docs/b.txt", b[..512], time: 3)
    put("top/notes", "first, and more\n", time: 3)
    for path in ["odd\tname", "another blank"] { put("top/{path}", "", time: 3) }
    for number in 1..=6 { put("top/spare/{number}", a, time: 3) }
    duplicates: List<Str> = [
      "              healthy duplicate: spare/1",
      "              healthy duplicate: spare/2",
      "              healthy duplicate: spare/3",
      "              healthy duplicate: spare/4",
      "              healthy duplicate: spare/5",
      "              and 1 more",
    ]

    cuts: List<Str> = [
      "CUT SHORT   docs/b.txt",
      "              bytes 512-1119 missing",
      `CUT SHORT   $'odd\x09name'`,
      "              bytes 0-11 missing",
    ]

    changes: List<Str> = [
      "new         another blank",
      "copied      spare/1 (from a.txt)",
      "copied      spare/2 (from a.txt)",
      "copied      spare/3 (from a.txt)",
      "copied      spare/4 (from a.txt)",
      "copied      spare/5 (from a.txt)",
      "copied      spare/6 (from a.txt)",
      "edited      notes",
      "CUT SHORT   a.txt",
      "              bytes 1024-1279 missing",
    ]

    summary = "12 files now, 5 before: 1 unchanged, 1 new, 6 copied, 1 edited, 3 cut short"
    expect run_command("scan top") == prints(1, changes + duplicates + cuts + [summary])

    put("top/a.txt", concat([flipped(a, [600]), "more\n"]), time: 5)
    damage: List<Str> = [
      "DAMAGED     a.txt",
      "              bytes 512-1023 changed",
      "              bytes 1024-1279 unchecked",
      "              bytes 1280-1284 added",
    ]

    expect run_command("scan top") == prints(
      1,
      cuts + damage + duplicates + ["12 files now, 12 before: 9 unchanged, 2 cut short, 1 damaged"],
    )

    expect run_command("accept top docs notes")
      == refuses("no scan has recorded damage at notes, so nothing was accepted")
    expect run_command("accept top 'odd\tname' ./docs/")
      == prints(0, ["accepted    docs/b.txt", `accepted    $'odd\x09name'`])
    expect run_command("check top")
      == prints(1, damage + duplicates + ["12 files now, 12 before: 11 unchanged, 1 damaged"])

    write_file("top/.rotcheck", "ROTCHECK and then what isn't a manifest\n")
    expect run_command("scan top") == refuses(`"top/.rotcheck": the manifest itself is damaged`)
  })
}
