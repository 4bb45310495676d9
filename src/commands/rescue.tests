import sim
import system { FileTime }
import server/scenarios {
  CommandResult, check_concurrent, main_host, read_file_bytes, remove_file, run_command, write_file,
}
import ../main { on_empty_disk }
import ../samples { flipped, noise }
import ./scenes {
  lock, long_text, make_folder, make_link, mode_of, names_in, numbered, photo, prints, put, refuses,
  script, with_cut_code, with_damaged_folder, with_missing_and_lost,
}

test "a photo is rescued from two damaged copies, and restored once it's copied back"
    with scenarios {
  with_damaged_folder(() => {
    write_file("usb/pics/a.jpg", flipped(photo, [8_999]))
    saved = read_file_bytes("top/.rotcheck")
    expect run_command("rescue top . --into out --from usb") == prints(1, [
      "rescued     pics/a.jpg",
      "INCOMPLETE  notes",
      "              bytes 0-4 not found",
      "2 files: 1 rescued, 1 incomplete",
    ])

    expect names_in("out") == ["pics", "pics/a.jpg"] and read_file_bytes("out/pics/a.jpg") == photo
    expect mode_of("out") == 0o700 and read_file_bytes("top/.rotcheck") == saved

    write_file("top/pics/a.jpg", photo)
    expect run_command("scan top").stdout.starts_with("restored    pics/a.jpg\n")
  })
}

fn refuses_to_rescue(name: Str) -> CommandResult {
  refuses("no scan has recorded damage at {name} or a file with that path")
}

test "a file that isn't under suspicion is only rescued by its own path" with scenarios {
  with_missing_and_lost(() => {
    write_file("usb/renamed", photo)
    expect run_command("rescue top pics/a.jpg pics --into out --from usb")
      == refuses_to_rescue("pics")

    expect run_command("rescue top . --into out --from usb") == prints(1, [
      "INCOMPLETE  notes",
      "              bytes 0-4 not found",
      "1 file: 1 incomplete",
    ])

    expect run_command("rescue top {each("pics/a.jpg", "./pics/a.jpg")} --into out --from usb")
      == prints(0, ["rescued     pics/a.jpg", "1 file: 1 rescued"])
  })
}

test "cut files are rescued from two backups, and a missing one from its twin" with scenarios {
  on_empty_disk(() => {
    a = numbered("a line", "...", 2_048)
    b = numbered("b line", "...", 1_500)
    c = numbered("c line", "...", 2_300)
    put("one/a.txt", a)
    put("one/docs/b.txt", b)
    put("one/docs/c.txt", c)
    for path in ["p/x", "q/x"] { put("one/{path}", "twin\n") }
    expect run_command("init one --manifest sums") == prints(0, ["5 files now, 0 before: 5 new"])

    for (folder, twin, time) in [("two", "q/x", 2), ("home", "r/x", 3)] {
      put("{folder}/a.txt", a[..1_024], time)
      put("{folder}/docs/b.txt", b[..512], time)
      put("{folder}/docs/c.txt", c[..512], time)
      put("{folder}/{twin}", "twin\n", time)
    }

    cuts: List<Str> = [
      "CUT SHORT   a.txt",
      "              bytes 1024-2047 missing",
      "CUT SHORT   docs/b.txt",
      "              bytes 512-1499 missing",
      "CUT SHORT   docs/c.txt",
      "              bytes 512-2299 missing",
    ]

    expect run_command("scan two --manifest sums") == prints(
      1,
      ["touched     q/x", "missing     p/x"]
        + cuts
        + ["4 files now, 5 before: 1 touched, 1 missing, 3 cut short"],
    )

    expect run_command("scan home --manifest sums") == prints(
      1,
      ["moved       r/x (from q/x)"]
        + cuts
        + ["4 files now, 5 before: 1 moved, 1 still missing, 3 cut short"],
    )

    write_file("usb/a.txt", flipped(a, [0, 1_023]))
    write_file("usb/old/letter.txt", flipped(b, [511]))
    write_file("usb/docs/c.txt", flipped(c, [512, 1_535, 2_299]))
    write_file("usb/old/longer.txt", concat([c, "more\n"]))
    expect run_command("rescue home . --into out --from usb --manifest sums") == prints(1, [
      "rescued     a.txt",
      "rescued     docs/b.txt",
      "INCOMPLETE  docs/c.txt",
      "              bytes 512-1535 not found",
      "              bytes 2048-2299 not found",
      "3 files: 2 rescued, 1 incomplete",
    ])

    expect run_command("rescue home docs --into out --from usb --manifest sums")
      == refuses(`"out": the folder isn't empty`)

    write_file("cloud/docs/c.txt", concat([flipped(c, [1_536]), "more\n"]))
    places = "--into second --from usb --from cloud --manifest sums"
    expect run_command("rescue home docs docs/c.txt p/x {places}") == prints(0, [
      "rescued     docs/b.txt",
      "rescued     docs/c.txt",
      "rescued     p/x",
      "3 files: 3 rescued",
    ])

    expect run_command("check second --manifest sums") == prints(1, [
      "restored    docs/b.txt",
      "restored    docs/c.txt",
      "missing     r/x",
      "LOST        a.txt",
      "3 files now, 5 before: 1 unchanged, 2 restored, 1 missing, 1 lost",
    ])

    expect run_command("rescue home . --into usb/new --from usb --manifest sums")
      == refuses("--into has to be outside the folder and every backup")
  })
}

test "a failed write gives 2, and the other files are still rescued" with scenarios {
  with_damaged_folder(() => {
    remove_file("top/notes")
    put("top/notes/new", "second", time: 2)
    put("top/todo", "third", time: 3)
    expect run_command("scan top").exit_code == 1
    write_file("usb/notes", "first")
    expect run_command("rescue top notes notes/new todo --into out --from usb") == CommandResult {
      exit_code: 2,
      stderr: "rotcheck: \"out/notes/new\": it isn't a folder\n"
        + "rotcheck: not every file could be written: 2 of 3 rescued\n",
    }

    expect names_in("out") == ["notes", "todo"]
  })
}

test "an empty folder is taken however it's spelled, and keeps its mode" with scenarios {
  with_damaged_folder(() => {
    write_file("usb/notes", "first")
    main_host().run_function(() => file_details.make_folder("out", 0o755))
    into = each("out", "./out", "top/../out") + each("", "/", "/.", "/./")
    expect run_command("rescue top notes --into {into} --from usb").exit_code == 0
    expect names_in("out") == ["notes"] and mode_of("out") == 0o755
  })
}

test "a rescue that's refused creates nothing" with scenarios {
  with_damaged_folder(() => {
    write_file("usb/notes", "first")
    write_file("full/.hidden", "")
    for folder in ["top", "usb"] { make_folder("./{folder}/empty") }
    make_folder("locked")
    lock("locked")
    make_link("shortcut", target: "top/empty")
    make_link("dangling", target: "nowhere")

    before = ["top", "usb", "full"].map(folder => names_in("./{folder}"))
    arguments = each(
      "top . --from usb",
      "top --into out",
      "top . pic --into out",
      "top . --into out --from usb --from nowhere",
      "top . --into out --from usb/notes",
      "top . --into out --from locked",
      "top . --into out/deeper",
      "top . --into full",
      "top . --into full/.hidden",
      "top . --into top/out",
      "top . --into usb/../top/empty",
      "top . --into shortcut",
      "top . --into dangling",
      "top . --into usb/empty --from full --from usb",
      "top . --into usb/empty --from usb/empty/",
      "top . --into out --backup",
    )

    result = run_command("rescue {arguments}")
    expect result.exit_code == 2 and result.stdout == "" and result.stderr != ""
    expect ["top", "usb", "full"].map(folder => names_in("./{folder}")) == before
    expect mode_of("out") is none and mode_of("nowhere") is none
  })
}

test "a rescue goes on past what it can't read, even the folder itself" with scenarios {
  with_damaged_folder(() => {
    write_file("sums", read_file_bytes("top/.rotcheck") else panic("the scan saved it"))
    write_file("usb/notes", "first")
    locked: Path = each("top/notes", "top/pics", "top")
    lock(locked)
    result = run_command("rescue top notes --into out --from usb -m sums")
    expect result.exit_code == 0 and result.stdout == "rescued     notes\n1 file: 1 rescued\n"
    expect result.stderr.contains(locked.display()) and result.stderr.lines().size == 1
  })
}

test "cut files are rescued if a file is where a folder above theirs should be" with scenarios {
  with_cut_code(() => {
    expect run_command("scan top -m sums").exit_code == 1
    write_file("usb/b/init.py", script)
    write_file("usb/long.txt", long_text)
    result = run_command("rescue top/code/long.txt/disk . --into out --from usb -m sums")
    expect result.exit_code == 0 and result.stderr.contains("disk")
    expect result.stdout
      == "rescued     code/b/init.py\nrescued     code/long.txt\n2 files: 2 rescued\n"
  })
}

// Two files in disk/p are cut short, and usb has one of them. The manifest is kept apart.
fn with_damaged_disk(scene: fn()) {
  on_empty_disk(() => {
    for (path, text) in [("a", "first"), ("b", "second")] { put("disk/p/{path}", text) }
    expect run_command("init disk/p -m sums").exit_code == 0
    for path in ["a", "b"] { put("disk/p/{path}", "") }
    expect run_command("scan disk/p -m sums").exit_code == 1
    write_file("usb/a", "first")
    scene()
  })
}

test "a rescue goes on if a folder above its own is locked" with scenarios {
  with_damaged_disk(() => {
    lock("disk")
    expect run_command("rescue disk/p a --manifest sums --into out --from usb") == CommandResult {
      ..prints(0, ["rescued     a", "1 file: 1 rescued"]),
      stderr: "rotcheck: \"disk/p\": access is denied\n",
    }
  })
}

type Obstacle = locked | gone | plain_file | looping_link | dangling_link

fn obstruct(path: Path, obstacle: Obstacle) {
  if obstacle is not :locked { main_host().run_function(() => io.remove_tree(path)) }
  match obstacle {
    :locked => lock(path)
    :gone => {}
    :plain_file => main_host().run_function(() => io.save(path, ""))
    :looping_link => make_link(path, target: "/here/disk/p")
    :dangling_link => make_link(path, target: "nowhere")
  }
}

test "whatever keeps a rescue from its folder, it says so and uses the backups" with scenarios {
  with_damaged_disk(() => {
    obstruct(each("disk", "disk/p"), each(Obstacle.all))
    folder = each("disk/p", "disk/p/", "./disk/p/.", "disk/p/../p")
    result = run_command("rescue {folder} . -m sums --into out --from usb")
    expect CommandResult { ..result, stderr: "" } == prints(1, [
      "rescued     a",
      "INCOMPLETE  b",
      "              bytes 0-5 not found",
      "2 files: 1 rescued, 1 incomplete",
    ])

    expect result.stderr.contains("disk/p") and result.stderr.lines().size == 1
    expect read_file_bytes("out/a") == "first".bytes
  })
}

test "but it still refuses to write in that folder, or in a backup" with scenarios {
  with_damaged_disk(() => {
    obstruct(each("disk", "disk/p"), each(Obstacle.all))
    into = each("disk/p", "disk/p/out", "usb/out")
    result = run_command("rescue disk/p . -m sums --into {into} --from usb")
    expect result.exit_code == 2 and result.stdout == "" and names_in("usb") == ["a"]
  })
}

test "no failed call on the folder stops a rescue, or lets it write there" with scenarios {
  with_damaged_disk(() => {
    (call, into) = (each(0..=120), each("out", "disk/p/out"))
    main_host().edit_disk(disk => disk.failing_calls = [call])
    result = run_command("rescue disk/p a -m sums --into {into} --from usb")
    main_host().edit_disk(disk => disk.failing_calls = [])
    if call == 120 and into == "out" { expect result.stderr == "" }  // So no call was left out.
    expect names_in("disk/p") == ["a", "b"]
    if into == "out" and result.stderr.contains("disk/p") { expect result.exit_code == 0 }
  })
}

const letter = noise(1_100, seed: 3)
const rescue_letter = "rescue top . --into out --from usb"

// The letter's blocks are each in two of its three sources, and no source has the notes.
fn with_scattered_letter(scene: fn()) {
  on_empty_disk(() => {
    put("top/docs/letter", letter)
    put("top/notes", "first")
    expect run_command("init top").exit_code == 0
    put("top/docs/letter", flipped(letter, [0]))
    put("top/notes", "fist!")
    expect run_command("scan top").exit_code == 1
    write_file("usb/docs/letter", flipped(letter, [600]))
    write_file("usb/renamed", flipped(letter, [1_099]))
    scene()
  })
}

// Returns the name, time and bytes of all that's in the folder and its backup.
fn state_of_sources() -> List<(Text, FileTime, List<u8>?)> {
  ["top", "usb"].flat_map(folder => {
    main_host()
      .run_function(
        () => io.walk("./{folder}", _ => true).map(each => (copy each.name, each.stat.modified))
      )
      .map(((name, modified)) => (copy name, modified, read_file_bytes("{folder}/{name}")))
  })
}

test "whatever fails in a rescue, it leaves no bad file and changes no source" with scenarios {
  with_scattered_letter(() => {
    main_host().run_function(() => io.sync_tree("top"))  // Or a power cut could undo its times.
    before = state_of_sources()
    result = simulate(() => run_command(rescue_letter))
    rescued = read_file_bytes("out/docs/letter")
    expect rescued is none or rescued == letter
    expect read_file_bytes("out/notes") is none and state_of_sources() == before
    if result.stdout.contains("rescued     docs/letter") { expect rescued == letter }
    if rescued is not none {
      expect main_host().run_function(() => io.stat("out/docs/letter"))?.modified
        == FileTime.from_seconds(1)
    }
  })
}

test "a file is rescued whenever one of its sources is spoiled or removed" with scenarios {
  with_scattered_letter(() => {
    source = each("top/docs/letter", "usb/docs/letter", "usb/renamed")
    is_removed = each(true, false)
    operation = each(1..=150)
    (result, change) = sim.pause_at_file_operation(
      operation,
      1m,
      () => run_command(rescue_letter),
      _ => if is_removed { remove_file(source) } else { write_file(source, noise(1_100, seed: 4)) },
    )

    if operation == 150 { expect change is none }  // So no operation was left out.
    expect result.exit_code == 1 and read_file_bytes("out/docs/letter") == letter
  })
}

test "a rescue goes by one manifest while another command saves the next" with scenarios {
  with_scattered_letter(() => {
    other = each("scan top", "accept top notes")
    put("top/todo", "new")
    check_concurrent(rescue_letter, other, reads: ["check top", "check out -m top/.rotcheck"])
  })
}

test "two rescues into one folder take turns" with scenarios {
  with_scattered_letter(() => {
    check_concurrent(rescue_letter, "rescue top docs --into out --from usb", reads: [
      "check out -m top/.rotcheck",
    ])
  })
}
