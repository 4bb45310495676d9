import tasks
import server/scenarios {
  check_all_or_nothing, main_host, read_file_bytes, run_command, start_command, write_file,
}
import ../main { on_empty_disk }
import ./scenes { lock, make_link, prints, put }

test "init counts each excluded name once, and neither looks at it nor enters it" with scenarios {
  on_empty_disk(() => {
    for path in ["notes", "-old", "pics/.a", "pics/.cache/.b", "pics/.cache/c"] {
      put("top/{path}", path)
    }

    for link in [".link", "link"] { make_link("top/{link}", target: "notes") }
    for path in [".a", ".cache"] { lock("top/pics/{path}") }

    // The manifest's own draft matches too, and isn't counted.
    expect run_command("init top --exclude .* --exclude -old --exclude top --exclude .a")
      == prints(0, ["1 file now, 0 before: 1 new (1 not regular, and skipped) (4 excluded)"])
  })
}

test "init lists what it can't read, even if it then can't save" with scenarios {
  on_empty_disk(() => {
    put("top/notes", "first")
    put("top/secret", "second")
    lock("top/secret")
    listed = prints(3, [
      "UNREADABLE  secret",
      "              access is denied",
      "2 files now, 0 before: 1 new, 1 unreadable",
    ])

    result = run_command("init top -m nowhere/sums")
    expect result.exit_code == 2 and result.stdout == listed.stdout
    expect run_command("init top") == listed
  })
}

test "init doesn't replace a manifest that another folder's init made meanwhile" with scenarios {
  on_empty_disk(() => {
    put("top/notes", "first")
    write_file("slow/fresh", "This has just been written, so it's only read after a wait.")
    slow = start_command("init slow -m sums")
    _ = tasks.sleep(1ms)
    expect run_command("init top -m sums").exit_code == 0
    expect slow.wait_for_exit(1m) == 2
    expect run_command("check top -m sums") == prints(0, ["1 file now, 1 before: 1 unchanged"])
  })
}

type Delay = Int where 0 <= it <= 900  // in milliseconds

test "whatever appears at the manifest's path while init reads is left as it is" (
  bytes: List<u8>,
  delay: Delay,
) with scenarios {
  on_empty_disk(() => {
    // A file whose time is the current second is only read after a wait of more than 1 s.
    put("top/notes", "first", time: main_host().run_function(() => Clock.now()).seconds())
    (arguments, path) = each(("init top", "top/.rotcheck"), ("init top -m sums", "sums"))
    process = start_command(arguments)
    _ = tasks.sleep(Duration.from_ms(delay))
    write_file(path, bytes)
    expect process.wait_for_exit(1m) == 2 and read_file_bytes(path) == bytes
  })
}

test "whatever fails in an init, there's a whole manifest or none" with scenarios {
  on_empty_disk(() => {
    put("top/notes", "first")

    // A file that fails to be read is rightly left out of the manifest, which `check` would show.
    // This refusal only tells a whole manifest from a missing or a damaged one.
    check_all_or_nothing("init top", reads: ["accept top notes"])
  })
}
