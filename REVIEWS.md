# Reviews

## 2027-01-07, of bc266fe

Four bugs were found, all in the built program. The program wasn't changed.

**Tried, with nothing else wrong:** odd and non-UTF-8 names, 12,000-byte paths, extreme times, links
and odd spellings for FOLDER, `--manifest` and `--into`, locked files and folders, a full or closed
output, a manifest with each byte changed or cut at each length, one checked folder inside another,
the edges of `--exclude`, and kills and simultaneous scans while files changed. Also 200,000
lookalike files that were moved, damaged, cut, rescued and accepted, and 9,000 random histories with
scans and a rescue, judged by a record of what had really happened to each file. Of the first 3,000,
75 missed some damage. The nine that were read showed bug 1, or a copy taking a missing file's entry.
The other 6,000 avoided those two cases, and all passed.

### Bugs, worst first

**1. A file that's cut where it lies is called new, if its twin was moved and damaged.**

    mkdir -p p/album p/spare
    head -c 200000 /dev/urandom > p/album/v.mp4
    cp -p p/album/v.mp4 p/spare/
    rotcheck init p
    truncate -s 0 p/album/v.mp4
    mv p/spare p/spare2
    touch -r p/spare2/v.mp4 stamp
    printf rot | dd of=p/spare2/v.mp4 conv=notrunc
    touch -r stamp p/spare2/v.mp4
    rotcheck scan p

The right answer is `CUT SHORT album/v.mp4` and `DAMAGED spare2/v.mp4 (from spare/v.mp4)`. README.md
says that a file of 65,536 bytes or more with fewer than 512 left is cut short whatever its time, and
rule 2 keeps its sums. The program does answer so if `spare` is called `aa`. Here it printed:

    new         album/v.mp4
    missing     spare/v.mp4
    DAMAGED     spare2/v.mp4 (from album/v.mp4)

The empty video is recorded as healthy. `rescue p .` then rebuilds only the spare, and once that's
copied back, every scan exits with 0 while album/v.mp4 is empty. Longer stubs go the same way.
NOTES.md lets the order of paths break a tie, but this answer leaves a file at its own path with no
entry, and another entry with no file.

**2. A healthy file is called DAMAGED if one long write was under way during the scan before.**

    import os, subprocess, threading, time
    def rotcheck(command): subprocess.run(["rotcheck", command, "p"])
    os.mkdir("p")
    open("p/img", "wb").write(b"a" * (256 << 20))
    rotcheck("init")
    new, file = b"b" * (256 << 20), os.open("p/img", os.O_WRONLY)
    os.fsync(file)
    writer = threading.Thread(target=lambda: os.write(file, new))
    writer.start(); time.sleep(0.005); rotcheck("scan"); writer.join()
    rotcheck("scan")

The file was edited, and has just the bytes that were written, so by rule 4 it's never damaged. The
first scan should record the finished version, or say that the file kept changing. It said `edited`,
and recorded the sums of a half-written file. The second said `DAMAGED img`, with ranges. `rescue`
from a perfect copy gives INCOMPLETE, so only `accept` ends the alarm. On ext4 this happened in 10 of
10 runs with 256 MiB or 1 GiB, and in none of 5 with 64 MiB.

**3. `rescue` gives up if FOLDER can't be reached, as when its disk has died.**

    mkdir -p disk/p; seq 1000 > disk/p/a; cp -R disk/p usb
    rotcheck init disk/p -m m
    truncate -s 0 disk/p/a; rotcheck scan disk/p -m m
    chmod 0 disk                     # without root's right to ignore that
    rotcheck rescue disk/p . -m m --into out --from usb

It should name disk/p on standard error, rescue `a` from usb, and exit with 0. The owner has settled
that `rescue` goes on if it can't open FOLDER, and rule 13 says so too. It printed
`"disk/p": access is denied`, rescued nothing, and exited with 2. It also stops if the calls on FOLDER
fail with EIO, ENOTCONN or ESTALE (injected by strace), or if FOLDER is a link that loops. It does go
on if FOLDER doesn't exist, or has mode 0 itself.

**4. A manifest from a shell's `<(…)` is refused.**

    rotcheck check p --manifest <(cat p/.rotcheck)

NOTES.md says that a manifest that's given as a pipe can be checked against, so this should print the
report. It printed `"/dev/fd/63": access is denied`, and exited with 2. So does /dev/fd/0, though
/dev/stdin and a named pipe work.

### For the owner to decide
Each of these was seen, and can hurt a user. Most follow from a limit in README.md or NOTES.md.

- **README.md's steps for a rescue can destroy newer work, and don't warn of it.** Delete the last
  line of a 1,000-line text, and a scan calls it CUT SHORT. It stays under suspicion through later
  edits, so `rescue .` and the `cp` put the old version over them all. A healthy file that was moved
  to a suspect's path is chosen too. If that path is now a link, the `cp` overwrites its target, even
  outside the folder. Should the steps keep what they replace?
- **A large cut passes as an edit if the file ends in padding.** An 8.9 MB recording that ended in
  zeros lost 400,000 bytes, and a file of 4,096-byte padded pages lost 50 pages of data. Both were
  `edited`, with exit 0, and lost their sums. NOTES.md has this rule, but README.md's table and limits
  don't, and the owner settled that a cut is suspected damage.
- **Rule 7 has more exceptions than it names.** A still missing file that came back rotten, with its
  old size and time, raised no alarm in three cases. Meanwhile, a copy of it had turned up, or a known
  file had been moved to its path and away again, or a placeholder had been written there. The first
  is easily met: with a disk away, copy any twin of one of its files.
- **Renaming a folder can hide damage in it.** A 200,000-byte file in it that was cut to 100 bytes,
  with a new time, was `new` and `missing`, with exit 0. One that rotted was `new` if a `cp -p` copy
  of it had been made since the last scan.
- **A new time hides damage.** A 60,000-byte file that was cut to 100 bytes, and one that rotted and
  was then touched, were both `edited`, and lost their sums.
- **Packages that give all their files one time raise false alarms.** After x/index.js was deleted,
  an unrelated y/index.js with the same time and another size was DAMAGED.
- **`accept .` on a disk that isn't mounted gives up every suspect's good sums.** With `--manifest`
  and an empty mount point it printed `forgotten`, and exited with 0. Once the disk was back, the
  rotten file was `new`. A scan refuses such a folder. Should `accept`?
- **`accept` saves before it prints.** With its output on a full disk it exited with 2, but the sums
  were given up, and nothing said which.
- **One too wide a pattern gives up sums for good.** `scan --exclude '*'` dropped every entry, even
  that of a file that had just rotted, and exited with 0. That's what the ticket asks for.
- **One lost block can slow a very large rescue.** 200,000 files of one size and header, with renamed
  backups, took 26 s. If just one had a first block that no source had, they took 56 s.
