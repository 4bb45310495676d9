# Reviews

Bugs 1, 3 and 5 have since been fixed, and a copy that rounds the times no longer hides rot. Bugs 2, 4,
6, 7 and 8 are open.

## 2027-01-07, of bc266fe

Four bugs were found, all in the built program. The program wasn't changed.

**Tried, with nothing else wrong:** odd and non-UTF-8 names, 12,000-byte paths, extreme times, links
and odd spellings for FOLDER, `--manifest` and `--into`, locked files and folders, a full or closed
output, a manifest with each byte changed or cut at each length, one checked folder inside another,
the edges of `--exclude`, and kills and simultaneous scans while files changed. Also 200,000
lookalike files that were moved, damaged, cut, rescued and accepted, and 9,000 random histories with
scans and a rescue, judged by a record of what had really happened to each file. Of the first 3,000,
75 missed some damage. The nine that were read showed bug 1, or a copy taking a missing file's entry.
The other 6,000 avoided those two cases, and all passed.

### Bugs, worst first

**1. A file that's cut where it lies is called new, if its twin was moved and damaged.**

    mkdir -p p/album p/spare
    head -c 200000 /dev/urandom > p/album/v.mp4
    cp -p p/album/v.mp4 p/spare/
    rotcheck init p
    truncate -s 0 p/album/v.mp4
    mv p/spare p/spare2
    touch -r p/spare2/v.mp4 stamp
    printf rot | dd of=p/spare2/v.mp4 conv=notrunc
    touch -r stamp p/spare2/v.mp4
    rotcheck scan p

The right answer is `CUT SHORT album/v.mp4` and `DAMAGED spare2/v.mp4 (from spare/v.mp4)`. README.md
says that a file of 65,536 bytes or more with fewer than 512 left is cut short whatever its time, and
rule 2 keeps its sums. The program does answer so if `spare` is called `aa`. Here it printed:

    new         album/v.mp4
    missing     spare/v.mp4
    DAMAGED     spare2/v.mp4 (from album/v.mp4)

The empty video is recorded as healthy. `rescue p .` then rebuilds only the spare, and once that's
copied back, every scan exits with 0 while album/v.mp4 is empty. Longer stubs go the same way.
NOTES.md lets the order of paths break a tie, but this answer leaves a file at its own path with no
entry, and another entry with no file.

**2. A healthy file is called DAMAGED if one long write was under way during the scan before.**

    import os, subprocess, threading, time
    def rotcheck(command): subprocess.run(["rotcheck", command, "p"])
    os.mkdir("p")
    open("p/img", "wb").write(b"a" * (256 << 20))
    rotcheck("init")
    new, file = b"b" * (256 << 20), os.open("p/img", os.O_WRONLY)
    os.fsync(file)
    writer = threading.Thread(target=lambda: os.write(file, new))
    writer.start(); time.sleep(0.005); rotcheck("scan"); writer.join()
    rotcheck("scan")

The file was edited, and has just the bytes that were written, so by rule 4 it's never damaged. The
first scan should record the finished version, or say that the file kept changing. It said `edited`,
and recorded the sums of a half-written file. The second said `DAMAGED img`, with ranges. `rescue`
from a perfect copy gives INCOMPLETE, so only `accept` ends the alarm. On ext4 this happened in 10 of
10 runs with 256 MiB or 1 GiB, and in none of 5 with 64 MiB.

**3. `rescue` gives up if FOLDER can't be reached, as when its disk has died.**

    mkdir -p disk/p; seq 1000 > disk/p/a; cp -R disk/p usb
    rotcheck init disk/p -m m
    truncate -s 0 disk/p/a; rotcheck scan disk/p -m m
    chmod 0 disk                     # without root's right to ignore that
    rotcheck rescue disk/p . -m m --into out --from usb

It should name disk/p on standard error, rescue `a` from usb, and exit with 0. The owner has settled
that `rescue` goes on if it can't open FOLDER, and rule 13 says so too. It printed
`"disk/p": access is denied`, rescued nothing, and exited with 2. It also stops if the calls on FOLDER
fail with EIO, ENOTCONN or ESTALE (injected by strace), or if FOLDER is a link that loops. It does go
on if FOLDER doesn't exist, or has mode 0 itself.

**4. A manifest from a shell's `<(…)` is refused.**

    rotcheck check p --manifest <(cat p/.rotcheck)

NOTES.md says that a manifest that's given as a pipe can be checked against, so this should print the
report. It printed `"/dev/fd/63": access is denied`, and exited with 2. So does /dev/fd/0, though
/dev/stdin and a named pipe work.

### For the owner to decide
Each of these was seen, and can hurt a user. Most follow from a limit in README.md or NOTES.md.

- **README.md's steps for a rescue can destroy newer work, and don't warn of it.** Delete the last
  line of a 1,000-line text, and a scan calls it CUT SHORT. It stays under suspicion through later
  edits, so `rescue .` and the `cp` put the old version over them all. A healthy file that was moved
  to a suspect's path is chosen too. If that path is now a link, the `cp` overwrites its target, even
  outside the folder. Should the steps keep what they replace?
- **A large cut passes as an edit if the file ends in padding.** An 8.9 MB recording that ended in
  zeros lost 400,000 bytes, and a file of 4,096-byte padded pages lost 50 pages of data. Both were
  `edited`, with exit 0, and lost their sums. NOTES.md has this rule, but README.md's table and limits
  don't, and the owner settled that a cut is suspected damage.
- **Rule 7 has more exceptions than it names.** A still missing file that came back rotten, with its
  old size and time, raised no alarm in three cases. Meanwhile, a copy of it had turned up, or a known
  file had been moved to its path and away again, or a placeholder had been written there. The first
  is easily met: with a disk away, copy any twin of one of its files.
- **Renaming a folder can hide damage in it.** A 200,000-byte file in it that was cut to 100 bytes,
  with a new time, was `new` and `missing`, with exit 0. One that rotted was `new` if a `cp -p` copy
  of it had been made since the last scan.
- **A new time hides damage.** A 60,000-byte file that was cut to 100 bytes, and one that rotted and
  was then touched, were both `edited`, and lost their sums.
- **Packages that give all their files one time raise false alarms.** After x/index.js was deleted,
  an unrelated y/index.js with the same time and another size was DAMAGED.
- **`accept .` on a disk that isn't mounted gives up every suspect's good sums.** With `--manifest`
  and an empty mount point it printed `forgotten`, and exited with 0. Once the disk was back, the
  rotten file was `new`. A scan refuses such a folder. Should `accept`?
- **`accept` saves before it prints.** With its output on a full disk it exited with 2, but the sums
  were given up, and nothing said which.
- **One too wide a pattern gives up sums for good.** `scan --exclude '*'` dropped every entry, even
  that of a file that had just rotted, and exited with 0. That's what the ticket asks for.
- **One lost block can slow a very large rescue.** 200,000 files of one size and header, with renamed
  backups, took 26 s. If just one had a first block that no source had, they took 56 s.

## 2027-01-07, a second review, of 6110754

Four more bugs were found, and are numbered on from those above, which are still open. The program
wasn't changed.

**Tried, with nothing else wrong:** signals during a scan and a rescue, closed or slow standard error
with 60,000 warnings, few file descriptors, a file under a lease, names that look like options, a
255-byte manifest name, 4,685 random names that were rescued and then pasted from the report into
`accept`, 400,000 identical files in one folder, and a rescue of 500 lost parts among 1,000 of one
size. Also about 4,000 runs of the six commands, in each of which strace made one file call fail.
And 6,000 random histories of five scans, judged for false alarms as well as missed damage. Of those,
42 failed and were shrunk. The 20 that were read showed bug 1, bug 5, a copy of a rotten file, or a
limit that README.md or NOTES.md gives.

### Bugs, worst first

**5. Renaming a folder can move the suspicion to a healthy file, and clear the damaged one.**

    mkdir -p p/code/a p/code/b
    touch p/code/a/__init__.py
    seq 1000 > p/code/b/__init__.py
    cp -R p usb
    rotcheck init p
    truncate -s 0 p/code/b/__init__.py
    rotcheck scan p                  # CUT SHORT code/b/__init__.py, rightly
    mv p/code p/work
    rotcheck scan p

The right answer is that work/a/\_\_init\_\_.py has moved, and work/b/\_\_init\_\_.py is still CUT
SHORT. The first has its own entry's name, time and contents, so by rule 4 it's never damaged. By rule
2 the second keeps its good sums. The program printed:

    moved       work/b/__init__.py (from code/a/__init__.py)
    CUT SHORT   work/a/__init__.py (from code/b/__init__.py)

README.md's steps for a rescue then write b's contents into a. The next scan says `restored` and exits
with 0, with both files wrong. The same was seen in two other forms:
- Copy a healthy 2020/b.jpg over a DAMAGED 2019/a.jpg by mistake, and scan. Delete 2019/a.jpg, so that
  it's LOST, and later rename 2020 to trip. The intact trip/b.jpg is `DAMAGED (from 2019/a.jpg)`, and the
  rescue steps overwrite it with the other photo. Nothing was moved to a suspect's path.
- Cut a/cover.jpg and b/cover.jpg to nothing, keeping their different times, and scan. Rename a to z,
  and b to y. Each cover gets the other's entry, though NOTES.md says that its name and time identify it.

**6. Piping a long report into `forget` hangs for ever.**

    mkdir -p p/holiday; echo x > p/keep
    seq 50000 | (cd p/holiday; split -l 1 -a 4)
    rotcheck init p
    rm -r p/holiday
    rotcheck scan p | sed -n 's/^missing *//p' | xargs rotcheck forget p

It should forget the 50,000 entries, as it does with 20,000. NOTES.md lets runs wait for each other,
but here neither ever ends, and nothing is recorded. After 10 s it prints `waiting for the lock on
p/.: end the run that has it`, with advice about WASI. A `while read` loop in place of `xargs` worked
with 5,000 files, and hung with 20,000.

**7. Files from a camera whose clock is ahead are read at the pace that they were taken.**

    mkdir p; now=$(date +%s)
    for i in $(seq 100 159); do
      echo $i > p/$i.jpg; touch -d @$((now + 3 * (i - 110))) p/$i.jpg
    done
    time rotcheck init p

This is a time-lapse, with a frame every 3 s and times in whole seconds, as a FAT card in the wrong
time zone gives. NOTES.md allows a wait of 2 s for a file that has just been written. The run took
149 s for 240 bytes, until the clock had passed the last frame's time, and a `check` after it took
4 ms. Frames of 3 MiB, with the last a minute ahead, took 4 s on four cores. But they took the whole
minute with `STET_CORES=1`, which README.md advises for a spinning disk.

**8. One file with a wild size makes `scan` and `check` panic.** This needs a disk that allows such a
size, as tmpfs does and ext4 doesn't.

    mkdir p; seq 1000 > p/a; echo b > p/b
    rotcheck init p
    touch -r p/a stamp; truncate -s +1E p/a; touch -r stamp p/a
    rotcheck scan p

That's one flipped bit in the file's size. A new size with the old time is suspected damage, so `a`
should be DAMAGED, or at least UNREADABLE, and the rest reported. It printed `stopped: Where at
src/reading.stet:35 (not a valid Size)` and a trace, and exited with 101. There was no report, and
nothing named the file. 100 PiB does the same.

### For the owner to decide
Each of these was seen, and can hurt a user.

- **The manifest shows private files to anyone who can enter the top folder.** With the usual umask it
  has mode 644. It lists the names in a subfolder of mode 700, and its sums give away a short secret.
  Checking 10,000 guesses against it printed `moved 4821 (from private/pin)`. Should `init` make it
  private, as `rescue` does OUT?
- **A copy that rounds the times hides rot.** After the folder and its manifest were copied by `tar`,
  which drops fractions of a second, a rotten file was `edited`, with exit 0, and lost its sums. Nobody
  had touched it, and moving to a new disk is just when one would scan. Should a time that was only
  rounded count as the old one?
- **A file that's written through a mapping is a false alarm.** Write to a page, scan, and write to it
  again, as a database may. The time doesn't change, so the healthy file is DAMAGED. Rule 1 asks for that
  and rule 4 forbids it, and README.md's limits don't mention it.
- **A scan during `slow-command > file` leaves a lasting alarm.** The file is empty for a moment, and so
  CUT SHORT. The finished version is then DAMAGED until it's accepted, and `rescue .` chooses it.
- **A copy of a file that's known to be damaged is recorded as healthy.** It's just `new`, though it has
  the very contents that the same report calls DAMAGED.
- **A wild size that doesn't panic is still read in full.** A small file that gained 256 GiB of holes,
  and kept its time, took 75 s, though its size alone shows the damage. ext4 allows 16 TiB.
- **`flock photos rotcheck scan photos` waits for ever,** since the program locks the folder itself. No
  page says that it does.
