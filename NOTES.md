# Notes

## Open questions
- **If a file's path has a stub, and a rotten file elsewhere has its size and time, which of them gets
  its sums?** Either it was cut and a copy of it rotted, or it was moved, rotted and replaced, and a
  scan can't tell which. Rule 16 asks for the stub and rule 1 for the other. Today the stub is CUT SHORT,
  and the rotten file is new, unless it has an entry of its own.
- **Should `--exclude` drop a file that's under suspicion?** Today it doesn't, since rule 2 keeps its
  good sums. It isn't read or counted in "files now", but it stays DAMAGED, and the run exits with 1.
  Once you accept it, the next scan can drop it. The alternative is to let a pattern stand for `accept`.
- **Should `check --backup` pass if `--exclude` leaves out a recorded file?** Today it doesn't, by rule
  9. The file is listed as dropped, but the run exits with 3 where it would have with 0, unless that
  file was missing. The alternative is to except such files from rule 9.

The owner has settled these. README.md gives each one's limit.
- A cut, even with a new time, and a new size with the old time, are suspected damage.
- A new file is only taken for a rotten version of a known one if no good copy explains the entry.
- Any file at a suspect's path is that suspect. The entry of a healthy file that was moved there is
  kept as missing.
- A moved file goes with an entry that has just gone, before a still missing one with the same contents.
- A file at a still missing entry's own path is that file, and not a moved twin.
- `rescue` goes on with the backups, whatever keeps it from FOLDER.

## Rules that must always hold
1. A file whose checksums changed while its size and time didn't is reported as suspected damage, by any
   run that doesn't exclude it.
2. A damaged file's good sums are kept until I accept it or put the good bytes back, whatever else
   happens to it. A file that a run tries to read, and can't, keeps its sums too.
3. Every old entry and every present file is accounted for exactly once. An excluded folder stands
   for all the files in it.
4. A file whose bytes are intact is never called damaged, and nor is a healthy one that I edited. This
   bends for the settled answers above, for a large file that's left with under 512 bytes, and for an
   edit that rule 17 takes for rot.
5. Every damaged byte is inside a listed range, and a healthy duplicate has the good sums.
6. My files are never changed. Apart from `rescue`'s OUT, only the manifest is written, whole or not
   at all, and a manifest that is itself damaged is never trusted or replaced.
7. A still missing file that comes back to its path with its old size and time, but other contents,
   is reported as damaged, however long it was away, unless I had its entry forgotten or dropped.
8. `forget` gives up only the missing entries that I named.
9. `check --backup` exits with 0 only if every recorded file, apart from those still missing, was read
   at its path and has its good contents.
10. The program never starts another program.
11. Every file that `rescue` leaves at a recorded path under OUT has that entry's good contents, even
    if a source changes meanwhile or the run is killed.
12. `rescue` changes nothing outside OUT.
13. A chosen file is rescued whenever each of its blocks can be read intact from some source, and OUT
    can hold it.
14. No file is left out, and no entry is dropped, unless a pattern of that run matches a name in its
    path. So without `--exclude`, none is.
15. A rename never passes suspicion to a healthy file that its name, time and contents identify, except
    at a suspect's path.
16. A file that's cut short where it lies keeps its good sums, whatever happens to its twins.
17. A time that was only rounded never hides rot in a file that kept its path and size.

## Other rules
- Only regular files are checked. Links aren't followed, and are counted as skipped, like pipes,
  devices and a top-level lost+found that can't be entered and has no recorded files but missing or
  dropped ones. Each hard link is a file of its own.
- The top-level .rotcheck and its drafts are never checked, even with `--manifest`, and are never
  counted as excluded.
- An excluded name isn't looked up, so a link or a lost+found that matches is counted as excluded, and
  not as skipped. An excluded entry is dropped even if a folder above it can't be seen.
- The argument after `--exclude` is its pattern, even if it begins with a dash.
- An excluded file that's under suspicion keeps its path, so no other file is taken to have moved
  from there. It can still be a copy's original.
- Only `init` makes a manifest, so a lost one is noticed. It looks for one before it reads and again
  after, and refuses to replace it.
- A scan records nothing if its report can't be written, or if the manifest is kept elsewhere and
  the folder has no files, as when its disk isn't mounted. It then exits with 2. An empty folder is
  fine if all its entries are missing already, but not just because they're excluded. A folder in
  which the scan met an excluded name isn't empty.
- A scan with nothing new to record doesn't rewrite the manifest, so that keeps its time. It still
  syncs it, and exits with 2 if it isn't allowed to replace it.
- A run fails with 2, and records nothing, if a part of the manifest that it needs is overwritten
  while it works. Another run's save doesn't do that.
- `init` writes its draft as it reads, so one that's killed leaves the draft for the next save to remove.
- A manifest with missing entries has version 2, which earlier builds refuse as newer. Any other has
  version 1.
- A manifest that's given as a pipe or a device, such as /dev/stdin, can be checked against but not saved.
- Runs on the same folder wait for each other, apart from `check` and `rescue`. Runs on different
  folders don't, so if they save one `--manifest` at once, the last wins.
- A file that has just been written is read after a wait of 20 ms, or 2 s if its time has no
  fraction. One that changes during three reads in a row is unreadable.
- A name that vanishes between its folder's listing and its lookup is UNSEEN for that run, and keeps
  its entry. The rest of the folder is still checked.
- A file of up to 128 KiB whose read fails is tried once more before it's called unreadable.
- A shortened file with a new time is an edit if it had under 65,536 bytes and has 1 to 511 left, or
  if it ends inside a block, lost less than that block's length, and has the same last 32 bytes.
- A file that turns up with a vanished entry's size and time, or its name and time, is taken to be
  that file, and so is damaged if its sums differ. That isn't noticed if a good copy has taken its
  old path, or also has its time. One that has another entry's time and contents, and isn't empty,
  is a copy instead. A still missing entry needs its name, size and time in such a file, and also in
  one at another path that can't be read.
- If several such entries or files fit, the blocks that they share decide, then their names, and then
  the order of their paths.
- A moved file with the contents that a suspect last had may have a healthy entry's too. An entry with
  its name and time comes first, then a suspect with its name, then any entry with its time, and then a
  healthy one with its name. The healthy entry wins a tie. A copy that has a healthy entry's name, time
  and contents is only taken for a suspect of that name that last had those contents.
- A still missing entry only keeps a moved file from its twin that has just gone if it fits the file
  better, and the twin has another file to go with, even a damaged one. A LOST entry counts as just
  gone, however long ago that was. An empty twin still needs the file's name or time.
- A file that was both moved and edited, or moved into a folder that can't be read, is missing.
- A still missing file stays so while its folder can't be seen. A file at its path that can't be read
  is UNREADABLE, and no longer missing. The scan that finds a known file moved onto its path counts
  it as still missing for the last time.
- A file that would be damage to the entry at its path keeps that entry, unless it's a known file that
  has moved there. That takes the other entry's time, where the two differ. Or it takes its contents,
  and either its time or a first block that isn't the old file's. Any clue will do if the old file has
  moved intact, and has no recorded twin. But a file with the entry's size and a rounded time has only
  moved there if it has the other entry's exact time and contents.
- If a file was copied and then changed in place, the twin is a copy and not a move.
- An empty file is never a copy, and has only moved if it kept its name or its time. At the path of
  a file that hasn't moved away, it's that file cut short, unless it brought another time with it.
- At most five healthy duplicates are listed for a file, and the rest are counted.
- `accept` reads the files again, and forgets those that are gone. It changes nothing if one can't
  be read, or if a name covers no file under suspicion.
- `forget` goes by the manifest alone, so it also drops the entry of a missing file that has come
  back since the last scan.
- A name with control characters, or that isn't UTF-8, is printed as `$'…'`, to paste into a shell.
- For `rescue`, a name is exactly a recorded path even with "./" before it or "/" after it.
- `rescue` opens every source, but only reads the blocks that it still needs. So it names each source
  that can't be opened, but a read error only if it meets one. It names each once.
- If FOLDER can't be reached, `rescue` takes `--manifest` and OUT to be outside it, provided that their
  own paths can be followed. So it can't notice an OUT that gets into FOLDER by another way, as from a
  working folder that's below the locked one.
- A manifest in FOLDER or a BACKUP is a source like any other file.
- After a failed write, `rescue` names the file on standard error and goes on with the others. It then
  prints no report. If one chosen path is a folder of another, OUT can't hold both, and that's a failed
  write of the longer one.
- `rescue` syncs each file before it gives it its path. One that's killed can leave drafts at the top
  of OUT, whose names begin with ".unfinished-" and are never recorded paths.
- Rescues into one OUT wait for each other, so the second finds what the first left there.
