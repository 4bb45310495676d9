# Notes

## Open questions
There are none.

## Rules that must always hold
1. A file whose checksums changed while its size and time didn't is reported as suspected damage. A time
   that was only rounded counts as unchanged if the file kept its path and size. The exceptions are:
   - The run excludes the file.
   - The file has also moved, and its old path has a good copy or a stub, or a good copy has kept its
     time. That one gets the sums, and the rotten file is new, unless it has an entry of its own.
   - The file was still missing, and has turned up under another name.
   - The file has moved or its time was rounded, and it now has another entry's exact time and contents.
2. A damaged file's good sums are kept until I accept it or put the good bytes back, whatever else
   happens to it. No pattern stands for `accept`. A file that's cut short where it lies keeps them
   whatever happens to its twins, and so does a file that a run tries to read, and can't.
3. Every old entry and every present file is accounted for exactly once. An excluded folder stands
   for all the files in it.
4. A file whose bytes are intact is never called damaged, and nor is a healthy one that I edited, apart
   from the false alarms that README.md lists. A rename never passes suspicion to a healthy file that
   its name, time and contents identify, except at a suspect's path.
5. Every damaged byte is inside a listed range, and a healthy duplicate has the good sums.
6. My files are never changed, and no other program is started. `rescue` changes nothing outside OUT.
   The other commands write only the manifest, whole or not at all. A manifest that is itself damaged
   is never trusted or replaced.
7. A still missing file that comes back to its path with its old size and time, but other contents,
   is reported as damaged, however long it was away. The exceptions are the ways to lose its entry first:
   - I had the entry forgotten or dropped.
   - A good copy turned up, and took the entry as a move.
   - A scan found that a known file had moved to its path.
   - A scan found a placeholder at its path, and took that for an edit.
8. `forget` gives up only the missing entries that I named.
9. `check --backup` exits with 0 only if every recorded file, apart from those still missing, was read
   at its path and has its good contents. So it doesn't pass if `--exclude` leaves one of those out.
10. Every file that `rescue` leaves at a recorded path under OUT has that entry's good contents, even
    if a source changes meanwhile or the run is killed.
11. A chosen file is rescued whenever each of its blocks can be read intact from some source, and OUT
    can hold it.
12. No file is left out, and no entry is dropped, unless a pattern of that run matches a name in its path.

## Other rules
### Reading a folder
- Only regular files are checked. Links aren't followed, and are counted as skipped, like pipes,
  devices and a top-level lost+found that can't be entered and has no recorded files but missing or
  dropped ones. Each hard link is a file of its own.
- The top-level .rotcheck and its drafts are never checked, even with `--manifest`, and are never
  counted as excluded.
- An excluded name isn't looked up, so a link or a lost+found that matches is counted as excluded, and
  not as skipped. An excluded entry is dropped even if a folder above it can't be seen.
- The argument after `--exclude` is its pattern, even if it begins with a dash.
- A file that has just been written is read after a wait of 20 ms, or 2 s if its time has no
  fraction. One that changes during three reads in a row is unreadable.
- A file of up to 128 KiB whose read fails is tried once more before it's called unreadable.
- A name that vanishes between its folder's listing and its lookup is UNSEEN for that run, and keeps
  its entry. The rest of the folder is still checked.

### Pairing files with entries
- A file that would be damage to the entry at its path keeps that entry, unless it's a known file that
  has moved there. That takes the other entry's time, where the two differ. Or it takes its contents,
  and either its time or a first block that isn't the old file's. Any clue will do if the old file has
  moved intact, and has no recorded twin. But a file with the entry's size and a rounded time has only
  moved there if it has the other entry's exact time and contents.
- If a file was copied and then changed in place, the twin is a copy and not a move.
- A file that was both moved and edited, or moved into a folder that can't be read, is missing.
- A file that turns up with a vanished entry's size and time, or its name and time, is taken to be
  that file, and so is damaged if its sums differ. One that has another entry's time and contents, and
  isn't empty, is a copy instead. If several such entries or files fit, the blocks that they share
  decide, then their names, and then the order of their paths.
- An empty file is never a copy, and has only moved if it kept its name or its time. At the path of
  a file that hasn't moved away, it's that file cut short, unless it brought another time with it.
- A moved file with the contents that a suspect last had may have a healthy entry's too. An entry with
  its name and time comes first, then a suspect with its name, then any entry with its time, and then a
  healthy one with its name. The healthy entry wins a tie. A copy that has a healthy entry's name, time
  and contents is only taken for a suspect of that name that last had those contents.
- An excluded file that's under suspicion keeps its path, so no other file is taken to have moved
  from there. It can still be a copy's original.
- Against a still missing twin, a LOST entry counts as just gone, however long ago that was.
- A still missing file stays so while its folder can't be seen. A file that can't be read is taken for
  it if it has its path, or its name, size and time. It's then UNREADABLE, and no longer missing. The
  scan that finds a known file moved onto its path counts it as still missing for the last time.

### The report
- At most five healthy duplicates are listed for a file, and the rest are counted.
- A name with control characters, or that isn't UTF-8, is printed as `$'…'`, to paste into a shell.

### The manifest
- Only `init` makes a manifest, so a lost one is noticed. It looks for one before it reads and again
  after, and refuses to replace it. It writes its draft as it reads, so one that's killed leaves the
  draft for the next save to remove.
- A scan records nothing if its report can't be written, or if the manifest is kept elsewhere and
  the folder has no files, as when its disk isn't mounted. It then exits with 2. An empty folder is
  fine if all its entries are missing already, but not just because they're excluded. A folder in
  which the scan met an excluded name isn't empty.
- A scan with nothing new to record doesn't rewrite the manifest, so that keeps its time. It still
  syncs it, and exits with 2 if it isn't allowed to replace it.
- A run fails with 2, and records nothing, if a part of the manifest that it needs is overwritten
  while it works. Another run's save doesn't do that.
- A manifest with missing entries has version 2, which earlier builds refuse as newer. Any other has
  version 1.
- `check` and `rescue` don't wait for other runs on their folder. Nor do runs on different folders wait
  for each other, so if they save one `--manifest` at once, the last wins.
- `accept` reads the files again, and changes nothing if one can't be read.
- `forget` goes by the manifest alone, so it also drops the entry of a missing file that has come
  back since the last scan.

### Rescuing
- A name is exactly a recorded path even with "./" before it or "/" after it.
- `rescue` opens every source, but only reads the blocks that it still needs. So it names each source
  that can't be opened, but a read error only if it meets one. It names each once.
- A manifest in FOLDER or a BACKUP is a source like any other file.
- If FOLDER can't be reached, `rescue` takes `--manifest` and OUT to be outside it, provided that their
  own paths can be followed. So it can't notice an OUT that gets into FOLDER by another way, as from a
  working folder that's below the locked one.
- A file that can't be written is named on standard error. If one chosen path is a folder of another,
  OUT can't hold both, and that's a failed write of the longer one.
- Rescues into one OUT wait for each other, so the second finds what the first left there.
