# Notes

## Open questions
SPEC.md leaves these open. Each has the answer that the program gives today.

- **Is a file that was cut short damaged?** Yes, even if it has a new time, since an interrupted
  copy gives it one. Its old sums are kept until the user accepts it.
- **What if the size changed, but the time didn't?** That's suspected damage too. A tag editor that
  puts the time back will raise it.
- **Is a deleted file damage?** No. It's reported as missing by one scan, which exits with 0 and
  forgets it. Only a file that was already under suspicion is remembered.

## Rules that must always hold
1. A file whose checksums changed while its size and time didn't is reported as suspected damage.
2. A damaged file's good sums are kept until I accept it or put the good bytes back, whatever else
   happens to it. A file that can't be read keeps its sums too.
3. Every old entry and every present file is accounted for exactly once.
4. A file whose bytes are intact is never called damaged, and nor is one that I rewrote.
5. Every damaged byte is inside a listed range, and a healthy duplicate has the good sums.
6. My files are never changed. Only the manifest is written, whole or not at all, and a manifest
   that is itself damaged is never trusted or replaced.
