#!/bin/sh
# Runs the built program, $PROGRAM, on a real disk. It starts in an empty folder.
set -eu
. "$(dirname "$0")/helpers.sh"

mkdir -p top/pics
seq 100000 > top/pics/a.jpg
echo first > top/notes
odd=$(printf 'odd\n\377')
echo odd > "top/$odd"
mkfifo top/pipe
ln -s / top/link
run 0 init top
expect_report <<'END'
3 files now, 0 before: 3 new (2 not regular, and skipped)
END

rm top/pipe top/link
echo again > top/notes
rot "top/$odd" 1
run 1 scan top
expect_report <<'END'
edited      notes
DAMAGED     $'odd\x0a\xff'
              bytes 0-3 changed
3 files now, 3 before: 1 unchanged, 1 edited, 1 damaged
END

run 0 accept top "$odd"
expect_report <<'END'
accepted    $'odd\x0a\xff'
END

cp top/pics/a.jpg top/spare.jpg
mv top/pics top/album
rot top/album/a.jpg 300000
run 1 scan top
expect_report <<'END'
copied      spare.jpg (from pics/a.jpg)
DAMAGED     album/a.jpg (from pics/a.jpg)
              bytes 262144-327679 changed
              healthy duplicate: spare.jpg
4 files now, 3 before: 2 unchanged, 1 copied, 1 damaged
END

cp top/spare.jpg top/album/a.jpg
run 0 scan top
expect_report <<'END'
restored    album/a.jpg
4 files now, 4 before: 3 unchanged, 1 restored
END

# A manifest can come through a pipe.
cat top/.rotcheck | "$PROGRAM" check top --manifest /dev/stdin > report
expect_summary '4 files now, 4 before: 4 unchanged'

# A file that's rewritten just after a scan has a new time, however quickly that happens.
for round in 1 2 3 4 5 6 7 8 9; do
  echo "take $round" > top/notes
  run 0 scan top
  grep -qx 'edited      notes' report
done

# This file is shared among the cores, and has offsets that don't fit in 32 bits. It's sparse.
mkdir large
truncate -s 5G large/disk.img
run 0 init large
rot large/disk.img 4300000000
run 1 check large
expect_report <<'END'
DAMAGED     disk.img
              bytes 4299161600-4300210175 changed
1 file now, 1 before: 1 damaged
END

# These files have the same contents, and many have the same name or time.
mkdir many
for folder in $(seq 50); do
  mkdir "many/$folder"
  yes | head -n 1000 | (cd "many/$folder" && split -l 1 -a 3)
done
run 0 init many
for folder in $(seq 50); do mv "many/$folder" "many/$folder-renamed"; done
run 0 scan many
expect_summary '50,000 files now, 50,000 before: 50,000 moved'

# These files all differ, so their moves are simple. Their manifest and their report are long.
mkdir -p simple/a simple/m
seq 20000 | (cd simple/a && split -l 1 -a 4)
seq 20001 25000 | (cd simple/m && split -l 1 -a 4)
run 0 init simple
mv simple/a simple/z
rot simple/z/xaaab 0
{
  ls simple/z | grep -vx xaaab | LC_ALL=C sort | sed 's|.*|moved       z/& (from a/&)|'
  echo 'DAMAGED     z/xaaab (from a/xaaab)'
  echo '              bytes 0-1 changed'
  echo '25,000 files now, 25,000 before: 5,000 unchanged, 19,999 moved, 1 damaged'
} > expected
run 1 scan simple
expect_report < expected
run 1 scan simple
expect_report <<'END'
DAMAGED     z/xaaab
              bytes 0-1 changed
25,000 files now, 25,000 before: 24,999 unchanged, 1 damaged
END
