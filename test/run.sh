#!/bin/sh
# Runs the built program, $PROGRAM, on a real disk. It starts in an empty folder.
set -eu

# Runs the program, and checks its exit code, and that it prints what's on standard input.
expect() {
  expected_code=$1
  shift
  code=0
  "$PROGRAM" "$@" > out < /dev/null || code=$?
  diff - out
  [ "$code" = "$expected_code" ] || { echo "$*: exited with $code, not $expected_code"; exit 1; }
}

# Overwrites one byte of a file, and puts its time back.
rot() {
  touch -r "$1" stamp
  printf '!' | dd of="$1" bs=1 seek="$2" conv=notrunc 2> /dev/null
  touch -r stamp "$1"
}

mkdir -p top/pics
seq 100000 > top/pics/a.jpg
echo first > top/notes
odd=$(printf 'odd\n\377')
echo odd > "top/$odd"
mkfifo top/pipe
ln -s / top/link
expect 0 init top <<'END'
3 files now, 0 before: 3 new (2 not regular, and skipped)
END

rm top/pipe top/link
echo again > top/notes
rot "top/$odd" 1
expect 1 scan top <<'END'
edited      notes
DAMAGED     $'odd\x0a\xff'
              bytes 0-3 changed
3 files now, 3 before: 1 unchanged, 1 edited, 1 damaged
END
