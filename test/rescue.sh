#!/bin/sh
# Rescues files on a real disk, as README.md shows, and then many files and a large one.
set -eu
umask 022

# Runs the program, and checks its exit code and the last line that it prints.
expect() {
  expected_code=$1
  expected_line=$2
  shift 2
  code=0
  timeout 60 "$PROGRAM" "$@" > report || code=$?
  [ "$code" = "$expected_code" ] && [ "$(tail -n 1 report)" = "$expected_line" ] && return
  echo "$*: exited with $code, after: $(tail -n 1 report)"
  exit 1
}

# Overwrites one byte of a file, and puts its time back.
rot() {
  touch -r "$1" stamp
  printf '!' | dd of="$1" bs=1 seek="$2" conv=notrunc 2> /dev/null
  touch -r stamp "$1"
}

mkdir -p photos/2019
seq 100000 > photos/2019/a.jpg
chmod 750 photos photos/2019
chmod 600 photos/2019/a.jpg
cp -R photos usb
"$PROGRAM" init photos > report
before=$(stat -c %a photos photos/2019; stat -c '%a %y' photos/2019/a.jpg)
rot photos/2019/a.jpg 300000
rot usb/2019/a.jpg 5
expect 1 '1 file now, 1 before: 1 damaged' scan photos
expect 0 '1 file: 1 rescued' rescue photos . --into rescued --from usb
[ "$(stat -c %a rescued)" = 700 ]
cp -R --preserve=timestamps rescued/. photos/
expect 0 '1 file now, 1 before: 1 restored' scan photos
[ "$(stat -c %a photos photos/2019; stat -c '%a %y' photos/2019/a.jpg)" = "$before" ]

# A write that fails leaves the files that fit.
echo first > photos/notes
"$PROGRAM" scan photos > report
(ulimit -f 8; expect 2 '' rescue photos 2019/a.jpg notes --into small 2> errors)
[ "$(ls -A small)" = notes ]
grep -q small/2019/a.jpg errors

# These files have one size, and their copies have other names. Each has lost its third block, and
# each copy its first. Reading every copy for each file would take many minutes.
mkdir many copies
lines() { seq -f '%0511.0f' 40000; }
lines | (cd many && split -l 4 -a 3)
"$PROGRAM" init many > report
lines | sed '1~4s/^0/!/' | (cd copies && split -l 4 -a 3 - copy)
truncate -s 1024 many/*
expect 1 '10,000 files now, 10,000 before: 10,000 cut short' scan many
expect 1 '10,000 files: 10,000 incomplete' rescue many . --into all --from usb
expect 0 '10,000 files: 10,000 rescued' rescue many . --into all --from copies
[ "$(lines | cksum)" = "$(cat all/* | cksum)" ]

# This file has offsets that don't fit in 32 bits. It's sparse, and no draft gets past its gap.
mkdir large
truncate -s 5G large/disk.img
"$PROGRAM" init large > report
rot large/disk.img 30000000
rot large/disk.img 4300000000
expect 1 '1 file: 1 incomplete' rescue large disk.img --into none
grep -qx '              bytes 4299161600-4300210175 not found' report
[ -z "$(ls -A none)" ]
