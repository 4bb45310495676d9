#!/bin/sh
# Rescues files on a real disk, as README.md shows, and then many files and a large one.
set -eu
. "$(dirname "$0")/helpers.sh"
umask 022

mkdir -p photos/2019
seq 100000 > photos/2019/a.jpg
chmod 750 photos photos/2019
chmod 600 photos/2019/a.jpg
cp -R photos usb
run 0 init photos
before=$(stat -c %a photos photos/2019; stat -c '%a %y' photos/2019/a.jpg)
rot photos/2019/a.jpg 300000
rot usb/2019/a.jpg 5
run 1 scan photos
expect_summary '1 file now, 1 before: 1 damaged'
run 0 rescue photos . --into rescued --from usb
expect_summary '1 file: 1 rescued'
[ "$(stat -c %a rescued)" = 700 ]
cp -R --preserve=timestamps rescued/. photos/
run 0 scan photos
expect_summary '1 file now, 1 before: 1 restored'
[ "$(stat -c %a photos photos/2019; stat -c '%a %y' photos/2019/a.jpg)" = "$before" ]

# A write that fails leaves the files that fit.
echo first > photos/notes
run 0 scan photos
(ulimit -f 8; run 2 rescue photos 2019/a.jpg notes --into small 2> errors)
expect_report < /dev/null
[ "$(ls -A small)" = notes ]
grep -q small/2019/a.jpg errors

# These files have one size, and their copies have other names. Each has lost its third block, and
# each copy its first. Reading every copy for each file would take many minutes.
mkdir many copies
lines() { seq -f '%0511.0f' 40000; }
lines | (cd many && split -l 4 -a 3)
run 0 init many
lines | sed '1~4s/^0/!/' | (cd copies && split -l 4 -a 3 - copy)
truncate -s 1024 many/*
run 1 scan many
expect_summary '10,000 files now, 10,000 before: 10,000 cut short'
run 1 rescue many . --into all --from usb
expect_summary '10,000 files: 10,000 incomplete'
run 0 rescue many . --into all --from copies
expect_summary '10,000 files: 10,000 rescued'
[ "$(lines | cksum)" = "$(cat all/* | cksum)" ]

# This file has offsets that don't fit in 32 bits. It's sparse, and no draft gets past its gap.
mkdir large
truncate -s 5G large/disk.img
run 0 init large
rot large/disk.img 30000000
rot large/disk.img 4300000000
run 1 rescue large disk.img --into none
expect_summary '1 file: 1 incomplete'
grep -qx '              bytes 4299161600-4300210175 not found' report
[ -z "$(ls -A none)" ]
