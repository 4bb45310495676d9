#!/bin/sh
# Renames and copies many files that look alike, on a real disk.
set -eu
. "$(dirname "$0")/helpers.sh"

# Makes 20,000 files in a folder, each with this text and a time of 10.57 s.
fill() {
  mkdir -p "$1"
  yes "$2" | head -n 20000 | (cd "$1" && split -l 1 -a 4)
  touch -d @10.57 "$1"/*
}

# Each emptied file has an empty namesake, which comes first.
fill code/old/a ''
fill code/old/b text
truncate -s 0 code/old/a/*
run 0 init code
truncate -s 0 code/old/b/*
run 1 scan code
expect_summary '40,000 files now, 40,000 before: 20,000 unchanged, 20,000 cut short'
mv code/old code/new
run 1 scan code
expect_summary '40,000 files now, 40,000 before: 20,000 moved, 20,000 cut short'
[ "$(grep -c '^CUT SHORT   new/b/\(.*\) (from old/b/\1)$' report)" = 20000 ]

# Each emptied file has a twin that has moved and rotted.
fill twins/album good
fill twins/spare good
run 0 init twins
truncate -s 0 twins/album/*
rm -r twins/spare
fill twins/spare2 gold
run 1 scan twins
expect_summary '40,000 files now, 40,000 before: 20,000 cut short, 20,000 damaged'
[ "$(grep -c '^DAMAGED     spare2/\(.*\) (from spare/\1)$' report)" = 20000 ]

# This copy drops the fractions of a second, and half of its files have rotted.
fill disk/a good
fill disk/b good
run 0 init disk
fill disk/b gold
mkdir copy
tar --format=ustar -cf - disk | tar -xf - -C copy 2> /dev/null
run 1 scan copy/disk
expect_summary '40,000 files now, 40,000 before: 20,000 touched, 20,000 damaged'
