#!/bin/sh
# Accepts and then forgets 80,000 files by name, which is about as many as fit on a command line.
set -eu
. "$(dirname "$0")/helpers.sh"

mkdir top
cd top
seq 80000 | split -l 1 -a 4
set -- *
run 0 init .
truncate -s 0 ./*
run 1 scan .

# This takes about a second. Trying each name on each file takes over a minute.
(seconds=20; run 0 accept . "$@")
[ "$(grep -c '^accepted' ../report)" = 80000 ]
run 0 check .
echo '80,000 files now, 80,000 before: 80,000 unchanged' | expect_report

rm -- "$@"
run 0 scan .
run 0 scan .
echo '0 files now, 80,000 before: 80,000 still missing' | expect_report
(seconds=20; run 0 forget . "$@")
printf 'forgotten   %s\n' "$@" | LC_ALL=C sort | expect_report
run 0 check .
echo '0 files now, 0 before' | expect_report
