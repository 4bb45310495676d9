#!/bin/sh
# Accepts and then forgets 80,000 files by name, which is about as many as fit on a command line.
set -eu

mkdir top
cd top
seq 80000 | split -l 1 -a 4
"$PROGRAM" init . > ../out
truncate -s 0 ./*
"$PROGRAM" scan . > ../out || [ $? = 1 ]

# This takes about a second. Trying each name on each file takes over a minute.
timeout 20 "$PROGRAM" accept . * > ../out || { echo "accept exited with $?"; exit 1; }
[ "$(grep -c '^accepted' ../out)" = 80000 ]
[ "$("$PROGRAM" check .)" = '80,000 files now, 80,000 before: 80,000 unchanged' ]

set -- *
rm -- "$@"
"$PROGRAM" scan . > ../out
[ "$("$PROGRAM" scan .)" = '0 files now, 80,000 before: 80,000 still missing' ]
timeout 20 "$PROGRAM" forget . "$@" > ../out || { echo "forget exited with $?"; exit 1; }
printf 'forgotten   %s\n' "$@" | LC_ALL=C sort | cmp - ../out
[ "$("$PROGRAM" check .)" = '0 files now, 0 before' ]
