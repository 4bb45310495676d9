#!/bin/sh
# Drops 40,000 entries on a real disk, by a few patterns among a thousand that match nothing.
set -eu

mkdir -p top/cache top/pics
seq 20000 | (cd top/cache && split -l 1 -a 4)
seq 20001 40000 | (cd top/pics && split -l 1 -a 4 --additional-suffix=.tmp)
seq 40001 45000 | (cd top/pics && split -l 1 -a 4 --additional-suffix=.jpg)
odd=$(printf 'odd\n\377')
echo odd > "top/$odd"
"$PROGRAM" init top > out

{
  (cd top && ls -d cache/* | LC_ALL=C sort)
  printf '%s\n' "\$'odd\\x0a\\xff'"
  (cd top && ls -d pics/*.tmp | LC_ALL=C sort)
} | sed 's/^/dropped     /' > expected
echo '5,000 files now, 45,001 before: 5,000 unchanged, 40,001 dropped (20,002 excluded)' >> expected

set -f
set -- $(seq 1000 | sed 's/^/--exclude=*./') --exclude cache --exclude '*.tmp'
set -- "$@" --exclude "$(printf '*\377')"
"$PROGRAM" scan top "$@" > out
cmp expected out
"$PROGRAM" check top "$@" > out
grep -qx '5,000 files now, 5,000 before: 5,000 unchanged (20,002 excluded)' out

code=0
"$PROGRAM" scan top --exclude '' > out 2> /dev/null || code=$?
[ "$code" = 2 ]
[ ! -s out ]
