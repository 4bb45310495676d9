#!/bin/sh
# Drops 40,000 entries on a real disk, by a few patterns among a thousand that match nothing.
set -eu
. "$(dirname "$0")/helpers.sh"

mkdir -p top/cache top/pics
seq 20000 | (cd top/cache && split -l 1 -a 4)
seq 20001 40000 | (cd top/pics && split -l 1 -a 4 --additional-suffix=.tmp)
seq 40001 45000 | (cd top/pics && split -l 1 -a 4 --additional-suffix=.jpg)
odd=$(printf 'odd\n\377')
echo odd > "top/$odd"
run 0 init top

{
  (cd top && ls -d cache/* | LC_ALL=C sort)
  printf '%s\n' "\$'odd\\x0a\\xff'"
  (cd top && ls -d pics/*.tmp | LC_ALL=C sort)
} | sed 's/^/dropped     /' > expected
echo '5,000 files now, 45,001 before: 5,000 unchanged, 40,001 dropped (20,002 excluded)' >> expected

set -f
set -- $(seq 1000 | sed 's/^/--exclude=*./') --exclude cache --exclude '*.tmp'
set -- "$@" --exclude "$(printf '*\377')"
run 0 scan top "$@"
expect_report < expected
run 0 check top "$@"
expect_summary '5,000 files now, 5,000 before: 5,000 unchanged (20,002 excluded)'

run 2 scan top --exclude '' 2> /dev/null
expect_report < /dev/null
