# What the scripts share. Each starts in an empty folder, with the built program in $PROGRAM.
report=$PWD/report

# Runs the program with the arguments after the first, which is the exit code that it has to give.
# What it prints is left in the file `report`. It has a minute, unless $seconds is set.
run() {
  expected_code=$1
  shift
  code=0
  timeout "${seconds:-60}" "$PROGRAM" "$@" > "$report" < /dev/null || code=$?
  [ "$code" = "$expected_code" ] && return
  echo "$1 $2: exited with $code, not $expected_code, after: $(tail -n 1 "$report")"
  exit 1
}

# Checks that the report is just what's on standard input.
expect_report() { diff - "$report"; }

# Checks the report's last line.
expect_summary() {
  [ "$(tail -n 1 "$report")" = "$1" ] && return
  echo "the report ends with \"$(tail -n 1 "$report")\", not \"$1\""
  exit 1
}

# Overwrites one byte of a file, and puts its time back.
rot() {
  touch -r "$1" stamp
  printf '!' | dd of="$1" bs=1 seek="$2" conv=notrunc 2> /dev/null
  touch -r stamp "$1"
}
