#!/bin/sh
# Tests the output and exit codes of the built program, $PROGRAM. It runs in an empty folder.
set -eu

# Runs a command, saves what it prints in the files out and err, and checks its exit code.
expect_exit() {
  expected_code=$1
  shift
  code=0
  "$@" > out 2> err || code=$?
  if [ "$code" != "$expected_code" ]; then
    echo "$*: expected exit code $expected_code, but got $code: $(cat err)"
    exit 1
  fi
}

expect_text() {
  grep -qF -- "$2" "$1" || { echo "expected '$2' in $1, but got: $(cat "$1")"; exit 1; }
}

printf 'range A: 01 xx\nrange B: 02 xx\n2000-01-01 move 01 -> 03\n' > plan
expect_exit 0 "$PROGRAM" check plan
expect_text out 'no collisions'

{ cat plan; echo '2001-01-01 move 02 -> 03'; } > unsafe
expect_exit 4 "$PROGRAM" check unsafe
expect_text err 'would both be 0300'

expect_exit 2 "$PROGRAM" check missing
expect_text err 'no such file or folder'

expect_exit 0 "$PROGRAM" --help
expect_text out usage

# A report that's redirected keeps an entry's bytes, even if they aren't UTF-8.
printf '0999,,1999-01-01,M\374ller\a\n' > latin
expect_exit 1 "$PROGRAM" apply plan latin
head -n 1 err | cut -d '"' -f 2 | cmp - latin

# If the report is lost, no output is saved without the entries that were in it.
expect_exit 3 sh -c '"$0" apply plan latin --out new 2> /dev/full' "$PROGRAM"
[ ! -e new ]

# Today is the date in the local time zone, and these two are always on different dates.
printf 'range A: 01 xx\n%s move 01 -> 03\n' "$(TZ=EAST-14 date +%F)" > dated
echo '0100,,1999-01-01' > list
expect_exit 0 env TZ=EAST-14 "$PROGRAM" apply dated list
expect_text out '03 00,'
expect_exit 0 env TZ=WEST+12 "$PROGRAM" apply dated list
expect_text out '01 00,'

# An output needn't be a regular file.
expect_exit 0 "$PROGRAM" apply plan list --out /dev/stdout --report /dev/null
expect_text out '03 00,,2000-01-01'

ln -s /dev/stdout link
expect_exit 0 "$PROGRAM" apply plan list --out link
expect_text out '03 00,,2000-01-01'
[ "$(wc -l < err)" = 1 ]

mkfifo pipe
timeout 60 cat pipe > piped &
expect_exit 0 "$PROGRAM" apply plan list --out pipe
wait
expect_text piped '03 00,,2000-01-01'

# A saved file doesn't replace a list that comes by standard input, or the result that's printed.
cp list kept
expect_exit 2 "$PROGRAM" apply plan - --report list < list
cmp list kept
expect_exit 2 "$PROGRAM" apply plan list --report out
expect_exit 2 "$PROGRAM" apply plan latin --out err

# Two names for one new file are refused before anything is saved.
expect_exit 2 "$PROGRAM" apply plan list --out both --report ./both
[ ! -e both ]

# The exit code says whether it was the reading or the writing that failed.
ln -s loop loop
expect_exit 2 "$PROGRAM" apply plan loop --out new
expect_exit 3 sh -c '"$0" check plan > /dev/full' "$PROGRAM"

# When both results go to standard error, the report doesn't cut the output's lines in two.
printf 'range A: 01 xxxxxx\n2000-01-01 move 01 -> 0345\n' > plan
seq 200000 | awk '{ printf "0%d%06d,,1999-01-01,Ann %d\n", $1 % 12 ? 1 : 9, $1, $1 }' > list
expect_exit 1 "$PROGRAM" apply plan list --out apart
expect_exit 1 "$PROGRAM" apply plan list --out /dev/stderr
grep '^0345 ' err | cmp - apart

# A second run of a command with *.csv doesn't take the first one's results for a list.
echo '01000000,,1999-01-01,Ann' > a.csv
expect_exit 0 sh -c '"$0" apply plan *.csv > current.csv' "$PROGRAM"
expect_exit 2 sh -c '"$0" apply plan *.csv > current.csv' "$PROGRAM"
expect_text err current.csv
[ ! -s current.csv ]

rm current.csv
echo '?' >> a.csv
expect_exit 1 sh -c '"$0" apply plan *.csv 2> report.csv' "$PROGRAM"
expect_exit 2 sh -c '"$0" apply plan *.csv 2> report.csv' "$PROGRAM"
expect_text report.csv report.csv
[ ! -s out ]
