#!/bin/sh
# Sends both results to one file, pipe or terminal, by each of its names. Picking each result's
# lines out of that stream has to give just what's saved when the two are apart. It runs in an empty
# folder.
set -eu
. "$(dirname "$0")/helpers.sh"

printf 'range A: 01 xxxxxx\n2000-01-01 move 01 -> 03\n' > plan
ln -s /dev/stdout link-stdout
ln -s /dev/stderr link-stderr
ln -s all link-all
mkfifo pipe

# Each list adds a piece to both results. Their sizes go from a few bytes to more than a batch, so
# that they end at all kinds of places in a buffer. Some lines are longer than a buffer, and the
# last list's entries clash.
awk 'BEGIN {
  srand(1)
  for (long = "x"; length(long) < 270000; ) long = long long "x"
  for (list = 10; list < 50; list++) {
    share = rand()
    for (count = 1 + int(rand() ^ 4 * 9000); count > 0; count--) {
      note = substr(long, 1, rand() < 0.0001 ? 270000 : rand() * 150)
      printf "0%d%06d,,1999-01-01,%s\n", (rand() < share ? 9 : 1), ++n, note > ("list" list)
    }

    close("list" list)
  }

  for (; n > 0; n -= 20) printf "03%06d,,2001-01-01\n", n > "list50"
}'

apply='"$PROGRAM" apply plan list??'
sh -c "$apply --out output --report rows" 2> summary || [ $? = 1 ]
tail -n +2 rows > printed-rows

# Takes the options, and a command that runs $run and leaves the stream's contents in `all`.
try() {
  : > all
  run="$apply $1; echo \$? > code" sh -c "$2" < /dev/null
  case "$1" in *--report*) report=rows ;; *) report=printed-rows ;; esac
  cat output "$report" summary > expected
  { grep '^03 ' all; grep -v '^03 ' all; } > found || :
  [ "$(cat code)" = 1 ] && cmp found expected || { printf '%s, by %s\n' "$1" "$2"; exit 1; }
}

to_file='sh -c "$run" > all 2>&1 3>&1'
to_pipe='sh -c "$run" 2>&1 3>&1 | cat > all'
to_named_pipe='cat pipe > all & sh -c "$run" > pipe 2>&1; wait'
to_terminal='script -qc "$run" /dev/null | tr -d "\r" > all'

for option in --out --report; do
  for stream in "$to_file" "$to_pipe"; do
    for name in /dev/stdout /dev/stderr /dev/fd/3 link-stdout link-stderr; do
      try "$option $name" "$stream"
    done
  done

  try "$option link-all" "$to_file"
  try "$option pipe" "$to_named_pipe"
  for name in /dev/stdout /dev/stderr /dev/tty; do try "$option $name" "$to_terminal"; done
done

for stream in "$to_file" "$to_pipe" "$to_terminal"; do try '' "$stream"; done
try '--out /dev/tty --report /dev/stderr' "$to_terminal"

# Here only one of the standard streams leads there.
try '--out /dev/stderr' 'sh -c "$run" > /dev/null 2> all'
try '--report link-stdout' 'sh -c "$run" > all 2> err; cat err >> all'
try '--report link-stdout' 'sh -c "$run" 2> err | cat > all; cat err >> all'

# A file that a stream adds to keeps what it had.
for name in /dev/stdout /dev/./stdout /dev/fd/1 /dev/stderr link-stdout link-all; do
  echo kept > all
  "$PROGRAM" apply plan list10 --out $name >> all 2>&1 || [ $? = 1 ]
  [ "$(head -n 1 all)" = kept ] || { echo "--out $name emptied the file"; exit 1; }
done

# When both results go to standard error, the report doesn't cut the output's lines in two.
printf 'range A: 01 xxxxxx\n2000-01-01 move 01 -> 0345\n' > plan
seq 200000 | awk '{ printf "0%d%06d,,1999-01-01,Ann %d\n", $1 % 12 ? 1 : 9, $1, $1 }' > list
expect_exit 1 'apply plan list --out apart'
expect_exit 1 'apply plan list --out /dev/stderr'
grep '^0345 ' err | cmp - apart
