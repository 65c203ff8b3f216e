#!/bin/sh
# Makes each file of each command fail in each way that needs no other user. Whatever else is on the
# command line, a failed read has to exit with 2, and a failed write with 3. It runs in an empty
# folder.
set -eu
. "$(dirname "$0")/helpers.sh"

expect_failure() {
  expect_exit "$1" "> /dev/null $2"
  [ ! -e new ] || wrong 'an output was saved'
}

printf 'range A: 01 xx\n' > plan
printf '0100,,1999-01-01\n?\n' > list
mkdir folder
ln -s loop loop
: > old

expect_failure 2 'check missing'
expect_text err 'no such file or folder'

for bad in missing/file folder loop list/file "$(printf '%0300d' 0)"; do
  expect_failure 2 "check $bad"
  for options in '' '--out new' '--out old' '--report new' '--out new --report old'; do
    expect_failure 2 "apply $bad list $options"
    expect_failure 2 "apply plan $bad $options"
    expect_failure 2 "apply plan list $bad $options"
  done

  expect_failure 3 "apply plan list --out $bad"
  expect_failure 3 "apply plan - --out new --report $bad < list"
done

for lost in '> /dev/full' '>&-'; do
  expect_failure 3 "check plan $lost"
  expect_failure 3 "apply plan list $lost"
  expect_failure 3 "apply plan list --report old $lost"
  expect_failure 3 "apply plan list --out new 2$lost"
done

# These can't take a result, whichever way a stream is written to, and the file stays as it was.
ln -s /dev/null link-null
echo kept > old
for option in --out --report; do
  for bad in link-null /dev/zero '/dev/fd/3 3>> old'; do
    expect_failure 3 "apply plan list $option $bad"
  done
done

[ "$(cat old)" = kept ]

# Two options can't name one stream.
expect_failure 2 'apply plan list --out /dev/stderr --report /dev/stderr'
expect_failure 2 'apply plan list --out /dev/stdout --report /dev/stderr > old 2>&1'
