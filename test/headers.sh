#!/bin/sh
# Gives a list with other columns, in each way, between lists that are large enough for every core
# to be at work when it comes up. It runs in an empty folder.
set -eu
. "$(dirname "$0")/helpers.sh"

list() { echo "number,area,recorded,$1"; yes "0100,,1999-01-01,$2" | head -n 200000; }

printf 'range A: 01 xx\n' > plan
list name,balance early > before
list balance,name refused > odd
list name,balance late > after
sed 's/^0100/01 00/' before > expected
mkdir saved
echo kept > saved/old
ln -s old saved/link

for name in odd - /dev/stdin; do
  for options in '' '--out saved/old --report saved/new' '--out saved/new --report saved/link'; do
    command="apply plan before $name after $options"
    cat odd | expect_exit 2 "$command"
    [ "$(cat err)" = "renumber: the headers differ in before and $name" ] || wrong "$(cat err)"
    [ -n "$options" ] || cmp out expected || wrong 'the wrong rows were printed'
    [ "$(echo $(ls -A saved) $(cat saved/old))" = 'link old kept' ] || wrong 'a file was saved'
  done
done
