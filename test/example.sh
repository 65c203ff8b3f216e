#!/bin/sh
# Runs each command that README.md shows after a $, and checks that it prints what's shown under it.
# It runs in an empty folder.
set -eu

project=$(dirname "$0")/..
cp -R "$project/example" .
mkdir tmp
ln -s "$PROGRAM" tmp/renumber

sed -n '/^    \$ /,/^$/s/^    //p' "$project/README.md" > shown
grep -q -- --international shown

sed -n 's/^\$ //p' shown | while read -r command; do
  code=0
  sh -c "$command" < /dev/null > out 2> err || code=$?
  echo "\$ $command"
  cat out err

  # The example's list has entries that need attention.
  case $command in *' apply '*) expected=1 ;; *) expected=0 ;; esac
  [ "$code" = "$expected" ] || echo "The exit code is $code."
done | diff shown -
