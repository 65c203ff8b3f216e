#!/bin/sh
# Tries every way to give a list and to place the two results, among a few files and their other
# names. If the three are different files, each result has to be in its own. Otherwise the run has
# to be refused, with nothing saved. It runs in an empty folder.
set -eu
. "$(dirname "$0")/helpers.sh"

printf 'range A: 01 xx\n2000-01-01 move 01 -> 03\n' > plan
printf '0100,,1999-01-01\n?\n' > original
ln -s a link-a
ln -s list link-list

file_of() { basename "$1" | sed 's/^link-//'; }

# Takes how the list is given, how the output and the report are placed, and their names.
try() {
  rm -f a b
  cp original list
  case "$3 $5" in *link-a*) : > a ;; esac

  run "> /dev/null 2>&1 apply plan $1 $2 $3 $4 $5"
  cmp -s list original || wrong 'the list has changed'

  output=$(file_of "$3")
  report=$(file_of "$5")
  case "$2 $3 $4 $5" in
    # Like /dev/stdout, a link to a stream's file stands for the stream, which takes both results.
    *'--out link-a 2> '*a | *'> '*'a --report link-a') overwrites=no ;;
    *) [ "$output" = "$report" ] && overwrites=yes || overwrites=no ;;
  esac

  if [ "$overwrites" = yes ] || [ "$output" = list ] || [ "$report" = list ]; then
    [ "$code" = 2 ] || wrong "the exit code is $code"
    if grep -qs -e '^03 00,' -e ',unplaced,' a b; then wrong 'a result was written'; fi
  else
    [ "$code" = 1 ] || wrong "the exit code is $code"
    grep -q '^03 00,' "$output" || wrong 'the output is lost'
    grep -q ',2,unplaced,' "$report" || wrong 'the report is lost'
  fi
}

# The shell would empty a list before the program began, so only an option names one.
for input in list '- < list' '/dev/stdin < list'; do
  for saved in a ./a link-a b list link-list; do
    for other in a link-a b; do
      try "$input" --out "$saved" --report "$other"
      try "$input" --out "$other" --report "$saved"
      try "$input" --out "$saved" '2>' "$other"
      try "$input" '>' "$other" --report "$saved"
    done
  done
done

# What isn't replaced can be shared, and so can a stream that has no result.
for options in '--out /dev/stdout > a 2>&1' '--report /dev/stderr > a 2>&1' '--out a > a' \
  '--out a --report b 2> b' '--out a --report /dev/null < a' '--report /dev/stdout > a'; do
  expect_exit 1 "> /dev/null 2>&1 apply plan list $options"
  grep -q '^03 00,' a || wrong 'the output is lost'
done

expect_exit 0 'apply plan - --out /dev/null < /dev/null 2> /dev/null'

# A refusal says what would be lost, even if only a stream leads to it.
expect_exit 2 'apply plan - --report list < list'
expect_text err 'list would overwrite standard input'
cmp -s list original || wrong 'the list has changed'
expect_exit 2 'apply plan list --report out'
expect_text err 'out would overwrite standard output'
expect_exit 2 'apply plan list --out err'
expect_text err 'err would overwrite standard error'

# Two names for one new file are refused before anything is saved.
expect_exit 2 'apply plan list --out both --report ./both'
[ ! -e both ] || wrong 'a result was saved'

# An output needn't be a regular file.
echo '0100,,1999-01-01' > list
expect_exit 0 'apply plan list --out /dev/stdout --report /dev/null'
expect_text out '03 00,,2000-01-01'

ln -s /dev/stdout link-stdout
expect_exit 0 'apply plan list --out link-stdout'
expect_text out '03 00,,2000-01-01'
[ "$(wc -l < err)" = 1 ] || wrong "$(cat err)"

mkfifo pipe
timeout 60 cat pipe > piped &
expect_exit 0 'apply plan list --out pipe'
wait
expect_text piped '03 00,,2000-01-01'
