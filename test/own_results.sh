#!/bin/sh
# Redirects each stream to each file, in each way and under each name, with the inputs given in each
# way and with each option. A run whose stream leads to one of its inputs has to be refused before it
# does anything else, and any other run has to give its usual results. It runs in an empty folder.
set -eu
. "$(dirname "$0")/helpers.sh"

files='plan first last other'
printf 'country 44\nrange A: 01 xx\n2000-01-01 move 01 -> 03\n' > plan.kept
printf '0100,,1999-01-01\n?\n' > first.kept
printf '0101,,1999-01-01\n' > last.kept
printf '0102,,1999-01-01\n' > other.kept
for file in $files; do
  cp $file.kept $file
  ln -s $file link-$file
  ln $file hard-$file
done

# Takes the arguments, a redirection, the file that it leads to and a name for that file.
try() {
  for file in $files; do cat $file.kept > $file; done
  rm -f new todo
  run "apply $1 $2 $4"

  if [ $3 = other ]; then
    [ $code = 1 ] || wrong "the exit code is $code"
    cat err other | grep -q '^renumber: 2 written.* 1 unplaced' || wrong 'the entries are wrong'
    return
  fi

  [ $code = 2 ] || wrong "the exit code is $code"
  [ ! -e new ] && [ ! -e todo ] || wrong 'a result was saved'

  # Apart from what the shell has left in the file, there's just one line, which names it.
  case $2 in *'>>') left=$(wc -l < $3.kept) ;; *) left=0 ;; esac
  { cat out err; tail -n +$((left + 1)) $3; } > said
  [ "$(wc -l < said)" = 1 ] && grep -q "^renumber: .*redirected.*$3" said || wrong "$(cat said)"
}

for inputs in 'plan first last' 'link-plan ./first hard-last' 'plan first - < last' \
  'plan /dev/stdin last < first' '/dev/stdin first last < plan'; do
  for options in '' '--out new' '--report todo' '--out new --report todo --international'; do
    for redirection in '>' '>>' '2>' '2>>'; do
      for target in $files; do
        for name in $target link-$target hard-$target; do
          try "$inputs $options" $redirection $target $name
        done
      done
    done
  done
done

# Nothing else that's wrong with the inputs hides it, or adds to the file.
ln -s loop loop
try 'plan missing loop last' '>>' last last
for line in '2001-01-01 move 09 -> 08' 'range B: 01 xx'; do
  echo "$line" >> plan.kept
  try 'plan last' '2>>' plan plan
  try 'plan last' '>>' last last
done

# A device or a terminal doesn't give back what's written to it.
printf 'range A: 01 xx\n' > plan
for list in /dev/null -; do expect_exit 0 "apply plan $list < /dev/null > /dev/null 2>&1"; done

command='apply plan -'
script -qec "\"\$PROGRAM\" $command" /dev/null < last.kept > out || wrong "$(cat out)"
grep -q '01 01,,1999-01-01' out || wrong 'the output is lost'

# A second run of a command with *.csv doesn't take the first one's results for a list.
echo '0100,,1999-01-01,Ann' > a.csv
expect_exit 0 'apply plan *.csv > current.csv'
expect_exit 2 'apply plan *.csv > current.csv'
expect_text err current.csv
[ ! -s current.csv ] || wrong 'rows were written'

rm current.csv
echo '?' >> a.csv
expect_exit 1 'apply plan *.csv 2> report.csv'
expect_exit 2 'apply plan *.csv 2> report.csv'
expect_text report.csv report.csv
[ ! -s out ] || wrong 'rows were written'
