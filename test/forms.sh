#!/bin/sh
# Runs millions of entries through a plan twice: in national form, and with a third of them in the
# other forms. The results have to agree, apart from the extensions and the foreign lines. The second
# list then goes through with --international. It prints the times, and runs in an empty folder. Set
# ENTRIES for another size, up to ten million.
set -eu

cat > plan <<END
country 44 trunk 0 exit 00
range London: 0171 xxx xxxx
2000-04-22 move 0171 -> 020 7
2010-01-01 retire 020 7999
style (020) xxxx xxxx
END

awk -v entries="${ENTRIES:-2000000}" 'BEGIN {
  srand(1)
  split("+44 ,(+44) ,+44 (0),0044 ,0044 (0)", leads, ",")
  split("x, X , ext, Ext. ", words, ",")
  for (line = 1; line <= entries; line++) {
    # Every 1,000th line has the phone of the one before, in its later form, so the two clash.
    repeats = line % 1000 == 0
    if (!repeats) local = sprintf("%07d", line * 7919 % 10000000)
    own = (repeats ? "20 7" : "171 ") local
    date = repeats ? "2005-01-01" : "1996-01-01"
    number = "0" own
    extension = ""
    form = int(rand() * 12)

    if (form == 0) {
      foreign = "+33 1 " local " ext. 5,," date ",customer " line
      print foreign > "mixed"
      print foreign > "expected"
      print foreign > "expected-dialled"
      print "" > "national"
      continue
    }

    if (form <= 2) number = leads[1 + line % 5] own
    if (form == 2 || form == 3) {
      digits = substr("0" local, 1, 1 + line % 6)
      number = number words[1 + line % 4] digits
      extension = " x" digits
    }

    print "0" own ",London," date ",customer " line > "national"
    print number ",London," date ",customer " line > "mixed"
    if (local ~ /^999/) continue

    rest = extension ",London," (repeats ? date : "2000-04-22") ",customer " line
    print "(020) 7" substr(local, 1, 3) " " substr(local, 4) rest > "expected"
    print "+44207" local rest > "expected-dialled"
  }
}'

timed_apply() {
  label=$1
  shift
  start=$(date +%s%N)
  code=0
  "$PROGRAM" apply plan list --on 2026-01-01 "$@" 2> $label-summary || code=$?
  echo "$label: $((($(date +%s%N) - start) / 1000000)) ms"
  cat $label-summary
  [ "$code" = 1 ]
}

for form in national mixed; do
  mv $form list
  timed_apply $form --out current --report report
  cut -d, -f1-4 report > $form-problems
done

cmp current expected
cmp national-problems mixed-problems
grep -q ,clash, report
grep -q ,retired, report

timed_apply dialled --international --out dialled --report dialled-report
cmp dialled expected-dialled
cmp dialled-report report
cmp dialled-summary mixed-summary

# Here the output grows the most: each of the shortest entries gets the longest style and a space.
printf 'country 4 trunk 1\nrange A: 1\nstyle %s1\n' "-------------------------------" > plan
yes +4x123456,,2001-01-01 | head -n 200000 > list
"$PROGRAM" apply plan list --out current
[ "$(grep -c '^-\{31\}1 x123456,,2001-01-01$' current)" = 200000 ]
