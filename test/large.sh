#!/bin/sh
# Runs millions of entries through a national plan, and compares all of the output and the report
# with what awk expects. It runs in an empty folder. Set ENTRIES for another size, from 20,000 up.
set -eu

# 600 towns have the codes 0200 to 0799. All gain a 1 in 1995. From 2000, every third one is merged
# into 02x with a longer local number, on one of 20 dates, and every 50th is retired in 2025.
awk -v entries="${ENTRIES:-2000000}" '
function merge_year(town) { return 2000 + town % 20 }

function problem(kind) { print line "," kind > "expected-problems" }

BEGIN {
  print "1995-04-16 move 0 -> 01\nstyle 02x xxxx xxxxx\nstyle 01xxx xxx-xxx" > "plan"
  for (town = 200; town < 800; town++) {
    print "range Town " town ": 0" town " xxxxxx" > "plan"
    if (town % 3 == 0) print merge_year(town) "-04-22 move 01" town " -> 020 " town > "plan"
    else if (town % 50 == 0) print "2025-01-01 retire 01" town > "plan"
  }

  srand(1)
  for (line = 1; line <= entries; line++) {
    # Each line has a phone of its own, except that every 10,000th repeats the first one.
    repeats = line % 10000 == 1
    town = repeats ? 201 : 200 + (line * 7) % 600
    rest = sprintf("%06d", repeats ? 0 : ((int(line / 600) + 1) * 7919) % 1000000)
    year = repeats ? (line == 1 ? 1990 : 2024) : 1990 + int(rand() * 35)
    is_merged = town % 3 == 0
    code = year < 1995 ? "0" town : is_merged && year >= merge_year(town) ? "020" : "01" town
    local = code == "020" ? town rest : rest

    form = int(rand() * 4)
    if (form == 0) number = code local
    else if (form == 1) number = "(" code ") " local
    else if (form == 2) number = code "-" substr(local, 1, 3) " " substr(local, 4)
    else number = substr(local, 1, 3) " " substr(local, 4)
    area = rand() < 0.5 ? code : "Town " town
    print number "," area "," year "-07-01,customer " line > "list"

    if (!is_merged && town % 50 == 0) { problem("retired"); continue }
    if (repeats) clashing[clashes++] = line

    if (is_merged) number = "020 " town substr(rest, 1, 1) " " substr(rest, 2)
    else number = "01" town " " substr(rest, 1, 3) "-" substr(rest, 4)
    if (is_merged && year < merge_year(town)) date = merge_year(town) "-04-22"
    else date = year < 1995 ? "1995-04-16" : year "-07-01"
    print number "," area "," date ",customer " line > "expected"
  }

  for (i = 0; i < clashes; i++) { line = clashing[i]; problem("clash") }
}'

code=0
"$PROGRAM" apply plan list --on 2026-01-01 --out current --report report || code=$?
[ "$code" = 1 ]
cmp current expected
tail -n +2 report | cut -d, -f2,3 | cmp - expected-problems

# The shortest entries there can be put the most in a batch.
printf 'range A: 1\n2000-01-01 move 1 -> 2\n' > plan
{ yes 2,,2001-01-01 | head -n 200000; echo 1,,1999-01-01; } > list
code=0
"$PROGRAM" apply plan list --out current --report report || code=$?
[ "$code" = 1 ]
[ "$(grep -c '^2,,200' current)" = 200001 ]
[ "$(grep -c ',clash,2 was 2 here and 1 at list:200001,$' report)" = 200000 ]

# The longest numbers, moved back and forth seventy times, make the widest records of an entry. Each
# phone is here twice, from different years, and clashes if it had a different number in each.
awk 'function first_digit(year) { return (year - 1950) % 2 }

BEGIN {
  print "range A: 0 xxxxxxxxxxxxxx" > "plan"
  for (year = 1951; year <= 2020; year++) {
    print year "-01-01 move " first_digit(year - 1) " -> " first_digit(year) > "plan"
  }

  print "list,line,problem,detail,entry" > "expected-report"
  for (pair = 0; pair < 15000; pair++) {
    rest = sprintf("%07d%07d", pair * 666, pair * 7919 % 10000000)
    years[0] = 1950 + pair % 71
    years[1] = 1950 + int(pair / 71) % 71
    for (side = 0; side < 2; side++) {
      own = first_digit(years[side]) rest
      other = first_digit(years[1 - side]) rest
      print own ",," years[side] "-07-01" > "list"
      print "0 " rest ",," (years[side] < 2020 ? "2020-01-01" : "2020-07-01") > "expected"
      if (own == other) continue

      detail = "0" rest " was " own " here and " other " at list:" (2 * pair + 2 - side)
      print "list," (2 * pair + 1 + side) ",clash," detail "," > "expected-report"
    }
  }
}'

code=0
"$PROGRAM" apply plan list --on 2026-01-01 --out current --report report || code=$?
[ "$code" = 1 ]
cmp current expected
cmp report expected-report

# 1,023 lines fill as many buckets as there can be, and every line has a clash.
awk 'BEGIN {
  print "2000-01-01 move 1 -> 2" > "plan"
  for (n = 0; n < 1023; n++) {
    printf "range A: 1 %04d\n", n > "plan"
    printf "1%04d,,1999-01-01\n2%04d,,2001-01-01\n", n, n > "list"
  }
}'

code=0
"$PROGRAM" apply plan list --out current --report report || code=$?
[ "$code" = 1 ]
[ "$(tail -n +2 report | cut -d, -f2,3)" = "$(seq 2046 | sed 's/$/,clash/')" ]
