#!/bin/sh
# Times $PROGRAM on a company's whole customer base. It makes the files plan, north and south in the
# current folder, unless they're there from an earlier run. Set ENTRIES for another size.
set -eu

# 600 towns have the codes 0200 to 0799, and all gain a 1 in 1995. Each of a town's 10 blocks then
# has a rule of its own, on one of 300 dates. It's merged into 020, lengthened or retired.
[ -f plan ] || awk -v entries="${ENTRIES:-30000000}" '
function below(n) { return int(rand() * n) }

function pick(words, count) { return words[1 + below(count)] }

function punctuated(code, local,   form, half) {
  form = below(10)
  half = int(length(local) / 2)
  if (form < 2) return code local
  local = substr(local, 1, half) (form % 2 ? " " : "-") substr(local, half + 1)
  if (code == "") return local
  return form < 5 ? "(" code ") " local : code (form < 8 ? " " : form == 8 ? "/" : ".") local
}

BEGIN {
  srand(1)
  split("Ash Brad Carl Dun Elm Fair Glen Hart Ing Kirk Lang Mel Nor Oak Pen Red Stan Thorn Wal York", \
    stems)
  split("ford ton by ham wick field bury mouth dale borough", endings)
  split(",East ,Great ", sides, ",")
  split("Ann Bo Catherine Dev Eleanor Femi George Hana Ian Josephine Kit Mohammed", firsts)
  split("Ng Smith Okafor Williams Patel Jones MacDonald Li Kowalski Featherstone", lasts)
  for (i = 0; i < 35 * 12 * 28; i++) {
    days[i] = sprintf("%d-%02d-%02d", 1990 + int(i / 336), 1 + int(i / 28) % 12, 1 + i % 28)
  }

  national = 5 * 336 + 3 * 28 + 15
  print days[national] " move 0 -> 01" > "plan"
  print "style (020) xxxx xxxxx\nstyle 01xxx xxx xxxx\nstyle 01xxx xxx-xxx" > "plan"
  for (town = 200; town < 800; town++) {
    names[town] = sides[int(town / 200)] stems[1 + town % 20] endings[1 + int(town / 20) % 10]
    print "range " names[town] ": 0" town " xxxxxx" > "plan"
    for (digit = 0; digit < 10; digit++) {
      block = town * 10 + digit
      changed[block] = 6 * 336 + 32 * below(300)
      is_retired[block] = below(50) == 0
      if (is_retired[block]) rule = "retire 01" block
      else if (town % 2) rule = "move 01" block " -> 020 " block
      else rule = "move 01" block " -> 01" town " " digit digit
      print days[changed[block]] " " rule > "plan"
    }
  }

  print "number,area,recorded,account,name" > "north"
  print "number,area,recorded,account,name" > "south"
  for (entry = 0; entry < entries; entry++) {
    # Phones are drawn at random, so some come up twice, and most of those clash.
    town = 200 + below(600)
    digit = below(10)
    block = town * 10 + digit
    local = sprintf("%d%05d", digit, below(56000) * 7919 % 100000)
    day = below(35 * 336)
    date = days[day]
    code = (day < national ? "0" : "01") town
    if (day >= changed[block] && !is_retired[block]) {
      if (town % 2) { code = "020"; local = town local } else local = digit local
    }

    number = punctuated(below(4) ? code : "", local)
    area = below(2) ? code : names[town]
    slip = below(200)
    if (slip == 0) number = ""
    else if (slip == 1) number = substr(number, 1, length(number) - 1)
    else if (slip == 2) number = number below(10) below(10)
    else if (slip == 3) number = substr(number, 1, 2) "O" substr(number, 4)
    else if (slip == 4) number = "+44 " number
    else if (slip == 5) date = below(2) ? "" : substr(date, 1, 5) "13-01"

    first = pick(firsts, 12)
    last = pick(lasts, 10)
    name = below(5) < 2 ? "\"" last ", " first "\"" : first " " last
    list = entry < entries * 0.6 ? "north" : "south"
    printf "%s,%s,%s,%d,%s\n", number, area, date, 10000000 + entry, name > list
  }
}'

rm -f current report
start=$(date +%s%N)
code=0
"$PROGRAM" apply plan north south --on 2026-01-01 --out current --report report || code=$?
echo "$((($(date +%s%N) - start) / 1000000)) ms"
[ "$code" = 1 ]
cksum current report
