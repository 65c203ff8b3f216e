#!/bin/sh
# Tests the output and exit codes of the built program, $PROGRAM. It runs in an empty folder.
set -eu
. "$(dirname "$0")/helpers.sh"

printf 'range A: 01 xx\nrange B: 02 xx\n2000-01-01 move 01 -> 03\n' > plan
expect_exit 0 'check plan'
expect_text out 'no collisions'

{ cat plan; echo '2001-01-01 move 02 -> 03'; } > unsafe
expect_exit 4 'check unsafe'
expect_text err 'would both be 0300'

expect_exit 0 --help
expect_text out usage

# A report that's redirected keeps an entry's bytes, even if they aren't UTF-8.
printf '0999,,1999-01-01,M\374ller\a\n' > latin
expect_exit 1 'apply plan latin'
head -n 1 err | cut -d '"' -f 2 | cmp - latin

# Today is the date in the local time zone, and these two are always on different dates.
export TZ=EAST-14
printf 'range A: 01 xx\n%s move 01 -> 03\n' "$(date +%F)" > dated
echo '0100,,1999-01-01' > list
expect_exit 0 'apply dated list'
expect_text out '03 00,'
export TZ=WEST+12
expect_exit 0 'apply dated list'
expect_text out '01 00,'
