#!/bin/sh
# Checks that README.md shows what the built program prints for the example.
set -eu

project=$(dirname "$0")/..
cp -R "$project/example" .
"$PROGRAM" check example/plan.txt

code=0
"$PROGRAM" apply example/plan.txt example/customers.csv > out 2> err || code=$?
[ "$code" = 1 ]
sed -n '/^The last command/,/^`apply` takes/s/^    //p' "$project/README.md" > shown
cat out err | diff shown -
