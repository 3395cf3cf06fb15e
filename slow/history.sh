#!/bin/sh
# Times a key's history over 10,000 small commits, among a million records and a long value.
# Run it in an empty folder, with the built program's path in PROGRAM. Arguments go to `init`.
set -eu
. "$(dirname "$0")/../test/helpers.sh"

"$PROGRAM" db init "$@"
awk 'BEGIN {
  printf "{\"long\": \""
  for (i = 0; i < 1000000; i++) printf "0123456789"
  print "\""
  for (i = 0; i < 1000000; i++) printf ",\"setting%d\": \"on\"\n", i
  print "}"
}' | "$PROGRAM" db apply -

for i in $(seq 5000); do
  "$PROGRAM" db set "setting$((i * 199))/new" "$i"
  "$PROGRAM" db set busy "$i"
done > /dev/null

expect_quick_history busy 5000
expect_quick_history long 1
expect_quick_history setting199/new 1
expect_quick_history missing 0
