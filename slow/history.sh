#!/bin/sh
# Times a key's history over 10,000 small commits, among a million records and a long value.
# Run it in an empty folder, with the built program's path in PROGRAM. Arguments go to `init`.
set -eu

"$PROGRAM" db init "$@"
awk 'BEGIN {
  printf "{\"long\": \""
  for (i = 0; i < 1000000; i++) printf "0123456789"
  print "\""
  for (i = 0; i < 1000000; i++) printf ",\"setting%d\": \"on\"\n", i
  print "}"
}' | "$PROGRAM" db apply -

for i in $(seq 5000); do
  "$PROGRAM" db set "setting$((i * 199))/new" "$i"
  "$PROGRAM" db set busy "$i"
done > /dev/null

for expected in "busy 5000" "long 1" "setting199/new 1" "missing 0"; do
  key=${expected% *}
  timeout 5 "$PROGRAM" db history "$key" > lines
  [ "$key $(($(wc -l < lines)))" = "$expected" ] || { echo "wrong history for $key"; exit 1; }
done
