#!/bin/sh
# Times keys' histories beside a 10 MB value, over 1,000 commits in which another key comes and goes.
# Arguments give another number of commits, and another key.
set -eu

pairs=$((${1:-1000} / 2))
busy=${2:-agent/busy}

rm -rf db
"$PROGRAM" db init
awk 'BEGIN {
  printf "{\"net/proxy\": \"p\", \"ui/theme\": \"dark\", \"ui/wallpaper\": \""
  for (i = 0; i < 1000000; i++) printf "0123456789"
  print "\"}"
}' | "$PROGRAM" db apply -

for _ in $(seq $pairs); do
  "$PROGRAM" db set "$busy" 1
  "$PROGRAM" db delete "$busy"
done > /dev/null

for expected in "ui/wallpaper 1" "vpn/name 0" "ui/theme 1" "$busy $((2 * pairs))"; do
  key=${expected% *}
  timeout 5 "$PROGRAM" db history "$key" > lines || { echo "no history of $key in time"; exit 1; }
  [ "$key $(($(wc -l < lines)))" = "$expected" ] || { echo "wrong history for $key"; exit 1; }
done
