#!/bin/sh
# Times keys' histories beside a 10 MB value, over 1,000 commits in which another key comes and goes.
# Arguments give another number of commits, and another key.
set -eu
. "$(dirname "$0")/helpers.sh"

pairs=$((${1:-1000} / 2))
busy=${2:-agent/busy}

rm -rf db
"$PROGRAM" db init
awk 'BEGIN {
  printf "{\"net/proxy\": \"p\", \"ui/theme\": \"dark\", \"ui/wallpaper\": \""
  for (i = 0; i < 1000000; i++) printf "0123456789"
  print "\"}"
}' | "$PROGRAM" db apply -

for _ in $(seq $pairs); do
  "$PROGRAM" db set "$busy" 1
  "$PROGRAM" db delete "$busy"
done > /dev/null

expect_quick_history ui/wallpaper 1
expect_quick_history vpn/name 0
expect_quick_history ui/theme 1
expect_quick_history "$busy" $((2 * pairs))
