#!/bin/sh
# Swaps a store's folder for its copy while the built program commits a million settings to it.
set -eu

awk 'BEGIN {
  printf "{"
  for (i = 0; i < 1000000; i++) printf "%s\"k%d\": \"new!\"\n", i ? "," : "", i
  print "}"
}' > big.json

state_of() {
  echo "$("$PROGRAM" "$1" history | tail -n 1 | cut -d ' ' -f 2) $("$PROGRAM" "$1" get k1)"
}

"$PROGRAM" original init
"$PROGRAM" original set k1 good
ln -s office link

for name in office link; do
  for delay in 0.2 0.35 0.5 0.8; do
    rm -rf office old
    cp -a original office
    cp -a original spare
    "$PROGRAM" $name apply big.json > out &
    sleep $delay

    # It's stopped meanwhile, or it might look for the store just when there's none.
    kill -STOP $! || echo "the commit ended before the swap"
    mv office old
    mv spare office
    kill -CONT $! || true
    wait $!

    case "$(cat out), $(state_of old), $(state_of $name)" in
      "commit 2, 2 new!, 1 good") diff -r original office ;;
      "commit 2, 1 good, 2 new!") diff -r original old ;;
      *) echo "after $delay s, old has $(state_of old), and $name has $(state_of $name)"; exit 1 ;;
    esac
  done
done
