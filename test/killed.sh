#!/bin/sh
# Spoils a million records, kills the built program as it rewinds them, and reads them back.
set -eu
. "$(dirname "$0")/helpers.sh"

"$PROGRAM" db init --interval-commits 2
rollout 1000000 first
rollout 1000 second
rollout 100000 good
"$PROGRAM" db list > good.json
cp db/pages good.pages
rollout 1000000 bad
rollout 500000 worse

# The control file first changes when the rewind is about to overwrite pages.
cp db/control control.before
"$PROGRAM" db rewind --to 3 &
rewinder=$!
while cmp -s db/control control.before && kill -0 "$rewinder"; do :; done
kill -9 "$rewinder" || echo "the rewind ended before it could be killed"
wait "$rewinder" || [ $? = 137 ]

# Several readers race to finish it.
for reader in 1 2 3; do "$PROGRAM" db list > "read$reader.json" & done
wait
for reader in 1 2 3; do cmp good.json "read$reader.json"; done
cmp good.pages db/pages
