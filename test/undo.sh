#!/bin/sh
# Finds and undoes a small rollout among a million records, and then one that changed them all, first
# for one group and then for the rest.
set -eu
. "$(dirname "$0")/helpers.sh"

key=app0/setting7
"$PROGRAM" db init
rollout 1000000 good
"$PROGRAM" db list > good.json
rollout 10 bad
rollout 3 later

expect_same "$("$PROGRAM" db get $key --commit 1)" "good 7"
expect_same "$("$PROGRAM" db history $key | cut -d ' ' -f 2 | paste -s -d ' ')" "1 2"
expect_same "$("$PROGRAM" db show 2 | grep -c '"from": "good .*"to": "bad ')" 10
expect_same "$("$PROGRAM" db undo 2 --keep-later 2> conflicts)" "commit 4"
expect_same "$(grep -c '^"' conflicts)" 3
expect_same "$("$PROGRAM" db diff 1 | grep -c '"from"')" 3

rollout 1000000 worse
expect_same "$("$PROGRAM" db show 5 | grep -c '"to": "worse ')" 1000000
"$PROGRAM" db list --commit 1 | cmp - good.json

code=0
"$PROGRAM" db undo 1 2> conflicts || code=$?
expect_same "$code $(grep -c '^"' conflicts)" "1 1000000"

"$PROGRAM" db undo 5 --only app1 --preview > previewed
expect_same "$(grep -c '^  "app1' previewed) $(grep -c '"from"' previewed)" "555550 555550"
expect_same "$("$PROGRAM" db undo 5 --only app1)" "commit 6"
"$PROGRAM" db show 6 | cmp - previewed
"$PROGRAM" db list app1 --commit 4 > group.json
"$PROGRAM" db list app1 | cmp - group.json

"$PROGRAM" db undo 5
"$PROGRAM" db undo 3
"$PROGRAM" db undo 2
"$PROGRAM" db list | cmp - good.json
