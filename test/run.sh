#!/bin/sh
# Tests the output and exit codes of the built program, $PROGRAM. It runs in an empty folder.
set -eu

# Runs a command, saves what it prints in the files out and err, and checks its exit code.
expect_exit() {
  expected_code=$1
  shift
  code=0
  "$@" > out 2> err || code=$?
  if [ "$code" != "$expected_code" ]; then
    echo "$*: expected exit code $expected_code, but got $code: $(cat err)"
    exit 1
  fi
}

expect_text() {
  grep -qF -- "$2" "$1" || { echo "expected '$2' in $1, but got: $(cat "$1")"; exit 1; }
}

expect_exit 0 "$PROGRAM" db init
echo '{"net/proxy": "good", "ui/theme": "dark"}' > rollout.json
expect_exit 0 "$PROGRAM" db apply rollout.json
expect_exit 0 "$PROGRAM" db set net/proxy bad
expect_exit 0 "$PROGRAM" db get net/proxy
expect_text out bad

cp -r db before
expect_exit 0 "$PROGRAM" db rewind --to 1 --preview
expect_text out 'would rewind to commit 1'
expect_exit 1 "$PROGRAM" db rewind --ago 1h
expect_text err 'retained history'
diff -r before db

expect_exit 0 "$PROGRAM" db rewind --to 1
expect_exit 0 "$PROGRAM" db get net/proxy
expect_text out good

awk 'BEGIN {
  print "{"
  for (i = 0; i < 1000000; i++) printf "\"setting%d\": \"on\",\n", i
  print "\"net/port\": 8080}"
}' > large.json
expect_exit 2 "$PROGRAM" db apply large.json
expect_text err '"net/port": must be a string (line 1000002)'

expect_exit 1 "$PROGRAM" missing list
expect_text err 'no store'

expect_exit 0 "$PROGRAM" --help
expect_text out usage
