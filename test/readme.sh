#!/bin/sh
# Runs README.md's examples in order, and compares what they print with what it shows.
set -eu

settingsdb() { "$PROGRAM" "$@"; }

# Hides what differs from run to run.
steady() {
  sed -E 's/[0-9-]{10}T[0-9:.]+Z/TIME/; s/^reaches back .*/reaches back/; s/[0-9,]+ bytes$/bytes/' "$1"
}

sed -n '/^```console$/,/^```$/p' "$(dirname "$0")/../README.md" | grep -v '^```' > shown
sed -n 's/^\$ //p' shown | while read -r command; do
  printf '$ %s\n' "$command"
  eval "$command" 2>&1 || true  # One example is a refusal.
done > printed

steady shown > expected
steady printed | diff expected -
