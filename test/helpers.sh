# What the scripts in test/ and slow/ share. The built program is $PROGRAM, and the store is db.

expect_same() {
  [ "$1" = "$2" ] || { echo "expected '$2', but got '$1'"; exit 1; }
}

# rollout COUNT WORD commits that many settings, with the word in each value and as the note.
rollout() {
  awk -v count="$1" -v word="$2" 'BEGIN {
    printf "{"
    for (i = 0; i < count; i++) printf "%s\"app%d/setting%d\": \"%s %d\"\n", i ? "," : "", i / 50, i, word, i
    print "}"
  }' | "$PROGRAM" db apply - -m "$2"
}

# expect_quick_history KEY COUNT checks that the key's history has that many commits, within 5 s.
expect_quick_history() {
  timeout 5 "$PROGRAM" db history "$1" > lines || { echo "no history of $1 in time"; exit 1; }
  expect_same "$1 $(($(wc -l < lines)))" "$1 $2"
}
