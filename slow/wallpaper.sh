#!/bin/sh
# Runs test/wallpaper.sh over 10,000 commits. Run it in an empty folder, with the built program's path
# in PROGRAM.
set -eu

# The first key changes the branch above the long value. The second takes the keys after that value
# away from its leaf, and gives them back.
for busy in agent/busy vpn/busy; do
  "$(dirname "$0")/../test/wallpaper.sh" 10000 $busy
done
