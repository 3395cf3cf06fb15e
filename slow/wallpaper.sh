#!/bin/sh
# Runs test/wallpaper.sh over 10,000 commits. Run it in an empty folder, with the built program's path
# in PROGRAM.
exec "$(dirname "$0")/../test/wallpaper.sh" 10000
