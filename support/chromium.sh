#!/bin/sh
# Starts Chromium for test/play.sh, with a new profile in tmp/, which is left there until the next run.
# Stet removes the profile that it names as soon as Chromium's main process ends. But Chromium's helpers
# write there for a moment longer, so on a busy machine the removal fails with ENOTEMPTY.
profile="$(cd "$(dirname "$0")/.." && pwd)/tmp/play_profile"
rm -rf "$profile"
for argument; do
  shift
  case $argument in --user-data-dir=*) argument="--user-data-dir=$profile" ;; esac
  set -- "$@" "$argument"
done
exec "$REAL_CHROME" "$@"
