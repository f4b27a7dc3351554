#!/bin/sh
# Starts $REAL_CHROMIUM for test/play.sh, with its profile in a folder of its own.
#
# The tool that takes the picture deletes the profile that it chose once Chromium's main process
# has ended. On a busy machine Chromium's other processes are still writing there, so the tool
# fails with ENOTEMPTY. This leaves the tool's folder empty, and uses one in TMPDIR, which
# `stet test --scripts` removes.
for argument; do
  shift
  case $argument in
    --user-data-dir=*) profile=$(mktemp -d) || exit; argument=--user-data-dir=$profile ;;
  esac
  set -- "$@" "$argument"
done
exec "$REAL_CHROMIUM" "$@"
