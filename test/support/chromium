#!/bin/sh
# play.sh starts Chromium through this. Chromium's helpers go on writing to its profile for a moment
# after it has exited, which made the runner fail now and then as it deleted that folder. So the
# profile goes in the test's own temporary folder instead, which lasts longer.
exec "$REAL_CHROMIUM" "$@" --user-data-dir="$(mktemp -d)"
