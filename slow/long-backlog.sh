#!/bin/sh
# Runs test/two-copies.py with a backlog that takes over a minute. Run `stet build` first.
set -eu
top=$(cd "$(dirname "$0")/.." && pwd)
scratch=$(mktemp -d)
trap 'rm -rf "$scratch"' EXIT
cd "$scratch"
unset DATA DATABASE_URL  # It needs an empty database of its own.
BACKLOG=3000 PORT=${PORT:-18200} PROGRAM=$top/tmp/main \
  "$top/kit/bin/with-database" "$top/test/two-copies.py"
