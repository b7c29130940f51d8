#!/bin/sh
# Builds callers/long_printing.stet as JavaScript, and runs it.
set -eu

if ! command -v node >/dev/null; then
  echo "node isn't installed" >"$SKIP_FILE"
  exit 0
fi

work=$(mktemp -d)
trap 'rm -rf "$work"' EXIT

stet build test/callers/long_printing.stet --js "$work/js"
timeout 60 node "$work/js/long_printing.js"
