#!/bin/sh
# Checks that printing takes linear time in a JavaScript build.
set -eu

if ! command -v node >/dev/null; then
  echo "node isn't installed" >"$SKIP_FILE"
  exit 0
fi

work=$(mktemp -d)
trap 'rm -rf "$work"' EXIT

# The compiler knows this kind of slowness, but only warns of it, and only in such a build.
for caller in callers/*.stet; do
  stet build "$caller" --js "$work/js" >"$work/log" 2>&1 || { cat "$work/log"; exit 1; }
  if grep slow-in-javascript "$work/log"; then exit 1; fi
done

timeout 60 node "$work/js/long_printing.js"
