#!/bin/sh
# Runs the largest load that the limits allow, which adds a million history entries. It can take
# over a minute, so the gate leaves it out. Run it from the project's top.
set -e
folder=$(mktemp -d)
trap 'rm -rf "$folder"' EXIT
stet build -o "$folder/server"
stet build test/largest_sheet.stet --dev -o "$folder/script"
cd "$folder"
export PORT="${PORT:-18080}"
PROGRAM="$folder/server" URL="http://127.0.0.1:$PORT" TAGS_PER_PAGE=1000 ./script 2>log ||
  { tail log; exit 1; }
echo "passed"
