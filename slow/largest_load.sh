#!/bin/sh
# Runs the largest loads that the limits allow. One adds a million history entries, and one removes
# students while the printer has a million tags. They can take over a minute, so the gate leaves
# them out. Run this from the project's top.
set -e
folder=$(mktemp -d)
trap 'rm -rf "$folder"' EXIT
stet build -o "$folder/server"
export PORT="${PORT:-18080}"
for name in largest_sheet largest_removal; do
  mkdir "$folder/$name"
  stet build "test/$name.stet" --dev -o "$folder/$name/script"
  (
    cd "$folder/$name"
    PROGRAM="$folder/server" URL="http://127.0.0.1:$PORT" TAGS_PER_PAGE=1000 ./script 2>log ||
      { tail log; exit 1; }
  )
done
echo "passed"
