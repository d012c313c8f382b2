#!/bin/sh
# Runs full_memory.stet on a new build, in an empty folder. It takes too long for the gate.
set -e
cd "$(dirname "$0")/.."
project=$PWD
stet build
stet build slow/full_memory.stet --dev -o tmp/full_memory

folder=$(mktemp -d)
trap 'rm -r "$folder"' EXIT
cd "$folder"
export PORT="${PORT:-8181}"
PROGRAM="$project/tmp/main" URL="http://127.0.0.1:$PORT" "$project/tmp/full_memory"
echo "slow/full_memory.stet passed."
