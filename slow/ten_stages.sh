#!/bin/sh
# Runs test/three_years.py with its widest challenge, the crowd behind its widest removal, and a
# challenge for each day, on ten stages where the gate has one.
set -e
cd "$(dirname "$0")/.."
stet build
project=$PWD
scratch=$(mktemp -d)
trap 'rm -rf "$scratch"' EXIT
cd "$scratch"
export PORT="${PORT:-8391}"
CONTESTED_STAGES=10 PROGRAM="$project/tmp/main" URL="http://127.0.0.1:$PORT" "$project/test/three_years.py"
echo passed
