#!/bin/sh
# Runs slow/most_rulings.stet, which takes too long for the gate. Run it from the project's top.
set -e
work=$(mktemp -d)
trap 'rm -rf "$work"' EXIT
stet build src/main.stet -o "$work/server"
stet build slow/most_rulings.stet -o "$work/script"
cd "$work"
export PORT="${PORT:-18080}"
PROGRAM="$work/server" URL="http://127.0.0.1:$PORT" ./script
