#!/bin/sh
# Runs test/largest.stet with every figure banked, which is too slow for the gate. Run it from the
# project's top, with PORT set if 8095 is taken.
set -e
work=$(mktemp -d)
trap 'rm -rf "$work"' EXIT
stet build
stet build test/largest.stet --dev -o "$work/largest"
export PROGRAM="$PWD/tmp/main" PORT="${PORT:-8095}"
cd "$work"
URL="http://127.0.0.1:$PORT" ./largest --banked
