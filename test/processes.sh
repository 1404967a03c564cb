#!/bin/sh
# Runs each role of tests/roles.stet as its own process. They share nothing but saved bytes.
set -eu

work=$(mktemp -d)
trap 'rm -rf "$work"' EXIT
stet build tests/roles.stet --dev -o "$work/run"
cd "$work"

./run start < /dev/null > start
./run read < start
./run first < start > first
./run second < start > second
cat start first second | ./run merge
