#!/bin/sh
# Runs each role of test/support/roles.stet as its own process. They share nothing but saved bytes.
set -eu

mkdir -p tmp
program=$PWD/tmp/roles.stet
work=$(mktemp -d)
trap 'rm -rf "$work" "$program"' EXIT

# Stet takes any file under test/ that has a main for a script, so the roles get theirs here.
cat > "$program" <<END
import /test/support/roles

fn main() { roles.play() }
END

stet build "$program" --dev -o "$work/run"
cd "$work"

./run start < /dev/null > start
./run read < start
./run first < start > first
./run second < start > second
cat start first second | ./run merge
