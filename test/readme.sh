#!/bin/sh
# Runs the README's example as it's written, and compares what it prints with what's shown there.
set -eu

# Prints the README's block number $2 of those in the language $1.
block() {
  awk -v fence="\`\`\`$1" -v wanted="$2" \
    '/^```/ { is_inside = $0 == fence && ++seen == wanted; next } is_inside' \
    "$(dirname "$0")/../README.md"
}

mkdir bin
ln -s "$PROGRAM" bin/copy-before
block sh 2 > example
PATH="$PWD/bin:$PATH" TMPDIR="$PWD" sh -e example > log
grep -qx 'Bundles here: 2 of 2. Nothing was omitted.' log
test "$(tail -n 3 log)" = "$(block text 1)"
