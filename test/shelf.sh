#!/bin/sh
# Checks that the benchmark's schools still finish on the same packets as in bench/shelf.txt.
set -eu

mkdir -p tmp
work=$(mktemp -d "$PWD/tmp/shelf.XXXXXX")
trap 'rm -rf "$work"' EXIT

stet build bench/shelf.stet -o "$work/shelf"
"$work/shelf" > "$work/said"
diff bench/shelf.txt "$work/said"
