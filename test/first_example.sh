#!/bin/sh
# Builds README.md's first example, and checks the line that it prints.
set -eu

mkdir -p tmp
work=$(mktemp -d "$PWD/tmp/first_example.XXXXXX")
trap 'rm -rf "$work"' EXIT

sed -n '/^```stet/,$p' README.md | sed '/^```$/q' |
  sed -e '/^```/d' -e 's|school/fountain|fountain|' > "$work/main.stet"
stet build --dev "$work/main.stet" -o "$work/main"
"$work/main" > "$work/said"
echo "Identical: true, after 2977 packets were sent" | diff - "$work/said"
