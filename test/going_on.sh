#!/bin/sh
# Builds README.md's example of going on as a new program, as a school would, and runs it.
set -eu

package=$PWD
work=$(mktemp -d)
trap 'rm -rf "$work"' EXIT

sed -n '/^## Going on/,/^## Pooling/p' README.md > "$work/section"
cd "$work"
stet new program tool empty
cd program
stet add "$package" school/fountain

# Builds the example under this name, with its text changed by a sed command.
build() {
  sed -n '/^```stet/,/^```$/p' "$work/section" | sed -e '/^```/d' -e "$2" > src/main.stet
  stet needs --fix
  stet build --dev -o "$work/$1"
}

build water ''
build seeds 's/Water runs downhill/Seeds need sunlight/'

fail() {
  echo "$1" >&2
  exit 1
}

# Runs a program for one evening, after which it should need this many packets.
evening() {
  said=$("$work/$1")
  [ "$said" = "It needs at least $2 more packets" ] || fail "$1 should need $2, and said: $said"
}

# An evening of Seeds costs Water nothing.
cd "$(mktemp -d "$work/school.XXXXXX")"
evening water 1251
evening water 451
evening seeds 1251
evening water 0
