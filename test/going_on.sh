#!/bin/sh
# Builds README.md's example of going on for several books, and runs them as a school would.
set -eu

mkdir -p tmp
work=$(mktemp -d "$PWD/tmp/going_on.XXXXXX")
trap 'rm -rf "$work"' EXIT

# Builds the example under this name, with its text changed by a sed command.
build() {
  sed -n '/^## Going on/,/^## Pooling/p' README.md | sed -n '/^```stet/,/^```$/p' |
    sed -e '/^```/d' -e 's|school/fountain|fountain|' -e "$2" > "$work/$1.stet"
  stet build --dev "$work/$1.stet" -o "$work/$1"
}

build water ''
build seeds 's/Water runs downhill/Seeds need sunlight/'
build recut 's/100_000))/100_000), Options { symbol_size: 1000 })/; s/Encoder }/Encoder, Options }/'

fail() {
  echo "$1" >&2
  exit 1
}

# Runs a program for one evening, after which it should need this many packets.
evening() {
  said=$("$work/$1")
  [ "$said" = "It needs at least $2 more packets" ] || fail "$1 should need $2, and said: $said"
}

new_school() { cd "$(mktemp -d "$work/school.XXXXXX")"; }

# An evening of Seeds costs Water nothing.
new_school
evening water 1251
evening water 451
evening seeds 1251
evening water 0

# However three broadcasts take turns, each goes on as if it were the only one.
for first in water seeds recut; do
  for second in water seeds recut; do
    for third in water seeds recut; do
      new_school
      water=2051 seeds=2051 recut=2100
      for book in $first $second $third water seeds recut; do
        needed=$(($book > 800 ? $book - 800 : 0))
        eval "$book=$needed"
        evening "$book" "$needed"
      done
    done
  done
done

# So it does if they run at the same time.
new_school
for needed in 1251 451 0; do
  evening water "$needed" &
  other=$!
  evening seeds "$needed"
  wait "$other"
done

# Another book's save is left alone even under this one's name, finished or not, whole or not.
new_school
evening water 1251
name=$(ls)
new_school
for needed in 1251 451 0; do
  evening seeds "$needed"
  for added in '' 'old bytes'; do (
    { cat ./*; printf %s "$added"; } > "$work/planted"
    new_school
    cp "$work/planted" "$name"
    if "$work/water" > "$work/said"; then fail "it ran over another book's save"; fi
    grep -q "another book" "$work/said" || fail "it didn't say why it can't run"
    cmp "$work/planted" "$name"
  ) done
done
