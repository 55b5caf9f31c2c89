#!/bin/sh
# Makes a new program of README.md's example of going on, just as README.md says to, and runs it.
# Run this from the package's folder. `stet add` takes minutes the first time.
set -eu

package=$PWD
work=$(mktemp -d)
trap 'rm -rf "$work"' EXIT

sed -n '/^## Going on/,/^## Pooling/p' README.md > "$work/section"
cd "$work"
stet new evening tool empty
cd evening
stet add "$package" school/fountain
sed -n '/^```stet/,/^```$/p' ../section | sed '/^```/d' > src/main.stet

sed -n 's/^ *may /  may /p' ../section > ../allowed
sed '/^limits /r ../allowed' package.stet > ../package.stet
mv ../package.stet package.stet

for needed in 1251 451 0; do
  stet run | grep -x "It needs at least $needed more packets"
done
