#!/bin/sh
# Follows README.md's steps in an empty folder, for its first example and for that of going on.
# Run this from the package's folder. `stet add` takes minutes the first time.
set -eu

package=$PWD
work=$(mktemp -d)
trap 'rm -rf "$work"' EXIT

sed -n '/^## Send your first/,/^## Waiting/p' README.md > "$work/first"
sed -n '/^## Going on/,/^## Pooling/p' README.md > "$work/going_on"
mkdir "$work/program"
cd "$work/program"

# Prints a section's code in this language.
code() { sed -n "/^\`\`\`$1\$/,/^\`\`\`\$/p" "../$2" | sed '/^```/d'; }

code sh first | sed 's/DIR/"$package"/' > ../steps
. ../steps
code stet first > src/main.stet
stet run | grep -x "Identical: true, after 2977 packets were sent"

code stet going_on > src/main.stet
sed -n 's/^ *may /  may /p' ../going_on > ../allowed
sed '/^limits /r ../allowed' package.stet > ../package.stet
mv ../package.stet package.stet

for needed in 1251 451 0; do
  stet run | grep -x "It needs at least $needed more packets"
done
