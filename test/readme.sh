#!/bin/sh
# Runs the example in README.md from a project of its own, as a user would. Each line that prints
# ends in a comment with what it should print.
set -eu

package=$PWD
work=$(mktemp -d)
trap 'rm -rf "$work"' EXIT
cd "$work"

mkdir src
cp "$package/package.stet" .
sed -n '/^```stet$/,/^```$/{/^```/!p;}' "$package/README.md" > src/main.stet
sed -n 's|^ *Console\.print(.*)  // ||p' src/main.stet > expected
test -s expected

stet add "$package" you/rotations
stet run src/main.stet > printed
diff expected printed
