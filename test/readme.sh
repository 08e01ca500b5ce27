#!/bin/sh
# Runs each example in README.md from a project of its own, as a user would. Each line that prints
# ends in a comment with what it should print.
set -eu

package=$PWD
work=$(mktemp -d)
trap 'rm -rf "$work"' EXIT
cd "$work"

mkdir src
cp "$package/package.stet" .
awk '/^```stet$/ { file = "example" ++count; next } /^```$/ { file = "" } file { print > file }' \
  "$package/README.md"
cp example1 src/main.stet
stet add "$package" you/rotations

for example in example*; do
  cp "$example" src/main.stet
  sed -n 's|^ *Console\.print(.*)  // ||p' src/main.stet > expected
  test -s expected
  stet run src/main.stet > printed
  diff expected printed
done
