#!/bin/sh
# Runs the examples in README.md, which have to print just what it shows.
set -eu

top=$(dirname "$0")/..
cp -R "$top/samples" .
mkdir out
ln -s "$PROGRAM" out/panels

# An example is an indented block that begins with a prompt.
awk '/^    \$ / { inside = 1 } !/^    / { inside = 0 } inside { print substr($0, 5) }' \
  "$top/README.md" > shown
test -s shown

sed -n 's/^\$ //p' shown | while read -r command; do
  echo "\$ $command"
  sh -c "$command"
done > printed

diff shown printed
