#!/bin/sh
# Runs README.md's example, whose commands begin with `$ `, and checks that it prints what's shown.
set -eu
top=$(dirname "$0")/..
ln -s "$top/samples" samples
mkdir out
ln -s "$PROGRAM" out/inkread

sed -n '/^    \$ /,/^$/s/^    //p' "$top/README.md" > example
grep -q '^\$ out/inkread archive' example
sed -n 's/^\$ //p' example | sh -e > printed 2>&1
grep -v '^\$ ' example | diff - printed
