#!/bin/sh
# Runs export, compare and clean on the sample page. Like every script here, it starts in an empty
# folder, with the built program in $PROGRAM.
set -eu
. "$(dirname "$0")/expect.sh"

cp "$(dirname "$0")/../samples/sums.ink" .

# The black scribble was undone, and the teacher's tick and cross are three strokes.
expect_exit 0 "$PROGRAM" export sums.ink --out sums.svg
test "$(grep -c '#000000' sums.svg)" = 0
test "$(grep -c '#d62828' sums.svg)" = 3

expect_exit 0 "$PROGRAM" compare sums.ink
expect_text out 'sums.ink: both readers find the same'

expect_exit 0 "$PROGRAM" clean sums.ink --out copy.ink
expect_exit 0 "$PROGRAM" export copy.ink
cmp out sums.svg

# A report that's lost is an output that can't be saved.
expect_exit 2 sh -c '"$PROGRAM" compare sums.ink sums.ink > /dev/full'
test "$(cat err)" = 'inkread: "standard output": the disk is full'

# A drawing isn't a notebook.
expect_exit 1 "$PROGRAM" export sums.svg
expect_text err "doesn't start as a notebook file does"

expect_exit 0 "$PROGRAM" --help
expect_text out usage
