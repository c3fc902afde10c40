#!/bin/sh
# Tests the output and exit codes of the built program, $PROGRAM. It runs in an empty folder.
set -eu

# Runs a command, saves what it prints in the files out and err, and checks its exit code.
expect_exit() {
  expected_code=$1
  shift
  code=0
  "$@" > out 2> err || code=$?
  if [ "$code" != "$expected_code" ]; then
    echo "$*: expected exit code $expected_code, but got $code: $(cat err)"
    exit 1
  fi
}

expect_text() {
  grep -qF -- "$2" "$1" || { echo "expected '$2' in $1, but got: $(cat "$1")"; exit 1; }
}

samples=$(dirname "$0")/../samples
cp "$samples/sums.ink" .

# The black scribble was undone, and the teacher's tick and cross are three strokes.
expect_exit 0 "$PROGRAM" export sums.ink --out sums.svg
test "$(grep -c '#000000' sums.svg)" = 0
test "$(grep -c '#d62828' sums.svg)" = 3

expect_exit 0 "$PROGRAM" compare sums.ink
expect_text out 'sums.ink: both readers find the same'

expect_exit 0 "$PROGRAM" clean sums.ink --out copy.ink
expect_exit 0 "$PROGRAM" export copy.ink
cmp out sums.svg

# A report that's lost is an output that can't be saved.
expect_exit 2 sh -c '"$PROGRAM" compare sums.ink sums.ink > /dev/full'
test "$(cat err)" = 'inkread: "standard output": the disk is full'

# No other name for the input lets it be overwritten.
ln -s sums.ink soft.ink
ln sums.ink hard.ink
for name in soft.ink hard.ink; do
  expect_exit 2 "$PROGRAM" export sums.ink --out "$name"
  expect_text err "that's the file being read"
done
cmp sums.ink "$samples/sums.ink"

# Nor does printing into it.
for command in 'export sums.ink' 'compare sums.ink' 'compare copy.ink missing.ink sums.ink'; do
  for redirection in '>> sums.ink' '1<> hard.ink'; do
    expect_exit 2 sh -c "\"\$PROGRAM\" $command $redirection"
    expect_text err "that's the file being read"
    cmp sums.ink "$samples/sums.ink"
  done
done

expect_exit 1 "$PROGRAM" export sums.svg
expect_text err "doesn't start as a notebook file does"

expect_exit 0 "$PROGRAM" --help
expect_text out usage
