#!/bin/sh
# Tests the old C library by itself, built so that a memory error or an overflow stops it.
set -eu
legacy=$(dirname "$0")/../legacy
cc -std=c99 -Wall -Wextra -Werror -g -fsanitize=address,undefined -fno-sanitize-recover=all \
  -o oldink "$legacy"/*.c

expect_equal() {
  [ "$1" = "$2" ] || { printf 'got:\n%s\nexpected:\n%s\n' "$1" "$2"; exit 1; }
}

# One record of each kind. The bytes were worked out from FORMAT.md, with zlib's CRC.
./oldink record > each.ink <<END
draw pupil 3 102030 300,20 307,19 317,19
erase teacher 5 1,2
move pupil 1,2 3,4 5,6
undo teacher
END
expect_equal "$(od -An -v -tx1 each.ink | tr -d ' \n')" "$(printf %s 494e4b31 \
  440c000000b700031020302c011400e6c7c7aaf3c35a \
  4506000000bc0105010002002ab04355 \
  4d0d000000bf0001000200030004000500060020eb7bc6 \
  5501000000ab017f9f291d \
  4300000000bcc626d9fa)"

# The recorder writes nothing of an action that breaks the format.
for line in 'draw pupil 3 000000' 'draw pupil 0 000000 1,1' 'draw pupil 3 000000 2100,0' \
  'draw parent 3 000000 1,1' 'erase pupil 4 1,1' 'erase pupil 5 0,2970' 'move pupil 5,5 4,9 0,0' \
  'move pupil 0,0 10,10 2090,0'; do
  code=0
  echo "$line" | ./oldink record > refused.ink 2> err || code=$?
  expect_equal "$code $(cat refused.ink) $(cat err)" "2 INK1 oldink: line 1 isn't valid"
done

# The pupil erases the middle of both lines and moves one piece. The undo takes back the pupil's
# dot, and not the teacher's later one.
./oldink record > page.ink <<END
draw pupil 1 000000 0,10 35,10
draw teacher 1 ff0000 14,10 21,10
erase pupil 5 17,10
move pupil 20,0 40,20 120,100
draw pupil 1 000000 50,50
draw teacher 1 ff0000 60,60
undo pupil
END
expect_equal "$(./oldink read < page.ink)" "draw pupil 1 000000 0,10 7,10
draw pupil 1 000000 128,110 135,110
draw teacher 1 ff0000 14,10 21,10
draw teacher 1 ff0000 60,60"

# The first record ends at byte 28.
expect_equal "$(head -c 27 page.ink | ./oldink read)" "# cut short"
expect_equal "$(head -c 28 page.ink | ./oldink read)" "draw pupil 1 000000 0,10 7,10 14,10 21,10 28,10 35,10
# cut short"

# A file can be cut anywhere, but no byte of it can be changed.
for at in $(seq 0 $(($(wc -c < each.ink) - 1))); do
  head -c "$at" each.ink | ./oldink read > out
  expect_equal "$(tail -n 1 out)" "# cut short"

  code=0
  { head -c "$at" each.ink; printf '~'; tail -c "+$((at + 2))" each.ink; } |
    ./oldink read > out 2>&1 || code=$?
  expect_equal "$code $(cat out)" "1 oldink: the file is damaged"
done
