#!/bin/sh
# Tests the old C library by itself, built so that a memory error or an overflow stops it.
set -eu
legacy=$(dirname "$0")/../legacy
cc -std=c99 -Wall -Wextra -Werror -g -fsanitize=address,undefined -fno-sanitize-recover=all \
  -o oldink "$legacy"/*.c

expect_equal() {
  [ "$1" = "$2" ] || { printf 'got:\n%s\nexpected:\n%s\n' "$1" "$2"; exit 1; }
}

# One record of each kind. The bytes were worked out from FORMAT.md, with zlib's CRC.
./oldink record > each.ink <<END
draw pupil 3 102030 300,20 307,19 317,19
erase teacher 5 1,2
move pupil 1,2 3,4 5,6
undo teacher
END
expect_equal "$(od -An -v -tx1 each.ink | tr -d ' \n')" "$(printf %s 494e4b31 \
  440c000000b700031020302c011400e6c7c7aaf3c35a \
  4506000000bc0105010002002ab04355 \
  4d0d000000bf0001000200030004000500060020eb7bc6 \
  5501000000ab017f9f291d \
  4300000000bcc626d9fa)"

# The recorder writes nothing of an action that breaks the format.
for line in 'draw pupil 3 000000' 'draw pupil 0 000000 1,1' 'draw pupil 3 000000 2100,0' \
  'draw parent 3 000000 1,1' 'erase pupil 4 1,1' 'erase pupil 5 0,2970' 'move pupil 5,5 4,9 0,0' \
  'move pupil 0,0 10,10 2090,0'; do
  code=0
  echo "$line" | ./oldink record > refused.ink 2> err || code=$?
  expect_equal "$code $(cat refused.ink) $(cat err)" "2 INK1 oldink: line 1 isn't valid"
done
