#!/bin/sh
# Runs forged.c, built so that a memory error or an overflow in the old reader stops it.
set -eu
here=$(dirname "$0")
cc -std=c99 -Wall -Wextra -Werror -g -fsanitize=address,undefined -fno-sanitize-recover=all \
  -o forged "$here/forged.c" "$here/../legacy/common.c"
./forged
