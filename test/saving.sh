#!/bin/sh
# Tests what `--out` does on a real disk, with links, pipes, descriptors and huge files.
set -eu
. "$(dirname "$0")/expect.sh"

samples=$(dirname "$0")/../samples
cp "$samples/sums.ink" .
"$PROGRAM" clean sums.ink --out copy.ink

# No other name for the input lets it be overwritten.
ln -s sums.ink soft.ink
ln sums.ink hard.ink
for name in soft.ink hard.ink; do
  expect_exit 2 "$PROGRAM" export sums.ink --out "$name"
  expect_text err "that's the file being read"
done
cmp sums.ink "$samples/sums.ink"

# Another notebook is safe by any name too.
cp sums.ink other.ink
ln -s other.ink other.soft
ln other.ink other.hard
for target in other.ink other.soft other.hard; do
  for command in export clean; do
    expect_exit 2 "$PROGRAM" $command sums.ink --out $target
    expect_text err "that's a notebook"
    cmp other.ink sums.ink
  done
done

# A copy that's there already isn't added to itself.
cp copy.ink again.ink
expect_exit 0 "$PROGRAM" clean sums.ink --out /dev/fd/3 3>> again.ink
cmp again.ink copy.ink

# A drawing is, if that's what the shell was asked for.
"$PROGRAM" export sums.ink --out sums.svg
cp sums.svg twice.svg
"$PROGRAM" export sums.ink --out /dev/stdout >> twice.svg
cat sums.svg sums.svg | cmp - twice.svg

# An unfinished save isn't saved from, even as a stream. One that has no name is.
leftover=.p1.ink.21517b75af8e7548.saving~
cp sums.ink "$leftover"
ln -s "$leftover" leftover.link
for input in leftover.link "/dev/stdin < $leftover" "/dev/fd/3 3< $leftover"; do
  expect_exit 2 sh -c "\"\$PROGRAM\" clean --out p1.ink $input"
  expect_text err "$leftover: that name is for unfinished saves, so rename it"
  cmp "$leftover" sums.ink
  test ! -e p1.ink
done
cat "$leftover" | "$PROGRAM" clean /dev/stdin --out p2.ink
{ rm "$leftover"; "$PROGRAM" clean /dev/stdin --out p1.ink; } < "$leftover"
cmp p1.ink copy.ink
cmp p2.ink copy.ink

# Pipes and devices are written, and never read.
mkfifo pipe
timeout 20 cat pipe > piped &
expect_exit 0 timeout 20 "$PROGRAM" clean sums.ink --out pipe
wait $!
cmp piped copy.ink
"$PROGRAM" clean sums.ink --out /dev/stdout | cmp - copy.ink
expect_exit 0 "$PROGRAM" clean sums.ink --out /dev/null

# So is a stream that the shell has sent to a file. A link to nothing gets its file.
ln -s /dev/stdout stdout.link
ln -s /dev/stderr stderr.link
ln -s sent dangling.link
for target in '/dev/stdout > sent' 'stdout.link > sent' '/dev/stderr 2> sent' \
  'stderr.link 2> sent' '/dev/fd/3 3> sent' dangling.link; do
  rm -f sent
  expect_exit 0 sh -c "\"\$PROGRAM\" clean sums.ink --out $target"
  cmp sent copy.ink
  test ! -s err
done

# A file that's too large for memory is judged by its start. These take no room on the disk.
printf INK1 > huge.ink
truncate -s 200G huge.ink huge.other
expect_exit 2 "$PROGRAM" clean sums.ink --out huge.ink
expect_text err "that's a notebook"
expect_exit 0 "$PROGRAM" clean sums.ink --out huge.other
cmp huge.other copy.ink
rm huge.ink
