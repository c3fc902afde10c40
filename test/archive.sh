#!/bin/sh
# Tests archive on a real disk, with what the simulated one lacks: pipes, and the system's limits.
set -eu
. "$(dirname "$0")/expect.sh"

sums=$(dirname "$0")/../samples/sums.ink
"$PROGRAM" export "$sums" --out sums.svg
"$PROGRAM" clean "$sums" --out copy.ink

# Pipes and links aren't opened, and odd names take one line and keep their bytes.
mkdir tablets
odd=$(printf 'b\n\377\\')
for name in a.ink "$odd" 'Zoë 1'; do cp "$sums" "tablets/$name"; done
mkfifo tablets/pipe.ink
ln -s . tablets/loop
ln -s /dev/zero tablets/zero.ink
expect_exit 0 timeout 20 "$PROGRAM" archive tablets --out kept
cmp out - <<'END'
Zoë 1: whole
a.ink: whole
b\x0a\xff\\: whole
loop: skipped
pipe.ink: skipped
zero.ink: skipped
whole 3, cut short 0, damaged 0, failed 0, skipped 3
END
test ! -s err
cmp "kept/drawings/$odd.svg" sums.svg
cmp "kept/clean/$odd" copy.ink

# The report may go to a pipe, or into DEST.
"$PROGRAM" archive tablets --out kept | cmp - out
"$PROGRAM" archive tablets --out kept > kept/report 2>&1
cmp kept/report out

# No way round leads DEST into FOLDER.
ln -s tablets/new dangling
for dest in dangling dangling/kept new/../tablets/new tablets/new/../../new; do
  expect_exit 2 "$PROGRAM" archive tablets --out "$dest"
  test ! -s out
  test ! -e new
  test ! -e tablets/new
done

# It stops at the first line that's lost, to a full disk or a pipe that has no reader.
mkfifo pipe
for redirection in '> /dev/full' '3<> pipe > pipe 3<&-'; do
  expect_exit 2 sh -c "\"\$PROGRAM\" archive tablets -o stopped $redirection"
  expect_text err 'standard output'
  test "$(ls stopped/clean)" = 'Zoë 1'
done

# This page's path is longer than the system takes at once. Each half of it fits.
half=$(printf 'a-folder-with-a-long-name/%.0s' $(seq 100))
mkdir -p "deep/$half" "lower/$half"
cp "$sums" "lower/${half}a.ink"
mv lower "deep/$half"
for _ in 1 2; do
  expect_exit 0 "$PROGRAM" archive deep --out deep-kept
  expect_text out "${half}lower/${half}a.ink: whole"
done
mv "deep-kept/clean/${half}lower" lower-clean
mv "deep-kept/drawings/${half}lower" lower-drawings
mv "deep/${half}lower" lower
cmp "lower-clean/${half}a.ink" copy.ink
cmp "lower-drawings/${half}a.svg" sums.svg

# Files that are too large for memory are judged by their start. These take no room on the disk.
mkdir -p huge huge-kept/drawings
cp "$sums" huge/z.ink
truncate -s 1T huge/film huge/film.ink huge-kept/drawings/z.svg
expect_exit 1 "$PROGRAM" archive huge --out huge-kept
expect_text out 'whole 1, cut short 0, damaged 1, failed 0, skipped 1'
cmp huge-kept/drawings/z.svg sums.svg

# One that starts as a notebook does has to be read, and fails alone.
printf INK1 1<> huge/film
expect_exit 2 "$PROGRAM" archive huge --out huge-kept
expect_text out 'whole 1, cut short 0, damaged 1, failed 1, skipped 0'
expect_text err 'inkread: film: '

# So does a page whose drawing's place may belong to a copy of that size.
mv huge/film huge-kept/clean/a
cp "$sums" huge/a.ink
echo older > huge-kept/drawings/a.svg
expect_exit 2 "$PROGRAM" archive huge --out huge-kept
expect_text out 'whole 1, cut short 0, damaged 1, failed 1, skipped 0'
expect_text err 'inkread: a.ink: huge-kept/drawings/a.svg: '
rm -r huge huge-kept
