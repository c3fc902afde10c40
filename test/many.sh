#!/bin/sh
# Archives 10,000 pages, in 20 classes of 25 pupils, and kills the first try on its way.
set -eu
cp "$(dirname "$0")/../samples/sums.ink" sums.ink
"$PROGRAM" export sums.ink --out sums.svg
"$PROGRAM" clean sums.ink --out copy.ink

# Fills the folder $1 with copies of the file $2, whose names end in $3.
fill() {
  mkdir -p "$1/class1/pupil1"
  for n in $(seq 20); do cp "$2" "$1/class1/pupil1/page$n$3"; done
  for n in $(seq 2 25); do cp -R "$1/class1/pupil1" "$1/class1/pupil$n"; done
  for n in $(seq 2 20); do cp -R "$1/class1" "$1/class$n"; done
}
fill tablets sums.ink .ink
fill expected/clean copy.ink .ink
fill expected/drawings sums.svg .svg

# The report doesn't fit in a pipe, so this run can't finish before it's killed.
mkfifo lines
"$PROGRAM" archive tablets --out kept > lines &
{ head -n 500 > /dev/null; kill -KILL $!; } < lines
wait $! 2> /dev/null || test $? = 137

"$PROGRAM" archive tablets --out kept > report
{
  find tablets -type f | LC_ALL=C sort | sed 's|^tablets/||; s|$|: whole|'
  echo 'whole 10000, cut short 0, damaged 0, failed 0, skipped 0'
} | cmp - report
diff -r expected kept
