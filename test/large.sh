#!/bin/sh
# Runs each command on a page that's far busier than any pupil's: 20,000 strokes of about a million
# points, with rubs, moves and undos among them, and then a long scribble and a long wipe.
set -eu
cc -O2 -o oldink "$(dirname "$0")"/../legacy/*.c

awk 'function below(n) { seed = (seed * 16807) % 2147483647; return seed % n }
function wander(count, i, x, y) {
  x = 100 + below(1900); y = 100 + below(2770)
  for (i = 0; i < count; i++) {
    printf " %d,%d", x, y
    x += x < 7 ? 7 : x > 2092 ? -7 : below(15) - 7
    y += y < 7 ? 7 : y > 2962 ? -7 : below(15) - 7
  }
  print ""
}
BEGIN {
  seed = 1
  for (n = 1; n <= 20000; n++) {
    layer = below(10) ? "pupil" : "teacher"
    printf "draw %s %d %06x", layer, 1 + below(5), n * 797; wander(50)
    if (n % 10 == 0) { printf "erase %s %d", layer, 5 + below(20); wander(40) }
    if (n % 50 == 0) {
      x = below(1800); y = below(2600)
      printf "move %s %d,%d %d,%d %d,%d\n", layer, x, y, x + 250, y + 250, below(1800), below(2600)
    }
    if (below(20) == 0) print "undo", layer
  }
  printf "draw pupil 3 000000"; wander(50000)
  printf "erase pupil 10"; wander(50000)
}' | ./oldink record > large.ink

"$PROGRAM" compare large.ink

# The drawing's layers, pens and points are those that the old reader prints, in the same order.
# Any line of the drawing that isn't known here is passed on, and so makes a difference.
"$PROGRAM" export large.ink --out large.svg
./oldink read < large.ink | sed -E 's/^([^,]*)( [0-9]+,[0-9]+)\2+$/\1\2/' > expected
awk -F '"' '
  NR == 1 || $0 == "</svg>" { next }
  $0 == "</g>" { layer = ""; next }
  $1 $3 == "<g id=>" { layer = $2; next }
  $1 $3 $5 $7 == "<polyline stroke= stroke-width= points=/>" {
    print "draw", layer, $4 / 2, substr($2, 2), $6; next
  }
  $1 $3 $5 $7 $9 == "<circle fill= r= cx= cy=/>" {
    print "draw", layer, $4, substr($2, 2), $6 "," $8; next
  }
  { print }' large.svg > exported
test "$(wc -w < expected)" -gt 500000
cmp expected exported

"$PROGRAM" clean large.ink --out copy.ink
"$PROGRAM" export copy.ink | cmp - large.svg

# Without its last byte, the file has the same page, and its copy lacks only the closing record.
head -c -1 large.ink > cut.ink
"$PROGRAM" clean cut.ink --out cut-copy.ink
head -c -10 copy.ink | cmp - cut-copy.ink

mkdir tablets
mv large.ink tablets
"$PROGRAM" archive tablets --out kept
cmp kept/drawings/large.svg large.svg
cmp kept/clean/large.ink copy.ink
