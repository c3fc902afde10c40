#!/bin/sh
# The program reads only what its command line names, what lies under FOLDER and DEST, and its two
# streams. package.stet says why it can't have that limit, so this builds a copy that does.
set -eu
here=$(dirname "$0")
. "$here/expect.sh"

# The build fails if the code names any other file.
mkdir limited
cp -R "$here/../src" "$here/../legacy" limited
limit='may read args, /dev/stdout, /dev/stderr'
sed "s|may read anything|$limit|" "$here/../package.stet" > limited/package.stet
expect_text limited/package.stet "$limit"
(cd limited && stet build)
limited=$PWD/limited/tmp/main

# As it runs, the copy logs each read that's beyond the limit, even if the code ignores the failure.
mkdir -p work/tablets/4b work/kept/drawings/4b
cd work
cp "$here/../samples/sums.ink" tablets/4b/p1.ink
head -c 800 tablets/4b/p1.ink > tablets/4b/p1.INK
printf 'INK1 torn' > tablets/torn.ink
echo 'an older drawing' > kept/drawings/4b/p1.svg
echo 'not named' > outside
ln -s ../outside tablets/outside.ink
ln -s tablets/4b/p1.ink link.ink

# A stream with a second name has FOLDER listed at the start too.
: > out
ln out out.hard

# Checks the exit code of a command line, and that it's denied no read but those of $3. A folder may
# also be named with `/.` after it.
expect_denied() {
  expect_exit "$1" "$limited" $2
  denied=$(sed -n 's/^Limits: denied a read of "\([^"]*\)".*/\1/p' err | sed 's|/\.$||' | sort -u)
  test "$denied" = "$3" || { echo "$2: expected denials of '$3', but got: $(cat err)"; exit 1; }
}

# The second time, the files are there already.
for _ in 1 2; do
  expect_denied 0 'export link.ink' ''
  expect_denied 0 'export link.ink --out page.svg' ''
  expect_denied 0 'clean tablets/4b/p1.INK --out copy.ink' ''
  expect_denied 2 'clean link.ink --out copy.ink' ''
  expect_denied 2 'compare link.ink tablets/torn.ink missing.ink' ''
  expect_denied 2 'archive tablets --out kept' ''
  expect_text out 'whole 0, cut short 1, damaged 1, failed 1, skipped 1'
done

# With help or an unknown option, the limit allows no argument, so the log names all that's looked at.
expect_denied 0 '--help' ''
expect_denied 0 'export link.ink --out page.svg --help' link.ink
expect_denied 2 'clean link.ink' ''
expect_denied 2 'clean link.ink --wrong' link.ink
expect_denied 2 'archive tablets --wrong' tablets
