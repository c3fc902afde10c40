#!/bin/sh
# Sends each stream of each kind of command line to each kind of file.
set -eu
. "$(dirname "$0")/expect.sh"

mkdir work work/tablets work/other
cd work
cp "$(dirname "$0")/../samples/sums.ink" whole.ink
head -c 800 whole.ink > cut.ink
printf 'INK1 torn' > torn.bak
printf INK1 > other/blank

# These can be inputs, but don't begin as a notebook does.
: > empty.ink
printf IN > short.ink
echo 'not ink' > wrong.ink
echo 'two desks' > tablets/list.txt
cp cut.ink tablets/p1.ink
ln -s short.ink short.soft
ln short.ink short.hard
ln tablets/list.txt list.hard
ln whole.ink whole.hard
cd ..

snapshot() { find work -printf '%p %s %T@\n' | sort; }
run() { expect_exit "$1" sh -c "cd work && \"\$PROGRAM\" $2"; }

# Wherever the command prints, nothing changes, and it gives its reason if it can.
expect_refusal() {
  before=$(snapshot)
  for redirection in ">> $2" "1<> $2" "2>> $2" ">> $2 2>&1" ">> whole.ink 2>> $2"; do
    run 2 "$1 $redirection"
    test "$(snapshot)" = "$before" || { echo "$1 $redirection: changed a file"; exit 1; }
    test ! -s out
    case $redirection in
      *2\>*) test ! -s err ;;
      *) expect_text err 'inkread: standard output: ' ;;
    esac
  done
}

# Runs the check on each command line that reads the file $2, with the rest of its arguments.
each_reading() {
  for command in "export $2" "export $2 -o new" "export --out new $2" "export --out=new -- $2" \
    "clean $2 -o new" "clean -onew $2" "compare missing cut.ink $2" "export $2 --help" \
    "clean -h $2" "help compare $2" "export $2 --wrong" "clean $2" "export $2 extra" "exprot $2"; do
    "$1" "$command" "$3"
  done
}

each_archiving() {
  for command in 'archive tablets -o new' 'archive tablets -o tablets' 'archive tablets/ --help' \
    'archive tablets' 'archive --wrong ./tablets -o new'; do
    "$1" "$command" "$2"
  done
}

for notebook in whole.hard cut.ink torn.bak other/blank; do
  for input in whole.ink cut.ink wrong.ink; do each_reading expect_refusal $input $notebook; done
  each_archiving expect_refusal $notebook
  for command in '' --help 'help export' 'archive missing -o new' "clean cut.ink -o $notebook"; do
    expect_refusal "$command" $notebook
  done
done

for input in empty.ink short.ink wrong.ink; do each_reading expect_refusal $input $input; done
each_reading expect_refusal short.soft short.hard
for input in tablets/list.txt list.hard; do each_archiving expect_refusal $input; done
expect_refusal 'archive wrong.ink -o new' wrong.ink
mv work/wrong.ink work/-o
expect_refusal 'compare -- -o short.ink' short.ink
expect_refusal 'compare -- -o short.ink' -o

# Any other file gets just what a pipe does.
expect_as_pipe() {
  piped=$(cd work && { "$PROGRAM" $1 2>&1 && echo 0 || echo $?; })
  rm -rf work/new
  echo 'INK, but no notebook' > "work/$2"
  run "$(echo "$piped" | tail -n 1)" "$1 >> $2 2>&1"
  test "$(tail -n +2 "work/$2")" = "$(echo "$piped" | sed '$d')"
  rm -rf work/new "work/$2"
}

for input in cut.ink torn.bak; do each_reading expect_as_pipe $input other/$input; done
each_archiving expect_as_pipe tablets.txt
expect_as_pipe 'export cut.ink' export
expect_as_pipe 'help export' export
expect_as_pipe 'export cut.ink --out log --help' log
expect_as_pipe 'compare cut.ink other' other/report

# A device may be both an input and a stream.
run 0 'export /dev/null 2> /dev/null'
run 0 'clean /dev/null -o new > /dev/null'
