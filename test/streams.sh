#!/bin/sh
# Tests the rule in src/streams.stet. It sends each stream of each kind of command line to each kind
# of file.
set -eu
. "$(dirname "$0")/expect.sh"

mkdir work work/tablets work/other
cd work
cp "$(dirname "$0")/../samples/sums.ink" whole.ink
head -c 800 whole.ink > cut.ink
printf 'INK1 torn' > torn.bak
printf INK1 > other/blank
"$PROGRAM" clean whole.ink --out other/whole-copy.ink
"$PROGRAM" clean cut.ink --out other/cut-copy.ink 2> /dev/null

# These can be inputs, but don't begin as a notebook does.
: > empty.ink
printf IN > short.ink
echo 'not ink' > wrong.ink
echo 'two desks' > tablets/list.txt
: > tablets/report
cp cut.ink tablets/p1.ink
ln -s short.ink short.soft
ln short.ink short.hard
ln tablets/list.txt list.hard
ln tablets/report report.hard
ln tablets/p1.ink p1.hard
ln whole.ink whole.hard
cd ..

snapshot() { find work -printf '%p %s %T@\n' -type f -exec cksum {} + | sort; }
run() { expect_exit "$1" sh -c "cd work && \"\$PROGRAM\" $2"; }

# Whichever streams of the command line $1 go to the file $2, nothing changes. It gives its reason if
# it can, and that begins with $3.
expect_refusal() {
  before=$(snapshot)
  for redirection in ">> $2" "1<> $2" "2>> $2" ">> $2 2>&1" ">> whole.ink 2>> $2"; do
    run 2 "$1 $redirection"
    test "$(snapshot)" = "$before" || { echo "$1 $redirection: changed a file"; exit 1; }
    test ! -s out
    case $redirection in
      *2\>*) test ! -s err ;;
      *) expect_text err "inkread: standard output: ${3-}" ;;
    esac
  done
}

# Runs the check $1 on each command line that reads the file $2, with the rest of its arguments.
each_reading() {
  for command in "export $2" "export $2 -o new" "export --out new $2" "export --out=new -- $2" \
    "clean $2 -o new" "clean -onew $2" "compare missing cut.ink $2" "export $2 --help" \
    "clean -h $2" "help compare $2" "export $2 --wrong" "clean $2" "export $2 extra" "exprot $2"; do
    "$1" "$command" "$3" "${4-}"
  done
}

each_archiving() {
  for command in 'archive tablets -o new' 'archive tablets -o tablets' 'archive tablets/ --help' \
    'archive tablets' 'archive --wrong ./tablets -o new'; do
    "$1" "$command" "$2" "${3-}"
  done
}

# Notebooks, whether or not the command reads them.
for notebook in whole.hard cut.ink torn.bak other/blank; do
  for input in whole.ink cut.ink wrong.ink; do each_reading expect_refusal $input $notebook; done
  each_archiving expect_refusal $notebook
  for command in '' --help 'help export' 'archive missing -o new' "clean cut.ink -o $notebook"; do
    expect_refusal "$command" $notebook
  done
done
for notebook in tablets/p1.ink p1.hard; do
  each_archiving expect_refusal $notebook "that's a notebook"
done

# Even one that `--out` names, and that holds just what would be saved.
expect_refusal 'clean cut.ink -o other/cut-copy.ink' other/cut-copy.ink "that's a notebook"
for command in export clean; do
  expect_refusal "$command whole.ink -o /dev/stdout" other/whole-copy.ink "that's a notebook"
done

# Inputs, by any name.
being_read="that's the file being read"
for input in whole.ink empty.ink short.ink wrong.ink; do
  each_reading expect_refusal $input $input "$being_read"
done
each_reading expect_refusal whole.ink whole.hard "$being_read"
each_reading expect_refusal short.soft short.hard "$being_read"
expect_refusal 'archive wrong.ink -o new' wrong.ink "$being_read"
mv work/wrong.ink work/-o
for input in short.ink -o; do expect_refusal 'compare -- -o short.ink' $input "$being_read"; done

# All that's under FOLDER, by any name.
for input in tablets/list.txt list.hard tablets/report report.hard; do
  each_archiving expect_refusal $input "that's a file under FOLDER"
done

# Any other file gets just what a pipe does.
expect_as_pipe() {
  piped=$(cd work && { "$PROGRAM" $1 2>&1 && echo 0 || echo $?; })
  rm -rf work/new
  echo 'INK, but no notebook' > "work/$2"
  run "$(echo "$piped" | tail -n 1)" "$1 >> $2 2>&1"
  test "$(tail -n +2 "work/$2")" = "$(echo "$piped" | sed '$d')"
  rm -rf work/new "work/$2"
}

for input in cut.ink torn.bak; do each_reading expect_as_pipe $input other/$input; done
each_archiving expect_as_pipe tablets.txt
expect_as_pipe 'export cut.ink' export
expect_as_pipe 'help export' export
expect_as_pipe 'export cut.ink --out log --help' log
expect_as_pipe 'compare cut.ink other' other/report

# A device may be both an input and a stream, unless a drawing or a report would be printed to it.
run 0 'export /dev/null 2> /dev/null'
run 0 'clean /dev/null -o new > /dev/null'
rm work/new
for command in export compare; do
  run 2 "$command /dev/null > /dev/null"
  expect_text err "inkread: standard output: $being_read"
done

# Not even a pipe is printed to if it's under FOLDER.
mkfifo work/tablets/pipe
run 2 'archive tablets -o new 1<> tablets/pipe'
expect_text err "inkread: standard output: that's a file under FOLDER"
run 2 'archive tablets -o new 2<> tablets/pipe'
test ! -s out
test ! -e work/new
