# inkread
inkread rescues pupils' handwriting from a classroom tablet notebook that's being retired. The tablets
saved each page as a file that holds its whole history of drawing, erasing, moving and undoing.
inkread replays that history, and keeps only the ink that was left on the pupil's and the teacher's
layers.

Its main job is to archive a folder of those files. For each page, it checks that the notebook's old
reader finds the same ink, and then saves two files:
- The **drawing** is an A4 picture of the page, in SVG.
- The **clean copy** is a notebook file that has the same ink and none of the history.

## Building it
You need Stet and a C compiler. To use the program somewhere else, copy the whole of out/.

    stet release -o out/inkread

## Archiving a folder
Finish copying from the tablets first, and then run `inkread archive FOLDER --out DEST`. It changes
nothing in FOLDER. It's safe to run it again, and that also finishes a run that was stopped.

You can try this example from the project's top folder. It makes a class with a whole page, a page
that was cut short and a file that isn't a page, and archives it.

    $ mkdir -p tmp/tablets/4b
    $ cp samples/sums.ink tmp/tablets/4b/ada.ink
    $ head -c 800 samples/sums.ink > tmp/tablets/4b/ben.ink
    $ echo 'Ada and Ben' > tmp/tablets/4b/list.txt
    $ out/inkread archive tmp/tablets --out tmp/kept
    4b/ada.ink: whole
    4b/ben.ink: cut short
    4b/list.txt: skipped
    whole 1, cut short 1, damaged 0, failed 0, skipped 1

It leaves the clean copies in one folder and the drawings in another, laid out as FOLDER is.

    $ find tmp/kept -type f | sort
    tmp/kept/clean/4b/ada.ink
    tmp/kept/clean/4b/ben.ink
    tmp/kept/drawings/4b/ada.svg
    tmp/kept/drawings/4b/ben.svg

The report has a line for every file under FOLDER, even a hidden one, and ends with the counts. A
page is an ordinary file that begins with `INK1`, or whose name ends in `.ink` in any letter case.

| Status | What it means | Exit code |
|-|-|-|
| `whole` | The drawing and the clean copy are both in DEST. | 0 |
| `cut short` | The file stops early. Both were saved, as of its last complete action. | 0 |
| `skipped` | It isn't a page. Links, pipes and devices are never followed or opened. | 0 |
| `damaged` | The file is corrupt, so nothing was saved. | 1 |
| `failed` | It couldn't be read or saved, or it's a folder that couldn't be listed. | 2 |
| `failed` | The readers differ, or its copy reads back wrong. | 3 |

Standard error gives the reason for each damaged or failed page, and the run exits with the highest
code. Before you wipe the tablets, check that it exited with 0.

## Working on one page
The other three commands each do one part of that job.

    out/inkread export samples/sums.ink --out tmp/sums.svg
    out/inkread clean samples/sums.ink --out tmp/clean.ink
    out/inkread compare samples/sums.ink tmp/clean.ink

- `export` saves the drawing, which has a group for each layer. Without `--out`, it prints it.
- `clean` has the old recorder write the clean copy.
- `compare` checks that the old reader finds the same strokes, pens and points in each file.

They use the same exit codes, and a wrong argument gives 2. A file that's cut short gives a warning,
and exits with 0. Its clean copy has no closing record, so it's cut short too, and gives the same
warning. No command replaces a *notebook*, which is any ordinary file that begins with `INK1`, whether
it's whole, cut short or damaged.

## What's proved
In short, it's proved that a drawing has exactly the ink that was left on the page, that a pupil's
actions never change a teacher's marks, and that a cut file gives the page as of its last complete
action. It's only tested that the old reader agrees, so `archive` checks that on each of your pages.
The lists below say exactly what's covered. A proof holds for every input, and a test only for those
that were tried.

From a file to its page:
- A record gives an action exactly when its body holds that action's bytes, as FORMAT.md lays them
  out. No file can crash or hang inkread's own reader, given enough memory and time.
- The page has exactly the strokes that FORMAT.md's rules leave, in order, and split in the right
  places.
- Ink is on the page exactly when it was drawn or moved there, and hasn't since been moved away or
  touched by its owner's eraser. Actions that were undone don't count. An eraser touches a line if it
  reaches any spot along it.
- A move takes exactly the strokes that are wholly in its box, and never takes a point off the page.
- Each layer depends on its owner's actions alone, so nothing that a pupil does changes a teacher's
  marks.
- A change and its undo leave the same page as if neither had happened. In between, the other person
  may do anything, and the owner may make other changes and undo them.
- Wherever a readable file is cut, it's still readable, is known to be cut short, and gives the page
  as of its last complete action.
- A file that ends inside a record is only taken to be cut short if more bytes could make that
  record valid. Otherwise it's refused as damaged.

From the page to what's saved:
- A drawing has one shape for each stroke, with its points and pen, in order and in its own layer's
  group, and no other ink.
- Only the drawing or the clean copy of the input's page is handed over to be saved.
- Nothing is saved until the system has shown that `--out` is neither the input nor a notebook. When
  runs take turns to save one file, none replaces a notebook that another has just put there.
- A save only succeeds if its write did, or if `--out` was read and held exactly those bytes.
- inkread prints nothing to a stream, and saves nothing, until the system has shown that the stream
  doesn't go to a notebook, or has failed to say what kind of thing it goes to.
- `export` and `compare` print no drawing or report if the system says that standard output is an
  input. That nothing else is printed into an input that isn't a notebook is only tested.
- `compare` finds no difference exactly when the two readings are equal, and accepts a file only if
  both readers find the same in its bytes. It only passes a list of files if it accepted them all.

In an archive:
- A finished report has exactly one line for each entry that was found, and its five counts are those
  of the entries' statuses. No name puts a line feed inside its line. Finding every entry, and
  wording its line, are only tested.
- A run only exits with 0 if it listed FOLDER again after its report, and each entry that it found
  then has a line. That this listing misses nothing while files move is only tested.
- A page only counts as whole or cut short if both readers found the same in its file, and its own
  drawing and clean copy were saved in their places, or were there already.
- A drawing and a clean copy are named as this page describes, whatever their page's name.
- Only a page's drawing and clean copy are saved, each after the system has shown that there's no
  notebook in its place.
- Both of a page's places are checked before either file is saved. It's proved that the checks are
  run, and that their list of pages that could need a drawing's name is complete. What they refuse is
  only tested, so it isn't proved that one page never replaces another's drawing.
- Nothing is made until the system has said that neither FOLDER nor DEST lies within the other. That
  no link below DEST leads a save back into FOLDER is only tested.

## What's checked as it runs
- Every clean copy is read back by both readers before it's saved. It's proved that a copy which
  passes has the same page and no action but draws, and is cut short exactly when its original is.
  That the old recorder's copies do pass is only tested.
- `compare` and `archive` check that the readers agree on your own files.

## What's only tested
- **The C code.** Nothing is proved about it, so that both readers agree is only tested: on random
  histories, cut files and forged records, complete or not. Each is also compared with a slow model,
  with pens and erasers from the smallest to the largest. The old reader is run under sanitizers on
  cut and damaged files, and on short, long and invalid bodies that pass their checks.
- **The format's numbers.** The proofs take these from the code: the page's size, the ranges of the
  radii, which boxes fit on the page, `INK1`, and the sizes of a record's head and CRC. Tests compare
  them with the old library and with fixed bytes, and show that a changed byte is found to be damage.
- **The commands.** That covers choosing the command and its files, passing the finished bytes to
  the disk or the screen, the messages and exit codes, and that an output is whole or absent after a
  crash. It also covers knowing the input or another notebook by another name, such as a link, that
  other files are still replaced, that an input which is named as an unfinished save is refused, and
  that two runs which save to one file do take turns.
- **What it reads.** It reads only what its command line names, what lies under FOLDER and DEST, and
  its two streams. package.stet doesn't enforce that, and says why. A test builds a copy that has
  this limit, and runs each command with it.
- **The rest of `archive`.** That covers finding and sorting every file, telling pages from other
  files, which places and streams are refused, a line's wording, and runs that are stopped or run at
  once. Files and folders that can't be read, and disks that ignore letter case, are only simulated.

No test opens a drawing in an SVG viewer. Tests read its layers, pens and points back from its text.

## Rare cases
### A file is already there
`--out` never replaces the input or another notebook, by any name or link. Both are refused with 2,
and so is an ordinary file that can't be read. There's no option to force it, so delete the file if
you mean to. If another notebook already holds exactly what would be saved, the command succeeds, so
`clean` can be run twice. Any other file is replaced, and pipes and devices are just written to.

`archive` saves by the same rules. It writes neither of a page's files if either place is refused,
isn't an ordinary file, or lies behind a link below DEST.

### A save was stopped
A save that's stopped may leave a hidden file, such as `.p1.ink.21517b75af8e7548.saving~`, which the
next save to that place removes. To rescue one, rename it first. With `--out`, an input that has such
a name, or is a symbolic link to one, is refused with 2. `archive` fails a page of that name.

### Output is sent to a notebook
If standard output or standard error goes to any notebook, to an input, or to a file under an
archive's FOLDER, the command exits with 2 and saves nothing. The same goes for a file of four bytes
or more that can't be read, such as another user's log, since it may be a notebook. That comes before
help and any other error. The reason goes to standard error, unless that's such a file too. This can't
save a file from the shell's `>`, which empties it before inkread starts.

### FOLDER or DEST can't be used
`archive` refuses with 2, and makes nothing, if FOLDER can't be listed, if DEST isn't a folder, or if
one lies within the other.

### FOLDER changes during a run
After its report, a run lists FOLDER again. If a file there has no line, because it was added,
renamed or put in another's place, the run says that FOLDER changed and must be archived again. It
then exits with 2, or 3 if a page called for that. A run can't notice any of these:
- a file whose contents change after it was read, such as a page that was still being copied, and
  was archived as cut short
- a file that's deleted and made again under the same name, if the disk gives it the same inode
- a file that comes and goes between the two listings, or is removed after it was read
- anything that arrives once the last listing has passed its folder, or that a shared drive isn't
  showing yet

### A page has an unusual name, or two need the same drawing
A page's clean copy always keeps its full name, at the same path under `DEST/clean`.

To find a page's drawing, look at the same path under `DEST/drawings`, with `.svg` in place of a final
`.ink` in any letter case. Any other page has `.svg` added, and so does one whose whole name is `.ink`.

| The page, below FOLDER | Its drawing, below DEST/drawings |
|-|-|
| `4b/p1.ink` | `4b/p1.svg` |
| `term.ink/P2.INK` | `term.ink/P2.svg` |
| `4b/p3.ink.bak` | `4b/p3.ink.bak.svg` |
| `4b/.ink` | `4b/.ink.svg` |

So `p1`, `p1.INK` and `p1.ink` in one folder all need `p1.svg`. They share it if their drawings are
the same. Otherwise the first to be archived keeps it, for as long as its clean copy is in DEST, and
the others fail until you rename them. Drawings that earlier versions saved, such as `p1.ink.svg`,
stay where they are. If a page `p1.ink.ink` fails because it needs that name, move the old drawing.

### The report has odd names, or no counts
The report is sorted by the bytes of each path. A run stops with 2 if its report can't be written, so
a report without its counts is unfinished.

Names are printed as they are, with two exceptions. A backslash is doubled. Each byte of a control
character, a line or paragraph separator or a text direction mark, and each byte that isn't UTF-8, is
shown as `\x` and two hex digits. So a line break is `\x0a`. The saved files keep the real names.

### The old library runs out of memory
`compare` and `clean` then stop with 101, and save nothing. `archive` fails that page, and goes on.

## Limits
- No file from a real tablet has been tried. The format in FORMAT.md is this project's own.
- A damaged file is refused, and gives no page at all. That includes one whose end is zeros, as a
  power cut can leave.
- Whole records that were lost from a file's middle can't be noticed. Such a file reads as whole,
  with any ink that those records took back.
- A file that's cut short keeps any ink that its lost actions took back, and its drawing doesn't show
  that it was cut. If you recover the whole file and archive it again, the page fails, because its old
  clean copy differs. The old drawing then stays in DEST. Remove the old copy and archive once more.
- A drawing that you've edited is replaced without a word by the next save to its place.
- Saved files and folders follow the umask, so a private page's drawing and copy may not be private.
- If the system can't say what a stream goes to, as with a file whose path is over 4,096 bytes,
  inkread prints to it, even if it's a notebook.
- `archive` can miss that FOLDER and DEST overlap if one disk is mounted in two places, and they're
  named through different mounts.
- Archives take turns by locking folders in DEST. Some disks can't do that, and on a network drive it
  may not work between computers. There, run one archive into a DEST at a time, or pages with
  clashing names could be given one drawing.

## Speed
The page in test/large.sh, with a million points in 20,000 strokes and 2,000 erasures, exports in
under 2 seconds and about 70 MB. Comparing it takes about 9 seconds, most of them in the old reader.
The time grows with the ink multiplied by the erasures and moves, so other pages can be much slower.
20,000 dots and as many erasures take about 10 seconds to export, and one stroke of a million points
with 2,000 erasures near it takes about 30.

Archiving the 10,000 pages in test/many.sh, of 625 points each, takes about 7 seconds and 7 MB, and
a second run 3 seconds. Each file is synced, which took 0.1 ms here, so a slower disk takes longer.
Memory grows with the number of names and with the largest page, but not with the total ink.

## The old library
legacy/ has the notebook's C recorder and page reader, which inkread calls in a sandbox. FORMAT.md
describes their files. They also build into a small program that records a page from a script:

    cc -O2 -o /tmp/oldink legacy/*.c
    /tmp/oldink record < samples/sums.txt > /tmp/sums.ink
    /tmp/oldink read < /tmp/sums.ink

## Finding your way in the code
NOTES.md has the rules that must always hold. src/main.stet has the command line and the claims about
the whole program, and its parts do all the reading, saving and printing.

| To change | Look in src/ at |
|-|-|
| how a file becomes a page | format.stet, page.stet, eraser.stet and proofs/ |
| a drawing or a clean copy | svg.stet and clean.stet |
| a command | archive.stet, compare.stet, and output.stet for `export` and `clean` |
| how any file is saved | saving.stet |
| what an archive finds, saves and reports | listing.stet, destination.stet, places.stet and report.stet |
| where the streams may go | streams.stet |
| a failure's message or exit code | failures.stet |

`stet prove` checks the proofs. `stet test --scripts` runs the .tests files in src/, and then the
scripts in test/, which try the built program on a real disk.
