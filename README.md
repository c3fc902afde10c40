# inkread
Reads the handwriting files of a retired classroom tablet notebook. A file is one page's history of
drawing, erasing, moving and undoing. inkread replays it, and keeps only the ink that was left on
the pupil's and teacher's layers.

Building it needs a C compiler. Ship the whole of out/.

    stet release -o out/inkread

    out/inkread export samples/sums.ink --out /tmp/sums.svg
    out/inkread clean samples/sums.ink --out /tmp/clean.ink
    out/inkread compare samples/sums.ink /tmp/clean.ink

- `export` draws the page as an A4 SVG, with a group for each layer. Without `--out`, it prints it.
- `clean` has the old recorder write a file with the same strokes and none of the history.
- `compare` checks that the old reader finds the same strokes, pens and points in each file.

A file that's cut short gives the page as of its last complete action, with a warning. The exit code
is 1 for a damaged file, 2 for a wrong argument or a file that can't be read or saved, and 3 if the
readers differ or a clean copy reads back wrong.

## The old library
legacy/ has the notebook's C recorder and page reader, which inkread calls in a sandbox. FORMAT.md
describes their files. They also build into a small program that records a page from a script:

    cc -O2 -o /tmp/oldink legacy/*.c
    /tmp/oldink record < samples/sums.txt > /tmp/sums.ink
    /tmp/oldink read < /tmp/sums.ink

## What's proved
- Each erasure removes every point and line whose ink the eraser touched, and leaves all the others
  in order. Touching is proved against the plain distance to every spot along a line.
- Each layer depends on its owner's actions alone, so nothing that a pupil does changes a teacher's
  marks.
- A change that's directly followed by its undo leaves the same page as if neither had happened.
- Wherever a readable file is cut, it's still readable, is known to be cut short, and gives exactly
  the actions whose records are complete.
- The comparison finds no difference only when the two readings are equal.

## What's only tested, or checked as it runs
- Unpacking a record's fields, drawing, moving, playing the changes in order, and writing the SVG
  are only tested. The replay is compared with a slow model on random histories.
- Nothing is proved about the C code. That both readers agree is tested, on random histories, cut
  files and forged records. `compare` checks it for your own files.
- Every clean copy is read back by both readers before it's saved.
- Tests show that a damaged file is refused, that the input is never overwritten, and that an output
  is whole or absent after a crash.

A page of a million points and 2,000 erasures exports in under 2 seconds and 70 MB. Comparing it
takes about 9 seconds, most of them in the old reader.
