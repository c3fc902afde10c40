# Notes

## Open questions
None.

## Rules that must always hold
1. Ink that I erased never appears in an export, and erasing takes only what the eraser touched.
2. What I undid leaves no trace.
3. Nothing that a pupil does removes or changes a teacher's marks.
4. The points that survive are exactly those that the old reader finds.
5. A file that's cut short gives my page as of its last complete action.
6. A clean copy holds the ink that was left on my page, and nothing of what I took back.
7. The file that's being read is never overwritten.
8. Saving by `--out` never changes a notebook that's already there.
9. A clean copy is cut short exactly when its original is, and has the same page.

## Other rules
- FORMAT.md is the format, and it doesn't change. It says what each action does, and which files
  count as cut short or damaged.
- Each person's eraser, move and undo keep to their own layer, so a teacher can't change a pupil's
  ink either.
- A line that the eraser touches goes whole: up to a millimetre of its length, and the pen's full
  width, even if only its edge was grazed. A lone point that's left stays, as a dot.
- A file that's cut short exits with 0. Its page still has any ink that the lost actions took back.
  So does its clean copy, which lacks only the closing record. Cleaning that gives the same bytes.
- An undo takes back its owner's latest change, even if the other person has acted since.
- A damaged input exits with 1, whatever `--out` is. The input itself is refused as `--out` even if
  it holds the very bytes that would be saved.
- A file at `--out` that already holds the bytes that would be saved keeps its modification time.
- Runs that save to one file take turns, so neither destroys the other's copy. They don't if it's a
  stream, or a file of over 64 MiB that isn't a notebook. Other programs never wait for a turn.
- A command that would print into one of its inputs exits with 2. That can't save a file from the
  shell's `>`, which empties it before inkread starts. Without `--out`, only the inputs are
  protected, so `export b.ink >> a.ink` damages a.ink.
- `compare` goes on past a file that fails, and exits with the highest code. For a file on which
  the readers differ, it names only the first difference. It stops if its report can't be written.
