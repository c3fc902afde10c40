# Notes

## Open questions
- **What do the district's real files look like?** SPEC.md gives no format and asks for the old
  recorder to be written here, so the format in FORMAT.md is this project's own. No file from a real
  tablet has been tried.
- **May a teacher erase or move a pupil's ink?** SPEC.md only protects the teacher's marks. Here
  each person's eraser, move and undo work on their own layer alone, so a pupil's work is just as
  safe.
- **Should a damaged file yield a page, as one that's cut short does?** Here it's refused, since the
  part that can't be read may erase or undo some of the ink before it. That includes a file whose
  end is all zeros, as a power cut can leave. It could count as cut short instead.
- **Could whole records be lost from the middle of a file?** Nothing in the format links one record
  to the next, so such a file reads as whole, with any ink that the lost records took back. To
  notice that, the closing record would need a check of the whole file.
- **Should `clean` copy a file that's cut short?** Here it warns and exits with 0. The copy is a
  whole file, which gives no warning, though it has any ink that the lost actions took back.

## Rules that must always hold
1. Ink that I erased never appears in an export, and erasing takes only what the eraser touched.
2. What I undid leaves no trace.
3. Nothing that a pupil does removes or changes a teacher's marks.
4. The points that survive are exactly those that the old reader finds.
5. A file that's cut short gives my page as of its last complete action.
6. A clean copy holds the ink that was left on my page, and nothing of what I took back.
7. The file that's being read is never overwritten.
8. Saving by `--out` never changes a notebook that's already there.

## Other rules
- FORMAT.md says what each action does, and which files count as cut short or damaged.
- A line that the eraser touches goes whole: up to a millimetre of its length, and the pen's full
  width, even if only its edge was grazed. A lone point that's left stays, as a dot.
- A file that's cut short exits with 0. Its page still has any ink that the lost actions took back.
- An undo takes back its owner's latest change, even if the other person has acted since.
- A damaged input exits with 1, whatever `--out` is. The input itself is refused as `--out` even if
  it holds the very bytes that would be saved.
- A file at `--out` that already holds the bytes that would be saved keeps its modification time.
- Runs that save to one file take turns, so neither destroys the other's copy. They don't if it's a
  stream, or a file of over 64 MiB that isn't a notebook. Other programs never wait for a turn.
- A command that would print into one of its inputs exits with 2. That can't save a file from the
  shell's `>`, which empties it before inkread starts. Without `--out`, only the inputs are
  protected, so `export b.ink >> a.ink` damages a.ink.
- `compare` goes on past a file that fails, and exits with the highest code. For a file on which
  the readers differ, it names only the first difference. It stops if its report can't be written.
