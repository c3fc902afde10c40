# Notes

## Open questions
- Is it right to refuse a stream that goes to a file which can't be read, such as another user's log?
  It may be a notebook (rule 15), so it's refused with 2, unless it has fewer than four bytes.
- Is `may read anything` acceptable in package.stet? It's only there so that a wrong command line, or
  one that asks for help, can be kept from printing into an input that doesn't begin with `INK1`.
  Notebooks would still be safe with `args`, if those inputs weren't looked at.

## Rules that must always hold
1. Ink that I erased never appears in an export, and erasing takes only what the eraser touched.
2. What I undid leaves no trace.
3. Nothing that a pupil does removes or changes a teacher's marks.
4. The points that survive are exactly those that the old reader finds.
5. A file that's cut short gives my page as of its last complete action.
6. A clean copy holds the ink that was left on my page, and nothing of what I took back.
7. The file that's being read is never changed or removed.
8. Saving by `--out` never changes a notebook that's already there.
9. A clean copy is cut short exactly when its original is, and has the same page.
10. An archive that exits with 0 has a line for every file under FOLDER. No file has two, and the
    counts match the lines.
11. A page is reported as whole or cut short only if both readers agree on it, and its own drawing
    and clean copy are both in DEST.
12. Archiving changes nothing under FOLDER, and no notebook that's already in DEST.
13. An archive's report and clean copies use each page's full name.
14. Running the same archive again gives the same report and the same files.
15. Nothing that the program prints changes a notebook.

## Other rules
- FORMAT.md is the format, and it doesn't change. It says what each action does, and which files
  count as cut short or damaged.
- Each person's eraser, move and undo keep to their own layer, so a teacher can't change a pupil's
  ink either.
- A line that the eraser touches goes whole: up to a millimetre of its length, and the pen's full
  width, even if only its edge was grazed. A lone point that's left stays, as a dot.
- A file that's cut short exits with 0. Its page still has any ink that the lost actions took back.
  So does its clean copy, which lacks only the closing record. Cleaning that gives the same bytes.
- An undo takes back its owner's latest change, even if the other person has acted since.
- A damaged input exits with 1, whatever `--out` is. The input itself is refused as `--out` even if
  it holds the very bytes that would be saved.
- A damaged input exits with 1 even if its name is kept for unfinished saves. A hard link to a file
  with such a name is saved from as usual, since it keeps the file if the other name is removed.
- A file at `--out` that already holds the bytes that would be saved keeps its modification time.
- Runs that save to one file take turns, so neither destroys the other's copy. They don't if it's a
  stream, a file of over 64 MiB that isn't a notebook, or so deep in DEST that the system can't take
  its whole path (4,096 bytes). Other programs never wait for a turn.
- Archives also take turns, a page at a time, if their drawings go in one folder. That holds for any
  size and depth, so a run that's paused can hold up another.
- If a command line is wrong or asks for help, its inputs are all the words after the command, apart
  from options and the value of `--out`.
- `compare`, and `export` without `--out`, also exit with 2 if standard output is a pipe or a device
  that's an input. So does `archive` if either stream is one that's under FOLDER.
- `compare` goes on past a file that fails, and exits with the highest code. For a file on which
  the readers differ, it names only the first difference. It stops if its report can't be written.
- `archive` takes as a page any ordinary file that begins with `INK1` or is named `.ink`, in any
  letter case. It follows no link below FOLDER or DEST.
- Neither of a page's files is written if either place holds a different notebook, an unreadable
  file, anything but an ordinary file or a hard link to the page itself, or lies behind a link.
- A file counts as another page's drawing only if it's exactly the drawing of that page's clean copy
  in DEST. If that copy can't be read, the page that needs the place fails.
- A page's copy is saved before its drawing. If the disk fails or the run is stopped between them,
  the copy stays, and the next run adds the drawing. A failed page may leave empty folders.
- A stopped run may leave a hidden `.saving~` file in DEST. The next save of that page removes it,
  and nothing else there is ever deleted.
- A page fails with 2 if its drawing's name is too long, if it's too large for memory, or if it
  crashes the old library. If a page `a.ink` lies beside a folder `a.svg`, their drawings clash,
  and the one that comes second fails.
- In a folder that can be listed but not entered, each name gets a `failed` line.
- A DEST that's a link to nothing is refused. Otherwise DEST is made even if there's no page. A DEST
  that's a link in FOLDER is judged by where it leads, and a FOLDER that's a link in DEST is refused.
- FOLDER also counts as changed if it can't be listed at the end of a run, or if it's different in
  each of five listings then. That's said after the counts.
- `archive` stops with 2 if its report can't be written, even after a page that called for 3.
