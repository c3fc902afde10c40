# Notes

## Rules that must always hold
1. Ink that I erased never appears in an export, and erasing takes only what the eraser touched.
2. What I undid leaves no trace.
3. Nothing that a pupil does removes or changes a teacher's marks.
4. The points that survive are exactly those that the old reader finds.
5. A file that's cut short gives my page as of its last complete action.
6. A clean copy has the same page as its original and nothing of what I took back, and it's cut short
   exactly when its original is.
7. Nothing that the program saves or prints changes or removes a file that's being read, anything
   under FOLDER, or a notebook that's already there. (A stopped save's hidden file doesn't count as
   a notebook, unless it's being read.)
8. An archive that exits with 0 has a line for every file under FOLDER. No file has two, and the
   counts match the lines.
9. A page is reported as whole or cut short only if both readers agree on it, and its own drawing
   and clean copy are both in DEST.
10. Running the same archive again gives the same report and the same files.
11. The program reads only what its command line names, what lies under FOLDER and DEST, and its two
    streams.

## Other rules
Pages:
- A line that the eraser touches goes whole: up to a millimetre of its length, and the pen's full
  width, even if only its edge was grazed. A lone point that's left stays, as a dot.
- Cleaning the clean copy of a file that's cut short gives the same bytes.
- `compare` goes on past a file that fails, and exits with the highest code. For a file on which
  the readers differ, it names only the first difference. It stops if its report can't be written.

Saving:
- A damaged input exits with 1, whatever `--out` is, and even if its name is kept for unfinished
  saves.
- The input is refused as `--out` even if it holds the very bytes that would be saved. Any other file
  that holds them keeps its modification time.
- A hard link to an unfinished save is saved from as usual, since it keeps the file if the other name
  is removed.
- Runs that save to one file take turns, so neither destroys the other's copy. They don't if it's a
  stream, a file of over 64 MiB that isn't a notebook, or so deep in DEST that the system can't take
  its whole path (4,096 bytes). Other programs never wait for a turn.

Printing:
- If a command line is wrong or asks for help, its inputs are all the words after the command, apart
  from options and the value of `--out`.
- `compare`, and `export` without `--out`, also exit with 2 if standard output is a pipe or a device
  that's an input. So does `archive` if either stream is one that's under FOLDER.

Archiving:
- Archives take turns a page at a time, if their drawings go in one folder. That holds for any size
  and depth, so a run that's paused can hold up another.
- A file counts as another page's drawing only if it's exactly the drawing of that page's clean copy
  in DEST. If that copy can't be read, the page that needs the place fails.
- A page's copy is saved before its drawing. If the disk fails or the run is stopped between them,
  the copy stays, and the next run adds the drawing. A failed page may leave empty folders.
- Nothing in DEST is ever deleted but the hidden file that a stopped save left.
- A page fails with 2 if its drawing's name is too long, if it's too large for memory, or if it
  crashes the old library. If a page `a.ink` lies beside a folder `a.svg`, their drawings clash,
  and the one that comes second fails.
- In a folder that can be listed but not entered, each name gets a `failed` line.
- A DEST that's a link to nothing is refused. Otherwise DEST is made even if there's no page. A DEST
  that's a link in FOLDER is judged by where it leads, and a FOLDER that's a link in DEST is refused.
- FOLDER also counts as changed if it can't be listed at the end of a run, or if it's different in
  each of five listings then.
- `archive` stops with 2 if its report can't be written, even after a page that called for 3.
