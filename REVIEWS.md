# Reviews

## 2027-01-08, at 13ae2b0

### Bug: a warning or an error is printed into the notebook that's being read, and damages it
It takes a slip in the shell, and cutting the message off the file's end gets the page back.

    head -c 800 samples/sums.ink > cut.ink
    inkread export cut.ink 2>> cut.ink      # or: compare cut.ink, or: clean cut.ink --out copy.ink

    cp samples/sums.ink a.ink
    inkread export a.ink >> a.ink 2>&1      # or: compare a.ink

- **Right answer:** exit with 2, and leave the file as it was. NOTES.md says that the file being read
  is never overwritten (rule 7), and that a command that would print into one of its inputs exits
  with 2. `archive` does so for standard error too.
- **What it did:** the first exits with 0, and cut.ink grows from 800 to 880 bytes. The second exits
  with 2, but its refusal goes into a.ink, which grows from 1,574 to 1,627 bytes. After that, `export`
  refuses both files as damaged, and gives no page.
- A notebook at `--out` is damaged in the same way, against rule 8. With cut.ink as it first was, run
  `clean cut.ink --out copy.ink`, and then run it again with `2>> copy.ink`.

### For the owner to decide
Each of these was tried. They're as the project's notes or README.md describe, or neither has a rule
against them, but they could hurt someone.
1. **A drawing can show ink that the pupil erased.** Draw a dot, erase it, and cut the file inside the
   erasure: the dot is exported. There's a warning, but the SVG that goes home has no sign of it. If
   the erasure's whole record is lost from the middle instead, there's no warning at all.
2. **A file whose end is zeros gives no page,** though all of its actions are intact. A power cut can
   leave that, and a user may well think of it as cut short.
3. **A blank page can take a real page's drawing name.** With an empty `p1.INK` beside a whole
   `p1.ink`, `p1.svg` is blank, and `p1.ink` fails with neither a drawing nor a clean copy.
4. **A drawing is only protected while it's unedited and its clean copy is in DEST.** A drawing with
   a note added is replaced without a word by the next run. With `DEST/clean` moved away, a page
   `p1.ink.ink` replaces an older `p1.ink.svg`, though the ticket says to keep the long-named drawings.
5. **A private page's copies aren't private.** A page of mode 600 in a folder of mode 700 gave files
   of 644 in folders of 755, under the usual umask.
6. **A save deletes whatever has the name of its hidden `.saving~` file, even the input.** Cleaning
   such a leftover to the name that it was meant for removes it, and exits with 0.
7. **A long wipe is slow in the old reader.** 200,000 points and one erasure of 100,000 took 0.1 s to
   export, and 45 s to archive.

### Tried, with nothing found
- 1,500 random histories, a third of them cut, against a separate model with exact fractions, reading
  each drawing with an XML parser. Archiving their clean copies gave the same files.
- 20,000 changed, shortened or forged files through `compare`. The readers never differed.
- 52 odd names (dots, 255 bytes, bytes that aren't UTF-8), paths around 4,096 bytes, and DEST named
  through links, `.` and `..`. A DEST that doesn't exist yet is refused as `new/.` or `new/../kept`.
- 750 archives of pages with clashing names, three into each DEST, each run twice. Every page that was
  reported as saved kept its own files, and the second run changed nothing.
- Four runs at once, two runs that race for drawing names, and 80 runs that were killed and run again.
- Pages that were removed, or swapped for pipes and links, during a run, and killing the old library.
- Piping `clean` into `export`, closed streams, hard links, 16,000 pages in one folder, a million
  dots, and a page of ten million points.

Not tried: files that can't be read, a disk that ignores letter case, and one that's mounted twice.
