# Reviews

## 2027-01-08, at 13ae2b0

### Bug: a warning or an error is printed into the notebook that's being read, and damages it
It takes a slip in the shell, and cutting the message off the file's end gets the page back.

    head -c 800 samples/sums.ink > cut.ink
    inkread export cut.ink 2>> cut.ink      # or: compare cut.ink, or: clean cut.ink --out copy.ink

    cp samples/sums.ink a.ink
    inkread export a.ink >> a.ink 2>&1      # or: compare a.ink

- **Right answer:** exit with 2, and leave the file as it was. NOTES.md says that the file being read
  is never overwritten (rule 7), and that a command that would print into one of its inputs exits
  with 2. `archive` does so for standard error too.
- **What it did:** the first exits with 0, and cut.ink grows from 800 to 880 bytes. The second exits
  with 2, but its refusal goes into a.ink, which grows from 1,574 to 1,627 bytes. After that, `export`
  refuses both files as damaged, and gives no page.
- A notebook at `--out` is damaged in the same way, against rule 8. With cut.ink as it first was, run
  `clean cut.ink --out copy.ink`, and then run it again with `2>> copy.ink`.

### For the owner to decide
Each of these was tried. They're as the project's notes or README.md describe, or neither has a rule
against them, but they could hurt someone.
1. **A drawing can show ink that the pupil erased.** Draw a dot, erase it, and cut the file inside the
   erasure: the dot is exported. There's a warning, but the SVG that goes home has no sign of it. If
   the erasure's whole record is lost from the middle instead, there's no warning at all.
2. **A file whose end is zeros gives no page,** though all of its actions are intact. A power cut can
   leave that, and a user may well think of it as cut short.
3. **A blank page can take a real page's drawing name.** With an empty `p1.INK` beside a whole
   `p1.ink`, `p1.svg` is blank, and `p1.ink` fails with neither a drawing nor a clean copy.
4. **A drawing is only protected while it's unedited and its clean copy is in DEST.** A drawing with
   a note added is replaced without a word by the next run. With `DEST/clean` moved away, a page
   `p1.ink.ink` replaces an older `p1.ink.svg`, though the ticket says to keep the long-named drawings.
5. **A private page's copies aren't private.** A page of mode 600 in a folder of mode 700 gave files
   of 644 in folders of 755, under the usual umask.
6. **A save deletes whatever has the name of its hidden `.saving~` file, even the input.** Cleaning
   such a leftover to the name that it was meant for removes it, and exits with 0.
7. **A long wipe is slow in the old reader.** 200,000 points and one erasure of 100,000 took 0.1 s to
   export, and 45 s to archive.

### Tried, with nothing found
- 1,500 random histories, a third of them cut, against a separate model with exact fractions, reading
  each drawing with an XML parser. Archiving their clean copies gave the same files.
- 20,000 changed, shortened or forged files through `compare`. The readers never differed.
- 52 odd names (dots, 255 bytes, bytes that aren't UTF-8), paths around 4,096 bytes, and DEST named
  through links, `.` and `..`. A DEST that doesn't exist yet is refused as `new/.` or `new/../kept`.
- 750 archives of pages with clashing names, three into each DEST, each run twice. Every page that was
  reported as saved kept its own files, and the second run changed nothing.
- Four runs at once, two runs that race for drawing names, and 80 runs that were killed and run again.
- Pages that were removed, or swapped for pipes and links, during a run, and killing the old library.
- Piping `clean` into `export`, closed streams, hard links, 16,000 pages in one folder, a million
  dots, and a page of ten million points.

Not tried: files that can't be read, a disk that ignores letter case, and one that's mounted twice.

## 2027-01-08, a second review, at af0080b
The code is the same as above, so that bug is still open. Both of these need unlucky timing.

### Bug 1: a folder that's renamed as `archive` starts is left out, and the run reports success

    mkdir -p t/class10
    for n in $(seq 500); do cp samples/sums.ink t/class10/p$n.ink; done
    for c in $(seq 11 29); do cp -R t/class10 t/class$c; done
    inkread archive t --out kept > report & sleep 0.01; mv t/class29 t/class29b; wait $!

- **Right answer:** archive that class, or give it a `failed` line and exit with 2. Its 500 pages
  were under FOLDER throughout, and every file there is to be accounted for (rule 10). The owner
  relies on the report before wiping the tablets.
- **What it did,** in 8 runs of 8: it exits with 0, and standard error is empty. The report ends with
  `whole 9500, cut short 0, damaged 0, failed 0, skipped 0`. Neither it nor DEST has the class, by
  either name. Another run archives it, but nothing says that one is needed.
- The rename has to come while FOLDER is being listed, which took about 25 ms here, and would take
  longer on a shared drive. With `sleep 0.1`, the 500 pages are `failed`, and it exits with 2.

### Bug 2: with two runs at once, a page is reported as whole but has another page's drawing
It takes two pages that need one drawing name, where one's drawing is in DEST without its clean copy.
Here strace slows one run's disk. Without it, starting both runs together did this once in 400 tries.

    mkdir -p a b kept/drawings
    cp samples/sums.ink a/p1.INK
    echo 'draw pupil 3 000000 10,10' | oldink record > b/p1.ink
    inkread export a/p1.INK --out kept/drawings/p1.svg
    strace -f -o /dev/null -e inject=fsync:delay_enter=100ms inkread archive b --out kept &
    until grep -rqs 'fill="#000000"' kept/drawings; do sleep 0.01; done
    inkread archive a --out kept; wait $!

- **Right answer:** one of the two pages fails, as it does without the `export`. A page is whole only
  if its own drawing is in DEST (rule 11), and runs that save to one file take turns.
- **What it did,** in 5 runs of 5: both exit with 0, with `p1.INK: whole` and `p1.ink: whole`. The only
  drawing, `p1.svg`, is the dot from b, so a's family could be sent another pupil's page.

### For the owner to decide
1. **A cut page's drawing outlives the recovery of the whole file.** Archive a page that's cut inside
   an erasure, put the whole file in its place, and archive again. The page fails, since its copy
   differs, and the earlier drawing stays in DEST with the erased ink. The message names only the copy.
2. **A page that arrives during a run gets no line,** and the run exits with 0. README.md doesn't say
   to finish copying from the tablets first.

### Tried, with nothing found
- Files and folders that really can't be read, listed, entered or written, in and above FOLDER, in
  DEST, and at `--out`.
- About 3,800 archives with a failing system call, at each open, listing, read, write, sync, rename
  and lock in turn. No page was wrongly called whole, damaged or skipped, or left out of a finished
  report. No notebook changed, and the next run always finished the job.
- 24,335 names that cover every byte and every Unicode character. Each line of the report reads back
  to its name, in order. Only `.partial-tree-of-x.ink` failed, with a message to rename it.
- Ctrl-C and other signals, pausing a run, renaming DEST during one, and low limits on open files,
  file size and memory. With 30 pages that crash the old library, the 30 between them were archived.
- Memory, with the old library's process: about 19 MB for both 100 and 2,000 pages of 42,500 points.
- Odd arguments, input from slow pipes, and the released program through a link or without its library.

Still not tried: a disk that ignores letter case, one that's mounted twice, and an SVG viewer.
