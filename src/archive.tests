// One archive at a time, run by the real main on a simulated machine. The archive_*.tests files
// have pages whose names clash, runs at once, and changes to FOLDER during a run.
import server/scenarios { CommandResult, read_file, read_file_bytes, run_command, write_file }
import ./helpers {
  Dot, archive_command, copy_place, cut_warning, dot, drawing_place, here, leftover, make_link,
  notebook_refusal, rename_refusal, set_mode, torn_message, tree,
}
import ./main { with_files }
import ./page { Page }
import ./samples

const one_whole = "4b/a.ink: whole\nwhole 1, cut short 0, damaged 0, failed 0, skipped 0\n"

fn files_with_notebook_at(place: Str) -> List<(Str, [u8])> {
  [
    ("tablets/a.ink", "INK1"),
    ("tablets/b.ink", "INK1"),
    ("tablets/c.ink", "INK1 torn"),
    ("tablets/d.ink", "INK1D"),
    ("kept/clean/a.ink", "INK1D"),
    (place, "INK1"),
    ("kept/clean/d.ink", "INK1"),
  ]
}

// The report, and the files that are saved

test "archive reports on each file, the same each time" with scenarios {
  files: List<(Str, [u8])> = [
    ("tablets/4b/desk 1/p1.ink", "INK1"),
    ("tablets/4b/desk2/p1.ink", "INK1D"),
    ("tablets/4b/desk2/P2.INK", ""),
    ("tablets/4b.bak", "INK1"),
    ("tablets/.list.txt", "two desks\n"),
  ]

  with_files(files, () => {
    stdout = """
      .list.txt: skipped
      4b.bak: cut short
      4b/desk 1/p1.ink: cut short
      4b/desk2/P2.INK: cut short
      4b/desk2/p1.ink: cut short
      whole 0, cut short 4, damaged 0, failed 0, skipped 1

      """

    expect run_command(archive_command) == CommandResult { stdout }
    before = tree(".")
    expect run_command("archive tablets/ -o kept") == CommandResult { stdout }
    expect tree(".") == before
    expect run_command("compare kept/clean/4b/desk2/p1.ink kept/clean/4b.bak") == CommandResult {
      stdout: "kept/clean/4b/desk2/p1.ink: both readers find the same 0 points in 0 strokes\n"
        + "kept/clean/4b.bak: both readers find the same 0 points in 0 strokes\n",
      stderr: cut_warning("kept/clean/4b/desk2/p1.ink") + cut_warning("kept/clean/4b.bak"),
    }
  })
}

test "drawings drop .ink, and the report and the copies keep it" with scenarios {
  files: List<(Str, [u8])> = [
    ("tablets/4b/p1.ink", "INK1"),
    ("tablets/4b/P2.INK", ""),
    ("tablets/4b/week.2.ink", "INK1D"),
    ("tablets/4b/p3.ink.bak", "INK1"),
    ("tablets/4b/.ink", "INK1"),
    ("tablets/term.ink/sums.ink", "INK1"),
  ]

  with_files(files, () => {
    stdout = """
      4b/.ink: cut short
      4b/P2.INK: cut short
      4b/p1.ink: cut short
      4b/p3.ink.bak: cut short
      4b/week.2.ink: cut short
      term.ink/sums.ink: cut short
      whole 0, cut short 6, damaged 0, failed 0, skipped 0

      """

    for command in [archive_command, archive_command, "archive kept/clean --out third"] {
      expect run_command(command) == CommandResult { stdout }
    }

    drawings = """
      4b/.ink.svg: skipped
      4b/P2.svg: skipped
      4b/p1.svg: skipped
      4b/p3.ink.bak.svg: skipped
      4b/week.2.svg: skipped
      term.ink/sums.svg: skipped
      whole 0, cut short 0, damaged 0, failed 0, skipped 6

      """

    expect run_command("archive kept/drawings --out second") == CommandResult { stdout: drawings }
  })
}

test "archive saves just what export and clean give" (seed: u64, cut: u8) with scenarios {
  whole = Old.record(samples.history(seed, 20))
  with_files([], () => {
    write_file("tablets/4b/whole", whole)
    write_file("tablets/cut.Ink", whole[..whole.size * cut / 256])
    before = tree("tablets")
    expect run_command(archive_command) == CommandResult {
      stdout: "4b/whole: whole\ncut.Ink: cut short\n"
        + "whole 1, cut short 1, damaged 0, failed 0, skipped 0\n",
    }

    expect tree("tablets") == before
    for i, (name, drawn) in [("4b/whole", "4b/whole.svg"), ("cut.Ink", "cut.svg")] {
      expect read_file("kept/drawings/{drawn}") == run_command("export tablets/{name}").stdout
      expect run_command("clean tablets/{name} -o copy{i}").exit_code == 0
      expect read_file_bytes("kept/clean/{name}") == read_file_bytes("copy{i}")
    }
  })
}

test "a backslash or a tab in a name is escaped, and a letter isn't" with scenarios {
  files: List<(Str, [u8])> = [
    ("tablets/a\\b.ink", "IN"),
    ("tablets/a\tb.ink", "INK1"),
    ("tablets/Zoë.ink", "INK1D"),
  ]

  with_files(files, () => {
    expect run_command(archive_command) == CommandResult {
      stdout: "Zoë.ink: cut short\na\\x09b.ink: cut short\na\\\\b.ink: cut short\n"
        + "whole 0, cut short 3, damaged 0, failed 0, skipped 0\n",
    }
  })
}

test "an empty folder has only its counts" with scenarios {
  with_files([("tablets/4b/gone", "")], () => {
    scenarios.remove_file("tablets/4b/gone")
    expect run_command(archive_command)
      == CommandResult { stdout: "whole 0, cut short 0, damaged 0, failed 0, skipped 0\n" }
  })
}

// Pages that are damaged or fail

test "archive goes on past damage, and replaces an older drawing" with scenarios {
  files: List<(Str, [u8])> = [
    ("tablets/a.ink", "INK1 torn"),
    ("tablets/b.ink", "not ink at all"),
    ("tablets/c.ink", "INK1"),
    ("kept/drawings/c.svg", "<svg>an older drawing</svg>\n"),
  ]

  with_files(files, () => {
    expect run_command(archive_command) == CommandResult {
      exit_code: 1,
      stdout: "a.ink: damaged\nb.ink: damaged\nc.ink: cut short\n"
        + "whole 0, cut short 1, damaged 2, failed 0, skipped 0\n",
      stderr: "inkread: a.ink: {torn_message}"
        + "inkread: b.ink: damaged at byte 0: it doesn't start as a notebook file does\n",
    }

    expect tree("kept").map(entry => entry.0)
      == ["clean", "clean/c.ink", "drawings", "drawings/c.svg"]
    expect read_file("kept/drawings/c.svg") == run_command("export tablets/c.ink").stdout
  })
}

test "what can't be read fails, and links are skipped" with scenarios {
  files: List<(Str, [u8])> = [
    ("tablets/a\n.txt", ""),
    ("tablets/b/a.ink", ""),
    ("tablets/b.ink", "IN"),
    ("tablets/ink", "INK"),
  ]

  with_files(files, () => {
    set_mode("tablets/a\n.txt", 0o200)
    set_mode("tablets/b", 0o300)
    make_link("b.ink", "tablets/c.ink")
    expect run_command(archive_command) == CommandResult {
      exit_code: 2,
      stdout: "a\\x0a.txt: failed\nb: failed\nb.ink: cut short\nc.ink: skipped\nink: skipped\n"
        + "whole 0, cut short 1, damaged 0, failed 2, skipped 2\n",
      stderr: "inkread: a\\x0a.txt: \"tablets/a\\x0a.txt\": access is denied\n"
        + "inkread: b: \"tablets/b\": access is denied\n",
    }
  })
}

test "a page isn't archived if the readers differ or its copy reads back wrong" with scenarios {
  (contents, is_copy_wrong, reason) = each(
    ("INK1", false, "the readers differ: only one reader finds it cut short"),
    ("INK1 torn", false, "the readers differ: only the new reader finds it damaged"),
    ("INK1", true, "its copy reads back wrong, so it isn't saved"),
  )

  with_files([("tablets/a.ink", contents), ("tablets/b.ink", "INK1 torn")], () => {
    if is_copy_wrong {
      Old.record.answer_next(Old.record([samples.draw(:pupil, [(1, 1)])]))
    } else {
      Old.read.answer_next(Reading { page: Page { pupil: [], teacher: [] }, is_cut_short: false })
    }

    expect run_command(archive_command) == CommandResult {
      exit_code: 3,
      stdout: "a.ink: failed\nb.ink: damaged\nwhole 0, cut short 0, damaged 1, failed 1, skipped 0\n",
      stderr: "inkread: a.ink: {reason}\ninkread: b.ink: {torn_message}",
    }

    expect tree("kept") == []
  })
}

// FOLDER and DEST

test "archive refuses folders that overlap or aren't folders, and makes nothing" with scenarios {
  (arguments, reason) = each(
    ("tablets --out tablets/4b/kept", "inside the other"),
    ("tablets -o ./tablets/", "inside the other"),
    ("tablets -o link", "inside the other"),
    ("tablets -o link/new/kept", "inside the other"),
    ("link -o tablets", "inside the other"),
    ("tablets/4b -o tablets/4b/..", "inside the other"),
    ("tablets -o .", "inside the other"),
    ("tablets/4b --out tablets", "inside the other"),
    ("missing -o kept", "no such file"),
    ("file -o kept", "folder"),
    ("tablets -o file", "file"),
    ("closed -o kept", "denied"),
  )

  with_files([("tablets/4b/a.ink", "INK1"), ("file", "INK1"), ("closed/a.ink", "")], () => {
    make_link("tablets/4b", "link")
    before = tree(".")
    set_mode("closed", 0o300)
    outcome = run_command("archive {arguments}")
    set_mode("closed", 0o700)
    expect outcome.exit_code == 2 and outcome.stdout == "" and outcome.stderr.contains(reason)
    expect tree(".") == before
  })
}

test "folders that are apart are accepted, by any name" with scenarios {
  arguments = each("tablets --out tablets-kept", "tablets -o new/kept", "from -o to")
  with_files([("tablets/4b/a.ink", "INK1"), ("kept/notes", "")], () => {
    make_link("tablets", "from")
    make_link("kept", "to")
    expect run_command("archive {arguments}") == CommandResult {
      stdout: "4b/a.ink: cut short\nwhole 0, cut short 1, damaged 0, failed 0, skipped 0\n",
    }
  })
}

// What's in DEST already

test "archive keeps the notebooks that are there, and its copies can be archived" with scenarios {
  with_files(files_with_notebook_at("kept/drawings/b.svg"), () => {
    before = tree("kept/clean")
    expect run_command(archive_command) == CommandResult {
      exit_code: 2,
      stdout: "a.ink: failed\nb.ink: failed\nc.ink: damaged\nd.ink: cut short\n"
        + "whole 0, cut short 1, damaged 1, failed 2, skipped 0\n",
      stderr: notebook_refusal("a.ink: kept/clean/a.ink").stderr
        + notebook_refusal("b.ink: kept/drawings/b.svg").stderr
        + "inkread: c.ink: {torn_message}",
    }

    expect tree("kept/clean") == before and read_file("kept/drawings/b.svg") == "INK1"
    expect read_file("kept/drawings/a.svg") is none
    expect run_command("archive kept/clean --out second") == CommandResult {
      stdout: "a.ink: cut short\nd.ink: cut short\n"
        + "whole 0, cut short 2, damaged 0, failed 0, skipped 0\n",
    }
  })
}

test "a.ink's drawing is saved as a.svg by the usual rules, and a.ink.svg is left alone"
    with scenarios {
  older = "<svg>an older drawing</svg>\n"
  files: List<(Str, [u8])> = [
    ("tablets/a.ink", "INK1"),
    ("tablets/b.ink", "INK1"),
    ("tablets/c.ink", "INK1"),
    ("kept/drawings/a.svg", "INK1D"),
    ("kept/drawings/b.svg", older),
    ("kept/drawings/c.ink.svg", older),
  ]

  with_files(files, () => {
    expect run_command(archive_command) == CommandResult {
      ..notebook_refusal("a.ink: kept/drawings/a.svg"),
      stdout: "a.ink: failed\nb.ink: cut short\nc.ink: cut short\n"
        + "whole 0, cut short 2, damaged 0, failed 1, skipped 0\n",
    }

    expect read_file("kept/drawings/c.ink.svg") == older
    expect run_command("archive kept/drawings --out second") == CommandResult {
      stdout: "a.svg: cut short\nb.svg: skipped\nc.ink.svg: skipped\nc.svg: skipped\n"
        + "whole 0, cut short 1, damaged 0, failed 0, skipped 3\n",
    }
  })
}

// Earlier versions saved the drawing of b.ink as b.ink.svg.
test "a notebook where an earlier version put the drawing is no obstacle" with scenarios {
  with_files(files_with_notebook_at("kept/drawings/b.ink.svg"), () => {
    expect run_command(archive_command) == CommandResult {
      exit_code: 2,
      stdout: "a.ink: failed\nb.ink: cut short\nc.ink: damaged\nd.ink: cut short\n"
        + "whole 0, cut short 2, damaged 1, failed 1, skipped 0\n",
      stderr: notebook_refusal("a.ink: kept/clean/a.ink").stderr + "inkread: c.ink: {torn_message}",
    }

    expect read_file("kept/drawings/b.ink.svg") == "INK1"
    expect run_command("archive kept/clean --out second") == CommandResult {
      stdout: "a.ink: cut short\nb.ink: cut short\nd.ink: cut short\n"
        + "whole 0, cut short 3, damaged 0, failed 0, skipped 0\n",
    }
  })
}

test "a page fails if it's named as an unfinished save, or a folder is in its place"
    with scenarios {
  files: List<(Str, [u8])> = [
    ("tablets/{leftover}", "INK1"),
    ("tablets/a.ink", "INK1"),
    ("tablets/b.ink", "INK1D"),
    ("kept/drawings/a.svg/note.txt", "mine\n"),
  ]

  with_files(files, () => {
    expect run_command(archive_command) == CommandResult {
      exit_code: 2,
      stdout: "{leftover}: failed\na.ink: failed\nb.ink: cut short\n"
        + "whole 0, cut short 1, damaged 0, failed 2, skipped 0\n",
      stderr: rename_refusal(leftover) + "inkread: a.ink: \"kept/drawings/a.svg\": it's a folder\n",
    }

    expect run_command("archive kept --out second") == CommandResult {
      stdout: "clean/b.ink: cut short\ndrawings/a.svg/note.txt: skipped\ndrawings/b.svg: skipped\n"
        + "whole 0, cut short 1, damaged 0, failed 0, skipped 2\n",
    }
  })
}

test "a link to nothing in a page's place is called a link" with scenarios {
  place = each(drawing_place, copy_place)
  with_files([("tablets/4b/a.ink", "INK1"), ("{place.cut_last('/').0}/other", "")], () => {
    make_link("nothing", here(place))
    expect run_command(archive_command) == CommandResult {
      exit_code: 2,
      stdout: "4b/a.ink: failed\nwhole 0, cut short 0, damaged 0, failed 1, skipped 0\n",
      stderr: "inkread: 4b/a.ink: \"{place}\": it's a symbolic link, which isn't followed\n",
    }
  })
}

test "whatever stops a run, no file is half written, and the next run finishes" with scenarios {
  Dot { notebook, drawing } = dot(1)
  older: Str? = each(none, "an older drawing")
  with_files([], () => {
    write_file("tablets/4b/a.ink", notebook)
    if older is some(text) { write_file(drawing_place, text) }
    before = tree("tablets")

    outcome = simulate(() => run_command(archive_command))
    if outcome.stdout.starts_with("4b/a.ink: whole") {
      expect read_file_bytes(copy_place) == notebook and read_file(drawing_place) == drawing
    } else {
      expect read_file_bytes(copy_place) == notebook or read_file_bytes(copy_place) is none
      expect read_file(drawing_place) == drawing or read_file(drawing_place) == older
    }

    expect run_command(archive_command) == CommandResult { stdout: one_whole }
    scenarios.power_loss()
    expect read_file_bytes(copy_place) == notebook and read_file(drawing_place) == drawing
    expect tree("kept").count(entry => entry.1.kind != :folder) == 2 and tree("tablets") == before
  })
}
