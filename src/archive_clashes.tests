// Pages that need one name for their drawings, such as a.INK and a.ink.
import server/scenarios { CommandResult, read_file, read_file_bytes, run_command, write_file }
import ./helpers { archive_command, dot, tree }
import ./ink
import ./main { with_files }
import ./page
import ./svg

test "if two pages need one place for different drawings, the second one fails" with scenarios {
  (first, second, drawn) = each(
    ("a.INK", "a.ink", "a.svg"),
    ("4b/a", "4b/a.ink", "4b/a.svg"),
    (".ink", ".ink.ink", ".ink.svg"),
    ("..Ink", "..inK", "..svg"),
    ("...Ink", "...inK", "...svg"),
  )

  with_files([], () => {
    write_file("tablets/{first}", dot(1).notebook)
    write_file("tablets/{second}", dot(2).notebook)
    outcome = CommandResult {
      exit_code: 2,
      stdout: "{first}: whole\n{second}: failed\n"
        + "whole 1, cut short 0, damaged 0, failed 1, skipped 0\n",
      stderr: "inkread: {second}: kept/drawings/{drawn}: "
        + "that's the drawing of {first}, so it isn't replaced\n",
    }

    expect run_command(archive_command) == outcome
    expect read_file("kept/drawings/{drawn}") == dot(1).drawing
    expect read_file_bytes("kept/clean/{second}") is none
    before = tree(".")
    expect run_command(archive_command) == outcome and tree(".") == before
  })
}

test "if a drawing has the name of a folder of pages, the second one fails" with scenarios {
  blank = each("", "INK1")
  with_files([("tablets/a.ink", blank), ("tablets/a.svg/b.ink", blank)], () => {
    for _ in 0..2 {
      outcome = run_command(archive_command)
      expect outcome.exit_code == 2 and outcome.stderr.starts_with("inkread: a.svg/b.ink: ")
      expect outcome.stdout
        == "a.ink: cut short\na.svg/b.ink: failed\n"
          + "whole 0, cut short 1, damaged 0, failed 1, skipped 0\n"
      expect tree("kept/clean").map(entry => entry.0) == ["a.ink"]
    }
  })
}

// Earlier versions saved the drawing of a.ink as a.ink.svg, which is now the place of a.ink.ink's.
test "an earlier version's drawing stays, even if another page needs its name" with scenarios {
  with_files([("kept/drawings/a.ink.svg", dot(1).drawing)], () => {
    for name in ["tablets/a.ink", "kept/clean/a.ink"] { write_file(name, dot(1).notebook) }
    write_file("tablets/a.ink.ink", dot(2).notebook)
    expect run_command(archive_command).stdout
      == "a.ink: whole\na.ink.ink: failed\nwhole 1, cut short 0, damaged 0, failed 1, skipped 0\n"
    for name in ["a.svg", "a.ink.svg"] {
      expect read_file("kept/drawings/{name}") == dot(1).drawing
    }

    scenarios.remove_file("kept/drawings/a.ink.svg")
    expect run_command(archive_command).exit_code == 0
    expect read_file("kept/drawings/a.ink.svg") == dot(2).drawing
  })
}

test "pages that look the same share a drawing, and other files don't take its place"
    with scenarios {
  files: List<(Str, [u8])> = [
    ("tablets/a", "not a page"),
    ("tablets/a.INK", "INK1 torn"),
    ("kept/clean/a.INk", "INK1 torn"),
    ("tablets/a.Ink", "INK1"),
    ("tablets/a.ink", "INK1D"),
    ("kept/drawings/a.svg", "older"),
  ]

  with_files(files, () => {
    write_file("tablets/a.INk", dot(1).notebook)
    for _ in 0..2 {
      expect run_command(archive_command).stdout
        == "a: skipped\na.INK: damaged\na.INk: failed\na.Ink: cut short\na.ink: cut short\n"
          + "whole 0, cut short 2, damaged 1, failed 1, skipped 1\n"
      expect read_file("kept/drawings/a.svg") == run_command("export tablets/a.ink").stdout
    }
  })
}

test "pages that look the same share a drawing that's there without a copy" with scenarios {
  files: List<(Str, [u8])> = [
    ("tablets/4b/p1.INK", "INK1"),
    ("tablets/4b/p1.ink", "INK1D"),
    ("tablets/4c/list.txt", "no pages\n"),
  ]

  with_files(files, () => {
    write_file("kept/drawings/4b/p1.svg", svg.drawing(page.replay([])))
    expect run_command(archive_command) == CommandResult {
      stdout: "4b/p1.INK: cut short\n4b/p1.ink: cut short\n4c/list.txt: skipped\n"
        + "whole 0, cut short 2, damaged 0, failed 0, skipped 1\n",
    }
  })
}

test "every page that's reported as whole keeps its own files, as more pages arrive" (
  choices: [(u8, Bool); 4],
) with scenarios {
  names = [
    ("a", "a"),
    ("a.INK", "a"),
    ("a.ink", "a"),
    ("a.ink.ink", "a.ink"),
    ("a.svg/b", "a.svg/b"),
  ]
  with_files([], () => {
    var archived = List<(Str, Str, ink.X)>()
    for run, (choice, is_left) in choices {
      (name, drawn) = names[choice % 5]
      x: ink.X = if is_left { 1 } else { 2 }
      write_file("from{run % 2}/{name}", dot(x).notebook)
      command = "archive from{run % 2} -o kept"
      outcome = run_command(command)
      if outcome.stdout.lines().has("{name}: whole") { archived.push((name, drawn, x)) }

      before = tree("kept")
      expect run_command(command) == outcome and tree("kept") == before
    }

    expect not archived.is_empty()
    for (name, drawn, x) in archived {
      expect read_file_bytes("kept/clean/{name}") == dot(x).notebook
      expect read_file("kept/drawings/{drawn}.svg") == dot(x).drawing
    }
  })
}
