// These tests run the real main on a simulated machine.
import sim
import server/scenarios {
  CommandResult, main_host, read_file, read_file_bytes, run_command, start_command, write_file,
}
import ./helpers {
  Dot, archive_command, copy_place, cut_warning, dot, drawing_place, here, make_link,
  notebook_refusal, set_mode, tree,
}
import ./main { with_files }
import ./page { Page }
import ./places
import ./samples
import ./ink

test "archive reports on each file, the same each time" with scenarios {
  files: List<(Str, [u8])> = [
    ("tablets/4b/desk 1/p1.ink", "INK1"),
    ("tablets/4b/desk2/p1.ink", "INK1D"),
    ("tablets/4b/desk2/P2.INK", ""),
    ("tablets/4b.bak", "INK1"),
    ("tablets/.list.txt", "two desks\n"),
  ]

  with_files(files, () => {
    stdout = """
      .list.txt: skipped
      4b.bak: cut short
      4b/desk 1/p1.ink: cut short
      4b/desk2/P2.INK: cut short
      4b/desk2/p1.ink: cut short
      whole 0, cut short 4, damaged 0, failed 0, skipped 1

      """

    expect run_command(archive_command) == CommandResult { stdout }
    before = tree(".")
    expect run_command("archive tablets/ -o kept") == CommandResult { stdout }
    expect tree(".") == before
    expect run_command("compare kept/clean/4b/desk2/p1.ink kept/clean/4b.bak") == CommandResult {
      stdout: "kept/clean/4b/desk2/p1.ink: both readers find the same 0 points in 0 strokes\n"
        + "kept/clean/4b.bak: both readers find the same 0 points in 0 strokes\n",
      stderr: cut_warning("kept/clean/4b/desk2/p1.ink") + cut_warning("kept/clean/4b.bak"),
    }
  })
}

const torn_message = "damaged at byte 4: the rest isn't the start of a valid record\n"

test "archive goes on past damage, and replaces an older drawing" with scenarios {
  files: List<(Str, [u8])> = [
    ("tablets/a.ink", "INK1 torn"),
    ("tablets/b.ink", "not ink at all"),
    ("tablets/c.ink", "INK1"),
    ("kept/drawings/c.svg", "<svg>an older drawing</svg>\n"),
  ]

  with_files(files, () => {
    expect run_command(archive_command) == CommandResult {
      exit_code: 1,
      stdout: "a.ink: damaged\nb.ink: damaged\nc.ink: cut short\n"
        + "whole 0, cut short 1, damaged 2, failed 0, skipped 0\n",
      stderr: "inkread: a.ink: {torn_message}"
        + "inkread: b.ink: damaged at byte 0: it doesn't start as a notebook file does\n",
    }

    expect tree("kept").map(entry => entry.0)
      == ["clean", "clean/c.ink", "drawings", "drawings/c.svg"]
    expect read_file("kept/drawings/c.svg") == run_command("export tablets/c.ink").stdout
  })
}

fn files_with_notebook_at(place: Str) -> List<(Str, [u8])> {
  [
    ("tablets/a.ink", "INK1"),
    ("tablets/b.ink", "INK1"),
    ("tablets/c.ink", "INK1 torn"),
    ("tablets/d.ink", "INK1D"),
    ("kept/clean/a.ink", "INK1D"),
    (place, "INK1"),
    ("kept/clean/d.ink", "INK1"),
  ]
}

test "archive keeps the notebooks that are there, and its copies can be archived" with scenarios {
  with_files(files_with_notebook_at("kept/drawings/b.svg"), () => {
    before = tree("kept/clean")
    expect run_command(archive_command) == CommandResult {
      exit_code: 2,
      stdout: "a.ink: failed\nb.ink: failed\nc.ink: damaged\nd.ink: cut short\n"
        + "whole 0, cut short 1, damaged 1, failed 2, skipped 0\n",
      stderr: notebook_refusal("a.ink: kept/clean/a.ink").stderr
        + notebook_refusal("b.ink: kept/drawings/b.svg").stderr
        + "inkread: c.ink: {torn_message}",
    }

    expect tree("kept/clean") == before and read_file("kept/drawings/b.svg") == "INK1"
    expect read_file("kept/drawings/a.svg") is none
    expect run_command("archive kept/clean --out second") == CommandResult {
      stdout: "a.ink: cut short\nd.ink: cut short\n"
        + "whole 0, cut short 2, damaged 0, failed 0, skipped 0\n",
    }
  })
}

test "drawings drop .ink, and the report and the copies keep it" with scenarios {
  files: List<(Str, [u8])> = [
    ("tablets/4b/p1.ink", "INK1"),
    ("tablets/4b/P2.INK", ""),
    ("tablets/4b/week.2.ink", "INK1D"),
    ("tablets/4b/p3.ink.bak", "INK1"),
    ("tablets/4b/.ink", "INK1"),
    ("tablets/term.ink/sums.ink", "INK1"),
  ]

  with_files(files, () => {
    stdout = """
      4b/.ink: cut short
      4b/P2.INK: cut short
      4b/p1.ink: cut short
      4b/p3.ink.bak: cut short
      4b/week.2.ink: cut short
      term.ink/sums.ink: cut short
      whole 0, cut short 6, damaged 0, failed 0, skipped 0

      """

    for command in [archive_command, archive_command, "archive kept/clean --out third"] {
      expect run_command(command) == CommandResult { stdout }
    }

    drawings = """
      4b/.ink.svg: skipped
      4b/P2.svg: skipped
      4b/p1.svg: skipped
      4b/p3.ink.bak.svg: skipped
      4b/week.2.svg: skipped
      term.ink/sums.svg: skipped
      whole 0, cut short 0, damaged 0, failed 0, skipped 6

      """

    expect run_command("archive kept/drawings --out second") == CommandResult { stdout: drawings }
  })
}

test "a.ink's drawing is saved as a.svg by the usual rules, and a.ink.svg is left alone"
    with scenarios {
  older = "<svg>an older drawing</svg>\n"
  files: List<(Str, [u8])> = [
    ("tablets/a.ink", "INK1"),
    ("tablets/b.ink", "INK1"),
    ("tablets/c.ink", "INK1"),
    ("kept/drawings/a.svg", "INK1D"),
    ("kept/drawings/b.svg", older),
    ("kept/drawings/c.ink.svg", older),
  ]

  with_files(files, () => {
    expect run_command(archive_command) == CommandResult {
      ..notebook_refusal("a.ink: kept/drawings/a.svg"),
      stdout: "a.ink: failed\nb.ink: cut short\nc.ink: cut short\n"
        + "whole 0, cut short 2, damaged 0, failed 1, skipped 0\n",
    }

    expect read_file("kept/drawings/c.ink.svg") == older
    expect run_command("archive kept/drawings --out second") == CommandResult {
      stdout: "a.svg: cut short\nb.svg: skipped\nc.ink.svg: skipped\nc.svg: skipped\n"
        + "whole 0, cut short 1, damaged 0, failed 0, skipped 3\n",
    }
  })
}

// Earlier versions saved the drawing of b.ink as b.ink.svg.
test "a notebook where an earlier version put the drawing is no obstacle" with scenarios {
  with_files(files_with_notebook_at("kept/drawings/b.ink.svg"), () => {
    expect run_command(archive_command) == CommandResult {
      exit_code: 2,
      stdout: "a.ink: failed\nb.ink: cut short\nc.ink: damaged\nd.ink: cut short\n"
        + "whole 0, cut short 2, damaged 1, failed 1, skipped 0\n",
      stderr: notebook_refusal("a.ink: kept/clean/a.ink").stderr + "inkread: c.ink: {torn_message}",
    }

    expect read_file("kept/drawings/b.ink.svg") == "INK1"
    expect run_command("archive kept/clean --out second") == CommandResult {
      stdout: "a.ink: cut short\nb.ink: cut short\nd.ink: cut short\n"
        + "whole 0, cut short 3, damaged 0, failed 0, skipped 0\n",
    }
  })
}

test "archive saves just what export and clean give" (seed: u64, cut: u8) with scenarios {
  whole = Old.record(samples.history(seed, 20))
  with_files([], () => {
    write_file("tablets/4b/whole", whole)
    write_file("tablets/cut.Ink", whole[..whole.size * cut / 256])
    before = tree("tablets")
    expect run_command(archive_command) == CommandResult {
      stdout: "4b/whole: whole\ncut.Ink: cut short\n"
        + "whole 1, cut short 1, damaged 0, failed 0, skipped 0\n",
    }

    expect tree("tablets") == before
    for i, (name, drawn) in [("4b/whole", "4b/whole.svg"), ("cut.Ink", "cut.svg")] {
      expect read_file("kept/drawings/{drawn}") == run_command("export tablets/{name}").stdout
      expect run_command("clean tablets/{name} -o copy{i}").exit_code == 0
      expect read_file_bytes("kept/clean/{name}") == read_file_bytes("copy{i}")
    }
  })
}

test "what can't be read fails, and links are skipped" with scenarios {
  files: List<(Str, [u8])> = [
    ("tablets/a\n.txt", ""),
    ("tablets/b/a.ink", ""),
    ("tablets/b.ink", "IN"),
    ("tablets/ink", "INK"),
  ]

  with_files(files, () => {
    set_mode("tablets/a\n.txt", 0o200)
    set_mode("tablets/b", 0o300)
    make_link("b.ink", "tablets/c.ink")
    expect run_command(archive_command) == CommandResult {
      exit_code: 2,
      stdout: "a\\x0a.txt: failed\nb: failed\nb.ink: cut short\nc.ink: skipped\nink: skipped\n"
        + "whole 0, cut short 1, damaged 0, failed 2, skipped 2\n",
      stderr: "inkread: a\\x0a.txt: \"tablets/a\\x0a.txt\": access is denied\n"
        + "inkread: b: \"tablets/b\": access is denied\n",
    }
  })
}

test "a page isn't archived if the readers differ or its copy reads back wrong" with scenarios {
  (contents, is_copy_wrong, reason) = each(
    ("INK1", false, "the readers differ: only one reader finds it cut short"),
    ("INK1 torn", false, "the readers differ: only the new reader finds it damaged"),
    ("INK1", true, "its copy reads back wrong, so it isn't saved"),
  )

  with_files([("tablets/a.ink", contents), ("tablets/b.ink", "INK1 torn")], () => {
    if is_copy_wrong {
      Old.record.answer_next(Old.record([samples.draw(:pupil, [(1, 1)])]))
    } else {
      Old.read.answer_next(Reading { page: Page { pupil: [], teacher: [] }, is_cut_short: false })
    }

    expect run_command(archive_command) == CommandResult {
      exit_code: 3,
      stdout: "a.ink: failed\nb.ink: damaged\nwhole 0, cut short 0, damaged 1, failed 1, skipped 0\n",
      stderr: "inkread: a.ink: {reason}\ninkread: b.ink: {torn_message}",
    }

    expect tree("kept") == []
  })
}

test "archive refuses folders that overlap or aren't folders, and makes nothing" with scenarios {
  (arguments, reason) = each(
    ("tablets --out tablets/4b/kept", "inside the other"),
    ("tablets -o ./tablets/", "inside the other"),
    ("tablets -o link", "inside the other"),
    ("tablets -o link/new/kept", "inside the other"),
    ("link -o tablets", "inside the other"),
    ("tablets/4b -o tablets/4b/..", "inside the other"),
    ("tablets -o .", "inside the other"),
    ("missing -o kept", "no such file"),
    ("file -o kept", "folder"),
    ("tablets -o file", "file"),
    ("closed -o kept", "denied"),
  )

  with_files([("tablets/4b/a.ink", "INK1"), ("file", "INK1"), ("closed/a.ink", "")], () => {
    make_link("tablets/4b", "link")
    before = tree(".")
    set_mode("closed", 0o300)
    outcome = run_command("archive {arguments}")
    set_mode("closed", 0o700)
    expect outcome.exit_code == 2 and outcome.stdout == "" and outcome.stderr.contains(reason)
    expect tree(".") == before
  })
}

test "folders that are apart are accepted, by any name" with scenarios {
  arguments = each("tablets --out tablets-kept", "tablets -o new/kept", "from -o to")
  with_files([("tablets/4b/a.ink", "INK1"), ("kept/notes", "")], () => {
    make_link("tablets", "from")
    make_link("kept", "to")
    expect run_command("archive {arguments}") == CommandResult {
      stdout: "4b/a.ink: cut short\nwhole 0, cut short 1, damaged 0, failed 0, skipped 0\n",
    }
  })
}

test "an empty folder has only its counts" with scenarios {
  with_files([("tablets/4b/gone", "")], () => {
    scenarios.remove_file("tablets/4b/gone")
    expect run_command(archive_command)
      == CommandResult { stdout: "whole 0, cut short 0, damaged 0, failed 0, skipped 0\n" }
  })
}

test "if a drawing has the name of a folder of pages, the second one fails" with scenarios {
  with_files([("tablets/a.ink", ""), ("tablets/a.svg/b.ink", "")], () => {
    for _ in 0..2 {
      expect run_command(archive_command).stdout
        == "a.ink: cut short\na.svg/b.ink: failed\n"
          + "whole 0, cut short 1, damaged 0, failed 1, skipped 0\n"
      expect tree("kept/clean").map(entry => entry.0) == ["a.ink"]
    }
  })
}

test "if two pages need one place for different drawings, the second one fails" with scenarios {
  (first, second, drawn) = each(
    ("a.INK", "a.ink", "a.svg"),
    ("4b/a", "4b/a.ink", "4b/a.svg"),
    (".ink", ".ink.ink", ".ink.svg"),
    ("..Ink", "..inK", "..svg"),
    ("...Ink", "...inK", "...svg"),
  )

  with_files([], () => {
    write_file("tablets/{first}", dot(1).notebook)
    write_file("tablets/{second}", dot(2).notebook)
    outcome = CommandResult {
      exit_code: 2,
      stdout: "{first}: whole\n{second}: failed\n"
        + "whole 1, cut short 0, damaged 0, failed 1, skipped 0\n",
      stderr: "inkread: {second}: kept/drawings/{drawn}: "
        + "that's the drawing of {first}, so it isn't replaced\n",
    }

    expect run_command(archive_command) == outcome
    expect read_file("kept/drawings/{drawn}") == dot(1).drawing
    expect read_file_bytes("kept/clean/{second}") is none
    before = tree(".")
    expect run_command(archive_command) == outcome and tree(".") == before
  })
}

test "pages that look the same share a drawing, and other files don't take its place"
    with scenarios {
  files: List<(Str, [u8])> = [
    ("tablets/a", "not a page"),
    ("tablets/a.INK", "INK1 torn"),
    ("kept/clean/a.INk", "INK1 torn"),
    ("tablets/a.Ink", "INK1"),
    ("tablets/a.ink", "INK1D"),
    ("kept/drawings/a.svg", "older"),
  ]

  with_files(files, () => {
    write_file("tablets/a.INk", dot(1).notebook)
    for _ in 0..2 {
      expect run_command(archive_command).stdout
        == "a: skipped\na.INK: damaged\na.INk: failed\na.Ink: cut short\na.ink: cut short\n"
          + "whole 0, cut short 2, damaged 1, failed 1, skipped 1\n"
      expect read_file("kept/drawings/a.svg") == run_command("export tablets/a.ink").stdout
    }
  })
}

test "every page that's reported as whole keeps its own files, as more pages arrive" (
  choices: [(u8, Bool); 4],
) with scenarios {
  names = [
    ("a", "a"),
    ("a.INK", "a"),
    ("a.ink", "a"),
    ("a.ink.ink", "a.ink"),
    ("a.svg/b", "a.svg/b"),
  ]
  with_files([], () => {
    var archived = List<(Str, Str, ink.X)>()
    for run, (choice, is_left) in choices {
      (name, drawn) = names[choice % 5]
      x: ink.X = if is_left { 1 } else { 2 }
      write_file("from{run % 2}/{name}", dot(x).notebook)
      command = "archive from{run % 2} -o kept"
      outcome = run_command(command)
      if outcome.stdout.lines().has("{name}: whole") { archived.push((name, drawn, x)) }

      before = tree("kept")
      expect run_command(command) == outcome and tree("kept") == before
    }

    expect not archived.is_empty()
    for (name, drawn, x) in archived {
      expect read_file_bytes("kept/clean/{name}") == dot(x).notebook
      expect read_file("kept/drawings/{drawn}.svg") == dot(x).drawing
    }
  })
}

// Earlier versions saved the drawing of a.ink as a.ink.svg, which is now the place of a.ink.ink's.
test "an earlier version's drawing stays, even if another page needs its name" with scenarios {
  with_files([("kept/drawings/a.ink.svg", dot(1).drawing)], () => {
    for name in ["tablets/a.ink", "kept/clean/a.ink"] { write_file(name, dot(1).notebook) }
    write_file("tablets/a.ink.ink", dot(2).notebook)
    expect run_command(archive_command).stdout
      == "a.ink: whole\na.ink.ink: failed\nwhole 1, cut short 0, damaged 0, failed 1, skipped 0\n"
    for name in ["a.svg", "a.ink.svg"] {
      expect read_file("kept/drawings/{name}") == dot(1).drawing
    }

    scenarios.remove_file("kept/drawings/a.ink.svg")
    expect run_command(archive_command).exit_code == 0
    expect read_file("kept/drawings/a.ink.svg") == dot(2).drawing
  })
}

const one_whole = "4b/a.ink: whole\nwhole 1, cut short 0, damaged 0, failed 0, skipped 0\n"

test "whatever stops a run, no file is half written, and the next run finishes" with scenarios {
  Dot { notebook, drawing } = dot(1)
  older: Str? = each(none, "an older drawing")
  with_files([], () => {
    write_file("tablets/4b/a.ink", notebook)
    if older is some(text) { write_file(drawing_place, text) }
    before = tree("tablets")

    outcome = simulate(() => run_command(archive_command))
    if outcome.stdout.starts_with("4b/a.ink: whole") {
      expect read_file_bytes(copy_place) == notebook and read_file(drawing_place) == drawing
    } else {
      expect read_file_bytes(copy_place) == notebook or read_file_bytes(copy_place) is none
      expect read_file(drawing_place) == drawing or read_file(drawing_place) == older
    }

    expect run_command(archive_command) == CommandResult { stdout: one_whole }
    scenarios.power_loss()
    expect read_file_bytes(copy_place) == notebook and read_file(drawing_place) == drawing
    expect tree("kept").count(entry => entry.1.kind != :folder) == 2 and tree("tablets") == before
  })
}

test "two archives at once act as if one ran after the other" with scenarios {
  other = each("tablets", "others")
  with_files([], () => {
    write_file("tablets/4b/a.ink", dot(1).notebook)
    write_file("others/4b/a.ink", dot(2).notebook)
    scenarios.check_concurrent(archive_command, "archive {other} -o kept")
  })
}

test "of two archives at once that need one drawing's place, just one gets it" with scenarios {
  can_lock_folders = each(true, false)
  with_files([], () => {
    main_host().edit_disk(disk => { disk.has_flock = can_lock_folders })
    write_file("tablets/4b/a.ink", dot(1).notebook)
    write_file("others/4b/a.INK", dot(2).notebook)
    operation = each(1..=160)
    (ours, theirs) = sim.pause_at_file_operation(
      operation,
      1s,
      () => run_command(archive_command),
      _ => run_command("archive others -o kept"),
    )

    if operation == 160 { expect theirs is none }  // So no operation was left out.
    if theirs?.exit_code == 0 {
      expect ours.exit_code == 2 and read_file(drawing_place) == dot(2).drawing
    } else {
      expect ours.exit_code == 0 and read_file(drawing_place) == dot(1).drawing
    }
  })
}

test "archive doesn't destroy a copy that clean saves meanwhile" with scenarios {
  place = each(copy_place, drawing_place)
  with_files([(place, "older")], () => {
    write_file("tablets/4b/a.ink", dot(1).notebook)
    write_file("other.ink", dot(2).notebook)
    operation = each(1..=220)
    (_, cleaning) = sim.pause_at_file_operation(
      operation,
      1s,
      () => run_command(archive_command),
      _ => run_command("clean other.ink -o {place}"),
    )

    if operation == 220 { expect cleaning is none }  // So no operation was left out.
    expect (cleaning?.exit_code == 0) == (read_file_bytes(place) == dot(2).notebook)
  })
}

const changed_message = "inkread: tablets: FOLDER changed and must be archived again\n"

fn rename(from: Path, to: Path) { main_host().run_function(() => io.rename(from, to)) }

// Archives, and makes a change just before this file operation. Also returns what had been printed
// by then, which is none if the run had fewer operations.
fn archive_during(operation: Int, change: concurrent fn()) -> (CommandResult, Text?) {
  run = start_command(archive_command)
  (exit_code, printed) = sim.pause_at_file_operation(
    operation,
    1s,
    () => run.wait_for_exit(1m),
    _ => {
      change()
      run.stdout()
    },
  )

  outcome = CommandResult {
    exit_code: exit_code else panic("the run ends"),
    stdout: run.stdout(),
    stderr: run.stderr(),
  }

  (outcome, printed)
}

test "a class that's renamed as the run begins isn't left out in silence" with scenarios {
  with_files([("tablets/4b/a.ink", "INK1"), ("tablets/4c/a.ink", "INK1")], () => {
    (outcome, _) = archive_during(each(1..=40), () => rename("tablets/4c", "tablets/4d"))
    if outcome.stdout.contains("4d/a.ink: cut short") {
      expect outcome.exit_code == 0 and outcome.stderr == ""
    } else {
      expect outcome.exit_code == 2 and outcome.stderr.ends_with(changed_message)
    }
  })
}

test "a page that arrives too late gives 2, unless another called for 3" with scenarios {
  (contents, line, counts, exit_code) = each(
    ("INK1", "a.ink: cut short", "cut short 1, damaged 0, failed 0", 2),
    ("INK1 torn", "a.ink: damaged", "cut short 0, damaged 1, failed 0", 2),
    ("INK1", "a.ink: failed", "cut short 0, damaged 0, failed 1", 3),
  )

  with_files([("tablets/a.ink", contents)], () => {
    if exit_code == 3 { Old.read.answer_next(none) }
    (outcome, printed) = archive_during(each(1..=30), () => write_file("tablets/b.ink", "INK1"))
    if printed == "" and not outcome.stdout.contains("b.ink") {
      expect outcome.stdout == "{line}\nwhole 0, {counts}, skipped 0\n"
      expect outcome.exit_code == exit_code and outcome.stderr.ends_with(changed_message)
    }
  })
}

// What someone may do to FOLDER during a run.
table Upheaval    | brings_file: Bool {
  add_page        | true
  add_class       | true
  add_link        | true
  rename_page     | true
  rename_class    | true
  move_page_back  | true
  replace_page    | true
  swap_classes    | true
  replace_folder  | true
  remove_page     | false
  remove_class    | false
  add_empty_class | false
}

fn Upheaval.make(self) {
  match self {
    :add_page => write_file("tablets/4b/b.ink", "INK1")
    :add_class => write_file("tablets/4a/desk/notes", "")
    :add_link => make_link("nothing", "tablets/link")
    :rename_page => rename("tablets/4b/a.ink", "tablets/4b/b.ink")
    :rename_class => rename("tablets/4c", "tablets/4a")
    :move_page_back => rename("tablets/4c/a.ink", "tablets/4b/b.ink")
    :replace_page => rename("spare/4b/a.ink", "tablets/4b/a.ink")
    :swap_classes => _ = main_host().run_function(() => io.swap("tablets/4b", "tablets/4c"))
    :replace_folder => _ = main_host().run_function(() => io.swap("tablets", "spare"))
    :remove_page => scenarios.remove_file("tablets/4b/a.ink")
    :remove_class => rename("tablets/4b", "gone")
    :add_empty_class => main_host().run_function(() => io.make_folders("tablets/4a"))
  }
}

test "whatever happens to FOLDER before the counts, 0 means that all of it was archived"
    with scenarios {
  upheaval = each(Upheaval.all)
  with_files([], () => {
    write_file("tablets/4b/a.ink", dot(1).notebook)
    write_file("tablets/4c/a.ink", "")
    write_file("spare/4b/a.ink", dot(2).notebook)
    write_file("tablets/notes", "")

    // Most of a run's operations are saves, which all see FOLDER alike.
    step = each(1..=40)
    operation = if step <= 30 { step } else { (step - 28) * 20 }
    (outcome, printed) = archive_during(operation, () => upheaval.make())
    if printed?.contains("skipped 1") != false { return }

    if not upheaval.brings_file { expect not outcome.stderr.contains(changed_message) }
    if outcome.exit_code != 0 { return }

    for (name, found) in tree("tablets") {
      if found.kind != :folder { expect outcome.stdout.contains("{name}: ") }
      if name.ends_with(".ink") {
        drawing = run_command("export tablets/{name}").stdout
        expect read_file("kept/{places.drawing(name)}") == drawing
      }
    }
  })
}

test "a class that's renamed during the last listing is noticed too" with scenarios {
  with_files([("tablets/4b/a.txt", ""), ("tablets/4c/a.txt", "")], () => {
    class = each("4b", "4c")
    operation = each(1..=90)
    (outcome, printed) = archive_during(operation, () => rename("tablets/{class}", "tablets/4d"))
    if operation == 90 { expect printed is none }  // So no operation was left out.
    if printed is not none and not outcome.stdout.contains("4d/a.txt") {
      expect outcome.exit_code == 2 and outcome.stderr.ends_with(changed_message)
    }
  })
}

test "a FOLDER that can't be listed at the end has to be archived again" with scenarios {
  with_files([("tablets/a.ink", "INK1")], () => {
    (outcome, printed) = archive_during(40, () => rename("tablets", "gone"))
    expect printed == ""
      and outcome == CommandResult {
        exit_code: 2,
        stdout: "a.ink: cut short\nwhole 0, cut short 1, damaged 0, failed 0, skipped 0\n",
        stderr: changed_message,
      }
  })
}

test "a drawing that export saved isn't claimed while another run is replacing it" with scenarios {
  with_files([(drawing_place, dot(1).drawing)], () => {
    write_file("others/4b/a.INK", dot(1).notebook)
    write_file("tablets/4b/a.ink", dot(2).notebook)
    operation = each(1..=260)
    (ours, theirs) = sim.pause_at_file_operation(
      operation,
      1s,
      () => run_command(archive_command),
      _ => run_command("archive others -o kept"),
    )

    if operation == 260 { expect theirs is none }  // So no operation was left out.
    if theirs?.exit_code == 0 {
      expect ours.exit_code == 2 and read_file(drawing_place) == dot(1).drawing
    } else {
      expect ours.exit_code == 0 and read_file(drawing_place) == dot(2).drawing
    }
  })
}

// The second DEST is so long that only an open folder can reach what's below it.
test "whatever is in a drawing's place, two runs that need it act as if one came first"
    with scenarios {
  set_time_limit(120s)
  dest = each("kept", "{"k".repeat(254)}/".repeat(16) + "kept-deep")
  before: Text? = each(none, "an older drawing", dot(1).drawing, dot(2).drawing)
  theirs: ink.X = each(1, 2)
  with_files([], () => {
    write_file("tablets/a.ink", dot(1).notebook)
    write_file("others/a.INK", dot(theirs).notebook)
    if before is some(text) {
      main_host().run_function(() => {
        folder = io.Folder.open_or_create(here(dest))
        folder.make_folders("drawings")
        folder.save("drawings/a.svg", text)
      })
    }

    scenarios.check_concurrent("archive tablets -o {dest}", "archive others -o {dest}")
  })
}

test "a link to nothing in a page's place is called a link" with scenarios {
  place = each(drawing_place, copy_place)
  with_files([("tablets/4b/a.ink", "INK1"), ("{place.cut_last('/').0}/other", "")], () => {
    make_link("nothing", here(place))
    expect run_command(archive_command) == CommandResult {
      exit_code: 2,
      stdout: "4b/a.ink: failed\nwhole 0, cut short 0, damaged 0, failed 1, skipped 0\n",
      stderr: "inkread: 4b/a.ink: \"{place}\": it's a symbolic link, which isn't followed\n",
    }
  })
}

test "pages that look the same share a drawing that's there without a copy" with scenarios {
  files: List<(Str, [u8])> = [
    ("tablets/4b/p1.INK", "INK1"),
    ("tablets/4b/p1.ink", "INK1D"),
    ("tablets/4c/list.txt", "no pages\n"),
  ]

  with_files(files, () => {
    write_file("kept/drawings/4b/p1.svg", svg.drawing(page.replay([])))
    expect run_command(archive_command) == CommandResult {
      stdout: "4b/p1.INK: cut short\n4b/p1.ink: cut short\n4c/list.txt: skipped\n"
        + "whole 0, cut short 2, damaged 0, failed 0, skipped 1\n",
    }
  })
}
