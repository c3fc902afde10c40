// These tests run the real main on a simulated machine.
import file_details
import sim
import server/scenarios {
  CommandResult, check_all_or_nothing, check_concurrent, main_host, read_file, read_file_bytes,
  run_command, write_file,
}
import ./helpers {
  cut_warning, here, leftover, make_link, notebook_refusal, rename_refusal, set_mode, torn_message,
  tree,
}
import ./page { Page }
import ./samples { draw, erase, stroke }

// Runs the scene on a new machine that has these files. The archive's tests use it too.
pub fn with_files(files: [(Str, [u8])], scene: fn()) {
  scenarios.run(main, autostart: false, () => {
    for (name, contents) in files { write_file(name, contents) }
    scene()
  })
}

// The pupil erases the middle of a line, across the teacher's dot, and then undoes a dot.
fn homework() -> List<u8> {
  Old.record([
    draw(:pupil, [(0, 10), (28, 10)]),
    draw(:teacher, [(14, 10)]),
    erase(:pupil, [(14, 10)]),
    draw(:pupil, [(99, 99)]),
    :undo(:pupil),
  ])
}

fn finished() -> Page {
  Page {
    pupil: [stroke([(0, 10), (7, 10)]), stroke([(21, 10), (28, 10)])],
    teacher: [stroke([(14, 10)])],
  }
}

// The file `cut` stops inside the undo, and `bad` has a wrong byte in the erasure.
fn with_tool(scene: fn()) {
  whole = homework()
  var bad = copy whole
  bad[54] ^= 1
  with_files([("in", whole), ("cut", whole[..whole.size - 11]), ("bad", bad)], scene)
}

const bad_message = "inkread: bad: damaged at byte 46: a record fails its check\n"

test "export prints or saves the ink that's left" with scenarios {
  with_tool(() => {
    expect run_command("export in") == CommandResult { stdout: svg.drawing(finished()) }
    expect run_command("export in --out a.svg") == CommandResult {}
    expect read_file("a.svg") == svg.drawing(finished())
  })
}

test "export saves under exactly the name that it's given" with scenarios {
  out = each("b.ink", "b.ink.svg")
  with_files([("work/a.ink", "INK1")], () => {
    expect run_command("export work/a.ink --out work/{out}").exit_code == 0
    expect tree("work").map(entry => entry.0) == ["a.ink", out]
  })
}

test "a file that's cut short is exported as of its last complete action" with scenarios {
  with_tool(() => {
    var before_undo = finished()
    before_undo.pupil.push(stroke([(99, 99)]))
    expect run_command("export cut")
      == CommandResult { stdout: svg.drawing(before_undo), stderr: cut_warning("cut") }
  })
}

test "a damaged file isn't exported or copied" with scenarios {
  command = each("export", "clean")
  with_tool(() => {
    expect run_command("{command} bad -o a") == CommandResult { exit_code: 1, stderr: bad_message }
    expect read_file_bytes("a") is none
  })
}

// Swapping two bytes of the erasure's size leaves its head's check right, and puts its end past the
// file's.
test "a damaged size doesn't bring erased ink back" with scenarios {
  command = each("export swapped", "clean swapped -o a", "compare swapped")
  var swapped = homework()
  swapped.swap(47, 48)
  with_tool(() => {
    write_file("swapped", swapped)
    expect run_command(command) == CommandResult {
      exit_code: 1,
      stderr: "inkread: swapped: damaged at byte 46: the rest isn't the start of a valid record\n",
    }

    expect read_file_bytes("a") is none
  })
}

test "the file being read is never overwritten" with scenarios {
  command = each("export", "clean")
  with_tool(() => {
    expect run_command("{command} in -o ./in")
      == CommandResult { exit_code: 2, stderr: "inkread: ./in: that's the file being read\n" }
    expect read_file_bytes("in") == homework()
  })
}

test "the file being read is refused even if it's its own clean copy" with scenarios {
  with_files([("a.ink", "INK1")], () => {
    expect run_command("clean a.ink --out ./a.ink") == CommandResult {
      exit_code: 2,
      stderr: cut_warning("a.ink") + "inkread: ./a.ink: that's the file being read\n",
    }
  })
}

test "saving doesn't destroy another pupil's notebook" with scenarios {
  command = each("export --out a.ink b.ink", "clean blank.ink --out a.ink")
  with_tool(() => {
    write_file("a.ink", homework())
    write_file("b.ink", homework())
    write_file("blank.ink", Old.record([]))
    expect run_command(command) == notebook_refusal("a.ink")
    expect read_file_bytes("a.ink") == homework()
  })
}

// What's at `--out` is the output itself, a part of it or another file, with any bytes added.
test "a save replaces any file but a notebook, and never changes one" (tail: List<u8>)
    with scenarios {
  command = each("export in", "clean in")
  name = each("there", "link")
  with_tool(() => {
    expect run_command("{command} -o new") == CommandResult {}
    output = read_file_bytes("new") else panic("it was just saved")
    make_link("there", "link")

    var changed = copy output
    changed[output.size - 1] ^= 1
    starts: List<[u8]> = [output, output[..20], changed, homework(), "INK1", "INK", "ink1", ""]
    for start in starts {
      for before in [copy start, start + tail] {
        write_file("there", before)
        outcome = run_command("{command} -o {name}")
        if before.starts_with("INK1") and before != output {
          expect outcome == notebook_refusal(name) and read_file_bytes("there") == before
        } else {
          expect outcome == CommandResult {} and read_file_bytes("there") == output
        }
      }
    }
  })
}

test "a file that can't be read isn't replaced" with scenarios {
  command = each("export", "clean")
  before = each("", "a drawing", "INK1")
  with_tool(() => {
    write_file("a", before)
    set_mode("a", 0o200)
    expect run_command("{command} in -o a")
      == CommandResult { exit_code: 2, stderr: "inkread: \"a\": access is denied\n" }
    expect read_file("a") == before
  })
}

test "clean can be run twice, even if its copy was made read-only" with scenarios {
  with_tool(() => {
    expect run_command("clean in -o a") == CommandResult {}
    set_mode("a", 0o444)
    expect run_command("clean in -o a") == CommandResult {}
    expect run_command("export in -o a") == notebook_refusal("a")
    expect run_command("clean a -o a")
      == CommandResult { exit_code: 2, stderr: "inkread: a: that's the file being read\n" }
  })
}

test "a read-only drawing isn't replaced" with scenarios {
  with_tool(() => {
    write_file("a", "an older drawing")
    set_mode("a", 0o444)
    expect run_command("export in -o a")
      == CommandResult { exit_code: 2, stderr: "inkread: \"a\": access is denied\n" }
    expect read_file("a") == "an older drawing"
  })
}

test "a damaged input is reported, whatever it would be saved over" with scenarios {
  command = each("export", "clean")
  target = each("in", "bad")
  with_tool(() => {
    expect run_command("{command} bad -o {target}")
      == CommandResult { exit_code: 1, stderr: bad_message }
  })
}

test "a missing file is reported" with scenarios {
  with_tool(() => {
    expect run_command("export x")
      == CommandResult { exit_code: 2, stderr: "inkread: \"x\": no such file or folder\n" }
  })
}

test "whatever fails, an export is whole or absent" with scenarios {
  with_tool(() => check_all_or_nothing("export in -o a.svg"))
}

const in_matches = "in: both readers find the same 5 points in 3 strokes\n"

test "compare reports on every file, even after one that fails" with scenarios {
  with_tool(() => {
    expect run_command("compare in") == CommandResult { stdout: in_matches }
    expect run_command("compare bad cut in") == CommandResult {
      exit_code: 1,
      stdout: "cut: both readers find the same 6 points in 4 strokes\n" + in_matches,
      stderr: bad_message + cut_warning("cut"),
    }

    expect run_command("compare x bad").exit_code == 2
    expect run_command("compare").exit_code == 2
  })
}

test "compare exits with the highest code of its files" with scenarios {
  with_files([("torn.ink", "INK1 torn"), ("a.ink", "INK1D")], () => {
    expect run_command("compare torn.ink missing.ink a.ink") == CommandResult {
      exit_code: 2,
      stdout: "a.ink: both readers find the same 0 points in 0 strokes\n",
      stderr: "inkread: torn.ink: {torn_message}"
        + "inkread: \"missing.ink\": no such file or folder\n"
        + cut_warning("a.ink"),
    }
  })
}

test "compare fails if the old reader finds something else" with scenarios {
  with_tool(() => {
    Old.read.answer_next(Reading { page: Page { ..finished(), teacher: [] }, is_cut_short: false })
    expect run_command("compare in") == CommandResult {
      exit_code: 3,
      stderr: "inkread: in: the readers differ: the teacher has 1 stroke, but the old reader finds 0\n",
    }

    Old.read.answer_next(Reading { page: finished(), is_cut_short: false })
    expect run_command("compare bad") == CommandResult {
      exit_code: 3,
      stderr: "inkread: bad: the readers differ: only the new reader finds it damaged\n",
    }
  })
}

test "a clean copy exports as its original does" with scenarios {
  with_tool(() => {
    expect run_command("clean in --out a") == CommandResult {}
    expect run_command("export a") == CommandResult { stdout: svg.drawing(finished()) }
    expect run_command("clean cut --out b") == CommandResult { stderr: cut_warning("cut") }
    expect run_command("export b")
      == CommandResult { stdout: run_command("export cut").stdout, stderr: cut_warning("b") }
  })
}

test "a cut file's copy stays marked as cut, and can be saved again" with scenarios {
  original = each("INK1D", "INK1", "IN", "")
  with_tool(() => {
    write_file("cut.ink", original)
    write_file("copy.ink", "")
    for _ in 0..2 {
      expect run_command("clean cut.ink --out copy.ink")
        == CommandResult { stderr: cut_warning("cut.ink") }
      expect read_file("copy.ink") == "INK1"
      expect run_command("compare copy.ink") == CommandResult {
        stdout: "copy.ink: both readers find the same 0 points in 0 strokes\n",
        stderr: cut_warning("copy.ink"),
      }
    }
  })
}

test "a cut or damaged notebook is kept, and an older drawing is replaced" with scenarios {
  with_tool(() => {
    write_file("a.ink", "INK1D")
    write_file("b.ink", "INK1")
    write_file("torn.bak", "INK1 torn")
    write_file("page.svg", "<svg>an older drawing</svg>\n")
    for (command, target) in [("export", "a.ink"), ("clean", "torn.bak")] {
      expect run_command("{command} --out {target} b.ink") == CommandResult {
        exit_code: 2,
        stderr: cut_warning("b.ink") + notebook_refusal(target).stderr,
      }
    }

    expect run_command("clean torn.bak --out b.ink")
      == CommandResult { exit_code: 1, stderr: "inkread: torn.bak: {torn_message}" }

    expect read_file("a.ink") == "INK1D" and read_file("b.ink") == "INK1"
    expect read_file("torn.bak") == "INK1 torn"
    expect run_command("compare a.ink") == CommandResult {
      stdout: "a.ink: both readers find the same 0 points in 0 strokes\n",
      stderr: cut_warning("a.ink"),
    }

    expect run_command("export b.ink --out page.svg")
      == CommandResult { stderr: cut_warning("b.ink") }
    expect read_file("page.svg") == svg.drawing(Page { pupil: [], teacher: [] })
  })
}

test "a copy that reads back wrong isn't saved" with scenarios {
  with_tool(() => {
    Old.record.answer_next(homework())
    expect run_command("clean in --out a") == CommandResult {
      exit_code: 3,
      stderr: "inkread: in: its copy reads back wrong, so it isn't saved\n",
    }

    expect read_file_bytes("a") is none
  })
}

test "whatever fails, a clean copy is whole or absent" with scenarios {
  with_tool(() => check_all_or_nothing("clean in -o a"))
}

// Commands that may run at the same time on the same files.
table Concurrent | arguments: Str {
  clean_whole    | "clean in -o a"
  clean_cut      | "clean cut -o a"
  export_over    | "export in -o a"
  export_copy    | "export a"
}

test "two commands at once act as if one ran after the other" (
  first: Concurrent,
  second: Concurrent,
) with scenarios {
  with_tool(() => check_concurrent(first.arguments, second.arguments))
}

test "two commands that replace one file don't destroy each other's copy" with scenarios {
  first = each("clean cut -o a", "export in -o a", "clean in -o a")
  with_tool(() => {
    write_file("a", "an older drawing")
    check_concurrent(first, "clean in -o a")
  })
}

test "an unfinished save is read, but has to be renamed before it's saved from" with scenarios {
  (command, name, contents, out) =
    each(("clean", "{leftover}", "INK1D", "p1.ink"), ("export", "4b/{leftover}", "INK1", "p1.svg"))

  with_tool(() => {
    write_file(name, contents)
    outcome = run_command("{command} {name} --out {out}")
    expect read_file(name) == contents and read_file(out) is none
    expect outcome
      == CommandResult { exit_code: 2, stderr: cut_warning(name) + rename_refusal(name) }
    expect run_command("compare {name}") == CommandResult {
      stdout: "{name}: both readers find the same 0 points in 0 strokes\n",
      stderr: cut_warning(name),
    }

    expect run_command("export {name}") == CommandResult {
      stdout: svg.drawing(Page { pupil: [], teacher: [] }),
      stderr: cut_warning(name),
    }
  })
}

test "an unfinished save that's damaged is reported as damaged" with scenarios {
  with_files([(leftover, "INK1 torn")], () => {
    expect run_command("clean {leftover} --out p1.ink")
      == CommandResult { exit_code: 1, stderr: "inkread: {leftover}: {torn_message}" }
  })
}

test "a leftover that isn't the input is removed by the next save" with scenarios {
  with_tool(() => {
    write_file("b.ink", "INK1D")
    write_file("kept/{leftover}", "INK1 torn")
    expect run_command("clean b.ink --out kept/p1.ink")
      == CommandResult { stderr: cut_warning("b.ink") }
    expect run_command("archive kept --out second") == CommandResult {
      stdout: "p1.ink: cut short\nwhole 0, cut short 1, damaged 0, failed 0, skipped 0\n",
    }
  })
}

// read_file_bytes follows no link.
fn read_by_any_name(name: Str) -> List<u8> { main_host().run_function(() => io.read(here(name))) }

// The names come from real saves, so this doesn't depend on how they're made.
test "whatever a stopped save leaves, no command that reads it by any name harms it"
    with scenarios {
  operation = each(1..=40)
  with_tool(() => {
    write_file("work/a", "older")
    (_, stopped) = sim.pause_at_file_operation(
      operation,
      1s,
      () => run_command("clean in -o work/a"),
      caller => sim.kill(caller),
    )

    if operation == 40 { expect stopped is none }  // So no operation was left out.
    left = main_host().run_function(() => io.list_names("work")).first_where(name => name != "a")
    name = "work/{left else return}"
    contents = read_by_any_name(name)
    main_host().run_function(() => {
      // make_link can't lead to a name that came from a listing.
      file_details.make_symlink_below(io.Folder.open_to_edit("."), "soft", name)
      file_details.make_hard_link(here(name), "hard")
    })

    make_link("soft", "softer")
    make_link("work", "folder")

    // A hard link keeps its file when the save takes the other name, so it goes last.
    for input in [name[..], name.replace("work", "folder"), "soft", "softer", "hard"] {
      for command in ["export", "clean"] {
        for out in ["work/a", "folder/a"] {
          _ = run_command("{command} {input} -o {out}")
          expect read_by_any_name(input) == contents
        }
      }
    }
  })
}
