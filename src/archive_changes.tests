// Changes to FOLDER while it's being archived.
import io
import sim
import server/scenarios {
  CommandResult, main_host, read_file, run_command, start_command, write_file,
}
import ./helpers { archive_command, dot, make_link, tree }
import ./main { with_files }
import ./old { Old }
import ./places

const changed_message = "inkread: tablets: FOLDER changed and must be archived again\n"

fn rename(from: Path, to: Path) { main_host().run_function(() => io.rename(from, to)) }

// Archives, and makes a change just before this file operation. Also returns what had been printed
// by then, which is none if the run had fewer operations.
fn archive_during(operation: Int, change: concurrent fn()) -> (CommandResult, Text?) {
  run = start_command(archive_command)
  (exit_code, printed) = sim.pause_at_file_operation(
    operation,
    1s,
    () => run.wait_for_exit(1m),
    _ => {
      change()
      run.stdout()
    },
  )

  outcome = CommandResult {
    exit_code: exit_code else panic("the run ends"),
    stdout: run.stdout(),
    stderr: run.stderr(),
  }

  (outcome, printed)
}

// What someone may do to FOLDER during a run.
table Upheaval    | brings_file: Bool {
  add_page        | true
  add_class       | true
  add_link        | true
  rename_page     | true
  rename_class    | true
  move_page_back  | true
  replace_page    | true
  swap_classes    | true
  replace_folder  | true
  remove_page     | false
  remove_class    | false
  add_empty_class | false
}

fn Upheaval.make(self) {
  match self {
    :add_page => write_file("tablets/4b/b.ink", "INK1")
    :add_class => write_file("tablets/4a/desk/notes", "")
    :add_link => make_link("nothing", "tablets/link")
    :rename_page => rename("tablets/4b/a.ink", "tablets/4b/b.ink")
    :rename_class => rename("tablets/4c", "tablets/4a")
    :move_page_back => rename("tablets/4c/a.ink", "tablets/4b/b.ink")
    :replace_page => rename("spare/4b/a.ink", "tablets/4b/a.ink")
    :swap_classes => _ = main_host().run_function(() => io.swap("tablets/4b", "tablets/4c"))
    :replace_folder => _ = main_host().run_function(() => io.swap("tablets", "spare"))
    :remove_page => scenarios.remove_file("tablets/4b/a.ink")
    :remove_class => rename("tablets/4b", "gone")
    :add_empty_class => main_host().run_function(() => io.make_folders("tablets/4a"))
  }
}

test "a class that's renamed as the run begins isn't left out in silence" with scenarios {
  with_files([("tablets/4b/a.ink", "INK1"), ("tablets/4c/a.ink", "INK1")], () => {
    (outcome, _) = archive_during(each(1..=40), () => rename("tablets/4c", "tablets/4d"))
    if outcome.stdout.contains("4d/a.ink: cut short") {
      expect outcome.exit_code == 0 and outcome.stderr == ""
    } else {
      expect outcome.exit_code == 2 and outcome.stderr.ends_with(changed_message)
    }
  })
}

test "a page that arrives too late gives 2, unless another called for 3" with scenarios {
  (contents, line, counts, exit_code) = each(
    ("INK1", "a.ink: cut short", "cut short 1, damaged 0, failed 0", 2),
    ("INK1 torn", "a.ink: damaged", "cut short 0, damaged 1, failed 0", 2),
    ("INK1", "a.ink: failed", "cut short 0, damaged 0, failed 1", 3),
  )

  with_files([("tablets/a.ink", contents)], () => {
    if exit_code == 3 { Old.read.answer_next(none) }
    (outcome, printed) = archive_during(each(1..=30), () => write_file("tablets/b.ink", "INK1"))
    if printed == "" and not outcome.stdout.contains("b.ink") {
      expect outcome.stdout == "{line}\nwhole 0, {counts}, skipped 0\n"
      expect outcome.exit_code == exit_code and outcome.stderr.ends_with(changed_message)
    }
  })
}

test "a class that's renamed during the last listing is noticed too" with scenarios {
  with_files([("tablets/4b/a.txt", ""), ("tablets/4c/a.txt", "")], () => {
    class = each("4b", "4c")
    operation = each(1..=90)
    (outcome, printed) = archive_during(operation, () => rename("tablets/{class}", "tablets/4d"))
    if operation == 90 { expect printed is none }  // So no operation was left out.
    if printed is not none and not outcome.stdout.contains("4d/a.txt") {
      expect outcome.exit_code == 2 and outcome.stderr.ends_with(changed_message)
    }
  })
}

test "a FOLDER that can't be listed at the end has to be archived again" with scenarios {
  with_files([("tablets/a.ink", "INK1")], () => {
    (outcome, printed) = archive_during(40, () => rename("tablets", "gone"))
    expect printed == ""
      and outcome == CommandResult {
        exit_code: 2,
        stdout: "a.ink: cut short\nwhole 0, cut short 1, damaged 0, failed 0, skipped 0\n",
        stderr: changed_message,
      }
  })
}

test "whatever happens to FOLDER before the counts, 0 means that all of it was archived"
    with scenarios {
  upheaval = each(Upheaval.all)
  with_files([], () => {
    write_file("tablets/4b/a.ink", dot(1).notebook)
    write_file("tablets/4c/a.ink", "")
    write_file("spare/4b/a.ink", dot(2).notebook)
    write_file("tablets/notes", "")

    // Most of a run's operations are saves, which all see FOLDER alike.
    step = each(1..=40)
    operation = if step <= 30 { step } else { (step - 28) * 20 }
    (outcome, printed) = archive_during(operation, () => upheaval.make())
    if printed?.contains("skipped 1") != false { return }

    if not upheaval.brings_file { expect not outcome.stderr.contains(changed_message) }
    if outcome.exit_code != 0 { return }

    for (name, found) in tree("tablets") {
      if found.kind != :folder { expect outcome.stdout.contains("{name}: ") }
      if name.ends_with(".ink") {
        drawing = run_command("export tablets/{name}").stdout
        expect read_file("kept/{places.drawing(name)}") == drawing
      }
    }
  })
}
