// An archive and another run that save to one place at the same time.
import io
import sim
import server/scenarios {
  CommandResult, main_host, read_file, read_file_bytes, run_command, write_file,
}
import ./helpers { Dot, archive_command, copy_place, dot, drawing_place, here }
import ./ink
import ./main { with_files }

// Pauses an archive before each of its file operations in turn, each time on a new machine, and
// runs the other command during the pause. `check` gets both results. In the last round the archive
// ends before it's paused, so there's no other result.
fn race(other_command: Str, set_up: fn(), check: fn(CommandResult, CommandResult?)) {
  var operation = 1, was_paused = true
  while was_paused {
    with_files([], () => {
      set_up()
      (ours, theirs) = sim.pause_at_file_operation(
        operation,
        1s,
        () => run_command(archive_command),
        _ => run_command(other_command),
      )

      check(ours, theirs)
      was_paused = theirs is not none
    })

    operation += 1
  }
}

// The other archive's page has the drawing, and ours failed, or else ours has it.
fn expect_one_winner(ours: CommandResult, theirs: CommandResult?, our_dot: Dot, their_dot: Dot) {
  if theirs?.exit_code == 0 {
    expect ours.exit_code == 2 and read_file(drawing_place) == their_dot.drawing
  } else {
    expect ours.exit_code == 0 and read_file(drawing_place) == our_dot.drawing
  }
}

test "two archives at once act as if one ran after the other" with scenarios {
  other = each("tablets", "others")
  with_files([], () => {
    write_file("tablets/4b/a.ink", dot(1).notebook)
    write_file("others/4b/a.ink", dot(2).notebook)
    scenarios.check_concurrent(archive_command, "archive {other} -o kept")
  })
}

test "of two archives at once that need one drawing's place, just one gets it" with scenarios {
  can_lock_folders = each(true, false)
  race(
    "archive others -o kept",
    set_up: () => {
      main_host().edit_disk(disk => { disk.has_flock = can_lock_folders })
      write_file("tablets/4b/a.ink", dot(1).notebook)
      write_file("others/4b/a.INK", dot(2).notebook)
    },
    check: (ours, theirs) => expect_one_winner(ours, theirs, our_dot: dot(1), their_dot: dot(2)),
  )
}

test "a drawing that export saved isn't claimed while another run is replacing it" with scenarios {
  race(
    "archive others -o kept",
    set_up: () => {
      write_file(drawing_place, dot(1).drawing)
      write_file("others/4b/a.INK", dot(1).notebook)
      write_file("tablets/4b/a.ink", dot(2).notebook)
    },
    check: (ours, theirs) => expect_one_winner(ours, theirs, our_dot: dot(2), their_dot: dot(1)),
  )
}

// The second DEST is so long that only an open folder can reach what's below it.
test "whatever is in a drawing's place, two runs that need it act as if one came first"
    with scenarios {
  set_time_limit(120s)
  dest = each("kept", "{"k".repeat(254)}/".repeat(16) + "kept-deep")
  before: Text? = each(none, "an older drawing", dot(1).drawing, dot(2).drawing)
  theirs: ink.X = each(1, 2)
  with_files([], () => {
    write_file("tablets/a.ink", dot(1).notebook)
    write_file("others/a.INK", dot(theirs).notebook)
    if before is some(text) {
      main_host().run_function(() => {
        folder = io.Folder.open_or_create(here(dest))
        folder.make_folders("drawings")
        folder.save("drawings/a.svg", text)
      })
    }

    scenarios.check_concurrent("archive tablets -o {dest}", "archive others -o {dest}")
  })
}

test "archive doesn't destroy a copy that clean saves meanwhile" with scenarios {
  place = each(copy_place, drawing_place)
  race(
    "clean other.ink -o {place}",
    set_up: () => {
      write_file(place, "older")
      write_file("tablets/4b/a.ink", dot(1).notebook)
      write_file("other.ink", dot(2).notebook)
    },
    check: (_, cleaning) => {
      expect (cleaning?.exit_code == 0) == (read_file_bytes(place) == dot(2).notebook)
    },
  )
}
