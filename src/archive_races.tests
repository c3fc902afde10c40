// An archive and another run that save to one place at the same time.
import io
import sim
import server/scenarios { main_host, read_file, read_file_bytes, run_command, write_file }
import ./helpers { archive_command, copy_place, dot, drawing_place, here }
import ./ink
import ./main { with_files }

test "two archives at once act as if one ran after the other" with scenarios {
  other = each("tablets", "others")
  with_files([], () => {
    write_file("tablets/4b/a.ink", dot(1).notebook)
    write_file("others/4b/a.ink", dot(2).notebook)
    scenarios.check_concurrent(archive_command, "archive {other} -o kept")
  })
}

test "of two archives at once that need one drawing's place, just one gets it" with scenarios {
  can_lock_folders = each(true, false)
  with_files([], () => {
    main_host().edit_disk(disk => { disk.has_flock = can_lock_folders })
    write_file("tablets/4b/a.ink", dot(1).notebook)
    write_file("others/4b/a.INK", dot(2).notebook)
    operation = each(1..=160)
    (ours, theirs) = sim.pause_at_file_operation(
      operation,
      1s,
      () => run_command(archive_command),
      _ => run_command("archive others -o kept"),
    )

    if operation == 160 { expect theirs is none }  // So no operation was left out.
    if theirs?.exit_code == 0 {
      expect ours.exit_code == 2 and read_file(drawing_place) == dot(2).drawing
    } else {
      expect ours.exit_code == 0 and read_file(drawing_place) == dot(1).drawing
    }
  })
}

test "a drawing that export saved isn't claimed while another run is replacing it" with scenarios {
  with_files([(drawing_place, dot(1).drawing)], () => {
    write_file("others/4b/a.INK", dot(1).notebook)
    write_file("tablets/4b/a.ink", dot(2).notebook)
    operation = each(1..=260)
    (ours, theirs) = sim.pause_at_file_operation(
      operation,
      1s,
      () => run_command(archive_command),
      _ => run_command("archive others -o kept"),
    )

    if operation == 260 { expect theirs is none }  // So no operation was left out.
    if theirs?.exit_code == 0 {
      expect ours.exit_code == 2 and read_file(drawing_place) == dot(1).drawing
    } else {
      expect ours.exit_code == 0 and read_file(drawing_place) == dot(2).drawing
    }
  })
}

// The second DEST is so long that only an open folder can reach what's below it.
test "whatever is in a drawing's place, two runs that need it act as if one came first"
    with scenarios {
  set_time_limit(120s)
  dest = each("kept", "{"k".repeat(254)}/".repeat(16) + "kept-deep")
  before: Text? = each(none, "an older drawing", dot(1).drawing, dot(2).drawing)
  theirs: ink.X = each(1, 2)
  with_files([], () => {
    write_file("tablets/a.ink", dot(1).notebook)
    write_file("others/a.INK", dot(theirs).notebook)
    if before is some(text) {
      main_host().run_function(() => {
        folder = io.Folder.open_or_create(here(dest))
        folder.make_folders("drawings")
        folder.save("drawings/a.svg", text)
      })
    }

    scenarios.check_concurrent("archive tablets -o {dest}", "archive others -o {dest}")
  })
}

test "archive doesn't destroy a copy that clean saves meanwhile" with scenarios {
  place = each(copy_place, drawing_place)
  with_files([(place, "older")], () => {
    write_file("tablets/4b/a.ink", dot(1).notebook)
    write_file("other.ink", dot(2).notebook)
    operation = each(1..=220)
    (_, cleaning) = sim.pause_at_file_operation(
      operation,
      1s,
      () => run_command(archive_command),
      _ => run_command("clean other.ink -o {place}"),
    )

    if operation == 220 { expect cleaning is none }  // So no operation was left out.
    expect (cleaning?.exit_code == 0) == (read_file_bytes(place) == dot(2).notebook)
  })
}
