// Archives every page under a folder, and reports on each file there.
part of main

import cli
import io
import tasks
import ./places
import ./report { Status }

// Returns the exit code.
fn archive(from: cli.File, to: cli.File) -> u8 {
  // Nothing is made until the system has said that the two folders are apart.
  claim before Destination.open(path) {
    path == to.path()
      and io.is_within(to.path(), from.path()) returned false
      and io.is_within(from.path(), to.path()) returned false
  }

  claim never uses Stdout except [archive_entries]
  claim before archive_entries(entries, _, _) {
    is_sent_under(standard_output) returned false
      and any Listing.of(_) returned listing { entries == listing.entries }
  }

  // It only gives 0 if FOLDER was listed after the report, and all that was there had a line.
  claim after archive_entries(entries, _, _) returned _ {
    if succeeds and result == 0 {
      any Listing.of(_) returned latest {
        every entry in latest.entries { entries.has(entry) }
      }
    }
  }

  folder = from.path()
  out = to.path()
  {
    source = io.Folder.open_to_read(folder)
    listing = Listing.of(source)
    if refuse_streams_under(folder, listing) is some(exit_code) { return exit_code }

    if io.is_within(out, folder) or io.is_within(folder, out) or listing.has(out) {
      fail Failure.of_overlapping_folders()
    }

    var destination = Destination.open(out)
    exit_code = archive_entries(listing.entries, source, edit destination)

    // This comes after the counts, since printing them can wait for any length of time.
    if listing.still_covers(folder) catch _ { false } { return exit_code }
    max(exit_code, Failure.of_changed_folder("{from}").report())
  } catch io.Error(e) {
    fail Failure.of_io(e)
  }
}

// Goes on past a page that fails, and returns the highest exit code. Fails if it can't print.
fn archive_entries(entries: [Entry], source: io.Folder, edit destination: Destination) -> u8 {
  // The report has one line for each entry, and then the counts of those lines.
  claim if succeeds {
    any report.totals(statuses) returned totals {
      statuses.size == entries.size
        and io.printed() == report_lines(entries, statuses) + totals
        and every i, status in statuses { is_earned(status, entries[i].name, source) }
    }
  }

  var statuses = List<Status>(), exit_code: u8 = 0
  for at, entry in entries {
    invariant statuses.size == at and io.printed() == report_lines(entries, statuses)
    invariant every i, status in statuses { is_earned(status, entries[i].name, source) }

    status = archive_entry(entry, source, edit destination) catch failure {
      exit_code = max(exit_code, failure.report())
      if failure.exit_code == failures.damaged { :damaged } else { :failed }
    }

    io.write_stdout(report.line(entry.name, status))
    statuses.push(status)
  }

  io.write_stdout(report.totals(statuses))
  exit_code
}

// A page is only whole or cut short if that came of archiving its own file.
spec fn is_earned(status: Status, name: Str, source: io.Folder) -> Bool {
  if status is :whole | :cut_short {
    any archive_file(archived, file, _) returned outcome {
      archived == name and outcome == status and any io.Folder.open(folder, path) returned opened {
        folder.name == source.name and path == name and opened.name == file.name
      }
    }
  }
}

spec fn report_lines(entries: [Entry], statuses: [Status]) -> [u8] {
  at = statuses.size - 1
  entry = entries.get(at) else return []
  report_lines(entries, statuses[..at]) + report.line(entry.name, statuses[at])
}

fn archive_entry(entry: Entry, source: io.Folder, edit destination: Destination) -> Status {
  name = logged(entry.name)
  {
    match entry.kind {
      :ordinary(_) => archive_file(entry.name, source.open(entry.name), edit destination)
      :special => :skipped
      :unreadable(error) => fail error
    }
  } catch io.Error(e) {
    fail Failure.of_io(e).about(name)
  }
}

fn archive_file(name: Str, file: io.File, edit destination: Destination) -> Status {
  // A page only gets its status once both of its own files are saved.
  claim if succeeds and result != :skipped {
    any convert(_, opened) returned some(converted) {
      opened.name == file.name
        and result == converted.status
        and Destination.save(name: places.drawing(name), bytes: converted.drawing) returned _
        and Destination.save(name: places.clean_copy(name), bytes: converted.cleaned) returned _
    }
  }

  // A page that's too large for memory, or crashes the old library, mustn't stop the others.
  found = tasks.isolated(() => convert(name, file)) catch tasks.StopReport(stop) {
    fail Failure.of_stop(logged(name), stop)
  }

  converted = found else return :skipped
  destination.save_page(name, file.stat(), converted.drawing, converted.cleaned) catch Failure(e) {
    fail e.about(logged(name))
  }

  converted.status
}

type Converted { status: Status, drawing: Text, cleaned: List<u8> }

// Returns none if the file isn't a page.
fn convert(name: Str, file: io.File) -> Converted? {
  // Both readers find the same page in the whole file, and that's what is drawn and copied.
  claim if succeeds and result is some(converted) {
    any io.File.read_all(opened, _) returned contents {
      opened.name == file.name
        and page.read(contents) returns ours
        and (any Old.read(given) returned found { given == contents and found == ours })
        and converted.status == (if ours.is_cut_short { :cut_short } else { :whole })
        and converted.drawing == svg.drawing(ours.page)
        and any clean.record(original) returned recorded {
          original == ours and converted.cleaned == recorded
        }
    }
  }

  reading = agreed_reading(logged(name), try page_bytes(name, file))
  Converted {
    status: if reading.is_cut_short { :cut_short } else { :whole },
    cleaned: clean_copy(logged(name), reading),
    drawing: svg.drawing(reading.page),
  }
}

// Returns none if the file isn't a page. If its start shows that it's damaged, the rest isn't read.
fn page_bytes(name: Str, file: io.File) -> List<u8>? {
  start = start_of(file)
  if is_notebook(start) { return file.read_all() }
  if not name.lower_ascii().ends_with(".ink") { return none }

  start else file.read_all()
}
