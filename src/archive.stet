// Archives every page under a folder, and reports on each file there.
part of main

import cli
import io
import tasks
import ./report { Status }

// Returns the exit code.
fn archive(from: cli.File, to: cli.File) -> u8 {
  folder = from.path()
  out = to.path()
  {
    source = io.Folder.open_to_read(folder)
    listing = Listing.of(source)

    // There's no message for this one, since it would do the harm itself.
    if is_sent_to_kept_file(standard_error, folder, listing) { return bad_path }
    if is_sent_to_kept_file(standard_output, folder, listing) {
      fail Failure {
        exit_code: bad_path,
        message: "standard output: that's a notebook, or a file under FOLDER",
      }
    }

    if io.is_within(out, folder) or io.is_within(folder, out) or listing.has(out) {
      fail Failure {
        exit_code: bad_path,
        message: "FOLDER and DEST are the same, or one is inside the other",
      }
    }

    var destination = Destination.open(out)
    archive_entries(listing.entries, source, edit destination)
  } catch io.Error(e) {
    fail Failure.of_io(e)
  }
}

// Whether printing would change a file under the folder, or a notebook, which may be one of the
// archive's. As in `is_sent_to`, a question that the system can't answer doesn't stop the command.
fn is_sent_to_kept_file(stream: Path, folder: Path, listing: Listing) -> Bool {
  (listing.has(stream) catch _ { false })
    or (io.is_within(stream, folder) catch _ { false })
    or (is_notebook(stream) catch _ { false })
}

// Goes on past a page that fails, and returns the highest exit code. Fails if it can't print.
fn archive_entries(entries: [Entry], source: io.Folder, edit destination: Destination) -> u8 {
  var statuses = List<Status>(), exit_code: u8 = 0
  for entry in entries {
    status = archive_entry(entry, source, edit destination) catch failure {
      exit_code = max(exit_code, failure.report())
      if failure.exit_code == bad_notebook { :damaged } else { :failed }
    }

    io.write_stdout(report.line(entry.name, status))
    statuses.push(status)
  }

  io.write_stdout(report.totals(statuses))
  exit_code
}

fn archive_entry(entry: Entry, source: io.Folder, edit destination: Destination) -> Status {
  name = logged(entry.name)
  {
    match entry.kind {
      :ordinary => archive_file(entry.name, source.open(entry.name), edit destination)
      :special => :skipped
      :unreadable(error) => fail error
    }
  } catch io.Error(e) {
    fail Failure.of_io(e).about(name)
  }
}

fn archive_file(name: Str, file: io.File, edit destination: Destination) -> Status {
  // A page that's too large for memory, or crashes the old library, mustn't stop the others.
  found = tasks.isolated(() => convert(name, file)) catch tasks.StopReport(stop) {
    fail Failure {
      exit_code: bad_path,
      message: "{logged(name)}: {system.unquoted_line(stop.text())}",
    }
  }

  converted = found else return :skipped
  destination.save_page(name, file.stat(), converted.drawing, converted.cleaned) catch Failure(e) {
    fail e.about(logged(name))
  }

  converted.status
}

type Converted { status: Status, drawing: Text, cleaned: List<u8> }

// Returns none if the file isn't a page.
fn convert(name: Str, file: io.File) -> Converted? {
  reading = agreed_reading(logged(name), try page_bytes(name, file))
  Converted {
    status: if reading.is_cut_short { :cut_short } else { :whole },
    cleaned: clean_copy(logged(name), reading),
    drawing: svg.drawing(reading.page),
  }
}

// Returns none if the file isn't a page. If its start shows that it's damaged, the rest isn't read.
fn page_bytes(name: Str, file: io.File) -> List<u8>? {
  start = file.read_exact(0, format.magic.size)
  if start == format.magic { return file.read_all() }
  if not name.lower_ascii().ends_with(".ink") { return none }

  start else file.read_all()
}

fn Failure.about(self, name: LogLine) -> Failure {
  Failure { ..self, message: "{name}: {@message}" }
}
