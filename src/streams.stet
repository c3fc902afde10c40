// Keeps standard output and standard error out of notebooks and inputs.
part of main

import cli
import file_details
import io
import system

const standard_output: Path = "/dev/stdout"
const standard_error: Path = "/dev/stderr"

type Inputs { paths: List<Path>, are_folders: Bool }

// What a command line is meant to read. cli.read can't say that of one that's wrong or asks for
// help.
fn Inputs.of(arguments: [system.Setting]) -> Inputs {
  var command: Text? = none, paths = List<Path>(), takes_options = true, is_out = false
  for argument in arguments {
    if takes_options and argument.starts_with("-") {
      takes_options = argument != "--"
      is_out = argument == "-o" or argument == "--out"
    } else if is_out {
      is_out = false
    } else if command is none or command == "help" {
      command = "{argument}"
    } else {
      paths.push("{argument}")
    }
  }

  Inputs { paths, are_folders: command == "archive" }
}

// Why nothing may be printed to this stream, or none if it may. Only an ordinary file is refused.
fn refusal(stream: Path, inputs: Inputs) -> LogLine? {
  found = try (io.stat(stream) catch _ { none })
  if found.kind != :file { return none }
  if inputs.paths.any(path => is_sent_to(stream, path)) { return "that's the file being read" }

  if found.size >= format.magic.size {
    is_refused = is_notebook(start_of(io.open(stream))) catch _ {
      return "it can't be read, so it may be a notebook"
    }

    if is_refused { return "that's a notebook" }
  }

  if inputs.are_folders and inputs.paths.any(folder => is_file_under(stream, folder)) {
    return "that's a file under FOLDER"
  }

  none
}

// Unlike `refusal`, this covers an input that's a pipe or a device.
fn check_not_printing_to(file: cli.File) {
  if is_sent_to(standard_output, file.path()) { fail Failure.of_refusal("standard output", :input) }
}

// Whether the shell has sent a stream to the file. If the system can't tell, the command goes
// ahead, and any trouble with the file itself is reported when it's used.
fn is_sent_to(stream: Path, file: Path) -> Bool {
  io.is_same_file(stream, file) catch _ { false }
}

// The folder is only listed for a file that has other names.
fn is_file_under(file: Path, folder: Path) -> Bool {
  {
    io.is_within(file, folder)
      or (file_details.metadata(file, follow: true)?.links != 1
        and Listing.of(io.Folder.open_to_read(folder)).has(file))
  } catch _ {
    false
  }
}
