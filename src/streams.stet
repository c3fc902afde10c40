// Keeps standard output and standard error out of notebooks and inputs. This is the whole rule, in
// the order that it's checked:
//
// 1. `refuse_streams_at_start` comes before the command line is read, so it covers help and usage
//    errors too. Neither stream may go to an ordinary file that's an input, may be a notebook or
//    lies under FOLDER. Pipes and devices pass, since one terminal can be an input and both
//    streams.
// 2. `check_not_printing_to` comes before a drawing or a comparison is printed. Standard output may
//    not go to an input of any kind, even a pipe or a device.
// 3. `refuse_streams_under` comes once `archive` has listed FOLDER. Neither stream may go to
//    anything under it, even a pipe, a device or a file that's reached by another mount.
//
// If the system can't say where a stream goes, the command goes ahead, and any trouble with a file
// is reported when it's used.
part of main

import cli
import file_details
import io
import system
import ./failures { Refusal }

const standard_output: Path = "/dev/stdout"
const standard_error: Path = "/dev/stderr"

fn refuse_streams_at_start(inputs: Inputs) -> u8? {
  refuse_streams(stream => refusal_at_start(stream, inputs))
}

fn check_not_printing_to(input: cli.File) {
  if is_sent_to(standard_output, input.path()) { fail output_failure(:input) }
}

fn refuse_streams_under(folder: Path, listing: Listing) -> u8? {
  refuse_streams(stream => {
    if is_sent_under(stream, folder, () => listing.has(stream)) { :under_folder } else { none }
  })
}

// If either stream is refused, says why and returns the exit code.
fn refuse_streams(refusal_of: fn(Path) -> Refusal?) -> u8? {
  // There's no message for standard error, since it would do the harm itself.
  if refusal_of(standard_error) is not none { return failures.not_done }

  output_failure(try refusal_of(standard_output)).report()
}

fn output_failure(refusal: Refusal) -> Failure { Failure.of_refusal("standard output", refusal) }

fn refusal_at_start(stream: Path, inputs: Inputs) -> Refusal? {
  found = try (io.stat(stream) catch _ { none })
  if found.kind != :file { return none }
  if inputs.paths.any(path => is_sent_to(stream, path)) { return :input }

  if found.size >= format.magic.size {
    start = start_of(io.open(stream)) catch _ { return :unreadable }
    if is_notebook(start) { return :notebook }
  }

  if not inputs.are_folders { return none }
  for folder in inputs.paths {
    if is_sent_under(stream, folder, () => is_linked_under(stream, folder)) { return :under_folder }
  }

  none
}

fn is_sent_to(stream: Path, file: Path) -> Bool {
  io.is_same_file(stream, file) catch _ { false }
}

// Its path doesn't show that a file has another name under the folder, so `is_listed` is asked too.
fn is_sent_under(stream: Path, folder: Path, is_listed: fn() -> Bool fails io.Error) -> Bool {
  (io.is_within(stream, folder) catch _ { false }) or (is_listed() catch _ { false })
}

// Listing a folder is slow, so it's only done for a file that has other names.
fn is_linked_under(file: Path, folder: Path) -> Bool {
  file_details.metadata(file, follow: true)?.links != 1
    and Listing.of(io.Folder.open_to_read(folder)).has(file)
}

type Inputs { paths: List<Path>, are_folders: Bool }

// What a command line is meant to read. cli.read can't say that of one that's wrong or asks for
// help.
fn Inputs.of(arguments: [system.Setting]) -> Inputs {
  var command: Text? = none, paths = List<Path>(), takes_options = true, is_out = false
  for argument in arguments {
    if takes_options and argument.starts_with("-") {
      takes_options = argument != "--"
      is_out = argument == "-o" or argument == "--out"
    } else if is_out {
      is_out = false
    } else if command is none or command == "help" {
      command = "{argument}"
    } else {
      paths.push("{argument}")
    }
  }

  Inputs { paths, are_folders: command == "archive" }
}
