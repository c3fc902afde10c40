// The command that checks files against the old reader.
part of main

import cli
import io
import system

// Returns the file's line of the report.
fn compare_file(file: cli.File) -> LogLine {
  // A file only passes if both readers find the same in it.
  claim if succeeds {
    any io.read(path, _) returned contents {
      path == file.path()
        and any Old.read(given) returned found {
          given == contents and page.read(contents) returns ours and found == ours
        }
    }
  }

  reading = agreed_reading("{file}", read_bytes(file))
  warn_if_cut_short(file, reading)
  "{file}: both readers find the same {system.unquoted_line(reading.page.summary())}"
}

// Goes on past a file that fails, and returns the highest exit code. Stops if it can't print.
fn compare_files(files: [cli.File]) -> u8 {
  claim never uses Stdout except [io.with_stdout]
  claim before io.with_stdout(_) {
    io.is_same_file never returned true
      and every file in files { io.is_same_file(standard_output, file.path()) called }
  }

  // It only gives 0 if every file passed, and none of the report was lost.
  claim if succeeds and result == 0 {
    io.with_stdout never failed and every file in files { compare_file(file) returned _ }
  }

  for file in files { check_not_printing_to(file) }

  var exit_code: u8 = 0
  for file in files {
    line = compare_file(file) catch failure {
      exit_code = max(exit_code, failure.report())
      continue
    }

    io.with_stdout(add => add(line.text() + "\n")) catch e {
      return max(exit_code, Failure.of_io(e).report())
    }
  }

  exit_code
}
