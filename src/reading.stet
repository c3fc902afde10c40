// The steps that the commands share, from a file to its page and its clean copy.
part of main

import cli
import io
import ./difference { first_difference }
import ./format { Damage }
import ./old { Old }
import ./page { Reading }

fn read_bytes(file: cli.File) -> List<u8> {
  io.read(file.path()) catch e { fail Failure.of_io(e) }
}

fn warn_if_cut_short(file: cli.File, reading: Reading) {
  if reading.is_cut_short {
    Log.line("inkread: {file}: cut short, so this is the page as of its last complete action")
  }
}

fn read_page(file: cli.File) -> Reading {
  claim if succeeds {
    any io.read(path, _) returned contents {
      path == file.path() and page.read(contents) returns reading and result == reading
    }
  }

  bytes = read_bytes(file)
  reading = page.read(bytes) catch damage { fail Failure.of_damage("{file}", damage) }
  warn_if_cut_short(file, reading)
  reading
}

fn check_same(name: LogLine, new: Reading?, older: Reading?) {
  if first_difference(new, older) is some(found) { fail Failure.of_difference(name, found) }
}

// Returns what both readers find in the bytes of the file with this name.
fn agreed_reading(name: LogLine, bytes: [u8]) -> Reading {
  older = Old.read(bytes)
  reading = page.read(bytes) catch damage {
    check_same(name, none, older)
    fail Failure.of_damage(name, damage)
  }

  check_same(name, reading, older)
  reading
}

fn clean_copy(name: LogLine, original: Reading) -> List<u8> {
  clean.record(original) catch _ { fail Failure.of_unfaithful_copy(name) }
}
