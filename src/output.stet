// Saves or prints what `export` and `clean` make.
part of main

import cli
import io

// Saves to `out`, or prints if there's none.
fn write(bytes: [u8], out: cli.File?, source: cli.File) {
  claim never uses files except [files.read, io.save_or_print, io.update, io.sync, io.sync_parent]
  claim never uses Stdout except [io.save_or_print]
  claim before io.save_or_print(saved, _) {
    if saved is some(path) {
      io.is_same_file(path, source.path()) returned false
    } else {
      io.is_same_file(standard_output, source.path()) called and io.is_same_file never returned true
    }
  }

  claim before io.update(path, _, _, _) { io.is_same_file(path, source.path()) returned false }

  // It writes only where it was asked to, and fails if that does, unless the bytes are there
  // already.
  claim if succeeds {
    io.save_or_print returned _
      or io.update returned _
      or (out is some(target) and was_read_as(target.path().display(), bytes))
  }

  claim before io.save_or_print(saved, _) { saved == out?.path() }
  claim before io.update(path, _, _, _) { path == out?.path() }

  {
    if out is some(file) {
      check_not_unfinished_save(source)
      if io.is_same_file(file.path(), source.path()) { fail Failure.of_refusal("{file}", :input) }
      save(OutFile { file }, bytes)
    } else {
      check_not_printing_to(source)
      io.save_or_print(none, add => add(bytes))
    }
  } catch io.Error(e) {
    fail Failure.of_io(e)
  }
}

fn check_not_unfinished_save(source: cli.File) {
  check_name_not_reserved(source.text()) catch failure { fail failure.about("{source}") }
  if io.stat_no_follow(source.path())?.kind != :link { return }

  // A link such as /dev/stdin may lead to something that has no name.
  target = io.real_path(source.path()) catch io.Error { reason: :missing, .. } { return }
  check_name_not_reserved(target) catch failure { fail failure.about(logged(target)) }
}

// What `--out` names. It's reached through any links, and may be a pipe, a device or a stream.
type OutFile { file: cli.File }

OutFile is Target {
  fn path(self) -> Path { @file.path() }
  fn shown(self) -> LogLine { "{@file}" }

  // Reading a pipe or a device could wait.
  fn open(self) -> io.File? {
    if io.stat(@file.path())?.kind == :file { io.open(@file.path()) } else { none }
  }

  // A drawing is always written, since the shell may have opened this file to add to it.
  fn can_reuse(self, bytes: [u8]) -> Bool { is_notebook(bytes) }

  fn sync(self) {
    io.sync(@file.path())
    io.sync_parent(@file.path())
  }

  fn check_replaceable(self, _bytes: [u8]) {}
  fn write_without_turn(self, bytes: [u8]) { io.save_or_print(@file.path(), add => add(bytes)) }
}
