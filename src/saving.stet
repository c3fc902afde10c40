// Saves a file without harming a notebook, since any one may be the only copy of a pupil's work.
part of main

import cli
import file_trees
import io

// Whether a file that begins this way is a notebook: whole, cut short or damaged.
fn is_notebook(start: [u8]?) -> Bool { start is some(bytes) and bytes.starts_with(format.magic) }

// As much of a file as `is_notebook` needs, or none if it's shorter than that.
fn start_of(file: io.File) -> List<u8>? { file.read_exact(0, format.magic.size) }

// Only an ordinary file is opened, since reading a pipe or a device could wait.
fn is_notebook_at(path: Path) -> Bool {
  io.stat(path)?.kind == :file and is_notebook(start_of(io.open(path)))
}

// Succeeds only if the notebook holds these bytes already. One of another size isn't read.
fn keep_notebook(bytes: [u8], target: Path, name: LogLine) {
  claim if succeeds {
    any io.File.read_all(file, _) returned contents {
      file.name == target.display() and contents == bytes
    }
  }

  file = io.open(target)
  if file.size() != bytes.size or file.read_all() != bytes {
    fail Failure.of_refusal(name, :replacing_notebook)
  }

  // The run that saved it may have been stopped before it reached the disk.
  io.sync(target)
  io.sync_parent(target)
}

fn check_name_not_reserved(path: Str) {
  if file_trees.is_unfinished(path.cut_last('/').1 else path) { fail Failure.of_unfinished_save() }
}

// A save could take such a file for its own leftover, and remove it.
fn check_not_unfinished_save(source: cli.File) {
  check_name_not_reserved(source.text()) catch failure { fail failure.about("{source}") }
  if io.stat_no_follow(source.path())?.kind != :link { return }

  // A link such as /dev/stdin may lead to something that has no name.
  target = io.real_path(source.path()) catch io.Error { reason: :missing, .. } { return }
  check_name_not_reserved(target) catch failure { fail failure.about(logged(target)) }
}

// io.update reads all of the file that it replaces, so a larger one is saved over without a turn.
const max_updated_size = 64 << 20

// Saves in turn with other runs, since one of them may be putting a notebook there. Returns false
// for a target that can't be saved that way, such as a pipe. During the turn, `check` can refuse
// to replace a file that isn't a notebook.
fn save_in_turn(
  bytes: [u8],
  target: Path,
  name: LogLine,
  check: readonly fn() fails Failure | io.Error,
) -> Bool {
  if io.stat(target) is some(found) and (found.kind != :file or found.size > max_updated_size) {
    return false
  }

  if is_sent_to(standard_output, target) or is_sent_to(standard_error, target) { return false }

  io.update(target, had => {
    claim if succeeds {
      result == bytes and if had is some(before) and before.starts_with("INK1") { result == before }
    }

    if is_notebook(had) and had != bytes { fail Failure.of_refusal(name, :replacing_notebook) }

    if had is not none { check() }
    copy bytes
  }) catch io.Error { reason: :invalid, .. } {
    return false  // It's a descriptor, such as /dev/fd/3.
  }

  true
}

// Saves to `out`, or prints if there's none. Any notebook may be the only copy of a pupil's work.
fn write(bytes: [u8], out: cli.File?, source: cli.File) {
  claim never uses files except [files.read, io.save_or_print, io.update, io.sync, io.sync_parent]
  claim never uses Stdout except [io.save_or_print]
  claim before io.save_or_print(saved, _) {
    if saved is some(path) {
      io.is_same_file(path, source.path()) returned false
    } else {
      io.is_same_file(standard_output, source.path()) called and io.is_same_file never returned true
    }
  }

  claim before io.update(path, _, _, _) { io.is_same_file(path, source.path()) returned false }

  // It writes only where it was asked to, and fails if that does, unless the bytes are there
  // already.
  claim if succeeds {
    io.save_or_print returned _
      or io.update returned _
      or (out is some(target) and keep_notebook(bytes, target.path()) returned _)
  }

  claim before io.save_or_print(saved, _) { saved == out?.path() }
  claim before io.update(path, _, _, _) { path == out?.path() }

  if out is none { check_not_printing_to(source) }

  {
    if out is some(target) {
      check_not_unfinished_save(source)
      if io.is_same_file(target.path(), source.path()) {
        fail Failure.of_refusal("{target}", :input)
      }

      if is_notebook_at(target.path()) { return keep_notebook(bytes, target.path(), "{target}") }
      if save_in_turn(bytes, target.path(), "{target}", () => {}) { return }
    }

    io.save_or_print(out?.path(), add => add(bytes))
  } catch io.Error(e) {
    fail Failure.of_io(e)
  }
}
