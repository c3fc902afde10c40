// Saves a file without harming a notebook, since any one may be the only copy of a pupil's work.
part of main

import file_trees
import io

// A file to save. The two kinds, `OutFile` and `Place`, differ in how they're reached.
trait Target {
  path(self) -> Path
  shown(self) -> LogLine

  // Returns the ordinary file that's there, if there is one.
  open(self) -> io.File? fails io.Error

  // Whether a file that holds these bytes already only needs `sync`.
  can_reuse(self, bytes: [u8]) -> Bool
  sync(self) fails io.Error

  // Fails if these bytes mustn't replace what's there, although it isn't a notebook.
  check_replaceable(self, bytes: [u8]) fails Failure | io.Error
  write_without_turn(self, bytes: [u8]) fails io.Error
}

// Every drawing and clean copy is saved by this.
fn save(target: any Target, bytes: [u8]) {
  match inspect(target, bytes) {
    // The run that saved it may have been stopped before it reached the disk.
    :saved_already => target.sync()
    :needs_writing => {
      if write_in_turn(target, bytes) { return }

      // Without a turn, the best that can be done is to ask as late as possible.
      target.check_replaceable(bytes)
      target.write_without_turn(bytes)
    }
  }
}

type Finding = saved_already | needs_writing

// Fails if another notebook is there.
fn inspect(target: any Target, bytes: [u8]) -> Finding {
  file = target.open() else return :needs_writing
  if target.can_reuse(bytes) and holds(file, bytes) { return :saved_already }
  if is_notebook(start_of(file)) { fail Failure.of_refusal(target.shown(), :replacing_notebook) }

  :needs_writing
}

// io.update reads all of the file that it replaces, so a larger one is saved over without a turn.
const max_updated_size = 64 << 20

// Writes in turn with other runs. Returns false for a target that has no turns, such as a pipe.
fn write_in_turn(target: any Target, bytes: [u8]) -> Bool {
  path = target.path()
  {
    if io.stat(path) is some(found) and (found.kind != :file or found.size > max_updated_size) {
      return false
    }

    if is_sent_to(standard_output, path) or is_sent_to(standard_error, path) { return false }

    // Another run may have saved here since `inspect`, but none can during the turn.
    io.update(path, had => {
      claim if succeeds {
        result == bytes
          and if had is some(before) and before.starts_with("INK1") { result == before }
      }

      if is_notebook(had) and had != bytes {
        fail Failure.of_refusal(target.shown(), :replacing_notebook)
      }

      if had is not none { target.check_replaceable(bytes) }
      copy bytes
    })
  } catch io.Error { reason: :invalid, .. } {
    return false  // It's a descriptor, such as /dev/fd/3, or its path is too long for the system.
  }

  true
}

// Whether a file that begins this way is a notebook: whole, cut short or damaged.
fn is_notebook(start: [u8]?) -> Bool { start is some(bytes) and bytes.starts_with(format.magic) }

// As much of a file as `is_notebook` needs, or none if it's shorter than that.
fn start_of(file: io.File) -> List<u8>? { file.read_exact(0, format.magic.size) }

// A file of another size isn't read.
fn holds(file: io.File, bytes: [u8]) -> Bool {
  file.size() == bytes.size and file.read_all() == bytes
}

// The system has shown that there's no notebook at this path.
spec fn found_no_notebook(path: Path) -> Bool {
  (any io.stat(asked) returned found { asked == path and found?.kind != :file })
    or any io.File.read_exact(file, at, size) returned start {
      file.name == path.display() and at == 0 and size == 4 and start != "INK1".bytes
    }
}

// The same, for a name below an open folder.
spec fn found_no_notebook_in(folder: io.Folder, name: Str) -> Bool {
  io.Folder.stat(path: name) returned none
    or any io.File.read_exact(file, at, size) returned start {
      file.name == folder.name_of(name) and at == 0 and size == 4 and start != "INK1".bytes
    }
}

spec fn was_read_as(name: Str, bytes: [u8]) -> Bool {
  any io.File.read_all(file, _) returned contents { file.name == name and contents == bytes }
}

// A save could take a file with such a name for its own leftover, and remove it.
fn check_name_not_reserved(path: Str) {
  if file_trees.is_unfinished(path.cut_last('/').1 else path) { fail Failure.of_unfinished_save() }
}
