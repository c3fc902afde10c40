// The command line, and all reading and saving of files.
part archive, destination, listing, streams

import cli
import file_trees
import io
import system
import ./clean
import ./compare
import ./failures { Failure, logged }
import ./format { Damage }
import ./old { Old }
import ./page { Reading }
import ./svg

// Reads the handwriting files of the classroom tablet notebook.
type Command =
  | export(file: cli.File, Export)      // draw the ink that's left on the page, as SVG
  | compare(files: Files)               // check that the old reader finds the same points
  | clean(file: cli.File, Clean)        // save a notebook file that has only the ink that's left
  | archive(folder: cli.File, Archive)  // compare, export and clean every page under a folder

type Files = List<cli.File> where it.size > 0

data Export {
  out: cli.File?,  // save the drawing here, instead of printing it
}

data Clean {
  out: cli.File,  // save the copy here
}

data Archive {
  out: cli.File,  // save the drawings and copies under this folder
}

Command is cli.Cli
Export is cli.Cli { out as "-o --out SVG" }
Clean is cli.Cli { out as "-o --out COPY" }
Archive is cli.Cli { out as "-o --out DEST" }

// All that's ever saved is the drawing or the clean copy of the page in the file that was read.
claim never uses files except [files.read, write, Destination.open, Destination.save_page]

claim before write(bytes, _, source) {
  any read_page(file) returned found {
    file.path() == source.path()
      and (bytes == svg.drawing(found.page)
        or any clean.record(original) returned recorded { original == found and bytes == recorded })
  }
}

claim before Destination.save_page(_, name, _, drawing, cleaned) {
  any convert(source, _) returned some(converted) {
    source == name and drawing == converted.drawing and cleaned == converted.cleaned
  }
}

// Nothing is written over a path until the system has shown that there's no notebook there.
claim before io.save_or_print(saved, _) {
  if saved is some(path) { found_no_notebook(path) }
}

claim before io.update(path, _, _, _) { found_no_notebook(path) }

spec fn found_no_notebook(path: Path) -> Bool {
  (any io.stat(asked) returned found { asked == path and found?.kind != :file })
    or any io.File.read_exact(file, at, size) returned start {
      file.name == path.display() and at == 0 and size == 4 and start != "INK1".bytes
    }
}

// Printing can change a file too, so each function that prints says when it may.
claim never uses Stdout except [cli.read, cli.report, write, compare_files, archive]

fn read_bytes(file: cli.File) -> List<u8> {
  io.read(file.path()) catch e { fail Failure.of_io(e) }
}

fn warn_if_cut_short(file: cli.File, reading: Reading) {
  if reading.is_cut_short {
    Log.line("inkread: {file}: cut short, so this is the page as of its last complete action")
  }
}

fn read_page(file: cli.File) -> Reading {
  claim if succeeds {
    any io.read(path, _) returned contents {
      path == file.path() and page.read(contents) returns reading and result == reading
    }
  }

  bytes = read_bytes(file)
  reading = page.read(bytes) catch damage { fail Failure.of_damage("{file}", damage) }
  warn_if_cut_short(file, reading)
  reading
}

// Unlike `refusal`, this covers an input that's a pipe or a device.
fn check_not_printing_to(file: cli.File) {
  if is_sent_to(standard_output, file.path()) { fail Failure.of_refusal("standard output", :input) }
}

// Only an ordinary file is opened, since reading a pipe or a device could wait.
fn is_notebook(path: Path) -> Bool {
  io.stat(path)?.kind == :file and io.open(path).read_exact(0, format.magic.size) == format.magic
}

// Succeeds only if the notebook holds these bytes already. One of another size isn't read.
fn keep_notebook(bytes: [u8], target: Path, name: LogLine) {
  claim if succeeds {
    any io.File.read_all(file, _) returned contents {
      file.name == target.display() and contents == bytes
    }
  }

  file = io.open(target)
  if file.size() != bytes.size or file.read_all() != bytes {
    fail Failure.of_refusal(name, :replacing_notebook)
  }

  // The run that saved it may have been stopped before it reached the disk.
  io.sync(target)
  io.sync_parent(target)
}

fn check_name_not_reserved(path: Str) {
  if file_trees.is_unfinished(path.cut_last('/').1 else path) { fail Failure.of_unfinished_save() }
}

// A save could take such a file for its own leftover, and remove it.
fn check_not_unfinished_save(source: cli.File) {
  check_name_not_reserved(source.text()) catch failure { fail failure.about("{source}") }
  if io.stat_no_follow(source.path())?.kind != :link { return }

  // A link such as /dev/stdin may lead to something that has no name.
  target = io.real_path(source.path()) catch io.Error { reason: :missing, .. } { return }
  check_name_not_reserved(target) catch failure { fail failure.about(logged(target)) }
}

// io.update reads all of the file that it replaces, so a larger one is saved over without a turn.
const max_updated_size = 64 << 20

// Saves in turn with other runs, since one of them may be putting a notebook there. Returns false
// for a target that can't be saved that way, such as a pipe. During the turn, `check` can refuse
// to replace a file that isn't a notebook.
fn save_in_turn(
  bytes: [u8],
  target: Path,
  name: LogLine,
  check: readonly fn() fails Failure | io.Error,
) -> Bool {
  if io.stat(target) is some(found) and (found.kind != :file or found.size > max_updated_size) {
    return false
  }

  if is_sent_to(standard_output, target) or is_sent_to(standard_error, target) { return false }

  io.update(target, had => {
    claim if succeeds {
      result == bytes and if had is some(before) and before.starts_with("INK1") { result == before }
    }

    if had is some(before) and before.starts_with(format.magic) and before != bytes {
      fail Failure.of_refusal(name, :replacing_notebook)
    }

    if had is not none { check() }
    copy bytes
  }) catch io.Error { reason: :invalid, .. } {
    return false  // It's a descriptor, such as /dev/fd/3.
  }

  true
}

// Saves to `out`, or prints if there's none. Any notebook may be the only copy of a pupil's work.
fn write(bytes: [u8], out: cli.File?, source: cli.File) {
  claim never uses files except [files.read, io.save_or_print, io.update, io.sync, io.sync_parent]
  claim never uses Stdout except [io.save_or_print]
  claim before io.save_or_print(saved, _) {
    if saved is some(path) {
      io.is_same_file(path, source.path()) returned false
    } else {
      io.is_same_file(standard_output, source.path()) called and io.is_same_file never returned true
    }
  }

  claim before io.update(path, _, _, _) { io.is_same_file(path, source.path()) returned false }

  // It writes only where it was asked to, and fails if that does, unless the bytes are there
  // already.
  claim if succeeds {
    io.save_or_print returned _
      or io.update returned _
      or (out is some(target) and keep_notebook(bytes, target.path()) returned _)
  }

  claim before io.save_or_print(saved, _) { saved == out?.path() }
  claim before io.update(path, _, _, _) { path == out?.path() }

  if out is none { check_not_printing_to(source) }

  {
    if out is some(target) {
      check_not_unfinished_save(source)
      if io.is_same_file(target.path(), source.path()) {
        fail Failure.of_refusal("{target}", :input)
      }

      if is_notebook(target.path()) { return keep_notebook(bytes, target.path(), "{target}") }
      if save_in_turn(bytes, target.path(), "{target}", () => {}) { return }
    }

    io.save_or_print(out?.path(), add => add(bytes))
  } catch io.Error(e) {
    fail Failure.of_io(e)
  }
}

fn check_same(name: LogLine, new: Reading?, older: Reading?) {
  if compare.first_difference(new, older) is some(difference) {
    fail Failure.of_difference(name, difference)
  }
}

// Returns what both readers find in the bytes of the file with this name.
fn agreed_reading(name: LogLine, bytes: [u8]) -> Reading {
  older = Old.read(bytes)
  reading = page.read(bytes) catch damage {
    check_same(name, none, older)
    fail Failure.of_damage(name, damage)
  }

  check_same(name, reading, older)
  reading
}

// Returns the file's line of the report.
fn compare_file(file: cli.File) -> LogLine {
  // A file only passes if both readers find the same in it.
  claim if succeeds {
    any io.read(path, _) returned contents {
      path == file.path()
        and any Old.read(given) returned found {
          given == contents and page.read(contents) returns ours and found == ours
        }
    }
  }

  reading = agreed_reading("{file}", read_bytes(file))
  warn_if_cut_short(file, reading)
  "{file}: both readers find the same {system.unquoted_line(reading.page.summary())}"
}

// Goes on past a file that fails, and returns the highest exit code. Stops if it can't print.
fn compare_files(files: [cli.File]) -> u8 {
  claim never uses Stdout except [io.with_stdout]
  claim before io.with_stdout(_) {
    io.is_same_file never returned true
      and every file in files { io.is_same_file(standard_output, file.path()) called }
  }

  // It only gives 0 if every file passed, and none of the report was lost.
  claim if succeeds and result == 0 {
    io.with_stdout never failed and every file in files { compare_file(file) returned _ }
  }

  for file in files { check_not_printing_to(file) }

  var exit_code: u8 = 0
  for file in files {
    line = compare_file(file) catch failure {
      exit_code = max(exit_code, failure.report())
      continue
    }

    io.with_stdout(add => add(line.text() + "\n")) catch e {
      return max(exit_code, Failure.of_io(e).report())
    }
  }

  exit_code
}

fn clean_copy(name: LogLine, original: Reading) -> List<u8> {
  clean.record(original) catch _ { fail Failure.of_unfaithful_copy(name) }
}

fn run() -> u8 {
  command = cli.read<Command>("inkread") catch e { return cli.report(e) }
  {
    match command {
      :export(file, options) => write(svg.drawing(read_page(file).page), options.out, file)
      :compare(files) => return compare_files(files)
      :clean(file, options) => write(clean_copy("{file}", read_page(file)), options.out, file)
      :archive(folder, options) => return archive(folder, options.out)
    }
  } catch failure {
    return failure.report()
  }

  0
}

fn main() -> u8 {
  // Nothing is printed or saved until it's known where the streams go.
  claim never uses Stdout except [run]
  claim never uses Log except [run, io.report]
  claim never uses files except [files.read, run]
  claim before io.report(_, _) { holds_no_notebook(standard_error) }
  claim before run() {
    holds_no_notebook(standard_error) and holds_no_notebook(standard_output)
  }

  // There's no message for standard error, since it would do the harm itself.
  inputs = Inputs.of(Env.args())
  if refusal(standard_error, inputs) is not none { return failures.not_done }
  if refusal(standard_output, inputs) is some(reason) {
    return io.report(failures.not_done, "inkread: standard output: {reason}")
  }

  run()
}

// The system has shown that, or can't say what the stream is at all.
spec fn holds_no_notebook(stream: Path) -> Bool {
  found_no_notebook(stream)
    or (any io.stat(asked) returned some(found) { asked == stream and found.size < 4 })
    or io.stat(stream) failed _
}
