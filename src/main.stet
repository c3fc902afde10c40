// The command line, and all reading and saving of files.
import cli
import io
import ./page { Page }
import ./svg

// Reads the handwriting files of the classroom tablet notebook.
type Command =
  | export(file: cli.File, Export)  // draw the ink that's left on the page, as SVG

data Export {
  out: cli.File?,  // save the drawing here, instead of printing it
}

Command is cli.Cli
Export is cli.Cli { out as "-o --out SVG" }

type Failure { exit_code: u8, message: LogLine }

const bad_notebook: u8 = 1
const bad_path: u8 = 2

fn Failure.of_io(error: io.Error) -> Failure { Failure { exit_code: bad_path, message: "{error}" } }
fn Failure.report(self) -> u8 { io.report(@exit_code, "inkread: {@message}") }

fn read_page(file: cli.File) -> Page {
  bytes = io.read(file.path()) catch e { fail Failure.of_io(e) }
  reading = page.read(bytes) catch damage {
    fail Failure { exit_code: bad_notebook, message: "{file}: {damage}" }
  }

  if reading.is_cut_short {
    Log.line("inkread: {file}: cut short, so this is the page as of its last complete action")
  }

  reading.page
}

// Saves to `out`, or prints if there's none. The source may be the only copy of a pupil's work.
fn write(bytes: [u8], out: cli.File?, source: cli.File) {
  {
    if out is some(target) and io.is_same_file(target.path(), source.path()) {
      fail Failure { exit_code: bad_path, message: "{target}: that's the file being read" }
    }

    io.save_or_print(out?.path(), add => add(bytes))
  } catch io.Error(e) {
    fail Failure.of_io(e)
  }
}

fn main() -> u8 {
  command = cli.read<Command>("inkread") catch e { return cli.report(e) }
  {
    match command {
      :export(file, options) => write(svg.drawing(read_page(file)), options.out, file)
    }
  } catch failure {
    return failure.report()
  }

  0
}
