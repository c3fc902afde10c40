// The command line, and the rules that every command keeps. This module's parts do all the reading,
// saving and printing.
part archive, compare, destination, listing, output, reading, saving, streams

import cli
import io
import system
import ./clean
import ./failures { Failure, logged }
import ./svg

// Reads the handwriting files of the classroom tablet notebook.
type Command =
  | export(file: cli.File, Export)      // draw the ink that's left on the page, as SVG
  | compare(files: Files)               // check that the old reader finds the same points
  | clean(file: cli.File, Clean)        // save a notebook file that has only the ink that's left
  | archive(folder: cli.File, Archive)  // compare, export and clean every page under a folder

type Files = List<cli.File> where it.size > 0

data Export {
  out: cli.File?,  // save the drawing here, instead of printing it
}

data Clean {
  out: cli.File,  // save the copy here
}

data Archive {
  out: cli.File,  // save the drawings and copies under this folder
}

Command is cli.Cli
Export is cli.Cli { out as "-o --out SVG" }
Clean is cli.Cli { out as "-o --out COPY" }
Archive is cli.Cli { out as "-o --out DEST" }

// All that's ever saved is the drawing or the clean copy of the page in the file that was read.
claim never uses files except [files.read, write, Destination.open, Destination.save_page]

claim before write(bytes, _, source) {
  any read_page(file) returned found {
    file.path() == source.path()
      and (bytes == svg.drawing(found.page)
        or any clean.record(original) returned recorded { original == found and bytes == recorded })
  }
}

claim before Destination.save_page(_, name, _, drawing, cleaned) {
  any convert(source, _) returned some(converted) {
    source == name and drawing == converted.drawing and cleaned == converted.cleaned
  }
}

// Nothing is written over a path until the system has shown that there's no notebook there.
claim before io.save_or_print(saved, _) {
  if saved is some(path) { found_no_notebook(path) }
}

claim before io.update(path, _, _, _) {
  found_no_notebook(path)
    or any Place.path(place) returned reached {
      reached == path and found_no_notebook_in(place.destination.folder, place.name)
    }
}

// Printing can change a file too, so each function that prints says when it may.
claim never uses Stdout except [cli.read, cli.report, write, compare_files, archive]

fn run() -> u8 {
  command = cli.read<Command>("inkread") catch e { return cli.report(e) }
  {
    match command {
      :export(file, options) => write(svg.drawing(read_page(file).page), options.out, file)
      :compare(files) => return compare_files(files)
      :clean(file, options) => write(clean_copy("{file}", read_page(file)), options.out, file)
      :archive(folder, options) => return archive(folder, options.out)
    }
  } catch failure {
    return failure.report()
  }

  0
}

fn main() -> u8 {
  // Nothing is printed or saved until it's known where the streams go.
  claim never uses Stdout except [run]
  claim never uses Log except [run, io.report]
  claim never uses files except [files.read, run]
  claim before io.report(_, _) { holds_no_notebook(standard_error) }
  claim before run() {
    holds_no_notebook(standard_error) and holds_no_notebook(standard_output)
  }

  refuse_streams_at_start(Inputs.of(Env.args())) else run()
}

// The system has shown that, or can't say what the stream is at all.
spec fn holds_no_notebook(stream: Path) -> Bool {
  found_no_notebook(stream)
    or (any io.stat(asked) returned some(found) { asked == stream and found.size < 4 })
    or io.stat(stream) failed _
}
