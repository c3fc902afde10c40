// For the tests of the commands and their files.
import file_details
import io
import server/scenarios { CommandResult, main_host }
import ./ink
import ./old { Old }
import ./page
import ./samples
import ./svg

pub const archive_command = "archive tablets --out kept"

// Where that command saves the page tablets/4b/a.ink.
pub const copy_place = "kept/clean/4b/a.ink"
pub const drawing_place = "kept/drawings/4b/a.svg"

// The name of the hidden file that a stopped save of p1.ink leaves.
pub const leftover = ".p1.ink.21517b75af8e7548.saving~"

// What's wrong with the file "INK1 torn".
pub const torn_message = "damaged at byte 4: the rest isn't the start of a valid record\n"

// A page of one dot. Its notebook is its own clean copy.
pub data Dot { notebook: List<u8>, drawing: Text }

pub fn dot(x: ink.X) -> Dot {
  actions = [samples.draw(:pupil, [(x, 1)])]
  Dot { notebook: Old.record(actions), drawing: svg.drawing(page.replay(actions)) }
}

pub fn here(name: Str) -> Path {
  folder: Path = "."
  folder.inside(name) else panic("it's a plain name")
}

pub fn set_mode(name: Str, mode: Int) {
  main_host().edit_disk(disk => {
    with Fs, Disk, FileInfo, FileControl = edit disk { file_details.chmod(here(name), mode) }
  })
}

pub fn make_link(target: Path, at: Path) {
  main_host().edit_disk(disk => {
    with Fs, Disk, FileInfo, FileControl = edit disk { file_details.make_symlink(target, at) }
  })
}

// All that's under a folder, with its sizes, times and inodes.
pub fn tree(folder: Path) -> List<(Text, io.Stat)> {
  main_host().run_function(() => io.walk(folder, _ => true).map(entry => (entry.name, entry.stat)))
}

pub fn cut_warning(name: Str) -> Text {
  "inkread: {name}: cut short, so this is the page as of its last complete action\n"
}

pub fn rename_refusal(name: Str) -> Text {
  "inkread: {name}: that name is for unfinished saves, so rename it\n"
}

pub fn notebook_refusal(name: Str) -> CommandResult {
  CommandResult {
    exit_code: 2,
    stderr: "inkread: {name}: that's a notebook, so it isn't replaced\n",
  }
}
