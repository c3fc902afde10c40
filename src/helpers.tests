// For the tests of the commands and their files.
import file_details
import server/scenarios { CommandResult, main_host }

pub fn here(name: Str) -> Path {
  folder: Path = "."
  folder.inside(name) else panic("it's a plain name")
}

pub fn set_mode(name: Str, mode: Int) {
  main_host().edit_disk(disk => {
    with Fs, Disk, FileInfo, FileControl = edit disk { file_details.chmod(here(name), mode) }
  })
}

pub fn cut_warning(name: Str) -> Text {
  "inkread: {name}: cut short, so this is the page as of its last complete action\n"
}

pub fn notebook_refusal(name: Str) -> CommandResult {
  CommandResult {
    exit_code: 2,
    stderr: "inkread: {name}: that's a notebook, so it isn't replaced\n",
  }
}
