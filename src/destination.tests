import file_details
import system { FakeDisk }
import ./helpers { copy_place, drawing_place, here }

fn save_sample(name: Str = "4b/a.ink") {
  if not io.exists("source") { io.save("source", "INK1 copy") }
  var destination = Destination.open("kept")
  destination.save_page(name, io.open("source").stat(), "<svg/>", "INK1 copy")
}

// All that's in the archive but its folders.
fn kept_entries() -> List<(Text, io.Stat)> {
  io
    .walk("kept", _ => true)
    .filter(entry => entry.stat.kind != :folder)
    .map(entry => (entry.name, entry.stat))
}

test "a page's files replace anything but a notebook"
    with Fs, Disk, FileInfo, FileControl = FakeDisk.new() {
  before = each("", "INK", "ink1", "<svg>", "<svg >", "<svg/>\n")
  Fs.write_file(each(drawing_place, copy_place, "elsewhere"), before)
  save_sample()
  expect io.read_text(here(drawing_place)) == "<svg/>"
    and io.read_text(here(copy_place)) == "INK1 copy"
  expect kept_entries().size == 2
}

test "files that are there already are kept, even in a read-only archive"
    with Fs, Disk, FileInfo, FileControl = FakeDisk.new() {
  save_sample()
  for entry in io.walk("kept", _ => true) { file_details.chmod(entry.path, 0o555) }
  before = kept_entries()
  save_sample()
  expect kept_entries() == before
}

table Obstacle     | reason: Str {
  notebook         | "that's a notebook"
  longer_notebook  | "that's a notebook"
  unreadable       | "access is denied"
  read_only        | "access is denied"
  folder           | "it's a folder"
  pipe             | "it's a pipe"
  link             | "it's a symbolic link"
  dangling_link    | "it's a symbolic link"
  hard_link        | "that's the file being read"
  linked_folder    | "it's a symbolic link"
  file_for_folder  | "a folder"
  read_only_folder | "access is denied"
}

fn obstruct(place: Str, obstacle: Obstacle) {
  (path, parent) = (here(place), here(place.cut_last('/').0))
  io.save("source", "INK1 copy")
  io.make_folders("kept/other")
  io.make_folders(parent)
  match obstacle {
    :notebook => io.save(path, "INK1 cops")
    :longer_notebook => io.save(path, "INK1 copy 2")
    :unreadable | :read_only => {
      io.save(path, "older")
      file_details.chmod(path, if obstacle == :unreadable { 0o200 } else { 0o400 })
    }
    :folder => io.make_folders(path)
    :pipe => file_details.make_pipe(path, 0o600)
    :link => {
      io.save("kept/other/a", "older")
      file_details.make_symlink("../../other/a", path)
    }
    :dangling_link => file_details.make_symlink("nothing", path)
    :hard_link => file_details.make_hard_link("source", path)
    :linked_folder => {
      io.remove(parent)
      file_details.make_symlink("../other", parent)
    }
    :file_for_folder => {
      io.remove(parent)
      io.save(parent, "")
    }
    :read_only_folder => file_details.chmod(parent, 0o500)
  }
}

fn refusal_of_sample() -> Text? {
  save_sample() catch e {
    return match e {
      Failure(failure) => failure.message.text()
      io.Error(error) => "{error}"
    }
  }

  none
}

test "if either place is refused, neither file is written, and the reason is the real one"
    with Fs, Disk, FileInfo, FileControl = FakeDisk.new() {
  obstacle = each(Obstacle.all)
  obstruct(each(drawing_place, copy_place), obstacle)
  before = kept_entries()
  expect refusal_of_sample()?.contains(obstacle.reason) == true
  expect kept_entries() == before
}

test "a name that can't be kept saves nothing"
    with Fs, Disk, FileInfo, FileControl = FakeDisk.new() {
  leftover = ".b.ink.a7921aa5c8a9ee5b.saving~"
  names: List<Text> = ["a".repeat(252), leftover, "4b/{leftover}"]
  for name in names { expect save_sample(name) fails _ }
  expect kept_entries() == []

  save_sample("a".repeat(251))
  expect kept_entries().size == 2

  save_sample("b".repeat(251) + ".ink")
  expect kept_entries().size == 4
}

fn keep_blank_page(copy_name: Str, drawing_name: Str) {
  for (name, contents) in [(copy_name, "INK1"), (drawing_name, svg.drawing(page.replay([]))[..])] {
    io.make_folders(here(name.cut_last('/').0))
    io.save(here(name), contents)
  }
}

test "drawings whose names differ in case clash only if the disk ignores it"
    with Fs, Disk, FileInfo, FileControl = FakeDisk.new() {
  ignores_case = each(false, true)
  Fs.ignores_case = ignores_case
  keep_blank_page("kept/clean/4b/A", "kept/drawings/4b/A.svg")
  before = kept_entries()
  if ignores_case {
    expect save_sample() fails Failure { exit_code: 2, .. }
    expect kept_entries() == before
  } else {
    save_sample()
    expect kept_entries().size == 4
  }
}

test "a drawing stays if the copy that it may belong to can't be read"
    with Fs, Disk, FileInfo, FileControl = FakeDisk.new() {
  keep_blank_page("kept/clean/4b/a", drawing_place)
  file_details.chmod("kept/clean/4b/a", 0o200)
  before = kept_entries()
  expect save_sample() fails io.Error { reason: :denied, .. }
  expect kept_entries() == before
}

test "a page is saved on a disk that can't lock a folder"
    with Fs, Disk, FileInfo, FileControl = FakeDisk.new() {
  Fs.has_flock = false
  save_sample()
  expect kept_entries().size == 2
}
