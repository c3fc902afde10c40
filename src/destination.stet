// Saves pages in an archive.
part of main

import file_changes
import io
import system
import tasks
import ./places

// `folder` follows no link, and `path` is for taking turns with other runs.
type Destination { path: Path, folder: io.Folder, made_folders: Set<Text> = Set() }

fn Destination.open(path: Path) -> Destination {
  claim never uses files except [io.Folder.open_or_create]

  Destination { path, folder: io.Folder.open_or_create(path) }
}

// Saves the two files of the page that was read from `source`, unless either one is refused.
fn Destination.save_page(edit self, name: Str, source: io.Stat, drawing: [u8], cleaned: [u8]) {
  claim never uses files except [
    files.read,
    io.Folder.lock,
    io.Folder.make_folders,
    file_changes.with_uncommitted_file_in,
    Destination.save,
  ]
  claim before Destination.save(_, place, bytes) {
    (place == places.drawing(name) and bytes == drawing)
      or (place == places.clean_copy(name) and bytes == cleaned)
  }

  claim before Destination.save(_, _, _) {
    Destination.check_place(name: places.drawing(name), bytes: drawing) returned _
      and Destination.check_place(name: places.clean_copy(name), bytes: cleaned) returned _
  }

  claim before Destination.save(_, _, _) {
    Destination.check_place(name: places.drawing(name), bytes: drawing) returned true
      or Destination.check_not_taken(place: places.drawing(name), bytes: drawing) returned _
  }

  // Saving a neighbour could take this page's copy for its own leftover, and remove it.
  check_name_not_reserved(name)

  drawing_name = places.drawing(name)
  copy_name = places.clean_copy(name)
  @check_not_source(drawing_name, source)
  @check_not_source(copy_name, source)
  _ = @check_place(drawing_name, drawing)
  _ = @check_place(copy_name, cleaned)
  @make_folders_above(drawing_name)

  // Whose drawing it is depends on the copies, so one turn covers deciding that and saving both
  // files.
  _turn = @lock_folder_of(drawing_name)
  if not @check_place(drawing_name, drawing) {
    // Another page's copy may be too large for memory, which mustn't stop the run.
    tasks.isolated(() => @check_not_taken(drawing_name, drawing)) catch tasks.StopReport(stop) {
      fail Failure.of_stop(logged(@folder.name_of(drawing_name)), stop)
    }

    @rehearse_save(drawing_name)
  }

  @make_folders_above(copy_name)

  // The copy goes first, since it's never replaced. If another run is saving a different page under
  // this name, only one of the two goes on to the drawing.
  @save(copy_name, cleaned)
  @save(drawing_name, drawing)
}

// Waits for other runs. It's a folder that's locked, since that makes no file, and so works in an
// archive that's read-only. Returns none on a disk that has no such locks.
fn Destination.lock_folder_of(self, name: Str) -> io.Lock? {
  @folder.subfolder(name.cut_last('/').0).lock() catch io.Error { reason: :unsupported, .. } {
    none
  }
}

fn Destination.check_not_source(self, name: Str, source: io.Stat) {
  if @folder.stat(name) is some(found) and found.is_same_file(source) {
    fail Failure.of_refusal(logged(@folder.name_of(name)), :input)
  }
}

// Returns whether these bytes are there already. Fails if what's there mustn't be replaced.
fn Destination.check_place(self, name: Str, bytes: [u8]) -> Bool {
  found = @folder.stat(name) else return false
  match found.kind {
    :file => {}
    :link => fail @folder.error(name, :link)
    :folder => fail @folder.error(name, :is_folder)
    else => fail @folder.error(name, :not_file)
  }

  file = @folder.open(name)
  if holds(file, bytes) { return true }
  if is_notebook(start_of(file)) {
    fail Failure.of_refusal(logged(@folder.name_of(name)), :replacing_notebook)
  }

  false
}

// Fails if these bytes would replace the drawing of a page that this or any other run has archived.
// Asking the disk for each copy also finds the pages that only clash where letter case is ignored.
fn Destination.check_not_taken(self, place: Str, bytes: [u8]) {
  if @folder.stat(place) is none { return }

  file = @folder.open(place)
  for name in places.pages_drawn_at(place) {
    theirs = @draw_copy(places.clean_copy(name)) else continue
    if theirs != bytes and holds(file, theirs) {
      fail Failure.of_clash(logged(file.name), logged(name))
    }
  }
}

// Returns none if there's no notebook there, or a damaged one.
fn Destination.draw_copy(self, name: Str) -> List<u8>? {
  // For ..svg, one of the pages would be named by a lone dot, which no file can be.
  found = @folder.stat(name) catch io.Error { reason: :invalid, .. } { none }
  if found?.kind != :file { return none }

  file = @folder.open(name)
  if not is_notebook(start_of(file)) { return none }

  reading = page.read(file.read_all()) catch Damage(_) { return none }
  svg.drawing(reading.page).into_bytes()
}

// A file of another size isn't read.
fn holds(file: io.File, bytes: [u8]) -> Bool {
  file.size() == bytes.size and file.read_all() == bytes
}

// Takes one level at a time, so that each is synced even if a run that was stopped made it.
fn Destination.make_folders_above(edit self, name: Str) {
  (parent, _) = name.cut_last('/')
  if @made_folders.has(parent) { return }

  levels = parent.split('/').list()
  @folder.make_folders(levels[0])
  var folder = @folder.subfolder(levels[0])
  for level in levels[1..] {
    folder.make_folders(level)
    folder = folder.subfolder(level)
  }

  @made_folders.add(parent)
}

// Begins a save and drops it, to find a name that's too long or a place that's read-only.
fn Destination.rehearse_save(self, name: Str) {
  options = file_changes.SaveOptions {}
  file_changes.with_uncommitted_file_in(@folder, name, options, _ => {}) catch e {
    // If another run is saving there, the real save waits its turn.
    if e.reason != :busy { fail e }
  }
}

fn Destination.save(self, name: Str, bytes: [u8]) {
  claim never uses files except [
    files.read,
    io.Folder.save,
    io.Folder.sync,
    io.update,
    io.sync,
    io.sync_parent,
  ]

  claim before io.Folder.save(_, saved, contents, _, _) { saved == name and contents == bytes }
  claim before io.update(saved, _, _, _) { saved == @path.inside(name) }

  // main's claims say the same of io.update.
  claim before io.Folder.save(_, saved, _, _, _) {
    io.Folder.stat(path: saved) returned none
      or any io.File.read_exact(file, at, size) returned start {
        file.name == @folder.name_of(saved) and at == 0 and size == 4 and start != "INK1".bytes
      }
  }

  // It only succeeds if its write did, or the file was read and held these bytes.
  claim if succeeds {
    io.Folder.save(path: name, data: bytes) returned _
      or (any io.File.read_all(file, _) returned contents {
        file.name == @folder.name_of(name) and contents == bytes
      })
      or (@path.inside(name) is some(path)
        and (keep_notebook(bytes, path) returned _
          or (save_in_turn(bytes, path) returned true and io.update(path) returned _)))
  }

  if @check_place(name, bytes) {
    // The run that saved it may have been stopped before it reached the disk.
    @folder.sync(name)
    @folder.sync(name.cut_last('/').0)
    return
  }

  path = @path.inside(name) else panic("a listed name stays inside its folder")
  full_name = logged(@folder.name_of(name))
  {
    if is_notebook_at(path) { return keep_notebook(bytes, path, full_name) }
    if save_in_turn(bytes, path, full_name, () => @check_not_taken(name, bytes)) { return }
  } catch io.Error { reason: :invalid, .. } {
    // The path is too long for the system, so only the open folder can reach it.
  }

  @check_not_taken(name, bytes)
  @folder.save(name, bytes)
}
