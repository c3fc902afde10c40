// Saves pages in an archive.
part of main

import file_changes
import io
import system
import tasks
import ./places

// `folder` follows no link, and `path` is for taking turns with other runs.
type Destination { path: Path, folder: io.Folder, made_folders: Set<Text> = Set() }

fn Destination.open(path: Path) -> Destination {
  claim never uses files except [io.Folder.open_or_create]

  Destination { path, folder: io.Folder.open_or_create(path) }
}

// Saves the two files of the page that was read from `source`, unless either one is refused.
fn Destination.save_page(edit self, name: Str, source: io.Stat, drawing: [u8], cleaned: [u8]) {
  claim never uses files except [
    files.read,
    io.Folder.lock,
    io.Folder.make_folders,
    file_changes.with_uncommitted_file_in,
    Destination.save,
  ]
  claim before Destination.save(_, place, bytes) {
    (place == places.drawing(name) and bytes == drawing)
      or (place == places.clean_copy(name) and bytes == cleaned)
  }

  claim before Destination.save(_, _, _) {
    Destination.inspect(name: places.drawing(name), bytes: drawing) returned _
      and Destination.inspect(name: places.clean_copy(name), bytes: cleaned) returned _
  }

  claim before Destination.save(_, _, _) {
    Destination.inspect(name: places.drawing(name), bytes: drawing) returned :saved_already
      or Destination.check_not_taken(place: places.drawing(name), bytes: drawing) returned _
  }

  drawing_name = places.drawing(name)
  copy_name = places.clean_copy(name)

  // Nothing is made, not even a folder, if either file would be refused as things stand.
  check_name_not_reserved(name)
  @check_not_source(drawing_name, source)
  @check_not_source(copy_name, source)
  _ = @inspect(drawing_name, drawing)
  _ = @inspect(copy_name, cleaned)
  @make_folders_above(drawing_name)

  // Another archive may have saved at the drawing's place since then, so look again once none can.
  // Whose drawing it is depends on the copies, so the lock is held until both files are saved.
  _lock = @lock_folder_of(drawing_name)
  if @inspect(drawing_name, drawing) == :needs_writing { @check_can_draw(drawing_name, drawing) }
  @make_folders_above(copy_name)

  // The copy goes first, since it's never replaced. If another run is saving a different page under
  // this name, only one of the two goes on to the drawing. Each save inspects its place once more,
  // since `export` and `clean` don't wait for the lock.
  @save(copy_name, cleaned)
  @save(drawing_name, drawing)
}

// Comes before the copy is saved, so that a page whose drawing will be refused leaves no copy.
fn Destination.check_can_draw(self, place: Str, drawing: [u8]) {
  // Another page's copy may be too large for memory, which mustn't stop the run.
  tasks.isolated(() => @check_not_taken(place, drawing)) catch tasks.StopReport(stop) {
    fail Failure.of_stop(logged(@folder.name_of(place)), stop)
  }

  @rehearse_save(place)
}

// Waits for other runs. It's a folder that's locked, since that makes no file, and so works in an
// archive that's read-only. Returns none on a disk that has no such locks.
fn Destination.lock_folder_of(self, name: Str) -> io.Lock? {
  @folder.subfolder(name.cut_last('/').0).lock() catch io.Error { reason: :unsupported, .. } {
    none
  }
}

fn Destination.check_not_source(self, name: Str, source: io.Stat) {
  if @folder.stat(name) is some(found) and found.is_same_file(source) {
    fail Failure.of_refusal(logged(@folder.name_of(name)), :input)
  }
}

// Fails if what's there mustn't be replaced.
fn Destination.inspect(self, name: Str, bytes: [u8]) -> Finding { inspect(@place(name), bytes) }

// Fails if these bytes would replace the drawing of a page that this or any other run has archived.
// Asking the disk for each copy also finds the pages that only clash where letter case is ignored.
fn Destination.check_not_taken(self, place: Str, bytes: [u8]) {
  if @folder.stat(place) is none { return }

  file = @folder.open(place)
  for name in places.pages_drawn_at(place) {
    theirs = @draw_copy(places.clean_copy(name)) else continue
    if theirs != bytes and holds(file, theirs) {
      fail Failure.of_clash(logged(file.name), logged(name))
    }
  }
}

// Returns none if there's no notebook there, or a damaged one.
fn Destination.draw_copy(self, name: Str) -> List<u8>? {
  // For ..svg, one of the pages would be named by a lone dot, which no file can be.
  found = @folder.stat(name) catch io.Error { reason: :invalid, .. } { none }
  if found?.kind != :file { return none }

  file = @folder.open(name)
  if not is_notebook(start_of(file)) { return none }

  reading = page.read(file.read_all()) catch Damage(_) { return none }
  svg.drawing(reading.page).into_bytes()
}

// Takes one level at a time, so that each is synced even if a run that was stopped made it.
fn Destination.make_folders_above(edit self, name: Str) {
  (parent, _) = name.cut_last('/')
  if @made_folders.has(parent) { return }

  levels = parent.split('/').list()
  @folder.make_folders(levels[0])
  var folder = @folder.subfolder(levels[0])
  for level in levels[1..] {
    folder.make_folders(level)
    folder = folder.subfolder(level)
  }

  @made_folders.add(parent)
}

// Begins a save and drops it, to find a name that's too long or a place that's read-only.
fn Destination.rehearse_save(self, name: Str) {
  options = file_changes.SaveOptions {}
  file_changes.with_uncommitted_file_in(@folder, name, options, _ => {}) catch e {
    // If another run is saving there, the real save waits its turn.
    if e.reason != :busy { fail e }
  }
}

fn Destination.save(self, name: Str, bytes: [u8]) {
  claim never uses files except [files.read, io.Folder.save, io.Folder.sync, io.update]

  claim before io.Folder.save(_, saved, contents, _, _) { saved == name and contents == bytes }
  claim before io.update(saved, _, _, _) { saved == @path.inside(name) }

  // main's claims say the same of io.update.
  claim before io.Folder.save(_, saved, _, _, _) { found_no_notebook_in(@folder, saved) }

  // It only succeeds if its write did, or the file was read and held these bytes.
  claim if succeeds {
    io.Folder.save(path: name, data: bytes) returned _
      or was_read_as(@folder.name_of(name), bytes)
      or (@path.inside(name) is some(path) and io.update(path) returned _)
  }

  save(@place(name), bytes)
}

// A file below DEST. It's reached through the open folder, so its path may be of any length.
type Place { destination: read Destination, name: Str }

fn Destination.place(self, name: Str) -> Place { Place { destination: self, name } }

Place is Target {
  fn path(self) -> Path {
    @destination.path.inside(@name) else panic("a listed name stays inside its folder")
  }

  fn shown(self) -> LogLine { logged(@destination.folder.name_of(@name)) }

  // Fails if there's anything but an ordinary file.
  fn open(self) -> io.File? {
    folder = @destination.folder
    found = try folder.stat(@name)
    match found.kind {
      :file => folder.open(@name)
      :link => fail folder.error(@name, :link)
      :folder => fail folder.error(@name, :is_folder)
      else => fail folder.error(@name, :not_file)
    }
  }

  // Even a drawing isn't written again, so that a finished archive may be read-only.
  fn can_reuse(self, _bytes: [u8]) -> Bool { true }

  fn sync(self) {
    @destination.folder.sync(@name)
    @destination.folder.sync(@name.cut_last('/').0)
  }

  // On a disk that can't lock folders, another archive may have drawn here since `check_can_draw`.
  fn check_replaceable(self, bytes: [u8]) { @destination.check_not_taken(@name, bytes) }
  fn write_without_turn(self, bytes: [u8]) { @destination.folder.save(@name, bytes) }
}
