import file_details
import system { FakeDisk }

test "a stream's file that can't be read is refused if it's long enough to be a notebook"
    with Fs, Disk, FileInfo, FileControl = FakeDisk.new() {
  contents = each("", "INK", "INK1", "a log")
  Fs.write_file("log", contents)
  file_details.chmod("log", 0o200)
  expect (refusal_at_start("log", Inputs.of([])) is none) == (contents.size < 4)
}
