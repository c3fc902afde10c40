import file_details
import system { FakeDisk }

fn listed() -> Listing { Listing.of(io.Folder.open_to_read("top")) }

test "a listing has each file once, in the order of its whole path's bytes" (choices: List<[u8; 3]>)
    with Fs, Disk, FileInfo, FileControl = FakeDisk.new() {
  // The space and the dot come before a slash. The byte 0x80 comes before é, but not as text.
  words: List<Text> = ["a", "a b", "a.b", "aa", "B", ".a", "é", system.decode_file_name([0x80])]
  var expected = List<List<u8>>()
  io.make_folders("top/empty")
  for choice in choices {
    folders = choice[1..].first_items(choice[0] % 3).map(n => "{words[n % 8]}/").join("")
    name = "{folders}{words[choice[0] % 8]}.ink"
    Fs.write_file("top/{name}", "")
    _ = expected.push_unique(system.raw_name_bytes(name))
  }

  expect listed().entries == expected.sorted().map(bytes => {
    name = system.decode_file_name(bytes)
    found = io.Folder.open_to_read("top").open(name).stat()
    Entry { name, kind: :ordinary((found.device, found.inode)) }
  })
}

test "a listing follows no link, and accounts for what it can't look at"
    with Fs, Disk, FileInfo, FileControl = FakeDisk.new() {
  for name in ["top/closed/a", "top/closed/b", "top/shut/a", "top/shut/b/c", "outside/a"] {
    Fs.write_file(name, "")
  }

  file_details.chmod("top/closed", 0o300)
  file_details.chmod("top/shut", 0o600)
  file_details.make_symlink("../outside", "top/link")
  expect listed().entries.map(entry => (entry.name, entry.kind is :unreadable(_)))
    == [("closed", true), ("link", false), ("shut/a", true), ("shut/b", true)]

  file_details.chmod("top", 0o300)
  expect listed() fails io.Error { reason: :denied, .. }
}

test "a listing knows its files and folders by any name"
    with Fs, Disk, FileInfo, FileControl = FakeDisk.new() {
  Fs.write_file("top/a/b", "")
  Fs.write_file("outside", "")
  file_details.make_hard_link("top/a/b", "hard")
  file_details.make_symlink("top/a", "soft")
  file_details.make_symlink("../outside", "top/link")
  listing = listed()
  expect listing.has("top") and listing.has("hard") and listing.has("soft")
  expect not listing.has("outside") and not listing.has("missing")
}
