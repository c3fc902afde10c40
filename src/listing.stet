// Finds all that's under a folder. io.walk won't do, since it can leave names out.
part of main

import io
import system

// An entry's name is its whole path below the folder.
type Entry { name: Text, kind: EntryKind }
type EntryKind = ordinary | special | unreadable(io.Error)

type Listing {
  entries: List<Entry>,         // all but the folders that could be listed, in the report's order
  identities: Set<(Int, Int)>,  // the device and inode of everything, including the folders
}

// Fails only if the top folder can't be listed.
fn Listing.of(top: io.Folder) -> Listing {
  var listing = Listing { entries: [], identities: Set() }
  var waiting = listing.visit(top, "")
  while waiting.pop() is some(name) {
    waiting += listing.visit(top, name) catch e {
      listing.entries.push(Entry { name, kind: :unreadable(e) })
      continue
    }
  }

  listing.entries.sort_by(entry => system.raw_name_bytes(entry.name))
  listing
}

// Adds what has this name. If that's a folder, returns the names in it.
fn Listing.visit(edit self, top: io.Folder, name: Str) -> List<Text> {
  found = top.stat(name) else fail top.error(name, :missing)
  @identities.add((found.device, found.inode))
  if found.kind == :folder {
    return top.list_names(name).map(child => if name.is_empty() { child } else { "{name}/{child}" })
  }

  @entries.push(Entry { name, kind: if found.kind == :file { :ordinary } else { :special } })
  []
}

// Whether the path leads to something that was listed, even by a hard link or another mount.
fn Listing.has(self, path: Path) -> Bool {
  io.stat(path) is some(found) and @identities.has((found.device, found.inode))
}
