// Finds all that's under a folder. io.walk won't do, since it can leave names out.
part of main

import file_details
import file_trees
import io
import system
import unix

// An entry's name is its whole path below the folder.
type Entry { name: Text, kind: EntryKind }
type EntryKind = ordinary | special | unreadable(io.Error)

type Listing {
  entries: List<Entry>,         // all but the folders that could be listed, in the report's order
  identities: Set<(Int, Int)>,  // the device and inode of everything, including the folders
}

// Fails only if the top folder can't be listed.
fn Listing.of(top: io.Folder) -> Listing {
  var listing = Listing { entries: [], identities: Set() }
  listing.add_identity(file_details.metadata_of(top))
  file_trees.walk_in(top, found => {
    name = system.decode_file_name(found.relative_path)
    kind = listing.visit(found) catch e { EntryKind.unreadable(top.error(name, e.reason)) }
    listing.entries.push(Entry { name, kind: kind else return :enter })
    :skip
  })

  listing.entries.sort_by(entry => system.raw_name_bytes(entry.name))
  listing
}

// Returns none for a folder. If that can't be listed, the walk comes back with the failure.
fn Listing.visit(edit self, found: file_trees.WalkEntry) -> EntryKind? {
  match found.event {
    :leaving(..) => none
    :failed(reason) => fail file_trees.error_at(found, reason)
    :found(kind) => {
      @add_identity(file_trees.metadata_of(found) else fail file_trees.error_at(found, :missing))
      match kind {
        :folder => none
        :file => :ordinary
        else => :special
      }
    }
  }
}

fn Listing.add_identity(edit self, found: unix.Metadata) {
  @identities.add((found.device, found.inode))
}

// Whether the path leads to something that was listed, even by a hard link or another mount.
fn Listing.has(self, path: Path) -> Bool {
  io.stat(path) is some(found) and @identities.has((found.device, found.inode))
}
