// Finds all that's under a folder. io.walk won't do, since it can leave names out.
part of main

import file_details
import file_trees
import io
import system
import unix

// A device and an inode.
type Identity = (Int, Int)

// An entry's name is its whole path below the folder.
type Entry { name: Text, kind: EntryKind }
type EntryKind = ordinary(Identity) | special | unreadable(io.Error)

type Listing {
  entries: List<Entry>,  // all but the folders that could be listed, in the report's order
  identities: Set<Identity>,  // of everything, including the folders
  folder_times: List<system.FileTime?>,  // when each folder last changed, as of the end of its walk
}

// Fails only if the top folder can't be listed.
fn Listing.of(top: io.Folder) -> Listing {
  var listing = Listing { entries: [], identities: Set(), folder_times: [] }
  listing.identities.add(identity_of(file_details.metadata_of(top)))
  file_trees.walk_in(top, found => {
    name = system.decode_file_name(found.relative_path)
    kind = listing.visit(found) catch e { EntryKind.unreadable(top.error(name, e.reason)) }
    listing.entries.push(Entry { name, kind: kind else return :enter })
    :skip
  })

  listing.folder_times.push(file_details.metadata_of(top).changed)
  listing.entries.sort_by(entry => system.raw_name_bytes(entry.name))
  listing
}

// Returns none for a folder. If that can't be listed, the walk comes back with the failure.
fn Listing.visit(edit self, found: file_trees.WalkEntry) -> EntryKind? {
  match found.event {
    :leaving(..) => {
      @folder_times.push(file_trees.metadata_of(found)?.changed)
      none
    }
    :failed(reason) => fail file_trees.error_at(found, reason)
    :found(kind) => {
      metadata = file_trees.metadata_of(found) else fail file_trees.error_at(found, :missing)
      @identities.add(identity_of(metadata))
      match kind {
        :folder => none
        :file => :ordinary(identity_of(metadata))
        else => :special
      }
    }
  }
}

fn identity_of(found: unix.Metadata) -> Identity { (found.device, found.inode) }

// Whether the path leads to something that was listed, even by a hard link or another mount.
fn Listing.has(self, path: Path) -> Bool {
  io.stat(path) is some(found) and @identities.has((found.device, found.inode))
}

// A folder that's still changing after this many listings could be hiding anything.
const max_relistings = 5

// Whether all that's under the folder now is among these entries. A walk misses what moves while
// it's under way, so a listing is only believed if nothing has changed since the one before.
fn Listing.still_covers(self, folder: Path) -> Bool {
  var previous: Listing? = none
  for _ in 0..max_relistings {
    latest = Listing.of(io.Folder.open_to_read(folder))
    if latest == self { return true }

    known = Set.of(@entries)
    if not latest.entries.all(entry => known.has(entry)) { return false }
    if latest == previous { return true }
    previous = latest
  }

  false
}
