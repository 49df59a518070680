// Looks at one checkpoint's folder. A sighting is all that a look finds out about it.
import file_details
import io
import sha256
import ./family { Address, Checkpoint, Condition, Depth }
import ./inspection
import ./manifest
import ./pieces

pub data Sighting {
  checkpoint: Checkpoint,
  fingerprint: [u8; 32],  // a later look gets another if any file has changed
  inode: (Int, Int),      // the folder's, with its device, by which it's known after a rename
  manifest: io.Stat?,     // tells it from a new folder that's given its inode once it's deleted
}

spec fn is_folder_of(root: io.Folder, address: Address, folder: io.Folder) -> Bool {
  any io.Folder.subfolder(top, path) returned opened {
    identical(top, root) and path == address.path() and identical(opened, folder)
  }
}

// Finds out the checkpoint's condition afresh.
pub fn inspect(root: io.Folder, address: Address, depth: Depth) -> Sighting {
  claim before inspection.condition_of(folder, _, how) {
    is_folder_of(root, address, folder) and how == depth and fingerprint returned _
  }

  claim fingerprint.calls.size <= 1
  claim if succeeds {
    last inspection.condition_of returned condition
      and identical(condition, result.checkpoint.condition)
      and last fingerprint returned result.fingerprint
      and result.checkpoint.address == address
      and result.checkpoint.depth == depth
  }

  folder = root.subfolder(address.path())
  entries = pieces.list(folder)

  // The fingerprint comes before the pieces are read, so that a change during the reading shows.
  var seen = glance(root, address, folder, entries)
  seen.checkpoint.condition = inspection.condition_of(folder, entries, depth)
  seen.checkpoint.depth = depth
  seen
}

// Reads no piece, so it takes the condition from an `earlier` sighting if nothing has changed
// since.
pub fn look_again(root: io.Folder, address: Address, earlier: read Sighting?) -> Sighting {
  claim before fingerprint(folder, _) { is_folder_of(root, address, folder) }

  // Unless it's in doubt, it's as it was found, and its fingerprint is still the same.
  claim if succeeds {
    result.checkpoint.address == address
      and (result.checkpoint.condition is :doubtful(_, _)
        or (earlier is some(found)
          and identical(found.checkpoint.condition, result.checkpoint.condition)
          and result.checkpoint.depth == found.checkpoint.depth
          and last fingerprint returned now
          and now == found.fingerprint))
  }

  folder = root.subfolder(address.path())
  entries = pieces.list(folder)
  var seen = glance(root, address, folder, entries)
  found = earlier else return seen
  if seen.fingerprint != found.fingerprint { return seen }

  edit checkpoint = seen.checkpoint
  checkpoint.condition = found.checkpoint.condition
  checkpoint.depth = found.checkpoint.depth

  // A job may have opened a piece since it was found, and not have written to it yet.
  if checkpoint.condition is not :doubtful(_, _)
      and inspection.being_written(folder, entries) is some(why) {
    checkpoint.condition = :doubtful(checkpoint.time(), why)
  }

  seen
}

// Opens no file, so the checkpoint is in doubt until the caller gives it a condition.
fn glance(root: io.Folder, address: Address, folder: io.Folder, entries: [io.Entry]) -> Sighting {
  stat = folder.stat() else fail root.error(address.path(), :missing)
  Sighting {
    checkpoint: Checkpoint {
      address,
      bytes: bytes_in(entries) else fail root.error(address.path(), :too_large),
      condition: Condition.changed(),
      depth: :sizes,
      is_write_protected: inspection.is_write_protected(root, address, entries),
    },
    fingerprint: fingerprint(folder, entries),
    inode: (stat.device, stat.inode),
    manifest: entries.first_where(entry => entry.name == manifest.file_name)?.stat,
  }
}

// Stands for a listing, since those of a whole family could be too large to keep. A writer can put
// a file's modification time back, as `cp -p` does, but not its change time.
fn fingerprint(folder: io.Folder, entries: [io.Entry]) -> [u8; 32] {
  var hash = sha256.Sha256.new()
  for entry in entries {
    stat = entry.stat
    hash.add("{entry.name}\0{stat.kind} {stat.size} {stat.modified} {stat.inode} ")
    if file_details.metadata_in(folder, entry.name) is some(now) { hash.add("{now.changed}") }
    hash.add("\0")
  }

  hash.digest()
}

fn bytes_in(entries: [io.Entry]) -> Size? {
  var total = Size(0)
  for entry in entries {
    if entry.stat.kind == :file { total = try Size.of(try entry.stat.size.checked_add(total)) }
  }

  total
}
