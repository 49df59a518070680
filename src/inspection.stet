// Finds out whether one checkpoint is complete, and whether it's write-protected.
import file_details
import io
import json
import ./family { Address, Condition, Depth }
import ./manifest { Manifest, Piece }
import ./pieces

// Nobody's work would be lost with this entry: it's a folder, a piece, the manifest or its draft.
spec fn is_accounted_for(sealed: Manifest, entry: io.Entry) -> Bool {
  entry.stat.kind == :folder
    or (any piece in sealed.pieces { piece.name == entry.name })
    or entry.name == "checkpoint.json"
    or (entry.name.starts_with(".checkpoint.json.") and not entry.name.contains("/"))
}

// `entries` is the listing of `checkpoint`. A read that fails is passed on, since it says nothing
// about whether the piece is sound.
pub fn condition_of(checkpoint: io.Folder, entries: [io.Entry], depth: Depth) -> Condition {
  claim if depth == :sizes { pieces.measure never called }

  // What a full reading calls complete had each piece in its own manifest measured, with that size
  // and digest.
  claim if succeeds and depth == :digests and result is :complete(time) {
    any json.decode<Manifest>(_) returned sealed {
      sealed.time == time and any pieces.measure(folder, _) returned measured {
        identical(folder, checkpoint)
          and every at, piece in sealed.pieces { measured.get(at) == piece }
      }
    }
  }

  // Unless it's left alone, it holds nothing that its manifest doesn't account for.
  claim if succeeds and result is not :doubtful(_, _) {
    any json.decode<Manifest>(_) returned sealed {
      every entry in entries { is_accounted_for(sealed, entry) }
    }
  }

  claim before json.decode<Manifest>(text) {
    any io.Folder.read(folder, name, _) returned contents {
      identical(folder, checkpoint) and name == manifest.file_name and text == contents
    }
  }

  record = entries.first_where(entry => entry.name == manifest.file_name)
    else return :doubtful(none, "not sealed")
  if record.stat.kind != :file { return :doubtful(none, "{record.name} isn't a regular file") }

  sealed = json.decode<Manifest>(checkpoint.read(manifest.file_name)) catch json.Error(e) {
    return :doubtful(none, "{manifest.file_name} is invalid: {e}")
  }

  if stranger(sealed, entries) is some(name) {
    return :doubtful(sealed.time, "{name} isn't in its manifest")
  }

  if being_written(checkpoint, entries) is some(why) { return :doubtful(sealed.time, why) }

  if fault_in(checkpoint, sealed.pieces, entries, depth) is some(fault) {
    return :damaged(sealed.time, fault)
  }

  :complete(sealed.time)
}

// Returns the names in a checkpoint's manifest, or no names if it has no valid one.
pub fn listed_pieces(checkpoint: io.Folder) -> Set<Text> {
  if checkpoint.stat(manifest.file_name)?.kind != :file { return Set() }

  sealed = json.decode<Manifest>(checkpoint.read(manifest.file_name)) catch json.Error(_) {
    return Set()
  }

  Set.of(sealed.pieces.map(piece => piece.name))
}

// A job that was restarted from earlier may be writing a checkpoint again, under its old manifest.
pub fn being_written(checkpoint: io.Folder, entries: [io.Entry]) -> Text? {
  for entry in entries {
    if entry.stat.kind == :file and checkpoint.is_open_for_writing(entry.name) == true {
      return "{entry.name} is open for writing"
    }
  }

  none
}

// Returns a file that the manifest doesn't list. It may be a piece of some other checkpoint, which
// would spoil a restart, or somebody's own work, which mustn't be deleted.
fn stranger(sealed: Manifest, entries: [io.Entry]) -> Text? {
  claim if result is none {
    every entry in entries { is_accounted_for(sealed, entry) }
  }

  listed = Set.of(sealed.pieces.map(piece => piece.name))
  found = try entries.first_where(entry => {
    pieces.is_content(entry) and entry.name != manifest.file_name and not listed.has(entry.name)
  })

  found.name
}

fn fault_in(checkpoint: io.Folder, expected: [Piece], entries: [io.Entry], depth: Depth) -> Text? {
  stats = Map.of(entries, entry => (entry.name, entry.stat))
  for piece in expected {
    stat = stats.get(piece.name) else return "{piece.name} is missing"
    if stat.kind != :file { return "{piece.name} isn't a regular file" }
    if stat.size != piece.size { return "{piece.name} has the wrong size" }
  }

  if depth == :sizes { return none }

  measured = pieces.measure(checkpoint, expected.map(piece => piece.name))
  for index, piece in expected {
    if measured[index] != piece { return "{piece.name} has the wrong checksum" }
  }

  none
}

// `entries` is the checkpoint's listing. This goes by the modes, and not by what the user may do,
// so it holds for root too.
pub fn is_write_protected(root: io.Folder, address: Address, entries: [io.Entry]) -> Bool {
  owner_cannot_write(root, address.run)
    or owner_cannot_write(root, address.path())
    or entries.any(entry => {
      entry.stat.kind == :folder and owner_cannot_write(root, "{address.path()}/{entry.name}")
    })
}

fn owner_cannot_write(root: io.Folder, path: Str) -> Bool {
  file_details.metadata_in(root, path) is some(found) and (found.mode & 0o200) == 0
}
