// Writes the manifest of a checkpoint that a simulation has just finished.
import io
import json
import ./costs { Time }
import ./manifest { Manifest }
import ./pieces

pub type PieceCount = Int where it >= 1

pub type Refusal =
  | already_sealed
  | not_a_file(name: Text)
  | wrong_count(found: Int, expected: Int)
  | being_written(name: Text)
  | changed

pub fn Refusal.message(self) -> Text {
  match self {
    :already_sealed => "it's already sealed"
    :not_a_file(name) => "{name} isn't a regular file"
    :wrong_count(found, expected) => "it has {found.with_noun("piece", "pieces")}, not {expected}"
    :being_written(name) => "{name} is still open for writing"
    :changed => "it changed while it was being read"
  }
}

// The count comes from the caller, since a folder can't show that a piece was never written.
pub fn seal(checkpoint: io.Folder, time: Time, piece_count: PieceCount) {
  // Sealing again would pass off later damage as the original.
  if checkpoint.exists(manifest.file_name) { fail Refusal.already_sealed }

  files = files_in(checkpoint)
  if files.size != piece_count { fail Refusal.wrong_count(files.size, piece_count) }
  for file in files {
    if file.stat.kind != :file { fail Refusal.not_a_file(file.name) }
    if checkpoint.is_open_for_writing(file.name) == true { fail Refusal.being_written(file.name) }
  }

  // The manifest mustn't reach the disk before the pieces that it vouches for.
  checkpoint.sync_tree()
  names = files.map(file => file.name)
  measured = pieces.measure(checkpoint, names) catch io.Error { reason: :changed, .. } {
    fail Refusal.changed
  }

  if files_in(checkpoint) != files { fail Refusal.changed }

  contents = json.encode(Manifest { time, pieces: measured })
  checkpoint.save_new(manifest.file_name, json.pretty(contents) + "\n")
}

fn files_in(checkpoint: io.Folder) -> List<io.Entry> {
  pieces.list(checkpoint).filter(pieces.is_content)
}
