// Reads the files of one checkpoint.
import codec
import cores
import file_trees
import io
import sha256
import ./manifest { Piece }

// Lists everything below a checkpoint's folder, without following links.
pub fn list(checkpoint: io.Folder) -> List<io.Entry> { checkpoint.walk(enter: _ => true) }

// Folders don't count, and nor does the draft of a manifest that a killed seal left behind.
pub fn is_content(entry: io.Entry) -> Bool {
  entry.stat.kind != :folder and not is_manifest_draft(entry.name)
}

fn is_manifest_draft(name: Str) -> Bool {
  name.starts_with(".{manifest.file_name}.")
    and not name.contains("/")
    and file_trees.is_unfinished(name)
}

// Reads the named files to their ends, on all cores. Fails with :changed if one is cut short
// meanwhile.
pub fn measure(checkpoint: io.Folder, names: [Text]) -> List<Piece> {
  cores.map(names, name => measure_one(checkpoint, name))
}

fn measure_one(checkpoint: io.Folder, name: Str) -> Piece {
  var hash = sha256.Sha256.new()
  file = checkpoint.open(name)
  before = file.stat()
  file.read_with(chunk => hash.add(chunk)) catch e {
    if file.stat() != before { fail file.error(:changed) }
    fail e
  }

  Piece { name, size: hash.size(), sha256: codec.hex(hash.digest()) }
}
