// The file that says what time a checkpoint holds, and what its pieces have to be.
import json { Json }
import ./costs { Time }

pub const file_name = "checkpoint.json"

const hex_digits = ascii_set("0123456789abcdef")

pub type Digest = Text where it.size == 64 and it.bytes.all(byte => hex_digits.has(byte))

// `name` is the piece's path below the checkpoint's folder.
pub data Piece { name: Text, size: Size, sha256: Digest }

pub data Manifest { time: Time, pieces: List<Piece> } where pieces.size > 0, "lists no pieces"

pub Manifest is Json { is_saved = true }
