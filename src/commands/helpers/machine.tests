// Reads and sets up the files of the simulated machine. The family's folder is `sims`, and a
// checkpoint is named within it, as `base/t1`.
import file_details
import server/scenarios { main_host }

pub fn in_family(path: Str) -> Path {
  family: Path = "sims"
  family.inside(path) else panic("it's a plain path")
}

pub fn files() -> Map<Text, List<u8>> { main_host().edit_disk(disk => disk.files) }

pub fn is_in_any(path: Str, checkpoints: [Text]) -> Bool {
  checkpoints.any(checkpoint => path.starts_with("sims/{checkpoint}/"))
}

pub fn files_in(all: Map<Text, List<u8>>, checkpoint: Text) -> Map<Text, List<u8>> {
  var inside = copy all
  inside.retain((path, _) => is_in_any(path, [checkpoint]))
  inside
}

pub fn files_without(checkpoints: [Text]) -> Map<Text, List<u8>> {
  var left = files()
  left.retain((path, _) => not is_in_any(path, checkpoints))
  left
}

pub fn changes_tried() -> Int { main_host().edit_disk(disk => disk.changes_tried) }

// Root isn't bound by the files' modes.
pub fn be_root(is_root: Bool) { main_host().edit_disk(disk => disk.ignores_modes = is_root) }

pub fn write_protect(path: Str) {
  main_host().run_function(() => file_details.chmod(in_family(path), 0o555))
}

// Makes a command fail if it reads one of these checkpoints' pieces.
pub fn forbid_reading(checkpoints: [Text]) {
  for path in checkpoints {
    main_host().run_function(() => file_details.chmod(in_family("{path}/p"), 0))
  }
}
