// Finds the parent.txt files that aren't a run's. Each may be a branch in the wrong folder, whose
// branch point would go unprotected.
import file_trees
import io
import system
import ./disturbance
import ./inspection
import ./layout { parent_file }
import ./removal

// Returns the path in the family of the first one that isn't a piece of its checkpoint.
pub fn first(root: io.Folder) -> Text? {
  for folder, paths in candidates(root).group_by(checkpoint_above) {
    checkpoint = folder else return paths[0]
    listed = inspection.listed_pieces(root.subfolder(checkpoint))
    if paths.first_where(path => not listed.has(path[checkpoint.size + 1..])) is some(path) {
      return path
    }
  }

  none
}

fn checkpoint_above(path: Text) -> Text? {
  [run, name, _, ..] = path.split('/').list() else return none
  if layout.is_ignored(name) { none } else { "{run}/{name}" }
}

// This walk goes by the names alone, so it's quick however many pieces there are.
fn candidates(root: io.Folder) -> List<Text> {
  var found = List<Text>()
  file_trees.walk_in(root, entry => {
    path = system.decode_file_name(entry.relative_path)
    name = system.decode_file_name(entry.name)
    is_in_run = path.count("/") == 1
    match entry.event {
      :found(:folder) if is_in_run and removal.is_retired_name(name) => return :skip
      :found(:folder) if layout.is_ignored(name) => {
        if layout.is_hidden(name) and has_own_parent(root, path) {
          found.push("{path}/{parent_file}")
        }

        return :skip
      }
      :found(:folder) | :leaving(..) => {}
      :found(_) => if name == parent_file and not is_in_run { found.push(path) }
      :failed(reason) => {
        failure = root.error(path, reason)
        if not disturbance.is_change(failure) { fail failure }
      }
    }

    :enter
  })

  found
}

// A hidden folder may be a disk's own, such as .snapshot, which the user has no right to read.
fn has_own_parent(root: io.Folder, hidden: Str) -> Bool {
  stat = root.stat("{hidden}/{parent_file}") catch _ { return false }
  stat is some(file) and file.kind != :folder
}
