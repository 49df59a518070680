// Knows what a family's folder holds: which names are runs and checkpoints, and where the records
// of parents, costs and wanted entries are.
import io
import ./costs { Costs }
import ./disturbance { retry_if_disturbed }
import ./family { Address, Run }
import ./wanted { Entry }

pub const parent_file = "parent.txt"

pub type BadLayout =
  | linked_run(Text)
  | stray_parent(path: Text)
  | bad_parent(run: Text)
  | bad_costs(run: Text, costs.BadLine)
  | bad_list(wanted.BadLine)

pub fn BadLayout.message(self) -> Text {
  match self {
    :linked_run(name) => "{name} is a link, and a run behind one would have no say in what stays"
    :stray_parent(path) => "{path} is misplaced: only RUN/{parent_file} protects a branch point"
    :bad_parent(run) => "{run}/{parent_file} has to hold one line, as RUN/CHECKPOINT"
    :bad_costs(run, line) => "{run}/costs.txt, line {line.line_number}: {line.mistake.message}"
    :bad_list(line) => "{wanted.file_name}, line {line.line_number}: {line.mistake.message()}"
  }
}

pub fn is_hidden(name: Str) -> Bool { name.starts_with(".") }

// A folder of this name is neither a run nor a checkpoint.
pub fn is_ignored(name: Str) -> Bool { is_hidden(name) or name == "lost+found" }

// Returns each run's name and inode.
pub fn run_folders(root: io.Folder) -> List<(Text, Int)> {
  var found = List<(Text, Int)>()
  for entry in root.list() {
    if is_ignored(entry.name) { continue }
    if entry.stat.kind == :link { fail BadLayout.linked_run(entry.name) }
    if entry.stat.kind == :folder { found.push((entry.name, entry.stat.inode)) }
  }

  found
}

// A link in a run, such as `latest`, is no checkpoint.
pub fn addresses(root: io.Folder) -> List<Address> {
  retry_if_disturbed(() => {
    var found = List<Address>()
    for (run, _) in run_folders(root) {
      for entry in root.list(run) {
        if entry.stat.kind == :folder and not is_ignored(entry.name) {
          found.push(Address { run, name: entry.name })
        }
      }
    }

    found
  })
}

pub fn parent_of(root: io.Folder, run: Str) -> Address? {
  text = root.read_text("{run}/{parent_file}") catch io.Error { reason: :missing, .. } {
    return none
  }

  [line] = text.trim().lines() else fail BadLayout.bad_parent(run)
  [parent_run, name] = line.trim_suffix("/").split('/').list() else fail BadLayout.bad_parent(run)
  Address { run: parent_run, name }
}

// A run that has only just begun may have no costs yet.
pub fn costs_of(root: io.Folder, run: Str) -> Costs {
  text = root.read_text("{run}/costs.txt") catch io.Error { reason: :missing, .. } { "" }
  costs.parse(text) catch line { fail BadLayout.bad_costs(run, line) }
}

// A list that's a link has been refused by `run_folders`, like any other link beside the runs.
pub fn standing_list(root: io.Folder, known: [Run]) -> List<Entry> {
  text = root.read_text(wanted.file_name) catch io.Error { reason: :missing, .. } { "" }
  wanted.parse_list(text, known.map(run => run.name)) catch line { fail BadLayout.bad_list(line) }
}
