// Reads a family's folder, in two passes. The first reads every byte, which can take hours while
// simulations go on writing. The second reads no piece, so that a plan rests on a fresh view, and
// it trusts a finding of the first only if that checkpoint hasn't changed since. A first pass may
// also go by sizes alone, and leave it to `read_in_full` to read the checkpoints that matter.
import file_details
import io
import sha256
import ./costs { Costs, Time }
import ./family { Address, Checkpoint, Condition, Family, Run }
import ./inspection { Depth }
import ./pieces
import ./strays
import ./wanted { Entry }

pub type BadLayout =
  | linked_run(Text)
  | stray_parent(path: Text)
  | bad_parent(run: Text)
  | bad_costs(run: Text, costs.BadLine)
  | bad_list(wanted.BadLine)

pub fn BadLayout.message(self) -> Text {
  match self {
    :linked_run(name) => "{name} is a link, and a run behind one would have no say in what stays"
    :stray_parent(path) => "{path} is misplaced: only RUN/parent.txt protects a branch point"
    :bad_parent(run) => "{run}/parent.txt has to hold one line, as RUN/CHECKPOINT"
    :bad_costs(run, line) => "{run}/costs.txt, line {line.line_number}: {line.mistake.message}"
    :bad_list(line) => "{wanted.file_name}, line {line.line_number}: {line.mistake.message()}"
  }
}

const max_attempts = 10

data Finding { fingerprint: [u8; 32], condition: Condition, depth: Depth }

pub type Findings { by_address: Map<Address, Finding> }

spec fn was_found(root: io.Folder, address: Address, finding: Finding) -> Bool {
  any inspect_one(top, inspected, _) returned found {
    identical(top, root) and inspected == address and identical(found, finding)
  }
}

// The first pass.
pub fn inspect(root: io.Folder, depth: Depth) -> Findings {
  claim if depth == :sizes { pieces.measure never called }
  claim if succeeds {
    every address, finding in result.by_address {
      was_found(root, address, finding) and finding.depth == depth
    }
  }

  var by_address = Map<Address, Finding>()
  for address in addresses(root) {
    by_address[address] = inspect_one(root, address, depth) catch e {
      if is_change(e) { continue }  // The second pass will say that it changed.
      fail e
    }
  }

  Findings { by_address }
}

// Reads the pieces of these checkpoints, which the first pass went over by their sizes. One that
// has changed since then loses its finding, so the second pass will say that it changed.
pub fn read_in_full(root: io.Folder, findings: Findings, unread: [Address]) -> Findings {
  claim if succeeds {
    every address, finding in result.by_address {
      was_found(root, address, finding)
        or (findings.by_address.get(address) is some(earlier) and identical(earlier, finding))
    }
  }

  var by_address = copy findings.by_address, pending = unread.reversed()
  while pending.pop() is some(address) {
    if by_address.get(address)?.depth != :sizes { continue }

    earlier = by_address.swap_remove(address)
    finding = inspect_one(root, address, :digests) catch e {
      if is_change(e) { continue }
      fail e
    }

    if finding.fingerprint != earlier?.fingerprint { continue }
    by_address[address] = finding

    // The one before would take its place. If that were left to the next plan, a long streak of
    // corrupt checkpoints would cost a look at the whole family for each.
    if finding.condition is :damaged(time, _)
        and latest_complete(by_address, address.run, time) is some(stand_in) {
      pending.push(stand_in)
    }
  }

  Findings { by_address }
}

fn latest_complete(by_address: Map<Address, Finding>, run: Str, until: Time) -> Address? {
  candidates = by_address.filter_map((address, finding) => {
    :complete(time) = finding.condition else return none
    if address.run == run and time <= until { (address, time) } else { none }
  })

  (latest, _) = try candidates.max_by(((_, time)) => time)
  latest
}

spec fn is_folder_of(root: io.Folder, address: Address, folder: io.Folder) -> Bool {
  any io.Folder.subfolder(top, path) returned opened {
    identical(top, root) and path == address.path() and identical(opened, folder)
  }
}

fn inspect_one(root: io.Folder, address: Address, depth: Depth) -> Finding {
  claim before inspection.condition_of(folder, _, how) {
    is_folder_of(root, address, folder) and how == depth and fingerprint returned _
  }

  claim fingerprint.calls.size <= 1
  claim if succeeds {
    last inspection.condition_of returned condition
      and identical(condition, result.condition)
      and last fingerprint returned result.fingerprint
      and result.depth == depth
  }

  folder = root.subfolder(address.path())
  entries = pieces.list(folder)

  // This comes before the pieces are read, so that a change during the reading shows too.
  before = fingerprint(folder, entries)
  Finding { fingerprint: before, condition: inspection.condition_of(folder, entries, depth), depth }
}

// Puts all that the runs hold on the disk.
pub fn sync(root: io.Folder) {
  retry_if_disturbed(() => {
    for (run, _) in run_folders(root) { root.sync_tree(run) }
  })

  root.sync()
}

// The second pass.
pub fn current_family(root: io.Folder, findings: Findings) -> Family {
  claim if succeeds {
    last strays.first(top) returned stray and identical(top, root) and stray is none
  }

  claim if succeeds {
    every checkpoint in result.checkpoints {
      any look_again(top, _, earlier) returned seen {
        identical(top, root) and identical(earlier, findings) and identical(seen, checkpoint)
      }
    }
  }

  // The list is read afresh, from the same folder.
  claim if succeeds {
    last standing_list(top, _) returned listed
      and identical(top, root)
      and identical(listed, result.listed)
  }

  var checkpoints = List<Checkpoint>()
  for address in addresses(root) {
    checkpoint = retry_if_disturbed(() => look_again(root, address, findings)) catch e {
      if is_change(e) { continue }  // It's no longer there.
      fail e
    }

    checkpoints.push(checkpoint)
  }

  // These are read last, so that a branch or an entry that's added during the listing is seen too.
  found = runs(root)
  Family { runs: found, checkpoints, listed: standing_list(root, found) }
}

fn look_again(root: io.Folder, address: Address, findings: Findings) -> Checkpoint {
  claim before fingerprint(folder, _) { is_folder_of(root, address, folder) }

  // Unless it's in doubt, it's as the first pass found it, and its fingerprint is still the same.
  claim if succeeds {
    result.address == address
      and (result.condition is :doubtful(_, _)
        or (findings.by_address.get(address) is some(found)
          and identical(found.condition, result.condition)
          and result.is_unread == (found.depth == :sizes)
          and last fingerprint returned now
          and now == found.fingerprint))
  }

  folder = root.subfolder(address.path())
  entries = pieces.list(folder)
  bytes = bytes_in(entries) else fail root.error(address.path(), :too_large)
  is_write_protected = inspection.is_write_protected(root, address, entries)
  condition = findings.condition(address, fingerprint(folder, entries))
  is_unread = findings.by_address.get(address)?.depth == :sizes
  checkpoint = Checkpoint { address, bytes, condition, is_write_protected, is_unread }

  // A job may have opened a piece since the first pass, and not have written to it yet.
  if condition is not :doubtful(_, _) and inspection.being_written(folder, entries) is some(why) {
    return Checkpoint { ..checkpoint, condition: :doubtful(checkpoint.time(), why) }
  }

  checkpoint
}

fn Findings.condition(self, address: Address, now: [u8; 32]) -> Condition {
  if @by_address.get(address) is some(found) and found.fingerprint == now { return found.condition }

  :doubtful(none, "changed during the check")
}

// Stands for a listing, since those of a whole family could be too large to keep. A writer can put
// a file's modification time back, as `cp -p` does, but not its change time.
fn fingerprint(folder: io.Folder, entries: [io.Entry]) -> [u8; 32] {
  var hash = sha256.Sha256.new()
  for entry in entries {
    stat = entry.stat
    hash.add("{entry.name}\0{stat.kind} {stat.size} {stat.modified} {stat.inode} ")
    if file_details.metadata_in(folder, entry.name) is some(now) { hash.add("{now.changed}") }
    hash.add("\0")
  }

  hash.digest()
}

fn bytes_in(entries: [io.Entry]) -> Size? {
  var total = Size(0)
  for entry in entries {
    if entry.stat.kind == :file { total = try Size.of(try entry.stat.size.checked_add(total)) }
  }

  total
}

fn is_ignored(name: Str) -> Bool { name.starts_with(".") or name == "lost+found" }

// A run that's renamed as it's being read would seem to be gone, or to have no parent, and so would
// give up its branch point. So the runs only count if the same folders are still there afterward.
pub fn runs(root: io.Folder) -> List<Run> {
  retry_if_disturbed(() => {
    folders = run_folders(root)
    found = folders.map(((name, _)) => {
      Run { name, parent: parent_of(root, name), costs: costs_of(root, name) }
    })

    if strays.first(root) is some(path) { fail BadLayout.stray_parent(path) }
    if run_folders(root) != folders { fail root.error("", :changed) }
    found
  })
}

// Returns each run's name and inode.
fn run_folders(root: io.Folder) -> List<(Text, Int)> {
  var found = List<(Text, Int)>()
  for entry in root.list() {
    if is_ignored(entry.name) { continue }
    if entry.stat.kind == :link { fail BadLayout.linked_run(entry.name) }
    if entry.stat.kind == :folder { found.push((entry.name, entry.stat.inode)) }
  }

  found
}

// A link in a run, such as `latest`, is no checkpoint.
fn addresses(root: io.Folder) -> List<Address> {
  retry_if_disturbed(() => {
    var found = List<Address>()
    for (run, _) in run_folders(root) {
      for entry in root.list(run) {
        if entry.stat.kind == :folder and not is_ignored(entry.name) {
          found.push(Address { run, name: entry.name })
        }
      }
    }

    found
  })
}

fn parent_of(root: io.Folder, run: Str) -> Address? {
  text = root.read_text("{run}/parent.txt") catch io.Error { reason: :missing, .. } { return none }
  [line] = text.trim().lines() else fail BadLayout.bad_parent(run)
  [parent_run, name] = line.trim_suffix("/").split('/').list() else fail BadLayout.bad_parent(run)
  Address { run: parent_run, name }
}

// A run that has only just begun may have no costs yet.
fn costs_of(root: io.Folder, run: Str) -> Costs {
  text = root.read_text("{run}/costs.txt") catch io.Error { reason: :missing, .. } { "" }
  costs.parse(text) catch line { fail BadLayout.bad_costs(run, line) }
}

// A list that's a link has been refused by `runs`, like any other link in the family's folder.
pub fn standing_list(root: io.Folder, known: [Run]) -> List<Entry> {
  text = root.read_text(wanted.file_name) catch io.Error { reason: :missing, .. } { "" }
  wanted.parse_list(text, known.map(run => run.name)) catch line { fail BadLayout.bad_list(line) }
}

// Something that was just listed has since been changed, removed or replaced by another kind.
pub fn is_change(failure: io.Error) -> Bool {
  failure.reason is :changed | :missing | :link | :not_folder | :is_folder | :not_file
}

// Starts again if another program's change got in the way, which `sync_tree` calls busy or denied.
// A failure that lasts is passed on. So is a disk's, since a second sync could hide lost writes.
inline fn retry_if_disturbed<T, E>(attempt: fn() -> T fails E | io.Error) -> T {
  for _ in 1..max_attempts {
    return attempt() catch io.Error(e) {
      if is_change(e) or e.reason is :busy | :denied { continue }
      fail e
    }
  }

  attempt()
}
