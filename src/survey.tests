import file_details
import system { FakeDisk }
import ./family { Checkpoint, Condition, Depth }
import ./seal

with Fs, Disk, FileInfo, FileControl = FakeDisk.new()

fn add_sealed(name: Str, time: Time = 1.0) {
  io.make_folders("sims/base/{name}")
  io.save("sims/base/{name}/p0", "abc")
  seal.seal(io.Folder.open_to_edit("sims/base/{name}"), time, 1)
}

fn found_in(root: io.Folder, depth: Depth) -> Findings {
  first = first_look(root, list(root))
  if depth == :sizes { first } else { read_all(root, first) }
}

// Surveys a family with one checkpoint, and lets `change` act just before the last look.
fn surveyed<E>(change: fn() fails E) -> Family {
  add_sealed("a")
  root = io.Folder.open_to_read("sims")
  findings = found_in(root, each(Depth.all))
  change()
  current_family(root, findings)
}

fn conditions(found: Family) -> List<Condition> { found.checkpoints.map(each => each.condition) }

test "only a run's own folders are checkpoints, and the manifest counts toward their size" {
  found = surveyed(() => {
    io.make_folders("sims/lost+found/x")
    io.make_folders("sims/.git/x")
    io.make_folders("sims/base/.hidden")
    io.save("sims/README", "")
    io.save("sims/base/log", "")
    file_details.make_symlink("a", "sims/base/latest")
  })

  expect found.runs.map(run => run.name) == ["base"]
  expect conditions(found) == [:complete(1.0)]
  expect found.checkpoints[0].bytes == 3 + io.read("sims/base/a/checkpoint.json").size
}

test "a checkpoint that changed or appeared after it would have been read is in doubt" {
  found = surveyed(() => {
    io.save("sims/base/a/p0", "xyz")
    add_sealed("b")
  })

  expect conditions(found) == [:doubtful(none, "changed during the check")]
  expect found.saved_meanwhile.map(each => each.condition)
    == [:doubtful(none, "saved during the check")]
}

// As `cp -p` does, this keeps the file's inode and its modification time.
fn overwrite_in_place(path: Path, contents: [u8]) {
  before = io.stat(path) else panic("the file exists")
  io.open_to_write(path).write_at(0, contents)
  file_details.set_times(path, before.modified, before.modified)
  expect io.stat(path) == before
}

test "a file that's overwritten with the same size and time puts its checkpoint in doubt" {
  name = each("p0", "checkpoint.json")
  found = surveyed(() => overwrite_in_place("sims/base/a/{name}", "xyz"))
  expect conditions(found) == [:doubtful(none, "changed during the check")]
}

test "a piece that was opened for writing after it was read puts its checkpoint in doubt" {
  add_sealed("a")
  root = io.Folder.open_to_read("sims")
  findings = found_in(root, each(Depth.all))
  var file = io.open_to_write("sims/base/a/p0")
  expect conditions(current_family(root, findings)) == [:doubtful(1.0, "p0 is open for writing")]
  file.close()
}

fn add_branch(parent: Str) {
  io.make_folders("sims/hot")
  io.save("sims/hot/parent.txt", parent)
}

test "a branch that's made while the pieces are being read is seen" {
  found = surveyed(() => add_branch(each("base/a", "base/a/\r\n")))
  expect found.runs[1].parent == Address { run: "base", name: "a" }
}

test "a parent that can't be understood is refused, and not ignored" {
  parent = each("", "a", "sims/base/a", "base/a\nbase/b")
  expect surveyed(() => add_branch(parent)) fails BadLayout.bad_parent("hot")
}

test "a linked run is refused, since its branch point would go unprotected" {
  expect surveyed(() => file_details.make_symlink("base", "sims/alias")) fails BadLayout.linked_run(
    "alias"
  )
}

test "bad costs are refused" {
  add_sealed("a")
  io.save("sims/base/costs.txt", "0 0\nx")
  expect list(io.Folder.open_to_read("sims")) fails BadLayout.bad_costs("base", _)
}

fn rename(from: Str, to: Str) { io.rename("sims/base/{from}", "sims/base/{to}") }

fn names(checkpoints: [Checkpoint]) -> List<Text> { checkpoints.map(each => each.address.name) }

test "an older checkpoint still counts if it's renamed, and a new one under its name doesn't" {
  found = surveyed(() => {
    rename("a", "previous")
    if each(false, true) { file_details.chmod("sims/base/previous/p0", 0o444) }
    add_sealed("a", 2.0)
  })

  expect names(found.checkpoints) == ["previous"] and names(found.saved_meanwhile) == ["a"]
}

test "an older checkpoint counts at its new size if it grows, or is replaced" {
  found = surveyed(() => {
    if each(false, true) { io.remove_tree("sims/base/a") }
    io.make_folders("sims/base/a")
    io.save("sims/base/a/plot", "x".repeat(1000))
  })

  expect found.checkpoints[0].bytes >= 1000 and found.saved_meanwhile.is_empty()
}

test "a new checkpoint in the folder of one that's gone isn't taken for it" {
  found = surveyed(() => {
    for name in ["p0", "checkpoint.json"] { io.remove("sims/base/a/{name}") }
    rename("a", "b")
    add_sealed("b", 2.0)
  })

  expect found.checkpoints.is_empty() and names(found.saved_meanwhile) == ["b"]
}

test "a checkpoint that's sealed during the first look was half saved" {
  io.make_folders("sims/base/a")
  io.save("sims/base/costs.txt", "0 0")
  root = io.Folder.open_to_read("sims")
  listing = list(root)
  io.save("sims/base/costs.txt", "0 0\n1 1")
  add_sealed("a")
  found = current_family(root, read_all(root, first_look(root, listing)))
  expect conditions(found) == [:doubtful(none, "changed during the check")]
}

test "a half-saved checkpoint counts at the size that it had, wherever it has gone" {
  io.make_folders("sims/base/draft")
  io.save("sims/base/draft/p0", "a")
  found = surveyed(() => {
    io.save("sims/base/draft/p0", "abc")
    rename("draft", each("b", ".gone"))
  })

  expect found.checkpoints.size == 2 and found.checkpoints[1].bytes == 1
  expect found.saved_meanwhile.is_empty()
}

test "a draft that replaces a checkpoint in time to be read counts at the size that's seen last" {
  add_sealed("a")
  io.make_folders("sims/base/draft")
  io.save("sims/base/draft/p0", "a")
  root = io.Folder.open_to_read("sims")
  first = found_in(root, :sizes)

  add_sealed("draft")
  (contents, condition): (Str, Condition) =
    each(("abc", :complete(1.0)), ("xyz", :damaged(1.0, "p0 has the wrong checksum")))
  io.save("sims/base/draft/p0", contents)
  io.remove_tree("sims/base/a")
  rename("draft", "a")

  found = current_family(root, read_all(root, first))
  expect conditions(found) == [condition]
  expect found.checkpoints[0].bytes == 3 + io.read("sims/base/a/checkpoint.json").size
}
