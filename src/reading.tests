import system { FakeDisk }
import ./family { Condition }

with Fs, Disk, FileInfo, FileControl = FakeDisk.new()

const first_address = Address { run: "base", name: "a" }

test "only the checkpoints that are asked for are read in full" {
  for (name, time) in [("a", 1.0), ("b", 2.0)] {
    add_sealed(name, time)
    io.save("sims/base/{name}/p0", "xyz")
  }

  root = io.Folder.open_to_read("sims")
  found = current_family(root, read_chosen(root, found_in(root, :sizes), [first_address]))
  expect conditions(found) == [:damaged(1.0, "p0 has the wrong checksum"), :complete(2.0)]
  expect found.checkpoints.map(checkpoint => checkpoint.depth) == [:digests, :sizes]
}

test "from a corrupt checkpoint, the reading goes back as far as a complete one" {
  for (name, time) in [("a", 4.0), ("b", 1.0), ("c", 2.0), ("d", 3.0), ("e", 5.0)] {
    add_sealed(name, time)
  }

  for name in ["a", "d"] { io.save("sims/base/{name}/p0", "xyz") }
  root = io.Folder.open_to_read("sims")
  found = current_family(root, read_chosen(root, found_in(root, :sizes), [first_address]))
  expect found.checkpoints.filter(each => each.depth == :sizes).map(each => each.address.name)
    == ["b", "e"]
}

test "a checkpoint that changes before it's read in full is in doubt, even if it's sound" {
  add_sealed("a")
  root = io.Folder.open_to_read("sims")
  findings = found_in(root, :sizes)
  io.remove_tree("sims/base/a")
  is_back_in_time = each(false, true)
  if is_back_in_time { add_sealed("a") }
  after_reading = read_chosen(root, findings, [first_address])
  if not is_back_in_time { add_sealed("a") }
  expect conditions(current_family(root, after_reading))
    == [:doubtful(none, "changed during the check")]
}

test "one that's overwritten before it's read counts as read, unless it has another time" {
  add_sealed("a")
  root = io.Folder.open_to_read("sims")
  first = found_in(root, :sizes)
  io.remove_tree("sims/base/a")
  (time, condition): (Time, Condition) =
    each((1.0, :complete(1.0)), (2.0, :doubtful(none, "changed during the check")))
  add_sealed("a", time)
  expect conditions(current_family(root, read_all(root, first))) == [condition]
}
