import file_details
import system { FakeDisk }
import ./seal

with Fs, Disk, FileInfo, FileControl = FakeDisk.new()

// Seals a checkpoint of two pieces, lets `change` tamper with it, and inspects it. With no
// depth, it tries both.
fn after<E>(change: fn() fails E, depth: Depth? = none) -> Condition {
  io.make_folders("c/stars")
  io.save("c/gas", "abc")
  io.save("c/stars/0", "def")
  checkpoint = io.Folder.open_to_edit("c")
  seal.seal(checkpoint, 2.5, 2)
  change()
  condition_of(checkpoint, pieces.list(checkpoint), depth else each(Depth.all))
}

test "an untouched checkpoint is complete" {
  expect after(() => {}) == :complete(2.5)
}

test "a missing piece" {
  expect after(() => io.remove("c/stars/0")) == :damaged(2.5, "stars/0 is missing")
}

test "a piece that's cut short, or has grown" {
  expect after(() => io.save("c/gas", each("", "ab", "abcd")))
    == :damaged(2.5, "gas has the wrong size")
}

test "a piece of the right size with other contents" {
  expect after(() => io.save("c/stars/0", "abc"), :digests)
    == :damaged(2.5, "stars/0 has the wrong checksum")
}

test "by sizes alone, a piece with other contents passes" {
  expect after(() => io.save("c/stars/0", "abc"), :sizes) == :complete(2.5)
}

test "a link in place of a piece, whose target might be removed" {
  condition = after(() => {
    io.rename("c/gas", "gas")
    file_details.make_symlink("../gas", "c/gas")
  })

  expect condition == :damaged(2.5, "gas isn't a regular file")
}

test "a file that the manifest doesn't list" {
  expect after(() => io.save("c/stars/1", "")) == :doubtful(2.5, "stars/1 isn't in its manifest")
}

test "an unlisted file that's named like some other program's draft" {
  name = each(".partial-tree-of-plots/mine", ".notes.txt.331a65b459db6b51.saving~")
  expect after(() => Fs.write_file("c/{name}", "keep this"))
    == :doubtful(2.5, "{name} isn't in its manifest")
}

test "the draft of a manifest, which a killed seal left behind, is no unlisted file" {
  expect after(() => io.save("c/.checkpoint.json.331a65b459db6b51.saving~", "")) == :complete(2.5)
}

test "a piece that's being written again" {
  io.make_folders("c")
  io.save("c/gas", "abc")
  checkpoint = io.Folder.open_to_edit("c")
  seal.seal(checkpoint, 2.5, 1)
  var file = io.open_to_write("c/gas")
  file.resize(1)
  expect condition_of(checkpoint, pieces.list(checkpoint), each(Depth.all))
    == :doubtful(2.5, "gas is open for writing")
  file.close()
}

test "no manifest" {
  expect after(() => io.remove("c/checkpoint.json")) == :doubtful(none, "not sealed")
}

test "a link in place of the manifest, as in a copy that was made by cp -rs" {
  condition = after(() => {
    io.rename("c/checkpoint.json", "original.json")
    file_details.make_symlink("../original.json", "c/checkpoint.json")
  })

  expect condition == :doubtful(none, "checkpoint.json isn't a regular file")
}

type Impostor = folder | link_to_file | link_to_folder | broken_link

fn Impostor.put_at(self, path: Path) {
  io.remove_tree(path)
  match self {
    :folder => io.make_folders(path)
    :link_to_file => file_details.make_symlink("/dev/null", path)
    :link_to_folder => file_details.make_symlink(".", path)
    :broken_link => file_details.make_symlink("nowhere", path)
  }
}

test "whatever takes the place of any file, it's no failure and no restart point" {
  path: Path = each("c/checkpoint.json", "c/gas", "c/stars/0", "c/stars")
  expect after(() => each(Impostor.all).put_at(path)) is not :complete(_)
}

test "an invalid manifest" {
  text = each(
    "",
    `{"time":1,"pieces":[]}`,
    `{"time":1e999,"pieces":[]}`,
    `{"time":1,"pieces":[{"name":"gas","size":3,"sha256":"12"}]}`,
  )
  expect after(() => io.save("c/checkpoint.json", text)) is :doubtful(none, _)
}

test "a piece that can't be read isn't taken for damaged" {
  expect after(() => file_details.chmod("c/gas", 0), :digests) fails io.Error {
    reason: :denied,
    ..,
  }
}

test "by sizes alone, a piece needn't be readable" {
  expect after(() => file_details.chmod("c/gas", 0), :sizes) == :complete(2.5)
}
