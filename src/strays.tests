import file_details
import system { FakeDisk }
import ./seal

with Fs, Disk, FileInfo, FileControl = FakeDisk.new()

fn found() -> Text? { first(io.Folder.open_to_read("sims")) }

test "only a valid manifest in the checkpoint's own folder makes a parent.txt a piece" {
  name = each("parent.txt", "gas/parent.txt", ".gas/parent.txt")
  Fs.write_file("sims/base/t1/{name}", "base/t0")
  expect found() == "base/t1/{name}"

  seal.seal(io.Folder.open_to_edit("sims/base/t1"), 1.0, 1)
  Fs.write_file("sims/base/t1/{name}", "damaged")
  Fs.write_file("sims/base/t1/hot/parent.txt", "base/t0")
  expect found() == "base/t1/hot/parent.txt"

  io.remove_tree("sims/base/t1/hot")
  io.make_folders("sims/variants/hot")
  io.rename("sims/base/t1", "sims/variants/hot/t1")
  expect found() == "variants/hot/t1/{name}"

  io.rename("sims/variants/hot/t1", "sims/base/t1")
  io.rename("sims/base/t1/checkpoint.json", "sims/original.json")
  if each(false, true) {
    file_details.make_symlink("../../original.json", "sims/base/t1/checkpoint.json")
  } else {
    io.save("sims/base/t1/checkpoint.json", "not JSON")
  }

  expect found() == "base/t1/{name}"
}

test "nothing behind a link counts" {
  Fs.write_file("outside/parent.txt", "base/t0")
  io.make_folders("sims/base/t1")
  link: Path = each("sims/.hot", "sims/base/hot", "sims/base/.hot", "sims/base/t1/hot")
  file_details.make_symlink("/here/outside", link)
  expect found() is none
}

test "a link that's named parent.txt counts, and a folder doesn't" {
  folder = each("hot", ".hot")
  io.make_folders("sims/variants/{folder}/parent.txt")
  expect found() is none

  io.remove("sims/variants/{folder}/parent.txt")
  file_details.make_symlink("elsewhere", "sims/variants/{folder}/parent.txt")
  expect found() == "variants/{folder}/parent.txt"
}

test "a folder that can't be read is passed over only if its name begins with a dot" {
  for folder in [".hot", "base/.hot", "base/hot"] { Fs.write_file("sims/{folder}/parent.txt", "") }
  mode = each(0, 0o644)
  file_details.chmod("sims/.hot", mode)
  file_details.chmod("sims/base/.hot", mode)
  expect found() == "base/hot/parent.txt"

  file_details.chmod("sims/base/hot", mode)
  expect found() fails io.Error { reason: :denied, .. }
}
