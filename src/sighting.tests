import system { FakeDisk }
import ./seal

with Fs, Disk, FileInfo, FileControl = FakeDisk.new()

test "files that vanish as they're listed don't hide their checkpoint from the budget" {
  Fs.write_file("c/p0", "abc")
  seal.seal(io.Folder.open_to_edit("c"), 1.0, 1)
  Fs.write_file("c/scratch/x", "")
  folder = io.Folder.open_to_read("c")
  entries = pieces.list(folder)
  before = fingerprint(folder, entries)
  io.remove_tree("c/scratch")
  expect fingerprint(folder, entries) != before
}
