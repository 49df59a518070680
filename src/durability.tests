import file_details
import system { FakeDisk }

with Fs, Disk, FileInfo, FileControl = FakeDisk.new()

test "a run that's synced file by file outlasts a power cut, whatever can't be opened" {
  io.make_folders("sims/base/.private")
  readable: List<Text> = ["costs.txt", "parent.txt", "a/p0", "a/.hidden/p1", "b/p0"]
  unreadable: List<Text> = ["log", "a/notes", "c/p0"]
  run = io.Folder.open_to_edit("sims/base")
  for folder in ["a/.hidden", "b", "c"] { run.make_folders(folder, durable: false) }
  for path in readable { run.save(path, path, durable: false) }
  for path in unreadable { run.save(path, "", mode: 0o200, durable: false) }
  file_details.chmod("sims/base/.private", 0)
  file_details.make_symlink("nowhere", "sims/base/latest")

  sync_each_file(run)
  Disk.restart(each(0..10))
  for path in readable { expect Fs.files.get("sims/base/{path}") == copy path.bytes }
}
