// Puts a family on the disk, so that a power cut can't take back what a plan relies on.
import io
import ./disturbance { is_change, is_disturbance, retry_if_disturbed }
import ./layout

// Passes over any file that can't be opened. No plan relies on one of those, since it can't be read
// either.
pub fn sync(root: io.Folder) {
  retry_if_disturbed(() => {
    for (run, _) in layout.run_folders(root) {
      // This is far quicker, but it may give up at any file that it can't open.
      root.sync_tree(run) catch e {
        if not is_disturbance(e) { fail e }
        sync_each_file(root.subfolder(run))
      }
    }
  })

  root.sync()
}

fn sync_each_file(run: io.Folder) {
  for entry in run.walk(enter: path => not layout.is_ignored(path)) {
    if layout.is_ignored(entry.name) { continue }
    if entry.stat.kind == :folder { run.sync(entry.name) }
    if entry.stat.kind != :file { continue }

    file = run.open(entry.name) catch e {
      if is_change(e) or e.reason is :denied { continue }
      fail e
    }

    file.sync()
  }

  run.sync()
}
