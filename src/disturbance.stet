// Simulations and people go on changing a family while it's being read. This tells the failures
// that such a change causes from those of the disk.
import io

const max_attempts = 10

// Something that was just listed has since been changed, removed or replaced by another kind.
pub fn is_change(failure: io.Error) -> Bool {
  failure.reason is :changed | :missing | :link | :not_folder | :is_folder | :not_file
}

// `sync_tree` calls another program's change busy or denied. A disk's failure is no disturbance,
// since a second sync could hide lost writes.
pub fn is_disturbance(failure: io.Error) -> Bool {
  is_change(failure) or failure.reason is :busy | :denied
}

// Starts again if another program's change got in the way. A failure that lasts is passed on.
pub inline fn retry_if_disturbed<T, E>(attempt: fn() -> T fails E | io.Error) -> T {
  for _ in 1..max_attempts {
    return attempt() catch io.Error(e) {
      if is_disturbance(e) { continue }
      fail e
    }
  }

  attempt()
}
