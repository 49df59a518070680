// Lets a test act at a chosen point in a command.
import sim
import server/scenarios { CommandResult, HostProcess, main_host, run_command, start_command, wait }
import ./machine { changes_tried }

// Holds up calls on this file, and lets those on any other go on.
pub fn stall(path: Text) { expect main_host().edit_disk(disk => disk.stall(path)) }

// Each of these goes over the checkpoints' pieces in order.
pub type Pass = first_look | reading | sync | last_look

// With --quick, more looks and readings may follow these.
fn passes_of(command: Str) -> List<Pass> {
  passes: List<Pass> = if command.contains("--quick") {
    [:first_look, :sync, :last_look, :reading]
  } else {
    [:first_look, :reading, :sync, :last_look]
  }

  passes.filter(pass => pass != :sync or command.starts_with("prune"))
}

// Starts a command, and holds it up when this pass gets to the last checkpoint's piece.
pub fn start_and_stall(
  command: Str,
  pass: Pass,
  last_piece: Text = "sims/base/t4/p",
) -> HostProcess {
  earlier_passes = passes_of(command).find(pass) else panic("the command has that pass")
  stall(last_piece)
  process = start_command(command)
  wait(1s)
  for _ in 0..earlier_passes {
    for path in ["sims/base/t0", last_piece] {
      stall(path)
      wait(1s)
    }
  }

  process
}

pub fn result_of(process: HostProcess, limit: Duration) -> CommandResult {
  exit_code = process.wait_for_exit(limit) else panic("it ends")
  CommandResult { exit_code, stdout: process.stdout(), stderr: process.stderr() }
}

// Lets a stalled command go on to its end.
pub fn finish(process: HostProcess) -> CommandResult {
  _ = main_host().edit_disk(disk => disk.stall(none))
  result_of(process, 1m)
}

// Runs a command on a family that has base/t4, and lets `change` act when this pass gets there.
pub fn run_and(command: Str, pass: Pass, change: fn()) -> CommandResult {
  process = start_and_stall(command, pass)
  change()
  finish(process)
}

// Runs the test once for each of a prune's first `most` file operations, and lets `change` act just
// before that one, unless the sync has begun. Returns the result, and whether it did act.
pub fn change_before_sync(command: Str, most: Int, change: fn()) -> (CommandResult, Bool) {
  at_start = changes_tried()
  operation = each(1..=most)
  (result, was_changed) = sim.pause_at_file_operation(
    operation,
    1m,
    () => run_command(command),
    _ => {
      // A prune's first change to the disk is its sync.
      is_before_sync = changes_tried() == at_start
      if is_before_sync { change() }
      is_before_sync
    },
  )

  if operation == 1 { expect was_changed == true }
  if operation == most { expect was_changed == false }  // So no operation was left out.
  (result, was_changed == true)
}
