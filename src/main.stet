// winnow: deletes simulation checkpoints to fit a budget. README.md describes the commands.
import cli
import io
import system
import ./costs { Time }
import ./seal

// Deletes simulation checkpoints to fit a budget, and keeps those that make recomputing cheapest.
type Command =
  | seal(checkpoint: cli.File, Seal)  // record a finished checkpoint's time and pieces

data Seal {
  time: Time,               // the simulation time that it holds
  pieces: seal.PieceCount,  // how many files the simulation should have written
}

Command is cli.Cli
Seal is cli.Cli { time as "--time TIME", pieces as "--pieces COUNT" }

// The exit codes, besides 2 for a bad command line.
const refused: u8 = 1
const io_failed: u8 = 3

fn run(command: Command) {
  match command {
    :seal(checkpoint, options) => {
      seal.seal(io.Folder.open_to_edit(checkpoint.path()), options.time, options.pieces)
    }
  }
}

fn stop(exit_code: u8, message: Str) -> u8 {
  io.report(exit_code, "winnow: {system.unquoted_line(message)}")
}

fn main() -> u8 {
  command = cli.read<Command>("winnow") catch e { return cli.report(e) }
  run(command) catch e {
    return match e {
      seal.Refusal(refusal) => stop(refused, "can't seal the checkpoint: {refusal.message()}")
      io.Error(failure) => stop(io_failed, failure.unquoted())
    }
  }

  0
}
