// winnow: deletes simulation checkpoints to fit a budget. README.md describes the commands.
import cli
import io
import settings
import system
import ./costs { Time }
import ./history { Inconsistency, Target }
import ./plan
import ./report
import ./seal
import ./survey

// Deletes simulation checkpoints to fit a budget, and keeps those that make recomputing cheapest.
type Command =
  | seal(checkpoint: cli.File, Seal)  // record a finished checkpoint's time and pieces
  | plan(family: cli.File, wanted: Targets, Space)  // print what would stay, and change nothing

data Seal {
  time: Time,               // the simulation time that it holds
  pieces: seal.PieceCount,  // how many files the simulation should have written
}

data Space {
  budget: Budget,  // the space for all checkpoints, such as 500G or 2TiB
}

type Targets = List<Target> where it.size > 0
type Budget { bytes: Int } where bytes >= 0

Budget is Shown, FromText {
  misfit = "must be a size, such as 500G or 2TiB"

  fn text(self) -> Text { "{@bytes}" }

  fn read(text: Str) -> Budget? {
    Budget { bytes: try settings.SizeBase.decimal.parse_size(text) }
  }
}

Command is cli.Cli
Space is cli.Cli { budget as "--budget SIZE" }
Seal is cli.Cli { time as "--time TIME", pieces as "--pieces COUNT" }

// The exit codes, besides 2 for a bad command line.
const refused: u8 = 1
const io_failed: u8 = 3

fn run(command: Command) {
  match command {
    :seal(checkpoint, options) => {
      seal.seal(io.Folder.open_to_edit(checkpoint.path()), options.time, options.pieces)
    }
    :plan(family, wanted, space) => {
      preview(io.Folder.open_to_read(family.path()), wanted, space.budget.bytes)
    }
  }
}

fn preview(root: io.Folder, wanted: [Target], budget: Int) {
  check_run_names(root, wanted)
  family = survey.current_family(root, survey.inspect(root))
  io.write_stdout(report.describe(family, wanted, budget, plan.make(family, wanted, budget)))
}

// Catches a mistyped run before hours go into reading the pieces.
fn check_run_names(root: io.Folder, wanted: [Target]) {
  runs = survey.runs(root)
  for target in wanted {
    if not runs.any(each => each.name == target.run) { fail Inconsistency.no_such_run(target.run) }
  }
}

fn stop(exit_code: u8, message: Str) -> u8 {
  io.report(exit_code, "winnow: {system.unquoted_line(message)}")
}

fn main() -> u8 {
  command = cli.read<Command>("winnow") catch e { return cli.report(e) }
  run(command) catch e {
    return match e {
      seal.Refusal(refusal) => stop(refused, "can't seal the checkpoint: {refusal.message()}")
      survey.BadLayout(layout) => stop(refused, layout.message())
      Inconsistency(inconsistency) => stop(refused, inconsistency.message())
      plan.Refusal(refusal) => stop(refused, report.explain(refusal))
      io.Error(failure) => stop(io_failed, failure.unquoted())
    }
  }

  0
}
