// A family of runs as it was found on disk, and the rules for which checkpoints always stay.
import ./costs { Costs, Time }

pub data Address { run: Text, name: Text }

pub fn Address.path(self) -> Text { "{@run}/{@name}" }

pub type Condition =
  | complete(time: Time)              // every piece matches the manifest
  | damaged(time: Time, fault: Text)  // a piece is missing or mismatched
  | doubtful(time: Time?, why: Text)  // it may be unfinished, or hold more than a checkpoint

pub data Checkpoint { address: Address, bytes: Size, condition: Condition }

// `parent` is the checkpoint that the run branched from.
pub data Run { name: Text, parent: Address?, costs: Costs }

pub data Family { runs: List<Run>, checkpoints: List<Checkpoint> }

pub fn Checkpoint.time(self) -> Time? {
  match @condition {
    :complete(time) | :damaged(time, _) => time
    :doubtful(time, _) => time
  }
}

pub type Protection = branch_point | newest | in_doubt

// Returns why this checkpoint stays whatever the budget, or none if it may be removed.
pub fn Family.protection(self, checkpoint: Checkpoint) -> Protection? {
  if @runs.any(branch => branch.parent == checkpoint.address) { return :branch_point }

  run = checkpoint.address.run
  match checkpoint.condition {
    :complete(time) => if @has_complete_after(run, time) { none } else { :newest }

    // Until a later one is complete, its missing pieces may still be on their way.
    :damaged(time, _) => if @has_complete_after(run, time) { none } else { :in_doubt }
    :doubtful(_, _) => :in_doubt
  }
}

fn Family.has_complete_after(self, run: Str, time: Time) -> Bool {
  @checkpoints.any(other => {
    other.condition is :complete(later) and later > time and other.address.run == run
  })
}
