// A family of runs as it was found on disk, and the rules for which checkpoints always stay.
import ./costs { Costs, Time }

pub data Address { run: Text, name: Text }

pub fn Address.path(self) -> Text { "{@run}/{@name}" }

pub type Condition =
  | complete(time: Time)              // every piece matches the manifest
  | damaged(time: Time, fault: Text)  // a piece is missing or mismatched
  | unknown(why: Text)                // there's no telling, and it may still be being written

pub data Checkpoint { address: Address, bytes: Size, condition: Condition }

// `parent` is the checkpoint that the run branched from.
pub data Run { name: Text, parent: Address?, costs: Costs }

pub data Family { runs: List<Run>, checkpoints: List<Checkpoint> }

pub fn Checkpoint.time(self) -> Time? {
  match @condition {
    :complete(time) | :damaged(time, _) => time
    :unknown(_) => none
  }
}

pub type Protection = branch_point | newest | maybe_unfinished

// Returns why this checkpoint stays whatever the budget, or none if it may be removed.
pub fn Family.protection(self, checkpoint: Checkpoint) -> Protection? {
  if @runs.any(run => run.parent == checkpoint.address) { return :branch_point }

  time = checkpoint.time() else return :maybe_unfinished
  if @has_complete_after(checkpoint.address.run, time) { return none }

  if checkpoint.condition is :complete(_) { :newest } else { :maybe_unfinished }
}

fn Family.has_complete_after(self, run: Str, time: Time) -> Bool {
  @checkpoints.any(other => {
    other.condition is :complete(later) and later > time and other.address.run == run
  })
}
