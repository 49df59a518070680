// A family of runs as it was found on disk, and the rules for which checkpoints always stay.
import ./costs { Costs, Time }
import ./wanted { Entry }

pub data Address { run: Text, name: Text }

pub fn Address.path(self) -> Text { "{@run}/{@name}" }

pub type Condition =
  | complete(time: Time)              // every piece matches the manifest
  | damaged(time: Time, fault: Text)  // a piece is missing or mismatched
  | doubtful(time: Time?, why: Text)  // it may be unfinished, or hold more than a checkpoint

pub fn Condition.changed() -> Condition { :doubtful(none, "changed during the check") }

// How closely a checkpoint's pieces are compared with its manifest. Only :digests reads them.
pub type Depth = sizes | digests

pub data Checkpoint {
  address: Address,
  bytes: Size,
  condition: Condition,
  depth: Depth,  // what its condition goes by
  is_write_protected: Bool,
}

// `parent` is the checkpoint that the run branched from.
pub data Run { name: Text, parent: Address?, costs: Costs }

pub data Family {
  runs: List<Run>,
  checkpoints: List<Checkpoint>,
  listed: List<Entry> = [],                // what the standing list wants
  saved_meanwhile: List<Checkpoint> = [],  // since the command began, so no plan counts them
}

pub fn Checkpoint.changed(self) -> Checkpoint {
  Checkpoint { ..self, condition: Condition.changed() }
}

pub fn Checkpoint.time(self) -> Time? {
  match @condition {
    :complete(time) | :damaged(time, _) => time
    :doubtful(time, _) => time
  }
}

// The spec's words, for claims.
pub spec fn is_branch_point(family: Family, checkpoint: Checkpoint) -> Bool {
  any run in family.runs { run.parent is some(parent) and parent == checkpoint.address }
}

pub spec fn is_newest_complete(family: Family, checkpoint: Checkpoint) -> Bool {
  checkpoint.condition is :complete(_) and not is_superseded(family, checkpoint)
}

// A complete checkpoint of the same run is known to be later.
pub spec fn is_superseded(family: Family, checkpoint: Checkpoint) -> Bool {
  match checkpoint.condition {
    :complete(time) | :damaged(time, _) => any other in family.checkpoints {
      other.address.run == checkpoint.address.run
        and other.condition is :complete(later)
        and time < later
    }
    :doubtful(_, _) => false
  }
}

pub spec fn must_stay(family: Family, checkpoint: Checkpoint) -> Bool {
  is_branch_point(family, checkpoint)
    or checkpoint.is_write_protected
    or not is_superseded(family, checkpoint)
}

pub type Protection = branch_point | newest | in_doubt | write_protected

// What a family's branch points are, and the time of each run's newest complete checkpoint.
pub type Landmarks {
  branch_points: Set<Address>,
  newest: Map<Text, Time>,
  pub readonly family: ProofOnly<Family>,
}
  claim every address: Address {
    @branch_points.has(address) == any run in @family.runs { run.parent == address }
  }
  claim are_newest_of(@family.checkpoints, @newest)

spec fn are_newest_of(checkpoints: [Checkpoint], newest: Map<Text, Time>) -> Bool {
  (every checkpoint in checkpoints {
    if checkpoint.condition is :complete(time) {
      newest.get(checkpoint.address.run) is some(latest) and time <= latest
    }
  })
    and every run, latest in newest {
      any checkpoint in checkpoints {
        checkpoint.address.run == run and checkpoint.condition is :complete(time) and time == latest
      }
    }
}

pub fn Landmarks.of(family: Family) -> Landmarks {
  claim identical(result.family, family)

  var newest = Map<Text, Time>()
  for done, checkpoint in family.checkpoints {
    invariant are_newest_of(family.checkpoints[..done], newest)

    :complete(time) = checkpoint.condition else continue
    run = checkpoint.address.run
    if newest.get(run) is not some(latest) or latest < time { newest[run] = time }
  }

  branch_points = Set.of(family.runs.filter_map(run => run.parent))
  Landmarks { branch_points, newest, family: proof_only(family) }
}

// Returns the first reason why this checkpoint stays whatever the budget, or none if it may be
// removed.
pub fn Landmarks.protection(self, checkpoint: Checkpoint) -> Protection? {
  claim (result is not none) == must_stay(@family, checkpoint)

  if @branch_points.has(checkpoint.address) { return :branch_point }
  if @is_newest(checkpoint) { return :newest }

  // Until a later one is complete, a damaged one's missing pieces may still be on their way.
  if checkpoint.condition is :doubtful(_, _) or not @has_complete_after(checkpoint) {
    return :in_doubt
  }

  if checkpoint.is_write_protected { :write_protected } else { none }
}

pub fn Landmarks.is_newest(self, checkpoint: Checkpoint) -> Bool {
  claim result == is_newest_complete(@family, checkpoint)

  checkpoint.condition is :complete(_) and not @has_complete_after(checkpoint)
}

pub fn Landmarks.has_complete_after(self, checkpoint: Checkpoint) -> Bool {
  checkpoint.time() is some(time)
    and @newest.get(checkpoint.address.run) is some(latest)
    and time < latest
}
