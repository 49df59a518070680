// Joins a family's runs into one branching history, and lists the ways to reach a moment in it.
import ./costs { Costs, Time }
import ./cover { Chain, Restart }
import ./family { Address, Checkpoint, Family, Run }
import ./lineage {
  has_reached, have_same_past, is_complete_ancestor, is_in_past, is_own_restart, is_restart,
  is_restart_within, is_rooted, run_named, time_of,
}

pub data Target { run: Text, time: Time }

pub Target is Shown {
  fn text(self) -> Text { "{@run}@{@time}" }
}

// A complete checkpoint, by its index in the family, and what its run had spent by then.
pub data Stop { checkpoint: Size, time: Time, spent: Size }

pub data Fork { parent: Text, time: Time }

// The stops are in order of time, and none is before the fork.
pub data Timeline { run: Text, costs: Costs, fork: Fork?, stops: List<Stop> }

pub type History {
  pub readonly timelines: Map<Text, Timeline>,
  pub readonly family: ProofOnly<Family>,
}
  claim are_timelines_of(@family, @timelines)
  claim every name, _ in @timelines { is_rooted(@family, name, @family.runs.size) }

pub type Inconsistency =
  | no_such_run(Text)
  | no_branch_point(run: Text, parent: Address)
  | undated_branch_point(run: Text, parent: Address)
  | own_ancestor(run: Text)
  | before_its_fork(Address)
  | no_cost(Target)
  | cost_overflows(Target)

pub fn Inconsistency.message(self) -> Text {
  match self {
    :no_such_run(run) => "there's no run named {run}"
    :no_branch_point(run, parent) => "{run} branches from {parent.path()}, which doesn't exist"
    :undated_branch_point(run, parent) => {
      "{run} branches from {parent.path()}, which isn't sealed or is changing"
    }
    :own_ancestor(run) => "the parents of {run} go round in a circle"
    :before_its_fork(address) => "{address.path()} is earlier than its run's branch point"
    :no_cost(target) => "{target.run}/costs.txt doesn't cover time {target.time}"
    :cost_overflows(target) => "the cost of reaching {target} is too large to count"
  }
}

spec fn are_timelines_of(family: Family, timelines: Map<Text, Timeline>) -> Bool {
  timelines.size <= family.runs.size and every name, timeline in timelines {
    run_named(family, name) is some(run) and is_timeline_of(family, run, timeline)
  }
}

spec fn is_timeline_of(family: Family, run: Run, timeline: Timeline) -> Bool {
  identical(timeline.costs, run.costs)
    and is_fork_of(family, run, timeline.fork)
    and (every stop in timeline.stops {
      is_stop_of(family, run, stop) and timeline.has_begun_by(stop.time)
    })
    and every at, checkpoint in family.checkpoints {
      if checkpoint.address.run == run.name and checkpoint.condition is :complete(_) {
        any stop in timeline.stops { stop.checkpoint == at }
      }
    }
}

spec fn is_fork_of(family: Family, run: Run, found: Fork?) -> Bool {
  if run.parent is some(parent) {
    found is some(fork)
      and fork.parent == parent.run
      and time_of(family, parent) is some(time)
      and identical(time, fork.time)
  } else {
    found is none
  }
}

spec fn is_stop_of(family: Family, run: Run, stop: Stop) -> Bool {
  family.checkpoints.get(stop.checkpoint) is some(checkpoint)
    and checkpoint.address.run == run.name
    and checkpoint.condition is :complete(time)
    and identical(time, stop.time)
    and run.costs.covers(time)
    and run.costs.on_the_line(time) == Int(stop.spent)
}

pub spec fn lists(chain: [Restart], at: Int, cost: Int) -> Bool {
  any restart in chain { restart.checkpoint == at and restart.cost == cost }
}

pub spec fn has_checkpoint(chain: [Restart], at: Int) -> Bool {
  any restart in chain { restart.checkpoint == at }
}

// The chain has every complete checkpoint in the target's past, at its true cost, and nothing else.
pub spec fn is_chain_to(family: Family, target: Target, chain: [Restart]) -> Bool {
  every at: Int, cost: Int {
    lists(chain, at, cost) == is_restart(family, at, cost, target.run, target.time)
  }
}

// Where each run's checkpoints are in the family's list.
type Positions = Map<Text, List<Size>>

spec fn are_positions_in(checkpoints: [Checkpoint], positions: Positions) -> Bool {
  (every at, checkpoint in checkpoints {
    positions.get(checkpoint.address.run) is some(own) and own.has(at)
  })
    and every run, own in positions {
      every index, at in own {
        checkpoints.get(at)?.address.run == run and every earlier in own[..index] { earlier < at }
      }
    }
}

fn positions_in(family: Family) -> Positions {
  claim are_positions_in(family.checkpoints, result)

  var positions = Positions()
  for at, checkpoint in family.checkpoints {
    invariant are_positions_in(family.checkpoints[..at], positions)

    positions.get_or_insert(checkpoint.address.run, []).push(at)
  }

  positions
}

pub fn History.of(family: Family) -> History {
  claim if succeeds { identical(result.family, family) }

  positions = positions_in(family)
  var timelines = Map<Text, Timeline>()
  for done, run in family.runs {
    invariant timelines.size <= done
    invariant every name, timeline in timelines {
      family.runs[..done].last_where(each => each.name == name) is some(found)
        and is_timeline_of(family, found, timeline)
    }

    timelines[run.name] = timeline_of(family, positions, run)
  }

  for name, _ in timelines {
    if not has_root(family, timelines, name) { fail Inconsistency.own_ancestor(name) }
  }

  History { timelines, family: proof_only(family) }
}

// Lists the complete checkpoints that `History.of` would refuse, for being earlier than their run's
// fork or outside its costs.
pub fn find_contradictions(family: Family) -> List<Size> {
  positions = positions_in(family)
  timelines = Map.of(family.runs, run => (run.name, empty_timeline(family, positions, run)))
  var found = List<Size>()
  for at, checkpoint in family.checkpoints {
    :complete(time) = checkpoint.condition else continue
    timeline = timelines.get(checkpoint.address.run) else continue
    if not timeline.has_begun_by(time) or timeline.costs.spent_by(time) is none { found.push(at) }
  }

  found
}

fn empty_timeline(family: Family, positions: Positions, run: Run) -> Timeline {
  proved require are_positions_in(family.checkpoints, positions)

  Timeline { run: run.name, costs: run.costs, fork: fork_of(family, positions, run), stops: [] }
}

fn timeline_of(family: Family, positions: Positions, run: Run) -> Timeline {
  proved require are_positions_in(family.checkpoints, positions)

  claim if succeeds { is_timeline_of(family, run, result) }

  var timeline = empty_timeline(family, positions, run)
  own = positions.get(run.name) else return timeline
  for done, index in own {
    invariant every at in own[..done] {
      if family.checkpoints[at].condition is :complete(_) {
        any stop in timeline.stops { stop.checkpoint == at }
      }
    }

    checkpoint = family.checkpoints[index]
    :complete(time) = checkpoint.condition else continue
    if not timeline.has_begun_by(time) { fail Inconsistency.before_its_fork(checkpoint.address) }
    timeline.stops.push(Stop { checkpoint: index, time, spent: timeline.spent_by(time) })
  }

  timeline.stops.sort_by(stop => stop.time)
  timeline
}

fn fork_of(family: Family, positions: Positions, run: Run) -> Fork? {
  proved require are_positions_in(family.checkpoints, positions)

  claim if succeeds { is_fork_of(family, run, result) }

  parent = try run.parent
  at = positions.get(parent.run)?.first_where(at => family.checkpoints[at].address == parent)
    else fail Inconsistency.no_branch_point(run.name, parent)
  time =
    family.checkpoints[at].time() else fail Inconsistency.undated_branch_point(run.name, parent)
  Fork { parent: parent.run, time }
}

fn Timeline.has_begun_by(self, time: Time) -> Bool { @fork is not some(fork) or fork.time <= time }

// A new branch may have no costs yet, and needs none to get to where it began.
fn Timeline.is_uncosted_fork(self, time: Time) -> Bool {
  @fork is some(fork) and fork.time == time and @costs.spent_by(time) is none
}

fn Timeline.spent_by(self, time: Time) -> Size {
  @costs.spent_by(time) else fail Inconsistency.no_cost(Target { run: @run, time })
}

// Returns none for a run that didn't branch from another.
pub fn Timeline.spent_at_fork(self) -> Size? {
  fork = try @fork
  @spent_by(fork.time)
}

fn History.timeline(self, run: Str) -> read Timeline {
  @timelines.get(run) else fail Inconsistency.no_such_run(run)
}

fn has_root(family: Family, timelines: Map<Text, Timeline>, run: Str) -> Bool {
  proved require are_timelines_of(family, timelines)

  claim if succeeds and result { is_rooted(family, run, family.runs.size) }

  var ancestor: Text = run
  for passed in 0..family.runs.size {
    invariant is_rooted(family, run, family.runs.size)
      == is_rooted(family, ancestor, family.runs.size - passed)

    timeline = timelines.get(ancestor) else fail Inconsistency.no_such_run(ancestor)
    fork = timeline.fork else return true
    ancestor = fork.parent
  }

  false
}

// Returns how far a run has got, or none if it's no branch and has no costs yet.
pub fn History.reached(self, run: Str) -> Time? {
  claim if succeeds {
    every time: Time {
      has_reached(@family, run, time) == (result is some(last) and time <= last)
    }
  }

  timeline = @timeline(run)
  costed = timeline.costs.last_time()
  fork = timeline.fork else return costed
  if costed is some(last) and last > fork.time { last } else { fork.time }
}

// Returns the run that computed this moment. Before a run's fork, that's one of its ancestors.
pub fn History.owner(self, target: Target) -> Text {
  claim if succeeds { have_same_past(@family, target.run, result, target.time) }

  var run = copy target.run
  loop {
    timeline = @timeline(run)
    fork = timeline.fork else return run
    if fork.time <= target.time { return run }

    proof none_before_the_fork(@family, run_named(@family, run) else never, timeline, target.time)
    prove every at: Int, cost: Int {
      is_restart(@family, at, cost, run, target.time)
        == is_restart(@family, at, cost, fork.parent, target.time)
    } by {
      lineage.counts_past_the_root(
        @family,
        at,
        cost,
        fork.parent,
        target.time,
        @family.runs.size - 1,
      )
    }

    run = fork.parent
  }
}

// Fails unless the run that computed this moment has a cost for it.
pub fn History.check_has_cost(self, target: Target) {
  timeline = @timeline(@owner(target))
  if timeline.costs.spent_by(target.time) is none and not timeline.is_uncosted_fork(target.time) {
    fail Inconsistency.no_cost(Target { run: timeline.run, time: target.time })
  }
}

// Lists the complete checkpoints in the target's past, nearest first. Before its fork, a run's past
// is its parent's, and each part of the way costs what it cost the run that computed it.
pub fn History.restarts(self, target: Target) -> Chain {
  claim if succeeds { is_chain_to(@family, target, result) }

  // None is left out for want of a cost.
  claim if succeeds {
    every at, checkpoint in @family.checkpoints {
      if is_complete_ancestor(@family, checkpoint, target.run, target.time) {
        has_checkpoint(result, at)
      }
    }
  }

  var chain = List<Restart>(), reached = copy target, cost_after = Size(0)
  var passed = 0
  loop {
    invariant every at: Int, cost: Int {
      is_restart(@family, at, cost, target.run, target.time)
        == (lists(chain, at, cost)
          or is_restart_within(
            @family,
            at,
            cost - cost_after,
            reached.run,
            reached.time,
            @family.runs.size - passed,
          ))
    }

    invariant every at: Int {
      if is_behind(@family, at, target, @family.runs.size) {
        has_checkpoint(chain, at) or is_behind(@family, at, reached, @family.runs.size - passed)
      }
    }

    timeline = @timeline(reached.run)
    if passed >= @timelines.size {
      panic("History.of refuses parents that go round in a circle")
    }

    passed += 1

    spec run = run_named(@family, reached.run) else never
    proof none_before_the_fork(@family, run, timeline, reached.time)
    proof is_own_or_inherited(@family, timeline, reached, @family.runs.size - passed)
    if timeline.has_begun_by(reached.time) and not timeline.is_uncosted_fork(reached.time) {
      spent = timeline.spent_by(reached.time)
      spec before = chain
      add_stops(edit chain, timeline.stops, reached.time, cost_after + spent, target)
      prove every at: Int, cost: Int {
        lists(chain, at, cost)
          == (lists(before, at, cost)
            or is_own_restart(@family, at, cost - cost_after, run, reached.time))
      }

      if timeline.fork is some(fork) {
        cost_after = checked_cost(cost_after + spent - timeline.spent_by(fork.time), target)
        reached.time = fork.time
      }
    }

    fork = timeline.fork else return chain
    reached.run = fork.parent
  }
}

// Adds the stops up to `time`, latest first. Each costs `total`, less what had been spent by then.
fn add_stops(edit chain: Chain, stops: [Stop], time: Time, total: Int, target: Target) {
  claim if succeeds {
    every at: Int, cost: Int {
      lists(chain, at, cost)
        == (lists(old chain, at, cost) or any stop in stops {
          stop.checkpoint == at and stop.time <= time and cost == total - stop.spent
        })
    }
  }

  claim if succeeds {
    (every at: Int {
      has_checkpoint(chain, at) or not has_checkpoint(old chain, at)
    }) and every stop in stops { stop.time > time or has_checkpoint(chain, stop.checkpoint) }
  }

  for stop in reverse stops {
    if stop.time > time { continue }
    chain.push(Restart {
      checkpoint: stop.checkpoint,
      cost: checked_cost(total - stop.spent, target),
    })
  }
}

proof fn none_before_the_fork(family: Family, run: Run, timeline: Timeline, time: Time) {
  require is_timeline_of(family, run, timeline)

  claim if not timeline.has_begun_by(time) {
    every at: Int, cost: Int { not is_own_restart(family, at, cost, run, time) }
  }
}

// Checkpoint number `at` is complete, and in the target's past.
spec fn is_behind(family: Family, at: Int, target: Target, runs_left: Int) -> Bool {
  family.checkpoints.get(at) is some(start)
    and start.condition is :complete(saved)
    and is_in_past(family, start.address.run, saved, target.run, target.time, runs_left)
}

proof fn is_own_or_inherited(family: Family, timeline: Timeline, target: Target, runs_left: Int) {
  require run_named(family, target.run) is some(run) and is_timeline_of(family, run, timeline)

  claim every at: Int {
    if is_behind(family, at, target, runs_left + 1) {
      (any stop in timeline.stops {
        stop.checkpoint == at and stop.time <= target.time and timeline.costs.covers(stop.time)
      })
        or (timeline.fork is some(fork)
          and is_behind(family, at, Target { run: fork.parent, time: target.time }, runs_left)
          and is_behind(family, at, Target { run: fork.parent, time: fork.time }, runs_left))
    }
  } by {
    if family.checkpoints.get(at) is some(start)
        and start.condition is :complete(saved)
        and timeline.fork is some(fork) {
      lineage.stays_in_past_later(
        family, start.address.run, saved, fork.parent, target.time, fork.time, runs_left,
      )
      lineage.stays_in_past_later(
        family, start.address.run, saved, fork.parent, fork.time, target.time, runs_left,
      )
    }
  }
}

fn checked_cost(seconds: Int, target: Target) -> Size {
  require seconds >= 0

  Size.of(seconds) else fail Inconsistency.cost_overflows(target)
}
