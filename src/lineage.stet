// Says, for claims, which checkpoints are in a moment's past, and what recomputing from one costs.
// It reads the family's own records and shares no search with history.stet, which it judges.
//
// The recursions count down `runs_left`, since parents might go round in a circle. No true line of
// descent has more runs than its family does.
import ./costs { Time }
import ./family { Address, Checkpoint, Family, Run }

pub spec fn run_named(family: Family, name: Str) -> Run? {
  opaque

  family.runs.last_where(run => run.name == name)
}

pub spec fn time_of(family: Family, address: Address) -> Time? {
  opaque

  point = try family.checkpoints.first_where(checkpoint => checkpoint.address == address)
  match point.condition {
    :complete(time) | :damaged(time, _) => time
    :doubtful(time, _) => time
  }
}

// A run has reached the last time in its costs, and a branch at least its branch time.
pub spec fn has_reached(family: Family, run: Str, time: Time) -> Bool {
  run_named(family, run) is some(this)
    and ((this.costs.last_time() is some(last) and time <= last)
      or (this.parent is some(parent)
        and time_of(family, parent) is some(forked)
        and time <= forked))
}

// Checkpoint number `at` is complete, and its time is no later than `time`.
pub spec fn is_saved_by(family: Family, at: Int, time: Time) -> Bool {
  family.checkpoints.get(at) is some(start)
    and start.condition is :complete(saved)
    and saved <= time
}

pub spec fn is_saved_before(family: Family, at: Int, time: Time) -> Bool {
  family.checkpoints.get(at) is some(start) and start.condition is :complete(saved) and saved < time
}

// `start` is complete, and `run` passed through it on the way to `time`.
pub spec fn is_complete_ancestor(family: Family, start: Checkpoint, run: Str, time: Time) -> Bool {
  start.condition is :complete(saved)
    and is_in_past(family, start.address.run, saved, run, time, family.runs.size)
}

// A run's past is its own earlier moments, and its parent's past up to the fork. So it has nothing
// of a sibling's, and nothing that the parent computed after the fork.
pub spec fn is_in_past(
  family: Family,
  start_run: Str,
  saved: Time,
  run: Str,
  time: Time,
  runs_left: Int,
) -> Bool {
  claim if result { saved <= time }

  if runs_left <= 0 { return false }
  if start_run == run and saved <= time { return true }

  parent = run_named(family, run)?.parent else return false
  forked = time_of(family, parent) else return false
  until = if time < forked { time } else { forked }
  is_in_past(family, start_run, saved, parent.run, until, runs_left - 1)
}

// Checkpoint number `at` is complete, and it takes `cost` core-seconds to recompute `time` of `run`
// from there.
pub spec fn is_restart(family: Family, at: Int, cost: Int, run: Str, time: Time) -> Bool {
  is_restart_within(family, at, cost, run, time, family.runs.size)
}

// Each part of the way costs what it cost the run that computed it.
pub spec fn is_restart_within(
  family: Family,
  at: Int,
  cost: Int,
  run: Str,
  time: Time,
  runs_left: Int,
) -> Bool {
  if runs_left <= 0 { return false }

  this = run_named(family, run) else return false
  if is_own_restart(family, at, cost, this, time) { return true }

  parent = this.parent else return false
  forked = time_of(family, parent) else return false

  // A branch gets to its branch time at its parent's cost, even if it has no costs of its own.
  if time < forked or (time == forked and this.costs.on_the_line(time) is none) {
    return is_restart_within(family, at, cost, parent.run, time, runs_left - 1)
  }

  since_fork = cost_between(this, forked, time) else return false
  is_restart_within(family, at, cost - since_fork, parent.run, forked, runs_left - 1)
}

pub spec fn is_own_restart(family: Family, at: Int, cost: Int, run: Run, time: Time) -> Bool {
  family.checkpoints.get(at) is some(start)
    and start.address.run == run.name
    and start.condition is :complete(saved)
    and saved <= time
    and cost_between(run, saved, time) == cost
}

pub spec fn cost_between(run: Run, from: Time, to: Time) -> Int? {
  if run.costs.on_the_line(from) is some(before) and run.costs.on_the_line(to) is some(after) {
    after - before
  } else {
    none
  }
}

pub proof fn restart_is_an_ancestor(
  family: Family,
  at: Int,
  cost: Int,
  run: Str,
  time: Time,
  runs_left: Int,
) {
  claim if is_restart_within(family, at, cost, run, time, runs_left) {
    family.checkpoints.get(at) is some(start)
      and start.condition is :complete(saved)
      and is_in_past(family, start.address.run, saved, run, time, runs_left)
  }

  if runs_left > 0
      and run_named(family, run) is some(this)
      and this.parent is some(parent)
      and time_of(family, parent) is some(forked) {
    if time < forked or (time == forked and this.costs.on_the_line(time) is none) {
      restart_is_an_ancestor(family, at, cost, parent.run, time, runs_left - 1)
      if not (time < forked) {
        stays_in_past_of(family, at, parent.run, time, forked, runs_left - 1)
      }
    } else if cost_between(this, forked, time) is some(since_fork) {
      restart_is_an_ancestor(family, at, cost - since_fork, parent.run, forked, runs_left - 1)
    }
  }
}

// A checkpoint in the past of `end` is in the past of every moment between itself and `end`.
pub proof fn stays_in_past_of(
  family: Family,
  at: Int,
  run: Str,
  end: Time,
  time: Time,
  runs_left: Int,
) {
  claim if family.checkpoints.get(at) is some(start)
      and start.condition is :complete(saved)
      and is_in_past(family, start.address.run, saved, run, end, runs_left)
      and saved <= time <= end {
    is_in_past(family, start.address.run, saved, run, time, runs_left)
  }

  if runs_left > 0
      and run_named(family, run)?.parent is some(parent)
      and time_of(family, parent) is some(forked) {
    stays_in_past_of(
      family,
      at,
      parent.run,
      if end < forked { end } else { forked },
      if time < forked { time } else { forked },
      runs_left - 1,
    )
  }
}

// What's in the past of a moment is in the past of every later one.
pub proof fn stays_in_past_later(
  family: Family,
  start_run: Str,
  saved: Time,
  run: Str,
  time: Time,
  later: Time,
  runs_left: Int,
) {
  claim if is_in_past(family, start_run, saved, run, time, runs_left) and time <= later {
    is_in_past(family, start_run, saved, run, later, runs_left)
  }

  if runs_left > 0
      and run_named(family, run)?.parent is some(parent)
      and time_of(family, parent) is some(forked) {
    stays_in_past_later(
      family,
      start_run,
      saved,
      parent.run,
      if time < forked { time } else { forked },
      if later < forked { later } else { forked },
      runs_left - 1,
    )
  }
}

// The run's line of descent ends within so many runs.
pub spec fn is_rooted(family: Family, run: Str, runs_left: Int) -> Bool {
  if runs_left <= 0 { return false }

  parent = run_named(family, run)?.parent else return true
  is_rooted(family, parent.run, runs_left - 1)
}

// Once the count is high enough to reach the root, a higher one changes nothing.
pub proof fn counts_past_the_root(
  family: Family,
  at: Int,
  cost: Int,
  run: Str,
  time: Time,
  runs_left: Int,
) {
  claim if is_rooted(family, run, runs_left) {
    is_restart_within(family, at, cost, run, time, runs_left + 1)
      == is_restart_within(family, at, cost, run, time, runs_left)
  }

  if runs_left > 0
      and run_named(family, run) is some(this)
      and this.parent is some(parent)
      and time_of(family, parent) is some(forked) {
    counts_past_the_root(family, at, cost, parent.run, time, runs_left - 1)
    if cost_between(this, forked, time) is some(since_fork) {
      counts_past_the_root(family, at, cost - since_fork, parent.run, forked, runs_left - 1)
    }
  }
}

// At this time, the two runs have the same restarts, at the same costs.
pub spec fn have_same_past(family: Family, run: Str, other: Str, time: Time) -> Bool {
  every at: Int, cost: Int {
    is_restart(family, at, cost, run, time) == is_restart(family, at, cost, other, time)
  }
}

// Between two times that have a cost, a run's cost never falls. That's only tested, in costs.tests,
// since the prover can't follow the rounding.
pub spec fn costs_never_fall(family: Family) -> Bool {
  every name: Text, from: Time, time: Time, to: Time {
    if run_named(family, name) is some(run)
        and from <= time <= to
        and cost_between(run, from, to) is some(whole) {
      cost_between(run, from, time) is some(begun) and 0 <= begun <= whole
    }
  }
}

pub spec fn costs_at_most(
  family: Family,
  at: Int,
  limit: Int,
  run: Str,
  time: Time,
  runs_left: Int,
) -> Bool {
  any cost: Int {
    cost <= limit and is_restart_within(family, at, cost, run, time, runs_left)
  }
}

// Recomputing `end` from a checkpoint passes every moment between the two, for no more.
pub proof fn is_on_the_way(
  family: Family,
  at: Int,
  cost: Int,
  run: Str,
  end: Time,
  time: Time,
  runs_left: Int,
) {
  require costs_never_fall(family), is_restart_within(family, at, cost, run, end, runs_left)
  require is_saved_by(family, at, time), time <= end, cost <= Int.max_value()
  decreases max(runs_left, 0)

  claim costs_at_most(family, at, cost, run, time, runs_left)

  this = run_named(family, run) else never
  if is_own_restart(family, at, cost, this, end) {
    :complete(saved) = family.checkpoints[at].condition else never
    begun = cost_between(this, saved, time) else never
    prove is_restart_within(family, at, begun, run, time, runs_left)
    return
  }

  parent = this.parent else never
  forked = time_of(family, parent) else never
  if end < forked or (end == forked and this.costs.on_the_line(end) is none) {
    prove time < forked or cost_between(this, time, time) is none
    is_on_the_way(family, at, cost, parent.run, end, time, runs_left - 1)
    return
  }

  since_fork = cost_between(this, forked, end) else never
  if time < forked {
    is_on_the_way(family, at, cost - since_fork, parent.run, forked, time, runs_left - 1)
    prove every less: Int {
      if is_restart_within(family, at, less, parent.run, time, runs_left - 1) {
        is_restart_within(family, at, less, run, time, runs_left)
      }
    }
  } else {
    begun = cost_between(this, forked, time) else never
    cost_is_not_negative(family, at, cost - since_fork, parent.run, forked, runs_left - 1)
    prove is_restart_within(family, at, cost - since_fork + begun, run, time, runs_left)
  }
}

proof fn cost_is_not_negative(
  family: Family,
  at: Int,
  cost: Int,
  run: Str,
  time: Time,
  runs_left: Int,
) {
  require costs_never_fall(family)

  claim if is_restart_within(family, at, cost, run, time, runs_left) { cost >= 0 }
}
