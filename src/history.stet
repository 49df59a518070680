// Joins a family's runs into one branching history, and lists the ways to reach a moment in it.
import ./costs { Costs, Time }
import ./cover { Chain, Restart }
import ./family { Address, Family, Run }

pub data Target { run: Text, time: Time }

pub Target is Shown, FromText {
  misfit = "must be RUN@TIME, such as base@2.5"

  fn text(self) -> Text { "{@run}@{@time}" }

  fn read(text: Str) -> Target? {
    (run, time) = text.cut_last('@')
    Target { run, time: try costs.parse_time(try time) }
  }
}

// A complete checkpoint, by its index in the family, and what its run had spent by then.
pub data Stop { checkpoint: Size, time: Time, spent: Size }

pub data Fork { parent: Text, time: Time }

// The stops are in order of time, and none is before the fork.
pub data Timeline { run: Text, costs: Costs, fork: Fork?, stops: List<Stop> }

pub type History { pub readonly timelines: Map<Text, Timeline> }

pub type Inconsistency =
  | no_such_run(Text)
  | no_branch_point(run: Text, parent: Address)
  | undated_branch_point(run: Text, parent: Address)
  | own_ancestor(run: Text)
  | before_its_fork(Address)
  | no_cost(Target)
  | cost_overflows(Target)

pub fn Inconsistency.message(self) -> Text {
  match self {
    :no_such_run(run) => "there's no run named {run}"
    :no_branch_point(run, parent) => "{run} branches from {parent.path()}, which doesn't exist"
    :undated_branch_point(run, parent) => {
      "{run} branches from {parent.path()}, which isn't sealed or is changing"
    }
    :own_ancestor(run) => "the parents of {run} go round in a circle"
    :before_its_fork(address) => "{address.path()} is earlier than its run's branch point"
    :no_cost(target) => "{target.run}/costs.txt doesn't cover time {target.time}"
    :cost_overflows(target) => "the cost of reaching {target} is too large to count"
  }
}

spec fn stops_are_complete(family: Family, timeline: Timeline) -> Bool {
  every stop in timeline.stops {
    family.checkpoints.get(stop.checkpoint) is some(checkpoint)
      and checkpoint.condition is :complete(time)
      and time == stop.time
  }
}

pub spec fn describes(history: History, family: Family) -> Bool {
  every _, timeline in history.timelines { stops_are_complete(family, timeline) }
}

// The restart is from a complete checkpoint that's no later than `time`.
pub spec fn is_sound(family: Family, restart: Restart, time: F64) -> Bool {
  family.checkpoints.get(restart.checkpoint) is some(checkpoint)
    and checkpoint.condition is :complete(saved)
    and saved <= time
}

// Every restart is sound in any family that the history describes.
pub spec fn is_sound_chain(history: History, chain: [Restart], time: F64) -> Bool {
  every family: Family {
    if describes(history, family) {
      every restart in chain { is_sound(family, restart, time) }
    }
  }
}

pub fn History.of(family: Family) -> History {
  claim if succeeds { describes(result, family) }

  var timelines = Map<Text, Timeline>()
  for run in family.runs { timelines[run.name] = timeline_of(family, run) }

  history = History { timelines }
  for run in family.runs {
    if not history.has_root(run.name) { fail Inconsistency.own_ancestor(run.name) }
  }

  history
}

fn timeline_of(family: Family, run: Run) -> Timeline {
  claim if succeeds { stops_are_complete(family, result) }

  var timeline = Timeline { run: run.name, costs: run.costs, fork: fork_of(family, run), stops: [] }
  for index, checkpoint in family.checkpoints {
    if checkpoint.address.run != run.name { continue }
    :complete(time) = checkpoint.condition else continue
    if not timeline.has_begun_by(time) { fail Inconsistency.before_its_fork(checkpoint.address) }
    timeline.stops.push(Stop { checkpoint: index, time, spent: timeline.spent_by(time) })
  }

  timeline.stops.sort_by(stop => stop.time)
  timeline
}

fn fork_of(family: Family, run: Run) -> Fork? {
  parent = try run.parent
  point = family.checkpoints.first_where(checkpoint => checkpoint.address == parent)
    else fail Inconsistency.no_branch_point(run.name, parent)
  time = point.time() else fail Inconsistency.undated_branch_point(run.name, parent)
  Fork { parent: parent.run, time }
}

fn Timeline.has_begun_by(self, time: Time) -> Bool { @fork is not some(fork) or fork.time <= time }

fn Timeline.spent_by(self, time: Time) -> Size {
  @costs.spent_by(time) else fail Inconsistency.no_cost(Target { run: @run, time })
}

// Returns none for a run that didn't branch from another.
pub fn Timeline.spent_at_fork(self) -> Size? {
  fork = try @fork
  @spent_by(fork.time)
}

fn History.timeline(self, run: Str) -> read Timeline {
  @timelines.get(run) else fail Inconsistency.no_such_run(run)
}

fn History.has_root(self, run: Str) -> Bool {
  var ancestor: Text = run
  for _ in 0..@timelines.size {
    fork = @timeline(ancestor).fork else return true
    ancestor = fork.parent
  }

  false
}

// Lists the complete checkpoints in the target's past, nearest first. Before its fork, a run's past
// is its parent's, and each stretch costs what it cost the run that computed it.
pub fn History.restarts(self, target: Target) -> Chain {
  claim if succeeds { is_sound_chain(self, result, target.time) }

  var chain = List<Restart>(), reached = copy target, cost_after = Size(0)
  loop {
    invariant reached.time <= target.time and is_sound_chain(self, chain, target.time)

    timeline = @timeline(reached.run)
    if timeline.has_begun_by(reached.time) {
      spent = timeline.spent_by(reached.time)
      for stop in reverse timeline.stops {
        if stop.time > reached.time { continue }
        cost = checked_cost(cost_after + spent - stop.spent, target)
        chain.push(Restart { checkpoint: stop.checkpoint, cost })
      }

      if timeline.fork is some(fork) {
        cost_after = checked_cost(cost_after + spent - timeline.spent_by(fork.time), target)
        reached.time = fork.time
      }
    }

    fork = timeline.fork else return chain
    reached.run = fork.parent
  }
}

fn checked_cost(seconds: Int, target: Target) -> Size {
  require seconds >= 0

  Size.of(seconds) else fail Inconsistency.cost_overflows(target)
}
