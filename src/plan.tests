import random
import ./families { address, complete, damaged, run, three_runs, unsealed }
import ./family { Checkpoint }
import ./trees { all_subsets }

fn survivors(family: Family, targets: [Target], budget: Int) -> Text {
  var names = ""
  for index, is_kept in make(family, targets, budget).kept {
    if is_kept { names.add(family.checkpoints[index].address.name) }
  }

  names
}

test "a budget that can't hold what must stay is refused" {
  late = [Target { run: "base", time: 2.0 }]
  expect survivors(three_runs(), late, 50) == "bcdef"
  expect make(three_runs(), late, 49) fails :budget_too_small(50)
  expect make(three_runs(), [Target { run: "base", time: 0.5 }], 59) fails :budget_too_small(60)
}

test "a damaged checkpoint is the first to go, and is no restart point" {
  family = Family {
    runs: [run("r", "0 0\n9 9")],
    checkpoints: [damaged("r/a", 0.0), complete("r/b", 1.0), complete("r/c", 2.0)],
  }

  expect survivors(family, [], 30) == "abc"
  expect survivors(family, [], 29) == "bc"
  expect make(family, [Target { run: "r", time: 0.5 }], 30) fails :no_restart_point(_)
}

test "an empty family needs no room, and an immense one is refused" {
  expect survivors(Family { runs: [], checkpoints: [] }, [], 0) == ""
  immense = [unsealed("r/a", 1 << 56), unsealed("r/b", 1 << 56)]
  expect make(Family { runs: [], checkpoints: immense }, [], 0) fails :too_many_bytes
}

// The rest is a model, written from the spec. Times are whole numbers up to `end`, and the step
// from time t in run r costs `step_hours(r, t)`.
const end = 6

fn step_hours(run_number: Int, time: Int) -> Int { (run_number + 1) * time * time }

data ModelCheckpoint { run: Int, time: Int, bytes: Size, state: State, is_write_protected: Bool }
type State = whole | broken | unsealed
data Model { parents: List<Int?>, checkpoints: List<ModelCheckpoint>, wanted: List<(Int, Int)> }

fn random_model(edit rng: random.Rng) -> Model {
  var model = Model { parents: [], checkpoints: [], wanted: [] }
  for run_number in 0..1 + rng.below(3) {
    var parent: Int? = none, start = 0
    if run_number > 0 {
      at = rng.below(model.checkpoints.size)
      if model.checkpoints[at].state != :unsealed {
        (parent, start) = (at, model.checkpoints[at].time)
      }
    }

    model.parents.push(parent)
    for _ in 0..1 + rng.below(if run_number == 0 { 6 } else { 2 }) {
      state: State = match rng.below(12) {
        0 => :unsealed
        1 | 2 => :broken
        else => :whole
      }

      time = start + rng.below(end + 1 - start)
      bytes = rng.below(6)
      is_write_protected = rng.below(8) == 0
      model.checkpoints.push(ModelCheckpoint {
        run: run_number,
        time,
        bytes,
        state,
        is_write_protected,
      })
    }
  }

  for _ in 0..rng.below(4) {
    model.wanted.push((rng.below(model.parents.size), 2 + rng.below(end - 1)))
  }

  model
}

fn Model.path(self, index: Int) -> Text { "r{@checkpoints[index].run}/c{index}" }

fn Model.family(self) -> Family {
  var family = Family { runs: [], checkpoints: [] }
  for run_number, parent in @parents {
    var lines = "", hours = 100
    for time in 0..=end {
      lines.add("{time} {hours}\n")
      hours += step_hours(run_number, time)
    }

    family.runs.push(run("r{run_number}", lines, parent.map(index => @path(index)) else ""))
  }

  for index, checkpoint in @checkpoints {
    writable = match checkpoint.state {
      :whole => complete(@path(index), F64(checkpoint.time), checkpoint.bytes)
      :broken => damaged(@path(index), F64(checkpoint.time), checkpoint.bytes)
      :unsealed => unsealed(@path(index), checkpoint.bytes)
    }

    family.checkpoints.push(Checkpoint {
      ..writable,
      is_write_protected: checkpoint.is_write_protected,
    })
  }

  family
}

fn Model.must_stay(self, index: Int) -> Bool {
  this = @checkpoints[index]
  whole = @checkpoints.filter(other => other.run == this.run and other.state == :whole)
  @parents.has(index)
    or this.is_write_protected
    or this.state == :unsealed
    or whole.all(other => other.time <= this.time)
}

// Steps back from a moment, one unit of time at a time, until it meets a whole survivor.
fn Model.hours(self, kept: [Bool], run_number: Int, time: Int) -> Int? {
  for index, here in @checkpoints {
    if kept[index] and here.state == :whole and here.run == run_number and here.time == time {
      return 0
    }
  }

  if @parents[run_number] is some(parent) and time <= @checkpoints[parent].time {
    return @hours(kept, @checkpoints[parent].run, time)
  }

  if time == 0 { return none }
  earlier = try @hours(kept, run_number, time - 1)
  earlier + step_hours(run_number, time - 1)
}

// Returns none if the choice drops what must stay, or leaves a moment out of reach.
fn Model.longest(self, kept: [Bool]) -> Int? {
  for index, is_kept in kept {
    if not is_kept and @must_stay(index) { return none }
  }

  var longest = 0
  for (run_number, time) in @wanted { longest = max(longest, try @hours(kept, run_number, time)) }
  longest
}

fn Model.bytes(self, kept: [Bool]) -> Int {
  List.filled_by(kept.size, at => if kept[at] { @checkpoints[at].bytes } else { 0 }).sum()
}

fn check_against_model(model: Model, budget: Int) {
  family = model.family()
  targets =
    model.wanted.map(((run_number, time)) => Target { run: "r{run_number}", time: F64(time) })
  allowed = all_subsets(model.checkpoints.size).filter(kept => model.longest(kept) is not none)
  if allowed.is_empty() {
    expect make(family, targets, budget) fails :no_restart_point(_)
    return
  }

  affordable = allowed.filter(kept => model.bytes(kept) <= budget)
  if affordable.is_empty() {
    least = allowed.map(kept => model.bytes(kept)).min() else panic("something is allowed")
    expect make(family, targets, budget) fails :budget_too_small(least)
    return
  }

  plan = make(family, targets, budget)
  expect affordable.has(plan.kept)
  expect model.longest(plan.kept) == affordable.filter_map(kept => model.longest(kept)).min()
  for index, checkpoint in model.checkpoints {
    expect plan.kept[index] or model.bytes(plan.kept) + checkpoint.bytes > budget
  }

  for at, (run_number, time) in model.wanted {
    restart = plan.restarts[at]
    alone = List.filled_by(plan.kept.size, index => index == restart.checkpoint)
    expect plan.kept[restart.checkpoint]
    expect model.hours(plan.kept, run_number, time).map(hours => hours * 3600) == restart.cost
    expect model.hours(alone, run_number, time).map(hours => hours * 3600) == restart.cost
  }
}

test "a plan is as good as the best that the model finds by trying everything" (seed: u32) {
  var rng = random.new(seed)
  for _ in 0..5 {
    model = random_model(edit rng)
    total = model.checkpoints.sum(checkpoint => checkpoint.bytes)
    check_against_model(model, total - rng.below(total / 2 + 1))
  }
}
