import random
import ./families { address, asking, complete, damaged, run, three_runs, unsealed }
import ./family { Checkpoint }
import ./slips
import ./trees { all_subsets }

fn survivors(family: Family, entries: [Entry], budget: Int) -> Text {
  var names = ""
  for index, is_kept in make(family, entries, budget).kept {
    if is_kept { names.add(family.checkpoints[index].address.name) }
  }

  names
}

test "a budget that can't hold what must stay is refused" {
  late = asking("base@2")
  expect survivors(three_runs(), late, 50) == "bcdef"
  expect make(three_runs(), late, 49) fails :budget_too_small(50)
  expect make(three_runs(), asking("base@0.5"), 59) fails :budget_too_small(60)
}

test "a damaged checkpoint is the first to go, and is no restart point" {
  family = Family {
    runs: [run("r", "0 0\n9 9")],
    checkpoints: [damaged("r/a", 0.0), complete("r/b", 1.0), complete("r/c", 2.0)],
  }

  expect survivors(family, [], 30) == "abc"
  expect survivors(family, [], 29) == "bc"
  expect make(family, asking("r@0.5"), 30) fails :no_restart_point(_)
}

test "an empty family needs no room, and an immense one is refused" {
  expect survivors(Family { runs: [], checkpoints: [] }, [], 0) == ""
  immense = [unsealed("r/a", 1 << 56), unsealed("r/b", 1 << 56)]
  expect make(Family { runs: [], checkpoints: immense }, [], 0) fails :too_many_bytes
}

test "no room goes to a cut that leaves a part as costly as it was" {
  family = Family {
    runs: [run("r", "0 0\n1 100\n2 100\n3 110\n4 120")],
    checkpoints: List.filled_by(
      5,
      time => complete("r/{time}", F64(time), if time == 2 { 99 } else { 10 }),
    ),
  }

  expect survivors(family, asking("r@0..2 r@3"), 30) == "034"
}

// The rest is a model, written from the spec. Times are whole numbers up to `end`, and the step
// from time t in run r costs `step_hours[r][t]`.
const end = 6

data ModelCheckpoint { run: Int, time: Int, bytes: Size, state: State, is_write_protected: Bool }
type State = whole | broken | unsealed
data ModelEntry { run: Int, from: Int, to: Int, form: Form }
type Form = moment | closed | open

data Model {
  parents: List<Int?>,
  step_hours: List<List<Int>>,
  checkpoints: List<ModelCheckpoint>,
  wanted: List<ModelEntry>,
}

data Row { entry: Int, from: Int, to: Int, hours: Int }

fn random_model(edit rng: random.Rng, has_stretches: Bool) -> Model {
  var model = Model { parents: [], step_hours: [], checkpoints: [], wanted: [] }
  for run_number in 0..1 + rng.below(3) {
    var parent: Int? = none, start = 0
    if run_number > 0 {
      at = rng.below(model.checkpoints.size)
      if model.checkpoints[at].state != :unsealed {
        (parent, start) = (at, model.checkpoints[at].time)
      }
    }

    model.parents.push(parent)
    model.step_hours.push(List.filled_by(end + 1, time => (run_number + 1) * time * time))
    for _ in 0..1 + rng.below(if run_number == 0 { 6 } else { 2 }) {
      state: State = match rng.below(12) {
        0 => :unsealed
        1 | 2 => :broken
        else => :whole
      }

      time = start + rng.below(end + 1 - start)
      bytes = rng.below(6)
      is_write_protected = rng.below(8) == 0
      model.checkpoints.push(ModelCheckpoint {
        run: run_number,
        time,
        bytes,
        state,
        is_write_protected,
      })
    }
  }

  for _ in 0..rng.below(4) {
    from = 2 + rng.below(end - 1)
    (form, to): (Form, Int) = match rng.below(if has_stretches { 4 } else { 1 }) {
      0 => (:moment, from)
      1 => (:open, end)
      else => (:closed, from + rng.below(end + 1 - from))
    }

    model.wanted.push(ModelEntry { run: rng.below(model.parents.size), from, to, form })
  }

  model
}

fn ModelEntry.text(self) -> Text {
  match @form {
    :moment => "r{@run}@{@from}"
    :closed => "r{@run}@{@from}..{@to}"
    :open => "r{@run}@{@from}.."
  }
}

fn Model.entries(self) -> List<Entry> { asking(@wanted.map(asked => asked.text()).join(" ")) }

fn Model.path(self, index: Int) -> Text { "r{@checkpoints[index].run}/c{index}" }

fn Model.family(self) -> Family {
  var family = Family { runs: [], checkpoints: [] }
  for run_number, parent in @parents {
    var lines = "", hours = 100
    for time in 0..=end {
      lines.add("{time} {hours}\n")
      hours += @step_hours[run_number][time]
    }

    family.runs.push(run("r{run_number}", lines, parent.map(index => @path(index)) else ""))
  }

  for index, checkpoint in @checkpoints {
    writable = match checkpoint.state {
      :whole => complete(@path(index), F64(checkpoint.time), checkpoint.bytes)
      :broken => damaged(@path(index), F64(checkpoint.time), checkpoint.bytes)
      :unsealed => unsealed(@path(index), checkpoint.bytes)
    }

    family.checkpoints.push(Checkpoint {
      ..writable,
      is_write_protected: checkpoint.is_write_protected,
    })
  }

  family
}

fn Model.must_stay(self, index: Int) -> Bool {
  this = @checkpoints[index]
  whole = @checkpoints.filter(other => other.run == this.run and other.state == :whole)
  @parents.has(index)
    or this.is_write_protected
    or this.state == :unsealed
    or whole.all(other => other.time <= this.time)
}

fn Model.has_survivor_at(self, kept: [Bool], run_number: Int, time: Int) -> Bool {
  for index, here in @checkpoints {
    if kept[index] and here.state == :whole and here.run == run_number and here.time == time {
      return true
    }
  }

  @parents[run_number] is some(parent)
    and time <= @checkpoints[parent].time
    and @has_survivor_at(kept, @checkpoints[parent].run, time)
}

// Steps back from a moment, one unit of time at a time, until it meets a whole survivor.
fn Model.hours(self, kept: [Bool], run_number: Int, time: Int) -> Int? {
  if @has_survivor_at(kept, run_number, time) { return 0 }

  if @parents[run_number] is some(parent) and time <= @checkpoints[parent].time {
    return @hours(kept, @checkpoints[parent].run, time)
  }

  if time == 0 { return none }
  earlier = try @hours(kept, run_number, time - 1)
  earlier + @step_hours[run_number][time - 1]
}

// The run that computed the step from `time` on the way to a later moment of this one.
fn Model.computer(self, run_number: Int, time: Int) -> Int {
  if @parents[run_number] is some(parent) and time < @checkpoints[parent].time {
    return @computer(@checkpoints[parent].run, time)
  }

  run_number
}

// Walks along each entry, and begins a new row wherever a whole survivor is at that very moment.
fn Model.rows(self, kept: [Bool]) -> List<Row>? {
  var rows = List<Row>()
  for entry, asked in @wanted {
    hours = try @hours(kept, asked.run, asked.from)
    var row = Row { entry, from: asked.from, to: asked.from, hours }
    for time in asked.from..asked.to {
      if time > asked.from and @has_survivor_at(kept, asked.run, time) {
        rows.push(row)
        row = Row { entry, from: time, to: time, hours: 0 }
      }

      row.to += 1
      row.hours += @step_hours[@computer(asked.run, time)][time]
    }

    rows.push(row)
  }

  rows
}

// Returns none if the choice drops what must stay, or leaves a moment out of reach.
fn Model.longest(self, kept: [Bool]) -> Int? {
  for index, is_kept in kept {
    if not is_kept and @must_stay(index) { return none }
  }

  rows = try @rows(kept)
  rows.map(row => row.hours).max() else 0
}

fn Model.bytes(self, kept: [Bool]) -> Int {
  List.filled_by(kept.size, at => if kept[at] { @checkpoints[at].bytes } else { 0 }).sum()
}

fn check_against_model(model: Model, budget: Int) {
  family = model.family()
  entries = model.entries()
  allowed = all_subsets(model.checkpoints.size).filter(kept => model.longest(kept) is not none)
  if allowed.is_empty() {
    expect make(family, entries, budget) fails :no_restart_point(_)
    return
  }

  affordable = allowed.filter(kept => model.bytes(kept) <= budget)
  if affordable.is_empty() {
    least = allowed.map(kept => model.bytes(kept)).min() else panic("something is allowed")
    expect make(family, entries, budget) fails :budget_too_small(least)
    return
  }

  plan = make(family, entries, budget)
  expect affordable.has(plan.kept)
  expect model.longest(plan.kept) == affordable.filter_map(kept => model.longest(kept)).min()
  for index, checkpoint in model.checkpoints {
    expect plan.kept[index] or model.bytes(plan.kept) + checkpoint.bytes > budget
  }

  rows = model.rows(plan.kept) else panic("the choice is allowed")
  expect plan.parts.size == rows.size
  for at, row in rows {
    Part { span, restart } = plan.parts[at]
    run_number = model.wanted[row.entry].run
    expect span
      == Span { entry: row.entry, run: "r{run_number}", start: F64(row.from), end: F64(row.to) }
    expect plan.kept[restart.checkpoint] and restart.cost == row.hours * 3600

    alone = List.filled_by(plan.kept.size, index => index == restart.checkpoint)
    expect model.hours(alone, run_number, row.to) == row.hours
    for time in row.from..=row.to {
      expect model.hours(alone, run_number, time) is some(hours) and hours <= row.hours
    }
  }
}

fn check_random_models(seed: u32, has_stretches: Bool) {
  var rng = random.new(seed)
  for _ in 0..5 {
    model = random_model(edit rng, has_stretches)
    total = model.checkpoints.sum(checkpoint => checkpoint.bytes)
    check_against_model(model, total - rng.below(total / 2 + 1))
  }
}

test "a plan is as good as the best that the model finds by trying everything" (seed: u32) {
  check_random_models(seed, has_stretches: false)
}

test "so is a plan for stretches, and its rows are the model's" (seed: u32) {
  check_random_models(seed, has_stretches: true)
}

// Rows that cost nothing are left out, since they can't be shortened.
fn Model.longest_first(self, kept: [Bool]) -> List<Int>? {
  rows = try @rows(kept)
  rows.map(row => row.hours).filter(hours => hours > 0).sorted().reversed()
}

// The order of the entries settles a tie, so there are none here: each step costs its own power of
// two, or nothing, and every branch can restart at its branch point.
fn model_without_ties(edit rng: random.Rng) -> Model {
  var model = random_model(edit rng, has_stretches: true)

  // A lone run gets a checkpoint at every time, so that the entries compete for many.
  if model.parents.size == 1 {
    model.checkpoints = List.filled_by(end + 1, time => {
      ModelCheckpoint {
        run: 0,
        time,
        bytes: 1 + rng.below(3),
        state: :whole,
        is_write_protected: false,
      }
    })

    model.wanted.push(ModelEntry { run: 0, from: 0, to: 1 + rng.below(end), form: :closed })
  }

  var powers = List.filled_by(3 * (end + 1), exponent => 1 << exponent)
  rng.shuffle(edit powers)
  for edit steps in model.step_hours {
    for edit hours in steps {
      power = powers.pop() else panic("there are at most three runs")
      hours = if rng.below(4) == 0 { 0 } else { power }
    }
  }

  for parent in model.parents.filter_map(parent => parent) {
    model.checkpoints[parent].state = :whole
  }

  model
}

test "the rest of the room shortens the other rows, longest first" (seed: u32) {
  var rng = random.new(seed)
  for _ in 0..5 {
    model = model_without_ties(edit rng)
    allowed = all_subsets(model.checkpoints.size).filter(kept => model.longest(kept) is not none)
    budget = model.bytes(rng.choice(allowed) else continue)
    affordable = allowed.filter(kept => model.bytes(kept) <= budget)
    plan = make(model.family(), model.entries(), budget)
    expect model.longest_first(plan.kept)
      == affordable.filter_map(kept => model.longest_first(kept)).min()
  }
}

test "a listed entry is planned for as if it had stopped where its run has" (seed: u32) {
  var rng = random.new(seed)
  model = random_model(edit rng, has_stretches: true)
  budget = rng.below(model.checkpoints.sum(checkpoint => checkpoint.bytes) + 1)
  var family = model.family(), lines = "", rests = List<Text?>()
  for asked in model.wanted {
    overshoots = asked.form == :closed and asked.to == end
    written = ModelEntry { ..asked, to: if overshoots { 9 } else { asked.to } }
    lines.add("{written.text()}\n")
    rests.push(if overshoots { "r{asked.run}@{end}..9" } else { none })
  }

  for beyond in ["r0@6.5", "r0@7..", "r0@7..8"] {
    lines.add("{beyond}\n")
    rests.push(beyond)
  }

  family.listed = wanted.parse_list(lines, family.runs.map(each => each.name))
  expected = make(model.family(), model.entries(), budget) catch Refusal(refusal) {
    _ = make(family, [], budget) catch Refusal(same) {
      expect same == refusal
      return
    }

    panic("the list has to be refused too")
  }

  plan = make(family, [], budget)
  expect plan.kept == expected.kept and plan.parts == expected.parts
  expect plan.waiting.map(rest => rest?.text()) == rests
}

test "the early check refuses what a plan would if nothing is corrupt, and nothing else" (
  seed: u32,
) {
  var rng = random.new(seed)
  model = random_model(edit rng, has_stretches: true)
  budget = rng.below(model.checkpoints.sum(checkpoint => checkpoint.bytes) + 1)
  var early: Refusal? = none, late: Refusal? = none
  slips.check(model.family(), model.entries(), budget) catch Refusal(refusal) { early = refusal }
  _ = make(model.family(), model.entries(), budget) catch Refusal(refusal) { late = refusal }
  expect early == late
}

// Chooses with a chain for every step, however many entries want it.
fn plain_choice(family: Family, entries: [Entry], budget: Int) -> (List<Bool>, List<Part>) {
  history = History.of(family)
  steps = spans.steps(family, history, entries)
  chains = steps.map(step => spans.restarts(family, history, step))
  var riders = Set<Size>()
  for at in 1..steps.size {
    if steps[at].entry == steps[at - 1].entry and chains[at][0].cost == 0 { riders.add(at) }
  }

  Decision { kept, restarts } = allotment.decide(family, history, chains, riders, budget)
  (kept, spans.join(steps, restarts))
}

test "entries that overlap get the plan that they would if nothing were shared" (seed: u32) {
  var rng = random.new(seed)
  for _ in 0..10 {
    var model = random_model(edit rng, has_stretches: true)

    // There are many ties and free steps, which the order of the entries has to settle.
    for edit steps in model.step_hours {
      for edit hours in steps { hours = rng.below(3) }
    }

    for _ in 0..4 {
      from = rng.below(end + 1)
      model.wanted.push(ModelEntry {
        run: rng.below(model.parents.size),
        from,
        to: end,
        form: :open,
      })
    }

    budget = rng.below(model.checkpoints.sum(checkpoint => checkpoint.bytes) + 1)
    plan = make(model.family(), model.entries(), budget) catch Refusal(_) { continue }
    expect (plan.kept, plan.parts) == plain_choice(model.family(), model.entries(), budget)
  }
}
