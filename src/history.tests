import ./families { complete, run, three_runs, unsealed }

// Lists each restart's checkpoint and its cost in hours.
fn ways(family: Family, run_name: Str, time: Time) -> Text {
  chain = History.of(family).restarts(Target { run: run_name, time })
  chain.map(way => "{family.checkpoints[way.checkpoint].address.name}={way.cost / 3600}").join(" ")
}

test "a moment restarts from any complete checkpoint in its own past" {
  expect ways(three_runs(), "base", 2.5) == "b=54 a=55"
  expect ways(three_runs(), "base", 3.0) == "c=0 b=99 a=100"
}

test "a branch goes back through its parent, but never into the parent's later checkpoints" {
  expect ways(three_runs(), "hot", 3.0) == "e=0 b=220 a=221"
}

test "a sibling's checkpoints, and the parent's after the fork, are in no branch's past" {
  costs = "0 0\n9 9"
  family = Family {
    runs: [run("base", costs), run("left", costs, "base/a"), run("right", costs, "base/a")],
    checkpoints: [complete("base/a", 1.0), complete("base/b", 2.0), complete("left/c", 3.0)],
  }

  expect ways(family, "right", 4.0) == "a=3"
  expect ways(family, "left", 4.0) == "c=1 a=3"
  expect ways(family, "base", 4.0) == "b=2 a=3"
}

test "a damaged branch point is passed over, and its stretch is paid for" {
  expect ways(three_runs(), "cold", 3.0) == "b=50 a=51"
}

test "a moment before a run's fork belongs to its ancestor" {
  expect ways(three_runs(), "cold", 1.5) == "b=10 a=11"
  expect ways(three_runs(), "cold", 0.0) == "a=0"
}

test "a branch with no costs yet has its branch time, and nothing later" {
  var family = three_runs()
  family.runs.push(run("new", each("", "0 0\n0.5 1"), parent: "base/b"))
  expect ways(family, "new", 1.0) == "b=0 a=1"
  expect ways(family, "new", 1.5) fails :no_cost(Target { run: "new", .. })
}

test "the order of runs and checkpoints doesn't matter" {
  forward = three_runs()
  backward = Family { runs: forward.runs.reversed(), checkpoints: forward.checkpoints.reversed() }
  expect ways(backward, "cold", 4.0) == "f=0 b=80 a=81"
}

test "a moment that the records don't have is refused" {
  expect ways(three_runs(), "warm", 1.0) fails :no_such_run("warm")
  expect ways(three_runs(), "hot", 3.5) fails :no_cost(Target { run: "hot", .. })
  expect ways(Family { runs: [], checkpoints: [] }, "base", 1.0) fails :no_such_run("base")
}

fn with_branch(parent: Str, time: Time) -> Family {
  Family {
    runs: [run("base", "0 0\n9 9"), run("side", "0 0\n9 9", parent)],
    checkpoints: [complete("base/a", 2.0), unsealed("base/b"), complete("side/c", time)],
  }
}

test "a family that contradicts itself is refused" {
  expect ways(with_branch("base/a", 2.0), "side", 3.0) == "c=1 a=1"
  expect History.of(with_branch("base/typo", 3.0)) fails :no_branch_point("side", _)
  expect History.of(with_branch("base/b", 3.0)) fails :undated_branch_point("side", _)
  expect History.of(with_branch("side/c", 3.0)) fails :own_ancestor("side")
  expect History.of(with_branch("base/a", 1.0)) fails :before_its_fork(_)
  expect History.of(with_branch("base/a", 10.0)) fails :no_cost(_)
}

test "a cost too large to count is refused" {
  var family = Family { runs: [run("r0", "0 0\n1 1e12")], checkpoints: [complete("r0/a", 1.0)] }
  for n in 1..30 {
    family.runs.push(run("r{n}", "{n} 0\n{n + 1} 1e12", parent: "r{n - 1}/a"))
    family.checkpoints.push(complete("r{n}/a", F64(n + 1)))
  }

  expect ways(family, "r29", 30.0) fails :cost_overflows(_)
}
