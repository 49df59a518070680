import ./families { asking, complete, run }
import ./plan

test "the early check leaves to the reading what a corrupt checkpoint would explain" {
  // r/a is before the costs begin, and r/d after they end.
  family = Family {
    runs: [run("r", "1 0\n3 9")],
    checkpoints: [
      complete("r/a", 0.0),
      complete("r/b", 2.0),
      complete("r/c", 3.0),
      complete("r/d", 9.0),
    ],
  }

  check(family, asking("r@1"), 40)
  check(family, asking("r@2"), 20)
  expect check(family, asking("r@2"), 19) fails Refusal.budget_too_small(20)
  expect check(family, asking("r@4"), 40) fails Inconsistency.no_cost(_)
}

test "the early check lets a cost overflow, since the far restart may be corrupt" {
  var family = Family { runs: [run("r0", "0 0\n1 1e12")], checkpoints: [complete("r0/a", 1.0)] }
  for n in 1..30 {
    family.runs.push(run("r{n}", "{n} 0\n{n + 1} 1e12", parent: "r{n - 1}/a"))
    family.checkpoints.push(complete("r{n}/a", F64(n + 1)))
  }

  check(family, asking("r29@30"), 300)
  expect plan.make(family, asking("r29@30"), 300) fails Inconsistency.cost_overflows(_)
}
