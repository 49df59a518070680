import ./families { complete, damaged, run, three_runs, unsealed }

fn protections(family: Family) -> List<Protection?> {
  landmarks = Landmarks.of(family)
  family.checkpoints.map(checkpoint => landmarks.protection(checkpoint))
}

fn one_run(take checkpoints: List<Checkpoint>) -> Family {
  Family { runs: [run("r", "")], checkpoints }
}

test "branch points stay, even damaged ones, and so does each run's newest" {
  expect protections(three_runs())
    == [none, :branch_point, :newest, :branch_point, :newest, :newest]
}

test "newest goes by simulation time, and every checkpoint in a tie stays" {
  expect protections(one_run([complete("r/a", 9.0), complete("r/b", 9.0), complete("r/c", 1.0)]))
    == [:newest, :newest, none]
}

test "a damaged checkpoint doesn't displace the newest complete one" {
  expect protections(one_run([damaged("r/a", 1.0), complete("r/b", 2.0), damaged("r/c", 1e300)]))
    == [none, :newest, :in_doubt]
}

test "what may still be being written stays" {
  expect protections(one_run([unsealed("r/a"), damaged("r/b", 1.0)])) == [:in_doubt, :in_doubt]
}
