import ./families { complete, run }
import ./family { Family }

// Checkpoints at times 0 to 8, of which the last costs as much as all the others together.
fn steep_run() -> History {
  History.of(Family {
    runs: [run("r", "0 0\n4 4\n6 32\n7 64\n8 128")],
    checkpoints: List.filled_by(9, n => complete("r/{n}", F64(n))),
  })
}

const newest_only = [false, false, false, false, false, false, false, false, true]

test "the start of history comes first, and then the widest gaps in cost" {
  expect preferences(steep_run(), [1; 9], newest_only, 4) == [0, 7, 6, 5]
}

test "a checkpoint that doesn't fit is passed over" {
  expect preferences(steep_run(), [1, 1, 1, 1, 1, 1, 1, 9, 1], newest_only, 2) == [0, 6]
  expect preferences(steep_run(), [1; 9], newest_only, 0) == []
}

test "a branch's first checkpoint is measured from its fork" {
  history = History.of(Family {
    runs: [run("r", "0 0"), run("s", "0 0\n10 10", parent: "r/a"), run("new", "", parent: "r/a")],
    checkpoints: [
      complete("r/a", 0.0),
      complete("s/b", 1.0),
      complete("s/c", 5.0),
      complete("s/d", 10.0),
    ],
  })

  expect preferences(history, [1; 4], [true, false, false, true], 9) == [2, 1]
}
