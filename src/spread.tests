import random
import ./families { complete, run }
import ./family { Family }

// Checkpoints at times 0 to 8, of which the last costs as much as all the others together.
fn steep_run() -> History {
  History.of(Family {
    runs: [run("r", "0 0\n4 4\n6 32\n7 64\n8 128")],
    checkpoints: List.filled_by(9, n => complete("r/{n}", F64(n))),
  })
}

const newest_only = [false, false, false, false, false, false, false, false, true]

test "the start of history comes first, and then the widest gaps in cost" {
  expect preferences(steep_run(), [1; 9], newest_only, 4) == [0, 7, 6, 5]
}

test "a checkpoint that doesn't fit is passed over" {
  expect preferences(steep_run(), [1, 1, 1, 1, 1, 1, 1, 9, 1], newest_only, 2) == [0, 6]
  expect preferences(steep_run(), [1; 9], newest_only, 0) == []
}

test "a branch's first checkpoint is measured from its fork" {
  history = History.of(Family {
    runs: [run("r", "0 0"), run("s", "0 0\n10 10", parent: "r/a"), run("new", "", parent: "r/a")],
    checkpoints: [
      complete("r/a", 0.0),
      complete("s/b", 1.0),
      complete("s/c", 5.0),
      complete("s/d", 10.0),
    ],
  })

  expect preferences(history, [1; 4], [true, false, false, true], 9) == [2, 1]
}

// Looks through every run for each checkpoint that it picks.
fn plain_preferences(history: History, sizes: [Size], kept: [Bool], room: Int) -> List<Size> {
  var chosen = copy kept, left = room, order = List<Size>()
  loop {
    var offers = List<Candidate>()
    for _, timeline in history.timelines {
      for_each_candidate(timeline, chosen, candidate => offers.push(candidate))
    }

    offers.retain(offer => sizes[offer.checkpoint] <= left)
    offers.sort_by(offer => (not offer.is_first, -offer.gap))
    next = offers.first() else return order
    chosen[next.checkpoint] = true
    left -= sizes[next.checkpoint]
    order.push(next.checkpoint)
  }
}

test "the runs share the room as they would if each pick looked through them all" (seed: u32) {
  var rng = random.new(seed), family = Family { runs: [], checkpoints: [] }, kept = List<Bool>()
  for number in 0..1 + rng.below(6) {
    parent = if number > 0 and rng.below(2) == 0 { "r{rng.below(number)}/0" } else { "" }
    family.runs.push(run("r{number}", "0 0\n9 {9 * rng.below(3)}", parent))
    last = rng.below(9)
    for time in 0..=last {
      family.checkpoints.push(complete("r{number}/{time}", F64(time), rng.below(5)))
      kept.push(time == last or rng.below(6) == 0)
    }
  }

  history = History.of(family)
  sizes = family.checkpoints.map(checkpoint => checkpoint.bytes)
  room = rng.below(sizes.sum() + 1)
  expect preferences(history, sizes, kept, room) == plain_preferences(history, sizes, kept, room)
}
