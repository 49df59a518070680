import random
import ./trees { Tree, all_subsets, random_tree }

// One run, with a checkpoint at each of `spent` and a step at each of `wanted`.
fn one_run(spent: [Size], wanted: [Size]) -> List<Chain> {
  wanted.map(step => {
    var chain = List<Restart>()
    for checkpoint, at in reverse spent {
      if at <= step { chain.push(Restart { checkpoint, cost: step - at }) }
    }

    chain
  })
}

test "survivors crowd into the costly late stretch" {
  spent: List<Size> = [0, 1, 2, 10, 40, 100]
  expect choose([1; 6], one_run(spent, spent), 3) == [true, false, false, false, true, true]
}

test "a step that has to be costly doesn't excuse the others" {
  chains = one_run([0, 10, 20], [15, 1000])
  expect choose([1, 2, 1], chains, 3) == [false, true, true]
}

test "no room is spent on a nearer restart that costs the same" {
  chains = one_run([0, 1, 10, 10], [1, 100])
  expect choose([1, 2, 1, 2], chains, 3) == [false, true, true, false]
}

test "the least room is that of the smallest checkpoint that would do" {
  expect least_room([5, 3], one_run([0, 10], [10])) == 3
}

// Returns each step's cost, or none if one of them has no restart.
fn costs_with(tree: Tree, kept: [Bool]) -> List<Size>? {
  var costs = List<Size>()
  for chain in tree.chains {
    usable = chain.filter(restart => kept[restart.checkpoint]).map(restart => restart.cost)
    costs.push(try usable.min())
  }

  costs
}

fn check_against_all_subsets(tree: Tree, room: Int) {
  affordable = all_subsets(tree.sizes.size).filter(subset => tree.bytes(subset) <= room)
  rivals = affordable.filter_map(subset => costs_with(tree, subset))
  expect rivals.is_empty() == (least_room(tree.sizes, tree.chains) > room)
  if rivals.is_empty() { return }

  kept = choose(tree.sizes, tree.chains, room)
  costs = costs_with(tree, kept) else panic("a step has no restart")
  expect tree.bytes(kept) <= room
  expect tree.chains.filter_map(chain => best_restart(chain, kept)?.cost) == costs
  for rival in rivals {
    expect (costs.max() else 0) <= (rival.max() else 0)

    // No rival is better for one step without being worse for another.
    differences = List.filled_by(costs.size, step => rival[step] - costs[step])
    expect rival == costs or differences.any(difference => difference > 0)
  }
}

test "no subset that fits does better" (seed: u32) {
  var rng = random.new(seed)
  for _ in 0..10 {
    tree = random_tree(edit rng)
    check_against_all_subsets(tree, rng.below(tree.sizes.sum() + 1))
  }
}

// Tries one narrowing at a time, from the costliest down, each on the whole family.
fn plain_choice(tree: Tree, room: Int, riders: Set<Size>) -> List<Bool> {
  var narrowings = List<(Int, Size, Size)>()
  for step, chain in tree.chains {
    for count in 1..chain.size {
      if chain[count - 1].cost < chain[count].cost and not riders.has(step) {
        narrowings.push((-chain[count].cost, step, count))
      }
    }
  }

  var widths: List<Size> = tree.chains.map(chain => chain.size)
  for (_, step, count) in narrowings.sorted() {
    var trial = copy widths
    trial[step] = count
    if cover.fewest_bytes(tree.sizes, tree.chains, trial) <= room { widths = trial }
  }

  cover.smallest(tree.sizes, tree.chains, widths)
}

test "the search keeps just what the plain one would, however the ties fall" (seed: u32) {
  var rng = random.new(seed)
  for _ in 0..10 {
    var tree = random_tree(edit rng, most_checkpoints: 40, most_steps: 40), riders = Set<Size>()
    if rng.choice(tree.chains) is some(chain) {
      riders.add(tree.chains.size)
      tree.chains.push(chain)
    }

    room = least_room(tree.sizes, tree.chains) + rng.below(tree.sizes.sum() / 2 + 1)
    expect choose(tree.sizes, tree.chains, room, riders) == plain_choice(tree, room, riders)
  }
}
