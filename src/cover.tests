import random
import ./trees { Tree, all_subsets, random_tree }

fn chain_of(checkpoints: [Size]) -> Chain {
  checkpoints.map(checkpoint => Restart { checkpoint, cost: 0 })
}

test "one large checkpoint above a fork is kept only if it beats one in each branch" {
  chains = [chain_of([1, 0]), chain_of([2, 0])]
  expect smallest([5, 3, 3], chains, [2, 2]) == [true, false, false]
  expect smallest([7, 3, 3], chains, [2, 2]) == [false, true, true]
  expect smallest([5, 3, 3], chains, [1, 2]) == [false, true, true]
}

fn serves_all(tree: Tree, widths: [Size], kept: [Bool]) -> Bool {
  for step, chain in tree.chains {
    if not chain[..widths[step]].any(restart => kept[restart.checkpoint]) { return false }
  }

  true
}

test "the cover is as small as the best of all subsets" (seed: u32) {
  var rng = random.new(seed)
  for _ in 0..10 {
    tree = random_tree(edit rng)
    var widths = List<Size>()
    for chain in tree.chains { widths.push(1 + rng.below(chain.size)) }

    covers = all_subsets(tree.sizes.size).filter(subset => serves_all(tree, widths, subset))
    kept = smallest(tree.sizes, tree.chains, widths)
    expect serves_all(tree, widths, kept)
    expect covers.map(subset => tree.bytes(subset)).min() == tree.bytes(kept)
    expect fewest_bytes(tree.sizes, tree.chains, widths) == tree.bytes(kept)
    expect bytes_kept(tree.sizes, kept) == tree.bytes(kept)
  }
}
