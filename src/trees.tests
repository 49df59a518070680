// Generated family trees, by default small enough that a test can try every set of survivors.
import random
import ./cover { Chain, Restart }

pub data Tree { sizes: List<Size>, chains: List<Chain> }

// Sizes and costs come from a small range, so that there are ties and zeros.
pub fn random_tree(edit rng: random.Rng, most_checkpoints: Int = 9, most_steps: Int = 7) -> Tree {
  var sizes = List<Size>(), to_checkpoint = List<Chain>()
  for checkpoint in 0..1 + rng.below(most_checkpoints) {
    var chain: Chain = [Restart { checkpoint, cost: 0 }]
    if checkpoint > 0 and rng.below(10) > 0 {
      parent = if rng.below(2) == 0 { checkpoint - 1 } else { rng.below(checkpoint) }
      chain.append(later(to_checkpoint[parent], rng.below(8)))
    }

    sizes.push(rng.below(9))
    to_checkpoint.push(chain)
  }

  var chains = List<Chain>()
  for _ in 0..rng.below(most_steps + 1) {
    nearest = rng.below(sizes.size)
    chains.push(later(to_checkpoint[nearest], rng.below(5)))
  }

  Tree { sizes, chains }
}

fn later(chain: Chain, extra: Size) -> Chain {
  chain.map(restart => Restart { ..restart, cost: restart.cost + extra })
}

pub fn all_subsets(count: Size) -> List<List<Bool>> {
  List.filled_by(1 << count, bits => List.filled_by(count, index => ((bits >> index) & 1) == 1))
}

pub fn Tree.bytes(self, kept: [Bool]) -> Int {
  List.filled_by(@sizes.size, index => if kept[index] { @sizes[index] } else { 0 }).sum()
}
