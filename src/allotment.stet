// Shares out the budget: first to what must stay, then to the restart points, and then to any other
// checkpoint that fits.
import ./choice { is_within }
import ./cover { Chain, Restart, total_bytes }
import ./family { Family, Landmarks, must_stay }
import ./history { History }
import ./refusal { Refusal }
import ./spread

// `restarts` has an item for each chain.
pub data Decision { kept: List<Bool>, restarts: List<Restart> }

pub spec fn bytes_of(family: Family, kept: [Bool]) -> Int {
  total_bytes(family.checkpoints.map(checkpoint => checkpoint.bytes), kept)
}

pub spec fn is_allowed(family: Family, budget: Int, kept: [Bool]) -> Bool {
  bytes_of(family, kept) <= budget and every at, checkpoint in family.checkpoints {
    if must_stay(family, checkpoint) { kept.get(at) == true }
  }
}

spec fn is_hopeless(family: Family, chains: [Chain], budget: Int) -> Bool {
  every rival: List<Bool>, limit: Int {
    not (is_allowed(family, budget, rival) and is_within(chains, rival, limit))
  }
}

pub fn decide(
  family: Family,
  history: History,
  chains: [Chain],
  riders: Set<Size>,
  budget: Int,
) -> Decision {
  claim if succeeds {
    result.kept.size == family.checkpoints.size and is_allowed(family, budget, result.kept)
  }

  claim if succeeds {
    every at, checkpoint in family.checkpoints {
      result.kept[at] or bytes_of(family, result.kept) + checkpoint.bytes > budget
    }
  }

  claim if succeeds {
    result.restarts.size == chains.size and every at, restart in result.restarts {
      chains[at].has(restart) and result.kept[restart.checkpoint]
    }
  }

  claim if succeeds {
    every at, restart in result.restarts {
      every other in chains[at] {
        if result.kept.get(other.checkpoint) == true { restart.cost <= other.cost }
      }
    }
  }

  claim never fails Refusal.no_restart_point(_)
  claim if fails Refusal.budget_too_small(_) { is_hopeless(family, chains, budget) }

  // No allowed choice has a shorter longest recomputation.
  claim if succeeds {
    every rival: List<Bool>, limit: Int {
      if is_allowed(family, budget, rival) and is_within(chains, rival, limit) {
        every restart in result.restarts { restart.cost <= limit }
      }
    }
  }

  sizes = sizes_of(family)
  var kept = essentials(family, sizes, chains, riders, budget)
  spare = budget - cover.bytes_kept(sizes, kept)
  fill(edit kept, sizes, budget, spread.preferences(history, sizes, kept, spare))

  // A damaged checkpoint might be repaired from a backup, so it too stays while there's room.
  fill(edit kept, sizes, budget, List.filled_by(sizes.size, index => index))

  restarts = chains.map(chain => {
    choice.best_restart(chain, kept) else panic("every step has a survivor in its chain")
  })

  Decision { kept, restarts }
}

// Refuses the budget just if `decide` would, without the search.
pub fn check_budget(family: Family, chains: [Chain], budget: Int) {
  Reserve.of(family, sizes_of(family)).check_room(chains, budget)
}

// Checks here, once, that no sum of these can overflow.
fn sizes_of(family: Family) -> List<Size> {
  var total = Size(0)
  for checkpoint in family.checkpoints {
    total = Size.of(total + checkpoint.bytes) else fail Refusal.too_many_bytes
  }

  family.checkpoints.map(checkpoint => checkpoint.bytes)
}

// Keeps the protected checkpoints, and those that serve the steps best in the room that's left.
fn essentials(
  family: Family,
  sizes: [Size],
  chains: [Chain],
  riders: Set<Size>,
  budget: Int,
) -> List<Bool> {
  proved require sizes == family.checkpoints.map(checkpoint => checkpoint.bytes)

  claim if succeeds {
    result.size == sizes.size and is_allowed(family, budget, result)
  }

  claim if succeeds {
    every rival: List<Bool>, limit: Int {
      if is_allowed(family, budget, rival) and is_within(chains, rival, limit) {
        is_within(chains, result, limit)
      }
    }
  }

  claim if fails {
    fails Refusal.budget_too_small(_) and is_hopeless(family, chains, budget)
  }

  reserve = Reserve.of(family, sizes)
  reserve.check_room(chains, budget)
  choice.choose(reserve.extra_sizes, chains, budget - reserve.bytes, riders)
}

// What must stay takes `bytes`, so in `extra_sizes` it takes no room.
data Reserve { bytes: Int, extra_sizes: List<Size> }

fn Reserve.of(family: Family, sizes: [Size]) -> Reserve {
  proved require sizes.size == family.checkpoints.size

  claim result.extra_sizes.size == sizes.size and every at, checkpoint in family.checkpoints {
    if must_stay(family, checkpoint) { result.extra_sizes[at] == 0 }
  }

  claim every kept: List<Bool> {
    if every at, checkpoint in family.checkpoints {
      not must_stay(family, checkpoint) or kept.get(at) == true
    } {
      total_bytes(sizes, kept) == result.bytes + total_bytes(result.extra_sizes, kept)
    }
  }

  landmarks = Landmarks.of(family)
  protected = family.checkpoints.map(checkpoint => landmarks.protection(checkpoint) is not none)
  Reserve {
    bytes: cover.bytes_kept(sizes, protected),
    extra_sizes: List.filled_by(sizes.size, at => if protected[at] { Size(0) } else { sizes[at] }),
  }
}

// Refuses a budget that can't hold the reserve, with a restart from each chain.
fn Reserve.check_room(self, chains: [Chain], budget: Int) {
  needed = @bytes + choice.least_room(@extra_sizes, chains)
  if needed > budget { fail Refusal.budget_too_small(needed) }
}

// Also keeps each of `candidates`, in turn, that fits.
fn fill(edit kept: [Bool], sizes: [Size], budget: Int, candidates: [Size]) {
  proved require total_bytes(sizes, kept) <= budget

  claim total_bytes(sizes, kept) <= budget
  claim every at, was_kept in old kept { kept[at] or not was_kept }
  claim every at in candidates { kept[at] or total_bytes(sizes, kept) + sizes[at] > budget }

  var used = cover.bytes_kept(sizes, kept)
  for done, candidate in candidates {
    invariant used == total_bytes(sizes, kept) and used <= budget
    invariant every at in candidates[..done] { kept[at] or used + sizes[at] > budget }

    if not kept[candidate] and used + sizes[candidate] <= budget {
      spec before = kept
      kept[candidate] = true
      proof one_more_kept(sizes, before, kept, candidate)
      used += sizes[candidate]
    }
  }
}

proof fn one_more_kept(sizes: [Int], before: [Bool], after: [Bool], added: Int) {
  require 0 <= added < before.size, added < sizes.size, before.size == after.size
  require not before[added], after[added]
  require every at in 0..before.size { at == added or before[at] == after[at] }

  claim total_bytes(sizes, after) == total_bytes(sizes, before) + sizes[added]
}
