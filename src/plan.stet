// Decides, for a family, a budget and the wanted moments, which checkpoints stay.
import ./choice
import ./cover { Chain, Restart }
import ./family { Family }
import ./history { History, Target }
import ./spread

// `kept` has an item for each of the family's checkpoints, and `restarts` one for each target.
pub data Plan { kept: List<Bool>, restarts: List<Restart> }

pub type Refusal = no_restart_point(Target) | budget_too_small(needed: Int) | too_many_bytes

pub fn make(family: Family, targets: [Target], budget: Int) -> Plan {
  require budget >= 0

  sizes = sizes_of(family)
  history = History.of(family)
  chains = targets.map(target => chain_to(history, target))

  var kept = essentials(family, sizes, chains, budget)
  spare = budget - cover.bytes_kept(sizes, kept)
  fill(edit kept, sizes, budget, spread.preferences(history, sizes, kept, spare))

  // A damaged checkpoint might be repaired from a backup, so it too stays while there's room.
  fill(edit kept, sizes, budget, List.filled_by(sizes.size, index => index))

  restarts = chains.map(chain => {
    choice.best_restart(chain, kept) else panic("every target has a survivor in its chain")
  })

  Plan { kept, restarts }
}

// Checks here, once, that no sum of these can overflow.
fn sizes_of(family: Family) -> List<Size> {
  var total = Size(0)
  for checkpoint in family.checkpoints {
    total = Size.of(total + checkpoint.bytes) else fail Refusal.too_many_bytes
  }

  family.checkpoints.map(checkpoint => checkpoint.bytes)
}

fn chain_to(history: History, target: Target) -> Chain {
  chain = history.restarts(target)
  if chain.is_empty() { fail Refusal.no_restart_point(target) }
  chain
}

// Keeps the protected checkpoints, and those that serve the targets best in the room that's left.
fn essentials(family: Family, sizes: [Size], chains: [Chain], budget: Int) -> List<Bool> {
  protected = family.checkpoints.map(checkpoint => family.protection(checkpoint) is not none)
  reserved = cover.bytes_kept(sizes, protected)
  extra_sizes = List.filled_by(sizes.size, at => if protected[at] { Size(0) } else { sizes[at] })
  choice.choose(extra_sizes, chains, budget - reserved) catch e {
    fail Refusal.budget_too_small(reserved + e.needed)
  }
}

// Also keeps each of `candidates`, in turn, that fits.
fn fill(edit kept: [Bool], sizes: [Size], budget: Int, candidates: [Size]) {
  var used = cover.bytes_kept(sizes, kept)
  for candidate in candidates {
    if not kept[candidate] and used + sizes[candidate] <= budget {
      kept[candidate] = true
      used += sizes[candidate]
    }
  }
}
