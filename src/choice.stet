// Chooses the survivors that the steps need: first to make the longest recomputation as short as
// the room allows, and then to shorten the others, longest first. A search proposes them, and
// they're checked here.
import ./cover { Chain, Restart, total_bytes }
import ./search

// Every step has a survivor that it can be recomputed from for at most `limit`.
pub spec fn is_within(chains: [Chain], kept: [Bool], limit: Int) -> Bool {
  every chain in chains {
    any restart in chain {
      kept.get(restart.checkpoint) == true and restart.cost <= limit
    }
  }
}

// Returns which checkpoints to keep. Every chain has to have a restart in it, and `room` has to be
// at least `least_room`. No room is spent on the `riders` (see `demand.is_rider`).
pub fn choose(sizes: [Size], chains: [Chain], room: Int, riders: Set<Size> = Set()) -> List<Bool> {
  claim result.size == sizes.size
    and total_bytes(sizes, result) <= room
    and every at, size in sizes { size > 0 or result[at] }

  // Whatever limit on the longest recomputation another choice meets, this one meets too.
  claim every rival: List<Bool>, limit: Int {
    if total_bytes(sizes, rival) <= room and is_within(chains, rival, limit) {
      is_within(chains, result, limit)
    }
  }

  // The search isn't proved, so its answer is checked against a bound that is.
  kept = cover.smallest(sizes, chains, search.narrowest_widths(sizes, chains, room, riders))
  if cover.bytes_kept(sizes, kept) > room { panic("the survivors don't fit") }
  if not chains.is_empty() and not is_unbeatable(sizes, chains, room, longest_cost(chains, kept)) {
    panic("other survivors might do better")
  }

  kept
}

// Returns the fewest bytes that give every step a restart, however costly.
pub fn least_room(sizes: [Size], chains: [Chain]) -> Int {
  // No choice would do with less.
  claim every rival: List<Bool>, limit: Int {
    if is_within(chains, rival, limit) { total_bytes(sizes, rival) >= result }
  }

  cover.fewest_bytes(sizes, chains, chains.map(chain => chain.size))
}

fn longest_cost(chains: [Chain], kept: [Bool]) -> Size {
  claim is_within(chains, kept, result)

  var longest = Size(0)
  for chain in chains {
    restart = best_restart(chain, kept) else panic("a step has no survivor")
    longest = max(longest, restart.cost)
  }

  longest
}

// Returns true only if nothing that fits gets every step's cost below `longest`.
fn is_unbeatable(sizes: [Size], chains: [Chain], room: Int, longest: Size) -> Bool {
  claim every rival: List<Bool>, limit: Int {
    if result and limit < longest and is_within(chains, rival, limit) {
      total_bytes(sizes, rival) > room
    }
  }

  widths = chains.map(chain => width_below(chain, longest))
  widths.has(0) or cover.fewest_bytes(sizes, chains, widths) > room
}

fn width_below(chain: Chain, cost: Size) -> Size {
  claim every at, restart in chain { at < result or restart.cost >= cost }

  if chain.find_last_where(restart => restart.cost < cost) is some(at) { at + 1 } else { 0 }
}

// Returns the cheapest restart among the survivors.
pub fn best_restart(chain: Chain, kept: [Bool]) -> Restart? {
  claim if result is some(best) {
    chain.has(best) and kept[best.checkpoint] and every other in chain {
      if kept.get(other.checkpoint) == true { best.cost <= other.cost }
    }
  }

  survivors = chain.filter(restart => kept[restart.checkpoint])
  survivors.min_by(restart => restart.cost)
}
