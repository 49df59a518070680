// Chooses the survivors that the wanted moments need: first to make the longest recomputation as
// short as the room allows, and then to shorten the others, longest first.
import ./cover { Chain, Restart, is_cover, total_bytes }

pub data TooLittleRoom { needed: Int }

// Every moment has a survivor that it can be recomputed from for at most `limit`.
pub spec fn is_within(chains: [Chain], kept: [Bool], limit: Int) -> Bool {
  every chain in chains {
    any restart in chain {
      kept.get(restart.checkpoint) == true and restart.cost <= limit
    }
  }
}

// Limits a moment to its `reach` nearest restarts, which rules out all that cost `cost` or more.
data Cut { moment: Size, reach: Size, cost: Size }

// Returns which checkpoints to keep. Every chain has to have a restart in it. No room is spent on
// the `riders`, which are moments that never cost more than some other one does.
pub fn choose(sizes: [Size], chains: [Chain], room: Int, riders: Set<Size> = Set()) -> List<Bool> {
  claim if succeeds {
    result.size == sizes.size
      and total_bytes(sizes, result) <= room
      and every at, size in sizes { size > 0 or result[at] }
  }

  // Whatever limit on the longest recomputation another choice meets, this one meets too.
  claim if succeeds {
    every rival: List<Bool>, limit: Int {
      if total_bytes(sizes, rival) <= room and is_within(chains, rival, limit) {
        is_within(chains, result, limit)
      }
    }
  }

  // It only gives up when no choice would do.
  claim if fails {
    every rival: List<Bool>, limit: Int {
      if is_within(chains, rival, limit) { total_bytes(sizes, rival) > room }
    }
  }

  needed = least_room(sizes, chains)
  if needed > room { fail TooLittleRoom { needed } }

  // The search isn't proved, so its answer is checked against a bound that is.
  kept = cover.smallest(sizes, chains, shortest_reach(sizes, chains, room, riders))
  if cover.bytes_kept(sizes, kept) > room { panic("the survivors don't fit") }
  if not chains.is_empty() and not is_unbeatable(sizes, chains, room, longest_cost(chains, kept)) {
    panic("other survivors might do better")
  }

  kept
}

// Returns the fewest bytes that give every moment a restart, however costly.
pub fn least_room(sizes: [Size], chains: [Chain]) -> Int {
  cover.fewest_bytes(sizes, chains, chains.map(chain => chain.size))
}

fn longest_cost(chains: [Chain], kept: [Bool]) -> Size {
  claim is_within(chains, kept, result)

  var longest = Size(0)
  for chain in chains {
    restart = best_restart(chain, kept) else panic("a moment has no survivor")
    longest = max(longest, restart.cost)
  }

  longest
}

// Returns true only if nothing that fits gets every moment's cost below `longest`.
fn is_unbeatable(sizes: [Size], chains: [Chain], room: Int, longest: Size) -> Bool {
  claim every rival: List<Bool>, limit: Int {
    if result and limit < longest and is_within(chains, rival, limit) {
      total_bytes(sizes, rival) > room
    }
  }

  reach = chains.map(chain => reach_below(chain, longest))
  reach.has(0) or cover.fewest_bytes(sizes, chains, reach) > room
}

fn reach_below(chain: Chain, cost: Size) -> Size {
  claim every at, restart in chain { at < result or restart.cost >= cost }

  if chain.find_last_where(restart => restart.cost < cost) is some(at) { at + 1 } else { 0 }
}

// Returns the cheapest restart among the survivors.
pub fn best_restart(chain: Chain, kept: [Bool]) -> Restart? {
  claim if result is some(best) {
    chain.has(best) and kept[best.checkpoint] and every other in chain {
      if kept.get(other.checkpoint) == true { best.cost <= other.cost }
    }
  }

  survivors = chain.filter(restart => kept[restart.checkpoint])
  survivors.min_by(restart => restart.cost)
}

// Rules out restarts from the costliest down. When ruling one out would overfill the room, its
// moment is settled, and the others go on. Cuts are tried in batches, which double while they fit
// and halve when they don't, since a cover for each cut would be too slow.
//
// A cut that fails shows that none of the checkpoints that it left can be kept. So a cut that
// leaves only such checkpoints needs no trial, which settles all the steps of a long part at once.
fn shortest_reach(sizes: [Size], chains: [Chain], room: Int, riders: Set<Size>) -> List<Size> {
  cuts = costliest_first(chains)
  var reach: List<Size> = chains.map(chain => chain.size)
  var is_unaffordable = List.filled(sizes.size, false)

  // No cut is tried that would leave a moment this many restarts, or fewer.
  var too_few =
    List.filled_by(chains.size, moment => if riders.has(moment) { chains[moment].size } else { 0 })
  var done = 0, batch_size = 1
  while done < cuts.size {
    batch = cuts[done..].first_items(batch_size)
    var trial = copy reach
    for cut in batch {
      if cut.reach > too_few[cut.moment] { trial[cut.moment] = cut.reach }
    }

    if trial == reach or cover.fewest_bytes(sizes, chains, trial) <= room {
      reach = trial
      done += batch.size
      batch_size = batch.size * 2
    } else if batch.size > 1 {
      batch_size = batch.size / 2
    } else {
      failed = batch[0]
      for restart in chains[failed.moment][..failed.reach] {
        is_unaffordable[restart.checkpoint] = true
      }

      for moment, chain in chains {
        while chain.get(too_few[moment]) is some(next) and is_unaffordable[next.checkpoint] {
          too_few[moment] += 1
        }
      }
    }
  }

  reach
}

fn costliest_first(chains: [Chain]) -> List<Cut> {
  var cuts = List<Cut>()
  for moment, chain in chains {
    for reach in 1..chain.size {
      // A cut between equal costs would gain nothing, and could use room that another moment needs.
      cost = chain[reach].cost
      if chain[reach - 1].cost < cost { cuts.push(Cut { moment, reach, cost }) }
    }
  }

  cuts.sort_by_int(cut => -cut.cost)
  cuts
}
