// Chooses the survivors that the wanted moments need: first to make the longest recomputation as
// short as the room allows, and then to shorten the others, longest first.
import ./cover { Chain, Restart }

pub data TooLittleRoom { needed: Int }

// Limits a moment to its `reach` nearest restarts, which rules out all that cost `cost` or more.
data Cut { moment: Size, reach: Size, cost: Size }

// Returns which checkpoints to keep. Every chain has to have a restart in it.
pub fn choose(sizes: [Size], chains: [Chain], room: Int) -> List<Bool> {
  needed = cover.fewest_bytes(sizes, chains, chains.map(chain => chain.size))
  if needed > room { fail TooLittleRoom { needed } }

  cover.smallest(sizes, chains, shortest_reach(sizes, chains, room))
}

// Returns the cheapest restart among the survivors.
pub fn best_restart(chain: Chain, kept: [Bool]) -> Restart? {
  chain.first_where(restart => kept[restart.checkpoint])
}

// Rules out restarts from the costliest down. When ruling one out would overfill the room, its
// moment is settled, and the others go on. Cuts are tried in batches, which double while they fit
// and halve when they don't, since a cover for each cut would be too slow.
fn shortest_reach(sizes: [Size], chains: [Chain], room: Int) -> List<Size> {
  cuts = costliest_first(chains)
  var reach: List<Size> = chains.map(chain => chain.size)
  var is_settled = List.filled(chains.size, false)
  var done = 0, batch_size = 1
  while done < cuts.size {
    batch = cuts[done..].first_items(batch_size)
    var trial = copy reach
    for cut in batch {
      if not is_settled[cut.moment] { trial[cut.moment] = cut.reach }
    }

    if trial == reach or cover.fewest_bytes(sizes, chains, trial) <= room {
      reach = trial
      done += batch.size
      batch_size = batch.size * 2
    } else if batch.size > 1 {
      batch_size = batch.size / 2
    } else {
      is_settled[batch[0].moment] = true
    }
  }

  reach
}

fn costliest_first(chains: [Chain]) -> List<Cut> {
  var cuts = List<Cut>()
  for moment, chain in chains {
    for reach in 1..chain.size {
      // A cut between equal costs would gain nothing, and could use room that another moment needs.
      cost = chain[reach].cost
      if chain[reach - 1].cost < cost { cuts.push(Cut { moment, reach, cost }) }
    }
  }

  cuts.sort_by_int(cut => -cut.cost)
  cuts
}
