// Chooses the survivors that the steps need: first to make the longest recomputation as
// short as the room allows, and then to shorten the others, longest first.
import ./cover { Chain, Cover, Restart, total_bytes }

// Every step has a survivor that it can be recomputed from for at most `limit`.
pub spec fn is_within(chains: [Chain], kept: [Bool], limit: Int) -> Bool {
  every chain in chains {
    any restart in chain {
      kept.get(restart.checkpoint) == true and restart.cost <= limit
    }
  }
}

// Limits a step to its `width` nearest restarts, which rules out all that cost `cost` or more.
data Narrowing { step: Size, width: Size, cost: Size }

// Returns which checkpoints to keep. Every chain has to have a restart in it, and `room` has to be
// at least `least_room`. No room is spent on the `riders`, which are steps that never cost more
// than some other one does.
pub fn choose(sizes: [Size], chains: [Chain], room: Int, riders: Set<Size> = Set()) -> List<Bool> {
  claim result.size == sizes.size
    and total_bytes(sizes, result) <= room
    and every at, size in sizes { size > 0 or result[at] }

  // Whatever limit on the longest recomputation another choice meets, this one meets too.
  claim every rival: List<Bool>, limit: Int {
    if total_bytes(sizes, rival) <= room and is_within(chains, rival, limit) {
      is_within(chains, result, limit)
    }
  }

  // The search isn't proved, so its answer is checked against a bound that is.
  kept = cover.smallest(sizes, chains, narrowest_widths(sizes, chains, room, riders))
  if cover.bytes_kept(sizes, kept) > room { panic("the survivors don't fit") }
  if not chains.is_empty() and not is_unbeatable(sizes, chains, room, longest_cost(chains, kept)) {
    panic("other survivors might do better")
  }

  kept
}

// Returns the fewest bytes that give every step a restart, however costly.
pub fn least_room(sizes: [Size], chains: [Chain]) -> Int {
  // No choice would do with less.
  claim every rival: List<Bool>, limit: Int {
    if is_within(chains, rival, limit) { total_bytes(sizes, rival) >= result }
  }

  cover.fewest_bytes(sizes, chains, chains.map(chain => chain.size))
}

fn longest_cost(chains: [Chain], kept: [Bool]) -> Size {
  claim is_within(chains, kept, result)

  var longest = Size(0)
  for chain in chains {
    restart = best_restart(chain, kept) else panic("a step has no survivor")
    longest = max(longest, restart.cost)
  }

  longest
}

// Returns true only if nothing that fits gets every step's cost below `longest`.
fn is_unbeatable(sizes: [Size], chains: [Chain], room: Int, longest: Size) -> Bool {
  claim every rival: List<Bool>, limit: Int {
    if result and limit < longest and is_within(chains, rival, limit) {
      total_bytes(sizes, rival) > room
    }
  }

  widths = chains.map(chain => width_below(chain, longest))
  widths.has(0) or cover.fewest_bytes(sizes, chains, widths) > room
}

fn width_below(chain: Chain, cost: Size) -> Size {
  claim every at, restart in chain { at < result or restart.cost >= cost }

  if chain.find_last_where(restart => restart.cost < cost) is some(at) { at + 1 } else { 0 }
}

// Returns the cheapest restart among the survivors.
pub fn best_restart(chain: Chain, kept: [Bool]) -> Restart? {
  claim if result is some(best) {
    chain.has(best) and kept[best.checkpoint] and every other in chain {
      if kept.get(other.checkpoint) == true { best.cost <= other.cost }
    }
  }

  survivors = chain.filter(restart => kept[restart.checkpoint])
  survivors.min_by(restart => restart.cost)
}

// Rules out restarts from the costliest down. When ruling one out would overfill the room, its
// step is settled, and the others go on. Narrowings are tried in batches, which double while they
// fit and halve when they don't, since a cover for each narrowing would be too slow.
fn narrowest_widths(sizes: [Size], chains: [Chain], room: Int, riders: Set<Size>) -> List<Size> {
  var search = Search.new(sizes, chains, room, riders)
  narrowings = costliest_first(chains, search.widths)
  var done = 0, batch_size = 1
  while done < narrowings.size {
    batch = narrowings[done..].first_items(batch_size)
    if search.makes(batch) {
      done += batch.size
      batch_size = batch.size * 2
    } else if batch.size > 1 {
      batch_size = batch.size / 2
    } else {
      search.give_up(batch[0])
    }
  }

  search.widths
}

// Steps that may compete for a checkpoint, and the smallest cover of them at present. A narrowing
// only takes a new cover of its own group, so it's tried as quickly in a family of many runs.
data Group { steps: List<Size> = [], cover: Cover = Cover {} }

type Search {
  sizes: List<Size>,
  chains: [Chain],
  widths: List<Size>,
  trial: List<Size>,  // the same as `widths`, except while a batch is tried
  // no narrowing is tried that would leave a step this many restarts, or fewer
  too_few: List<Size>,
  leaders: List<Size>,  // for each step, the checkpoint that its group goes by
  groups: List<Group>,  // for each checkpoint, the steps that it leads
  is_unaffordable: List<Bool>,
  spare: Int,
}

fn Search.new(sizes: [Size], chains: [Chain], room: Int, riders: Set<Size>) -> Search {
  widths = chains.map(chain => useful_width(sizes, chain))
  var search = Search {
    sizes: copy sizes,
    chains,
    widths,
    trial: widths,
    too_few: List.filled_by(chains.size, step => if riders.has(step) {
      chains[step].size
    } else {
      0
    }),
    leaders: List.filled_by(chains.size, step => leader(sizes, chains[step][..widths[step]])),
    groups: List.filled(sizes.size, Group {}),
    is_unaffordable: List.filled(sizes.size, false),
    spare: room,
  }

  for step, at in search.leaders { search.groups[at].steps.push(step) }
  for edit group in search.groups {
    group.cover = cover.smallest_for(group.steps, edit search.sizes, chains, widths)
    search.spare -= group.cover.bytes
  }

  search
}

// Makes all of these narrowings if the room allows, and otherwise none.
fn Search.makes(edit self, narrowings: [Narrowing]) -> Bool {
  var steps = List<Size>()
  for narrowing in narrowings {
    if narrowing.width <= @too_few[narrowing.step] { continue }
    if @trial[narrowing.step] == @widths[narrowing.step] { steps.push(narrowing.step) }
    @trial[narrowing.step] = narrowing.width
  }

  // A group keeps its cover if that still serves all of it.
  var covers = Map<Size, Cover>(), extra = 0
  for step in steps {
    at = @leaders[step]
    group = @groups[at]
    left = @chains[step][..@trial[step]]
    if covers.has(at) or left.any(each => group.cover.checkpoints.has(each.checkpoint)) { continue }

    covers[at] = cover.smallest_for(group.steps, edit @sizes, @chains, @trial)
    extra += covers[at].bytes - group.cover.bytes
    if extra > @spare {
      for each in steps { @trial[each] = @widths[each] }
      return false
    }
  }

  for step in steps { @widths[step] = @trial[step] }
  for at, better in covers { @groups[at].cover = better }
  @spare -= extra
  true
}

// A narrowing that fails shows that none of the checkpoints that it left can be kept. So a
// narrowing that leaves only such checkpoints needs no trial, which settles all the steps of a long
// part at once.
fn Search.give_up(edit self, failed: Narrowing) {
  for restart in @chains[failed.step][..failed.width] {
    @is_unaffordable[restart.checkpoint] = true
  }

  for step in @groups[@leaders[failed.step]].steps {
    while @chains[step].get(@too_few[step]) is some(next) and @is_unaffordable[next.checkpoint] {
      @too_few[step] += 1
    }
  }
}

// A checkpoint that takes no room is always kept, so nothing beyond it is of any use.
fn useful_width(sizes: [Size], chain: Chain) -> Size {
  if chain.find_where(restart => sizes[restart.checkpoint] == 0) is some(at) {
    at + 1
  } else {
    chain.size
  }
}

// Returns the farthest of a step's useful restarts that takes room, or else its only one. Chains
// that meet go on together, so steps can only compete for a checkpoint if they have the same
// leader.
fn leader(sizes: [Size], useful: [Restart]) -> Size {
  (useful.last_where(restart => sizes[restart.checkpoint] > 0) else useful[0]).checkpoint
}

fn costliest_first(chains: [Chain], useful: [Size]) -> List<Narrowing> {
  var narrowings = List<Narrowing>()
  for step, chain in chains {
    for width in 1..useful[step] {
      // A narrowing between equal costs would gain nothing, and could use room that another step
      // needs.
      cost = chain[width].cost
      if chain[width - 1].cost < cost { narrowings.push(Narrowing { step, width, cost }) }
    }
  }

  narrowings.sort_by_int(narrowing => -narrowing.cost)
  narrowings
}
