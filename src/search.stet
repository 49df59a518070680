// Searches for the narrowest widths whose smallest cover still fits the room. It rules out restarts
// from the costliest down. When ruling one out would overfill the room, its step is settled, and
// the others go on. choice.tests has the plain version, which tries one at a time.
import ./cover { Chain }
import ./groups { Groups }

// Limits a step to its `width` nearest restarts, which rules out all that cost `cost` or more.
data Narrowing { step: Size, width: Size, cost: Size }

// A cover for each narrowing would be too slow, so they're tried in batches, which double while
// they fit and halve when they don't.
pub fn narrowest_widths(
  sizes: [Size],
  chains: [Chain],
  room: Int,
  riders: Set<Size>,
) -> List<Size> {
  useful = chains.map(chain => useful_width(sizes, chain))
  narrowings = costliest_first(chains, useful, riders)
  var groups = Groups.new(sizes, chains, useful, room)
  var widths = Widths { accepted: useful, trial: useful }
  var dead_ends = DeadEnds.new(sizes.size, chains)
  var done = 0, batch_size = 1
  while done < narrowings.size {
    batch = narrowings[done..].first_items(batch_size)
    for narrowing in batch {
      if not dead_ends.has(narrowing) { widths.propose(narrowing) }
    }

    if groups.cover_again(widths.narrowed, widths.trial) {
      widths.accept()
      done += batch.size
      batch_size = batch.size * 2
      continue
    }

    widths.reject()
    if batch is [failed] {
      dead_ends.add(failed, groups.group_of(failed.step))
    } else {
      batch_size = batch.size / 2
    }
  }

  widths.accepted
}

// A checkpoint that takes no room is always kept, so nothing beyond it is of any use.
fn useful_width(sizes: [Size], chain: Chain) -> Size {
  if chain.find_where(restart => sizes[restart.checkpoint] == 0) is some(at) {
    at + 1
  } else {
    chain.size
  }
}

fn costliest_first(chains: [Chain], useful: [Size], riders: Set<Size>) -> List<Narrowing> {
  var narrowings = List<Narrowing>()
  for step, chain in chains {
    if riders.has(step) { continue }
    for width in 1..useful[step] {
      // Between equal costs it would gain nothing, and could use room that another step needs.
      cost = chain[width].cost
      if chain[width - 1].cost < cost { narrowings.push(Narrowing { step, width, cost }) }
    }
  }

  narrowings.sort_by_int(narrowing => -narrowing.cost)
  narrowings
}

// Each step's width. `trial` differs from `accepted` in just the `narrowed` steps, until their
// batch is accepted or rejected as a whole.
data Widths { accepted: List<Size>, trial: List<Size>, narrowed: List<Size> = [] }

fn Widths.propose(edit self, narrowing: Narrowing) {
  step = narrowing.step
  if @trial[step] == @accepted[step] { @narrowed.push(step) }
  @trial[step] = narrowing.width
}

fn Widths.accept(edit self) {
  for step in @narrowed { @accepted[step] = @trial[step] }
  @narrowed.clear()
}

fn Widths.reject(edit self) {
  for step in @narrowed { @trial[step] = @accepted[step] }
  @narrowed.clear()
}

// The narrowings that are known not to fit. One that fails alone shows that none of the checkpoints
// that it left can be kept. So any that leaves only such checkpoints needs no trial, which settles
// all the steps of a long part at once.
type DeadEnds {
  chains: [Chain],
  is_unaffordable: List<Bool>,  // for each checkpoint
  counts: List<Size>,           // for each step, how many unaffordable restarts begin its chain
}

fn DeadEnds.new(checkpoint_count: Size, chains: [Chain]) -> DeadEnds {
  DeadEnds {
    chains,
    is_unaffordable: List.filled(checkpoint_count, false),
    counts: List.filled(chains.size, Size(0)),
  }
}

// Only the steps in the failed one's `group` can have any use for the same checkpoints.
fn DeadEnds.add(edit self, failed: Narrowing, group: [Size]) {
  for restart in @chains[failed.step][..failed.width] {
    @is_unaffordable[restart.checkpoint] = true
  }

  for step in group {
    while @chains[step].get(@counts[step]) is some(next) and @is_unaffordable[next.checkpoint] {
      @counts[step] += 1
    }
  }
}

fn DeadEnds.has(self, narrowing: Narrowing) -> Bool { narrowing.width <= @counts[narrowing.step] }
