// Decides which checkpoints get the room that the wanted moments leave. They're spread evenly by
// computing cost, for the moments that nobody has thought of yet.
import ./history { History, Timeline }

// `is_first` means that no survivor is earlier, so that a stretch would be lost for good without
// this one. `gap` is the cost to the nearest survivor on either side.
data Candidate { checkpoint: Size, is_first: Bool, gap: Int }

// A run's best candidate, as it was when there may have been more room.
data Offer { run: Size, candidate: Candidate }

// Lists the complete checkpoints that aren't kept yet and fit in `room`, most useful first.
pub fn preferences(history: History, sizes: [Size], kept: [Bool], room: Int) -> List<Size> {
  timelines = history.timelines.values()
  var chosen = copy kept, left = room, order = List<Size>(), offers = Heap<Offer>()
  for run, timeline in timelines {
    if best_of(timeline, sizes, chosen, left) is some(candidate) {
      offers.push(Offer { run, candidate }, Offer.is_before)
    }
  }

  // A pick only changes the gaps in its own run.
  while offers.pop(Offer.is_before) is some(offer) {
    next = offer.candidate.checkpoint
    if sizes[next] <= left {
      chosen[next] = true
      left -= sizes[next]
      order.push(next)
    }

    if best_of(timelines[offer.run], sizes, chosen, left) is some(candidate) {
      offers.push(Offer { ..offer, candidate }, Offer.is_before)
    }
  }

  order
}

fn Offer.is_before(self, other: Offer) -> Bool {
  @candidate.beats(other.candidate) or (not other.candidate.beats(@candidate) and @run < other.run)
}

fn best_of(timeline: Timeline, sizes: [Size], kept: [Bool], room: Int) -> Candidate? {
  var best: Candidate? = none
  for_each_candidate(timeline, kept, candidate => {
    if sizes[candidate.checkpoint] <= room and candidate.beats(best) { best = candidate }
  })

  best
}

fn Candidate.beats(self, rival: Candidate?) -> Bool {
  rival is not some(other) or (@is_first, @gap) > (other.is_first, other.gap)
}

// A run's newest complete checkpoint is always kept, so every candidate has a survivor after it.
fn for_each_candidate<E>(timeline: Timeline, kept: [Bool], offer: fn(Candidate) fails E) {
  if timeline.stops.is_empty() { return }

  var previous = timeline.spent_at_fork(), gap_start = 0
  for at, survivor in timeline.stops {
    if not kept[survivor.checkpoint] { continue }
    for stop in timeline.stops[gap_start..at] {
      to_next = survivor.spent - stop.spent
      gap = if previous is some(spent) { min(stop.spent - spent, to_next) } else { to_next }
      offer(Candidate { checkpoint: stop.checkpoint, is_first: previous is none, gap })
    }

    previous = survivor.spent
    gap_start = at + 1
  }
}
