// Decides which checkpoints get the room that the wanted moments leave. They're spread evenly by
// computing cost, for the moments that nobody has thought of yet.
import ./history { History, Timeline }

// `is_first` means that no survivor is earlier, so that a stretch would be lost for good without
// this one. `gap` is the cost to the nearest survivor on either side.
data Candidate { checkpoint: Size, is_first: Bool, gap: Int }

// Lists the complete checkpoints that aren't kept yet and fit in `room`, most useful first.
pub fn preferences(history: History, sizes: [Size], kept: [Bool], room: Int) -> List<Size> {
  var chosen = copy kept, left = room, order = List<Size>()
  loop {
    var best: Candidate? = none
    for _, timeline in history.timelines {
      for_each_candidate(timeline, chosen, candidate => {
        if sizes[candidate.checkpoint] <= left and candidate.beats(best) { best = candidate }
      })
    }

    next = best else return order
    chosen[next.checkpoint] = true
    left -= sizes[next.checkpoint]
    order.push(next.checkpoint)
  }
}

fn Candidate.beats(self, rival: Candidate?) -> Bool {
  rival is not some(other) or (@is_first, @gap) > (other.is_first, other.gap)
}

// A run's newest complete checkpoint is always kept, so every candidate has a survivor after it.
fn for_each_candidate<E>(timeline: Timeline, kept: [Bool], offer: fn(Candidate) fails E) {
  if timeline.stops.is_empty() { return }

  var previous = timeline.spent_at_fork(), gap_start = 0
  for at, survivor in timeline.stops {
    if not kept[survivor.checkpoint] { continue }
    for stop in timeline.stops[gap_start..at] {
      to_next = survivor.spent - stop.spent
      gap = if previous is some(spent) { min(stop.spent - spent, to_next) } else { to_next }
      offer(Candidate { checkpoint: stop.checkpoint, is_first: previous is none, gap })
    }

    previous = survivor.spent
    gap_start = at + 1
  }
}
