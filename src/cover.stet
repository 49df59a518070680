// Finds the smallest set of checkpoints that gives every step a restart point.
//
// That's a weighted hitting set, which is hard in general. But here each step's candidates are a
// path in one family tree, and for those a greedy primal-dual method is exact (Hoffman, Kolen and
// Sakarovitch, "Totally-balanced and greedy matrices", 1985).
//
// Here and in the modules that choose by it, a step is known by the index of its chain, however
// many entries share it. Its width is how many of its nearest restarts it may use.

// One way to recompute a step: an index into the checkpoints, and the core-seconds from there.
pub data Restart { checkpoint: Size, cost: Size }

// Every way to recompute one step, from the nearest checkpoint back to the family's first.
pub type Chain = List<Restart>

pub spec fn total_bytes(sizes: [Int], kept: [Bool]) -> Int {
  range_list(0, sizes.size).sum(at => if kept.get(at) == true { sizes[at] } else { 0 })
}

// Each step s has a survivor among the first `widths[s]` restarts of its chain.
pub spec fn is_cover(chains: [Chain], widths: [Int], kept: [Bool]) -> Bool {
  every step, chain in chains {
    any at, restart in chain {
      at < (widths.get(step) else 0) and kept.get(restart.checkpoint) == true
    }
  }
}

// `checkpoint` is the one to keep for `step`, unless another choice already serves it. `amount`
// is what the step bid.
data Pick { step: Size, checkpoint: Size, amount: Size }

// No cover takes fewer bytes than `total`, and the picks lead to one that takes just that many.
data Bidding { total: Int, picks: List<Pick> }

// Each of these steps bids as many bytes as its cheapest candidate still lacks, and the bid
// counts toward all of its candidates. Step s may use the first `widths[s]` restarts of its chain.
fn bid(edit unpaid: [Size], chains: [Chain], widths: [Size], steps: [Size]) -> Bidding {
  claim every rival: List<Bool> {
    if is_cover(chains, widths, rival) { result.total <= total_bytes(old unpaid, rival) }
  }

  // Those whose candidates end farthest from the family's start have to bid first.
  var order = copy steps
  order.sort_by_int(step => widths[step] - chains[step].size)

  var total = 0, picks = List<Pick>()
  for step in order {
    invariant every rival: List<Bool> {
      if is_cover(chains, widths, rival) {
        total + total_bytes(unpaid, rival) <= total_bytes(old unpaid, rival)
      }
    }

    candidates = chains[step][..widths[step]]
    cheapest = earliest_cheapest(candidates, unpaid)
    amount = unpaid[cheapest]
    if amount == 0 { continue }

    pay(edit unpaid, candidates, amount)
    total += amount
    picks.push(Pick { step, checkpoint: cheapest, amount })
  }

  Bidding { total, picks }
}

fn all_steps(chains: [Chain]) -> List<Size> { List.filled_by(chains.size, step => step) }

// A tie has to go to the earliest checkpoint, since that can serve the most later bidders.
fn earliest_cheapest(candidates: [Restart], unpaid: [Size]) -> Size {
  var cheapest = candidates[candidates.size - 1].checkpoint
  for candidate in reverse candidates {
    if unpaid[candidate.checkpoint] < unpaid[cheapest] { cheapest = candidate.checkpoint }

    // Most steps of a stretch stop here at once, since a neighbor has paid for the same checkpoint.
    if unpaid[cheapest] == 0 { break }
  }

  cheapest
}

fn pay(edit unpaid: [Size], candidates: [Restart], amount: Size) {
  claim every rival: List<Bool> {
    if any candidate in candidates { rival.get(candidate.checkpoint) == true } {
      total_bytes(unpaid, rival) + amount <= total_bytes(old unpaid, rival)
    }
  }

  for candidate in candidates {
    invariant every rival: List<Bool> {
      total_bytes(unpaid, rival) <= total_bytes(old unpaid, rival)
    }

    spec before = unpaid
    unpaid[candidate.checkpoint] -= amount
    prove every rival: List<Bool> {
      total_bytes(unpaid, rival)
        == total_bytes(before, rival)
          - if rival.get(candidate.checkpoint) == true { amount } else { 0 }
    } by {
      one_size_changes(before, unpaid, rival, candidate.checkpoint)
    }
  }
}

// Returns the fewest bytes that give each step s one of the first `widths[s]` of its restarts.
pub fn fewest_bytes(sizes: [Size], chains: [Chain], widths: [Size]) -> Int {
  claim every rival: List<Bool> {
    if is_cover(chains, widths, rival) { result <= total_bytes(sizes, rival) }
  }

  var unpaid = copy sizes
  bid(edit unpaid, chains, widths, all_steps(chains)).total
}

// The checkpoints that take room in a smallest cover, and their total.
pub data Cover { checkpoints: Set<Size> = Set(), bytes: Int = 0 }

// Finds covers for a few steps at a time. Bidding uses up a list of all the checkpoints' sizes, and
// copying that for each cover would make a family of many runs slow. So a solver keeps one list,
// and refunds the bids after each cover.
pub type Solver { unpaid: List<Size> }

pub fn Solver.new(sizes: [Size]) -> Solver { Solver { unpaid: copy sizes } }

// Covers just these steps, in a time that doesn't depend on the others.
pub fn Solver.smallest_for(edit self, steps: [Size], chains: [Chain], widths: [Size]) -> Cover {
  bidding = bid(edit @unpaid, chains, widths, steps)
  var checkpoints = Set<Size>()
  for pick in reverse bidding.picks {
    candidates = chains[pick.step][..widths[pick.step]]
    refund(edit @unpaid, candidates, pick.amount)
    if not candidates.any(candidate => checkpoints.has(candidate.checkpoint)) {
      checkpoints.add(pick.checkpoint)
    }
  }

  Cover { checkpoints, bytes: bidding.total }
}

fn refund(edit unpaid: [Size], candidates: [Restart], amount: Size) {
  for candidate in candidates { unpaid[candidate.checkpoint] += amount }
}

// Returns which checkpoints to keep, so as to take `fewest_bytes`. All that take no room are kept.
pub fn smallest(sizes: [Size], chains: [Chain], widths: [Size]) -> List<Bool> {
  claim result.size == sizes.size and every at, size in sizes { size > 0 or result[at] }

  var solver = Solver.new(sizes)
  chosen = solver.smallest_for(all_steps(chains), chains, widths).checkpoints
  List.filled_by(sizes.size, at => sizes[at] == 0 or chosen.has(at))
}

pub fn bytes_kept(sizes: [Size], kept: [Bool]) -> Int {
  claim result == total_bytes(sizes, kept)

  var total = 0
  for index, size in sizes {
    if kept[index] { total += size }
  }

  total
}

proof fn one_size_changes(before: [Int], after: [Int], kept: [Bool], changed: Int) {
  require before.size == after.size, 0 <= changed < before.size
  require every at in 0..before.size { at == changed or before[at] == after[at] }

  claim total_bytes(after, kept)
    == total_bytes(before, kept)
      + if kept.get(changed) == true { after[changed] - before[changed] } else { 0 }
}
