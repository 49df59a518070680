// Decides, for a family, a budget and what's wanted, which checkpoints stay.
import ./choice { is_within }
import ./costs { Time }
import ./cover { Chain, Restart, total_bytes }
import ./demand { Demand, serves_all }
import ./family {
  Address, Family, Landmarks, is_branch_point, is_newest_complete, is_superseded, must_stay,
}
import ./history { History, Inconsistency }
import ./lineage { costs_at_most, costs_never_fall, is_complete_ancestor, is_restart, is_saved_by }
import ./refusal { Refusal }
import ./spans { Part, Span, is_chain_through, is_due }
import ./spread
import ./wanted { Entry }

// `kept` has an item for each of the family's checkpoints, and `waiting` one for each entry. The
// parts are in the report's order.
pub data Plan { kept: List<Bool>, parts: List<Part>, waiting: List<Entry?> }

// `restarts` has an item for each chain.
data Decision { kept: List<Bool>, restarts: List<Restart> }

spec fn bytes_of(family: Family, kept: [Bool]) -> Int {
  total_bytes(family.checkpoints.map(checkpoint => checkpoint.bytes), kept)
}

spec fn is_allowed(family: Family, budget: Int, kept: [Bool]) -> Bool {
  bytes_of(family, kept) <= budget and every at, checkpoint in family.checkpoints {
    if must_stay(family, checkpoint) { kept.get(at) == true }
  }
}

spec fn is_priced_in_full(family: Family, part: Part) -> Bool {
  every time: Time {
    if part.span.has(time) {
      costs_at_most(
        family, part.restart.checkpoint, part.restart.cost, part.span.run, time, family.runs.size,
      )
    }
  }
}

// The entries are those `named` on the command line, and then the family's listed ones.
pub fn make(family: Family, named: [Entry], budget: Int) -> Plan {
  require budget >= 0

  claim if succeeds {
    result.kept.size == family.checkpoints.size and bytes_of(family, result.kept) <= budget
  }

  // Branch points and each run's newest complete checkpoint stay.
  claim if succeeds {
    every at, checkpoint in family.checkpoints {
      if is_branch_point(family, checkpoint) or is_newest_complete(family, checkpoint) {
        result.kept[at]
      }
    }
  }

  // So does whatever is write-protected.
  claim if succeeds {
    every at, checkpoint in family.checkpoints {
      if checkpoint.is_write_protected { result.kept[at] }
    }
  }

  // Nothing goes that would still fit, or that no later complete checkpoint supersedes.
  claim if succeeds {
    every at, checkpoint in family.checkpoints {
      result.kept[at]
        or (is_superseded(family, checkpoint)
          and bytes_of(family, result.kept) + checkpoint.bytes > budget)
    }
  }

  // Every wanted moment is in a part of its entry, unless it's listed and hasn't been reached.
  claim if succeeds {
    every index, entry in named + family.listed {
      every time: Time {
        if is_due(family, entry, time) {
          any part in result.parts { part.span.entry == index and part.span.has(time) }
        }
      }
    }
  }

  // The rest is said to wait.
  claim if succeeds {
    result.waiting.size == named.size + family.listed.size
      and every index, entry in named + family.listed {
        spans.is_rest_of(family, entry, result.waiting[index])
      }
  }

  // A part begins and ends at moments that are due, so what waits has none.
  claim if succeeds {
    every part in result.parts {
      spans.is_within_entry(family, named + family.listed, part.span)
    }
  }

  // Each part restarts from a complete survivor that's in the past of every moment in it.
  claim if succeeds {
    every part in result.parts {
      family.checkpoints.get(part.restart.checkpoint) is some(start)
        and result.kept[part.restart.checkpoint]
        and every time: Time {
          if part.span.has(time) { is_complete_ancestor(family, start, part.span.run, time) }
        }
    }
  }

  // Each cost is the true one, to the part's end.
  claim if succeeds {
    every part in result.parts {
      is_restart(family, part.restart.checkpoint, part.restart.cost, part.span.run, part.span.end)
    }
  }

  // So no moment in a part costs more than the part does, given that a run's costs never fall.
  claim if succeeds and costs_never_fall(family) {
    every part in result.parts { is_priced_in_full(family, part) }
  }

  // No survivor would be a cheaper restart for a part than the one that it's given.
  claim if succeeds {
    every part in result.parts {
      every at: Int, cost: Int {
        if is_restart(family, at, cost, part.span.run, part.span.end)
            and is_saved_by(family, at, part.span.start)
            and result.kept.get(at) == true {
          part.restart.cost <= cost
        }
      }
    }
  }

  // No other choice that fits, and keeps what must stay, has a shorter longest recomputation.
  claim if succeeds {
    every rival: List<Bool>, limit: Int {
      if is_allowed(family, budget, rival)
          and serves_all(family, named + family.listed, rival, limit) {
        every part in result.parts { part.restart.cost <= limit }
      }
    }
  }

  // It only blames the budget, or a lack of restart points, when no choice would do.
  claim if fails Refusal.budget_too_small(_) or fails Refusal.no_restart_point(_) {
    every rival: List<Bool>, limit: Int {
      not (is_allowed(family, budget, rival)
        and serves_all(family, named + family.listed, rival, limit))
    }
  }

  history = History.of(family)
  entries = named + family.listed
  Demand { steps, chain_at, chains, riders } = Demand.of(family, history, entries)
  Decision { kept, restarts } = decide(family, history, chains, riders, budget)
  chosen = chain_at.map(at => restarts[at])
  parts = spans.join(steps, chosen)
  prove every part in parts { is_sound(family, entries, kept, part) } by {
    part_is_sound(family, entries, steps, chain_at.map(at => chains[at]), chosen, kept, part)
  }

  Plan { kept, parts, waiting: spans.waiting(history, entries) }
}

// Refuses a request that's hopeless even if the unread checkpoints are complete. A wrong checksum
// only takes away a restart point, or adds to what must stay, so `make` would refuse it too.
pub fn check(family: Family, named: [Entry], budget: Int) {
  plausible = history.without_contradictions(family)
  timelines = History.of(plausible)
  entries = named + family.listed
  demand = Demand.of(plausible, timelines, entries) catch e {
    match e {
      // A restart that costs too much to count may turn out to be corrupt.
      Inconsistency(:cost_overflows(_)) => return

      // The contradiction may be what's wrong, and only the reading can tell.
      Refusal(_) if plausible.checkpoints != family.checkpoints => return
      else => fail e
    }
  }

  Reserve { bytes, extra_sizes } = reserve(family, sizes_of(family))
  needed = bytes + choice.least_room(extra_sizes, demand.chains)
  if needed > budget { fail Refusal.budget_too_small(needed) }
}

pub spec fn relies_on(family: Family, chosen: Plan, at: Int) -> Bool {
  (any part in chosen.parts { part.restart.checkpoint == at })
    or (family.checkpoints.get(at) is some(checkpoint) and is_newest_complete(family, checkpoint))
}

// Lists the unread checkpoints that the plan needs to be complete: its restart points, and each
// run's newest, for whose sake the earlier ones may go. Damage to any other would break no promise.
pub fn Plan.taken_on_trust(self, family: Family) -> List<Address> {
  claim if result.is_empty() {
    every at, checkpoint in family.checkpoints {
      not (checkpoint.depth == :sizes and relies_on(family, self, at))
    }
  }

  claim every address in result {
    any at, checkpoint in family.checkpoints {
      checkpoint.address == address and relies_on(family, self, at)
    }
  }

  restart_points = @restart_points()
  landmarks = Landmarks.of(family)
  var found = List<Address>()
  for at, checkpoint in family.checkpoints {
    if checkpoint.depth == :sizes and (restart_points.has(at) or landmarks.is_newest(checkpoint)) {
      found.push(checkpoint.address)
    }
  }

  found
}

pub fn Plan.restart_points(self) -> Set<Size> {
  Set.of(@parts.map(part => part.restart.checkpoint))
}

spec fn is_sound(family: Family, entries: [Entry], kept: [Bool], part: Part) -> Bool {
  spans.is_within_entry(family, entries, part.span)
    and (not costs_never_fall(family) or is_priced_in_full(family, part))
    and kept.get(part.restart.checkpoint) == true
    and is_restart(family, part.restart.checkpoint, part.restart.cost, part.span.run, part.span.end)
    and family.checkpoints.get(part.restart.checkpoint) is some(start)
    and every time: Time {
      if part.span.has(time) { is_complete_ancestor(family, start, part.span.run, time) }
    }
}

proof fn part_is_sound(
  family: Family,
  entries: [Entry],
  steps: [Span],
  chains: [Chain],
  restarts: [Restart],
  kept: [Bool],
  part: Part,
) {
  require chains.size == steps.size, restarts.size == steps.size
  require every step in steps { spans.is_step(family, entries, step) }
  require every at, chain in chains { is_chain_through(family, steps[at], chain) }
  require every at, restart in restarts {
    chains[at].has(restart) and kept.get(restart.checkpoint) == true
  }

  require spans.is_joined(steps, restarts, part)

  claim is_sound(family, entries, kept, part)

  Part { span, restart } = part
  prove every at, each in restarts { history.lists(chains[at], each.checkpoint, each.cost) }
  lineage.restart_is_an_ancestor(
    family, restart.checkpoint, restart.cost, span.run, span.end, family.runs.size,
  )
  prove every time: Time {
    if span.has(time) {
      is_complete_ancestor(family, family.checkpoints[restart.checkpoint], span.run, time)
    }
  } by {
    lineage.stays_in_past_of(family, restart.checkpoint, span.run, span.end, time, family.runs.size)
  }

  if costs_never_fall(family) {
    prove every time: Time {
      if span.has(time) {
        costs_at_most(family, restart.checkpoint, restart.cost, span.run, time, family.runs.size)
      }
    } by {
      lineage.is_on_the_way(
        family, restart.checkpoint, restart.cost, span.run, span.end, time, family.runs.size,
      )
    }
  }
}

spec fn is_hopeless(family: Family, chains: [Chain], budget: Int) -> Bool {
  every rival: List<Bool>, limit: Int {
    not (is_allowed(family, budget, rival) and is_within(chains, rival, limit))
  }
}

fn decide(
  family: Family,
  history: History,
  chains: [Chain],
  riders: Set<Size>,
  budget: Int,
) -> Decision {
  claim if succeeds {
    result.kept.size == family.checkpoints.size and is_allowed(family, budget, result.kept)
  }

  claim if succeeds {
    every at, checkpoint in family.checkpoints {
      result.kept[at] or bytes_of(family, result.kept) + checkpoint.bytes > budget
    }
  }

  claim if succeeds {
    result.restarts.size == chains.size and every at, restart in result.restarts {
      chains[at].has(restart) and result.kept[restart.checkpoint]
    }
  }

  claim if succeeds {
    every at, restart in result.restarts {
      every other in chains[at] {
        if result.kept.get(other.checkpoint) == true { restart.cost <= other.cost }
      }
    }
  }

  claim never fails Refusal.no_restart_point(_)
  claim if fails Refusal.budget_too_small(_) { is_hopeless(family, chains, budget) }

  // No allowed choice has a shorter longest recomputation.
  claim if succeeds {
    every rival: List<Bool>, limit: Int {
      if is_allowed(family, budget, rival) and is_within(chains, rival, limit) {
        every restart in result.restarts { restart.cost <= limit }
      }
    }
  }

  sizes = sizes_of(family)
  var kept = essentials(family, sizes, chains, riders, budget)
  spare = budget - cover.bytes_kept(sizes, kept)
  fill(edit kept, sizes, budget, spread.preferences(history, sizes, kept, spare))

  // A damaged checkpoint might be repaired from a backup, so it too stays while there's room.
  fill(edit kept, sizes, budget, List.filled_by(sizes.size, index => index))

  restarts = chains.map(chain => {
    choice.best_restart(chain, kept) else panic("every step has a survivor in its chain")
  })

  Decision { kept, restarts }
}

// Checks here, once, that no sum of these can overflow.
fn sizes_of(family: Family) -> List<Size> {
  var total = Size(0)
  for checkpoint in family.checkpoints {
    total = Size.of(total + checkpoint.bytes) else fail Refusal.too_many_bytes
  }

  family.checkpoints.map(checkpoint => checkpoint.bytes)
}

// Keeps the protected checkpoints, and those that serve the steps best in the room that's left.
fn essentials(
  family: Family,
  sizes: [Size],
  chains: [Chain],
  riders: Set<Size>,
  budget: Int,
) -> List<Bool> {
  proved require sizes == family.checkpoints.map(checkpoint => checkpoint.bytes)

  claim if succeeds {
    result.size == sizes.size and is_allowed(family, budget, result)
  }

  claim if succeeds {
    every rival: List<Bool>, limit: Int {
      if is_allowed(family, budget, rival) and is_within(chains, rival, limit) {
        is_within(chains, result, limit)
      }
    }
  }

  claim if fails {
    fails Refusal.budget_too_small(_) and is_hopeless(family, chains, budget)
  }

  Reserve { bytes, extra_sizes } = reserve(family, sizes)
  choice.choose(extra_sizes, chains, budget - bytes, riders) catch e {
    fail Refusal.budget_too_small(bytes + e.needed)
  }
}

// What must stay takes `bytes`, so in `extra_sizes` it takes no room.
data Reserve { bytes: Int, extra_sizes: List<Size> }

fn reserve(family: Family, sizes: [Size]) -> Reserve {
  proved require sizes.size == family.checkpoints.size

  claim result.extra_sizes.size == sizes.size and every at, checkpoint in family.checkpoints {
    if must_stay(family, checkpoint) { result.extra_sizes[at] == 0 }
  }

  claim every kept: List<Bool> {
    if every at, checkpoint in family.checkpoints {
      not must_stay(family, checkpoint) or kept.get(at) == true
    } {
      total_bytes(sizes, kept) == result.bytes + total_bytes(result.extra_sizes, kept)
    }
  }

  landmarks = Landmarks.of(family)
  protected = family.checkpoints.map(checkpoint => landmarks.protection(checkpoint) is not none)
  Reserve {
    bytes: cover.bytes_kept(sizes, protected),
    extra_sizes: List.filled_by(sizes.size, at => if protected[at] { Size(0) } else { sizes[at] }),
  }
}

// Also keeps each of `candidates`, in turn, that fits.
fn fill(edit kept: [Bool], sizes: [Size], budget: Int, candidates: [Size]) {
  proved require total_bytes(sizes, kept) <= budget

  claim total_bytes(sizes, kept) <= budget
  claim every at, was_kept in old kept { kept[at] or not was_kept }
  claim every at in candidates { kept[at] or total_bytes(sizes, kept) + sizes[at] > budget }

  var used = cover.bytes_kept(sizes, kept)
  for done, candidate in candidates {
    invariant used == total_bytes(sizes, kept) and used <= budget
    invariant every at in candidates[..done] { kept[at] or used + sizes[at] > budget }

    if not kept[candidate] and used + sizes[candidate] <= budget {
      spec before = kept
      kept[candidate] = true
      proof one_more_kept(sizes, before, kept, candidate)
      used += sizes[candidate]
    }
  }
}

proof fn one_more_kept(sizes: [Int], before: [Bool], after: [Bool], added: Int) {
  require 0 <= added < before.size, added < sizes.size, before.size == after.size
  require not before[added], after[added]
  require every at in 0..before.size { at == added or before[at] == after[at] }

  claim total_bytes(sizes, after) == total_bytes(sizes, before) + sizes[added]
}
