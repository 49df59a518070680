// Turns the entries into what a choice of survivors has to serve: a chain of restarts for each
// step.
import ./choice { is_within }
import ./costs { Time }
import ./cover { Chain }
import ./family { Family }
import ./history { History, Target }
import ./lineage { is_restart, is_saved_before, is_saved_by }
import ./refusal { Refusal }
import ./spans { Span, is_chain_through, is_due }
import ./wanted { Entry }

// Steps that are the same work share a chain, so `chain_at` has an index into `chains` for each
// step. The `riders` are such indexes too.
pub data Demand { steps: List<Span>, chain_at: List<Size>, chains: List<Chain>, riders: Set<Size> }

// This moment of the entry can be recomputed from a survivor for at most `limit`. Past the entry's
// first moment, that has to be an earlier survivor, since a part is paid for right up to its end.
spec fn is_served(family: Family, entry: Entry, time: Time, kept: [Bool], limit: Int) -> Bool {
  any at: Int, cost: Int {
    is_restart(family, at, cost, entry.run, time)
      and kept.get(at) == true
      and cost <= limit
      and (time == entry.from or is_saved_before(family, at, time))
  }
}

pub spec fn serves_all(family: Family, entries: [Entry], kept: [Bool], limit: Int) -> Bool {
  every entry in entries {
    every time: Time {
      if is_due(family, entry, time) { is_served(family, entry, time, kept, limit) }
    }
  }
}

pub fn Demand.of(family: Family, history: History, entries: [Entry]) -> Demand {
  proved require identical(history.family, family)

  // The steps have all that's due, and nothing else.
  claim if succeeds {
    (every step in result.steps { spans.is_step(family, entries, step) })
      and every index, entry in entries {
        every time: Time {
          if is_due(family, entry, time) {
            any step in result.steps { step.entry == index and step.has(time) }
          }
        }
      }
  }

  claim if succeeds { has_chain_for_each_step(family, result) }

  // The chains ask no more than the entries do.
  claim if succeeds {
    every kept: List<Bool>, limit: Int {
      if serves_all(family, entries, kept, limit) { is_within(result.chains, kept, limit) }
    }
  }

  claim never fails Refusal.budget_too_small(_)
  claim if fails Refusal.no_restart_point(_) {
    every kept: List<Bool>, limit: Int { not serves_all(family, entries, kept, limit) }
  }

  steps = spans.steps(family, history, entries)
  prove every kept: List<Bool>, limit: Int {
    if serves_all(family, entries, kept, limit) {
      every step in steps { is_step_served(family, step, kept, limit) }
    }
  } by {
    prove every step in steps { is_step_served(family, step, kept, limit) } by {
      serving_all_serves_a_step(family, entries, step, kept, limit)
    }
  }

  find_chains(family, history, steps)
}

pub spec fn has_chain_for_each_step(family: Family, demand: Demand) -> Bool {
  demand.chain_at.size == demand.steps.size and every at, index in demand.chain_at {
    demand.chains.get(index) is some(chain) and is_chain_through(family, demand.steps[at], chain)
  }
}

fn find_chains(family: Family, history: History, take steps: List<Span>) -> Demand {
  proved require identical(history.family, family)

  claim if succeeds {
    identical(result.steps, old steps)
      and has_chain_for_each_step(family, result)
      and every index, _ in result.chains { result.chain_at.has(index) }
  }

  claim never fails Refusal.budget_too_small(_)
  claim if fails Refusal.no_restart_point(_) {
    any step in old steps { is_chain_through(family, step, []) }
  }

  var chains = List<Chain>(), riders = Set<Size>(), chain_at = List<Size>()
  for at, first in spans.first_alike(history, steps) {
    invariant chain_at.size == at and every done, index in chain_at {
      chains.get(index) is some(chain) and is_chain_through(family, steps[done], chain)
    }

    if first < at {
      chain_at.push(chain_at[first])
      continue
    }

    step = steps[at]
    chain = spans.restarts(family, history, step)
    if chain.is_empty() {
      // If the start has no cost, that's the reason to give, as it would be for that moment alone.
      start = Target { run: step.run, time: step.start }
      history.check_has_cost(start)
      fail Refusal.no_restart_point(start)
    }

    if is_rider(steps, at, chain) { riders.add(chains.size) }
    chain_at.push(chains.size)
    chains.push(chain)
  }

  Demand { steps, chain_at, chains, riders }
}

// A rider is a step that adds no cost to the one before it in its stretch, as where costs.txt is
// flat. It never costs more than that one does, so it needs no room of its own. A survivor that
// shortened only a rider would leave the part before it as costly as the whole had been.
fn is_rider(steps: [Span], at: Size, chain: Chain) -> Bool {
  spans.follows(steps, at) and chain[0].cost == 0
}

spec fn is_step_served(family: Family, step: Span, kept: [Bool], limit: Int) -> Bool {
  any at: Int, cost: Int {
    is_restart(family, at, cost, step.run, step.end)
      and is_saved_by(family, at, step.start)
      and kept.get(at) == true
      and cost <= limit
  }
}

proof fn serving_all_serves_a_step(
  family: Family,
  entries: [Entry],
  step: Span,
  kept: [Bool],
  limit: Int,
) {
  require spans.is_step(family, entries, step), serves_all(family, entries, kept, limit)

  claim is_step_served(family, step, kept, limit)

  prove every at: Int, cost: Int {
    if is_restart(family, at, cost, step.run, step.end) { is_saved_by(family, at, step.end) }
  } by {
    lineage.restart_is_an_ancestor(family, at, cost, step.run, step.end, family.runs.size)
  }
}
