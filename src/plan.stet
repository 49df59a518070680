// Decides, for a family, a budget and what's wanted, which checkpoints stay.
import ./allotment { Decision, bytes_of, is_allowed }
import ./costs { Time }
import ./cover { Chain, Restart }
import ./demand { Demand, serves_all }
import ./family { Address, Family, Landmarks, is_branch_point, is_newest_complete, is_superseded }
import ./history { History }
import ./lineage { costs_at_most, costs_never_fall, is_complete_ancestor, is_restart, is_saved_by }
import ./refusal { Refusal }
import ./spans { Part, Span, is_chain_through, is_due }
import ./wanted { Entry }

part plan_lemmas

// `kept` has an item for each of the family's checkpoints, and `waiting` one for each entry. The
// parts are in the report's order.
pub data Plan { kept: List<Bool>, parts: List<Part>, waiting: List<Entry?> }

spec fn is_priced_in_full(family: Family, part: Part) -> Bool {
  every time: Time {
    if part.span.has(time) {
      costs_at_most(
        family, part.restart.checkpoint, part.restart.cost, part.span.run, time, family.runs.size,
      )
    }
  }
}

// The entries are those `named` on the command line, and then the family's listed ones.
pub fn make(family: Family, named: [Entry], budget: Int) -> Plan {
  require budget >= 0

  claim if succeeds {
    result.kept.size == family.checkpoints.size and bytes_of(family, result.kept) <= budget
  }

  // Branch points and each run's newest complete checkpoint stay.
  claim if succeeds {
    every at, checkpoint in family.checkpoints {
      if is_branch_point(family, checkpoint) or is_newest_complete(family, checkpoint) {
        result.kept[at]
      }
    }
  }

  // So does whatever is write-protected.
  claim if succeeds {
    every at, checkpoint in family.checkpoints {
      if checkpoint.is_write_protected { result.kept[at] }
    }
  }

  // Nothing goes that would still fit, or that no later complete checkpoint supersedes.
  claim if succeeds {
    every at, checkpoint in family.checkpoints {
      result.kept[at]
        or (is_superseded(family, checkpoint)
          and bytes_of(family, result.kept) + checkpoint.bytes > budget)
    }
  }

  // Every wanted moment is in a part of its entry, unless it's listed and hasn't been reached.
  claim if succeeds {
    every index, entry in named + family.listed {
      every time: Time {
        if is_due(family, entry, time) {
          any part in result.parts { part.span.entry == index and part.span.has(time) }
        }
      }
    }
  }

  // The rest is said to wait.
  claim if succeeds {
    result.waiting.size == named.size + family.listed.size
      and every index, entry in named + family.listed {
        spans.is_rest_of(family, entry, result.waiting[index])
      }
  }

  // A part begins and ends at moments that are due, so what waits has none.
  claim if succeeds {
    every part in result.parts {
      spans.is_within_entry(family, named + family.listed, part.span)
    }
  }

  // Each part restarts from a complete survivor that's in the past of every moment in it.
  claim if succeeds {
    every part in result.parts {
      family.checkpoints.get(part.restart.checkpoint) is some(start)
        and result.kept[part.restart.checkpoint]
        and every time: Time {
          if part.span.has(time) { is_complete_ancestor(family, start, part.span.run, time) }
        }
    }
  }

  // Each cost is the true one, to the part's end.
  claim if succeeds {
    every part in result.parts {
      is_restart(family, part.restart.checkpoint, part.restart.cost, part.span.run, part.span.end)
    }
  }

  // So no moment in a part costs more than the part does, given that a run's costs never fall.
  claim if succeeds and costs_never_fall(family) {
    every part in result.parts { is_priced_in_full(family, part) }
  }

  // No survivor would be a cheaper restart for a part than the one that it's given.
  claim if succeeds {
    every part in result.parts {
      every at: Int, cost: Int {
        if is_restart(family, at, cost, part.span.run, part.span.end)
            and is_saved_by(family, at, part.span.start)
            and result.kept.get(at) == true {
          part.restart.cost <= cost
        }
      }
    }
  }

  // No other choice that fits, and keeps what must stay, has a shorter longest recomputation.
  claim if succeeds {
    every rival: List<Bool>, limit: Int {
      if is_allowed(family, budget, rival)
          and serves_all(family, named + family.listed, rival, limit) {
        every part in result.parts { part.restart.cost <= limit }
      }
    }
  }

  // It only blames the budget, or a lack of restart points, when no choice would do.
  claim if fails Refusal.budget_too_small(_) or fails Refusal.no_restart_point(_) {
    every rival: List<Bool>, limit: Int {
      not (is_allowed(family, budget, rival)
        and serves_all(family, named + family.listed, rival, limit))
    }
  }

  history = History.of(family)
  entries = named + family.listed
  Demand { steps, chain_at, chains, riders } = Demand.of(family, history, entries)
  Decision { kept, restarts } = allotment.decide(family, history, chains, riders, budget)
  chosen = chain_at.map(at => restarts[at])
  parts = spans.join(steps, chosen)
  prove every part in parts { is_sound(family, entries, kept, part) } by {
    part_is_sound(family, entries, steps, chain_at.map(at => chains[at]), chosen, kept, part)
  }

  Plan { kept, parts, waiting: spans.waiting(history, entries) }
}

pub spec fn relies_on(family: Family, chosen: Plan, at: Int) -> Bool {
  (any part in chosen.parts { part.restart.checkpoint == at })
    or (family.checkpoints.get(at) is some(checkpoint) and is_newest_complete(family, checkpoint))
}

// Lists the unread checkpoints that the plan needs to be complete: its restart points, and each
// run's newest, for whose sake the earlier ones may go. Damage to any other would break no promise.
pub fn Plan.taken_on_trust(self, family: Family) -> List<Address> {
  claim if result.is_empty() {
    every at, checkpoint in family.checkpoints {
      not (checkpoint.depth == :sizes and relies_on(family, self, at))
    }
  }

  claim every address in result {
    any at, checkpoint in family.checkpoints {
      checkpoint.address == address and relies_on(family, self, at)
    }
  }

  restart_points = @restart_points()
  landmarks = Landmarks.of(family)
  var found = List<Address>()
  for at, checkpoint in family.checkpoints {
    if checkpoint.depth == :sizes and (restart_points.has(at) or landmarks.is_newest(checkpoint)) {
      found.push(checkpoint.address)
    }
  }

  found
}

pub fn Plan.restart_points(self) -> Set<Size> {
  Set.of(@parts.map(part => part.restart.checkpoint))
}
