// Carries what's known of each step over to the parts that the steps are joined into.
part of plan

spec fn is_sound(family: Family, entries: [Entry], kept: [Bool], part: Part) -> Bool {
  spans.is_within_entry(family, entries, part.span)
    and (not costs_never_fall(family) or is_priced_in_full(family, part))
    and kept.get(part.restart.checkpoint) == true
    and is_restart(family, part.restart.checkpoint, part.restart.cost, part.span.run, part.span.end)
    and family.checkpoints.get(part.restart.checkpoint) is some(start)
    and every time: Time {
      if part.span.has(time) { is_complete_ancestor(family, start, part.span.run, time) }
    }
}

proof fn part_is_sound(
  family: Family,
  entries: [Entry],
  steps: [Span],
  chains: [Chain],
  restarts: [Restart],
  kept: [Bool],
  part: Part,
) {
  require chains.size == steps.size, restarts.size == steps.size
  require every step in steps { spans.is_step(family, entries, step) }
  require every at, chain in chains { is_chain_through(family, steps[at], chain) }
  require every at, restart in restarts {
    chains[at].has(restart) and kept.get(restart.checkpoint) == true
  }

  require spans.is_joined(steps, restarts, part)

  claim is_sound(family, entries, kept, part)

  Part { span, restart } = part
  prove every at, each in restarts { history.lists(chains[at], each.checkpoint, each.cost) }
  lineage.restart_is_an_ancestor(
    family, restart.checkpoint, restart.cost, span.run, span.end, family.runs.size,
  )
  prove every time: Time {
    if span.has(time) {
      is_complete_ancestor(family, family.checkpoints[restart.checkpoint], span.run, time)
    }
  } by {
    lineage.stays_in_past_of(family, restart.checkpoint, span.run, span.end, time, family.runs.size)
  }

  if costs_never_fall(family) {
    prove every time: Time {
      if span.has(time) {
        costs_at_most(family, restart.checkpoint, restart.cost, span.run, time, family.runs.size)
      }
    } by {
      lineage.is_on_the_way(
        family, restart.checkpoint, restart.cost, span.run, span.end, time, family.runs.size,
      )
    }
  }
}
