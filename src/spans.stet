// Turns what's wanted into something finite to choose by. A stretch is cut into steps, at every
// complete checkpoint in its past. A step is then like a moment: it needs one survivor from no
// later than its start, and costs what it takes to get from there to its end. Once the survivors
// are chosen, the steps that share one are joined into the parts that the report shows.
import ./costs { Time }
import ./cover { Chain, Restart }
import ./family { Family }
import ./history { History, Target, lists }
import ./lineage {
  has_reached, have_same_past, is_complete_ancestor, is_restart, is_saved_before, is_saved_by,
}
import ./wanted { Entry }

// Some of what entry number `entry` wants, with both ends included.
pub data Span { entry: Size, run: Text, start: Time, end: Time } where start <= end

// The restart's cost is that of the span's end.
pub data Part { span: Span, restart: Restart }

pub spec fn Span.has(self, time: Time) -> Bool { @start <= time <= @end }

pub spec fn is_wanted(family: Family, entry: Entry, time: Time) -> Bool {
  time == entry.from or match entry.extent {
    :moment => false
    :until(to) => entry.from < time <= to
    :so_far => entry.from < time and has_reached(family, entry.run, time)
  }
}

// The entry wants this moment, and can't wait for it.
pub spec fn is_due(family: Family, entry: Entry, time: Time) -> Bool {
  is_wanted(family, entry, time) and (not entry.may_wait or has_reached(family, entry.run, time))
}

// `rest` has all that the entry wants and isn't due. It's only there if there is some, and it has
// nothing that the run has reached, unless that's where it begins.
pub spec fn is_rest_of(family: Family, entry: Entry, rest: Entry?) -> Bool {
  if rest is some(waiting) {
    entry.may_wait
      and waiting.run == entry.run
      and (not has_reached(family, entry.run, waiting.from)
        or (waiting.extent is :until(to) and waiting.from < to))
      and every time: Time {
        (time <= waiting.from or not has_reached(family, entry.run, time))
          and (is_wanted(family, entry, time)
            == (is_due(family, entry, time) or is_wanted(family, waiting, time)))
      }
  } else {
    every time: Time {
      is_wanted(family, entry, time) == is_due(family, entry, time)
    }
  }
}

pub spec fn is_within_entry(family: Family, entries: [Entry], span: Span) -> Bool {
  entries.get(span.entry) is some(entry)
    and entry.run == span.run
    and is_due(family, entry, span.start)
    and is_due(family, entry, span.end)
}

// No complete checkpoint in the span's past is strictly between its ends.
spec fn is_uncut(family: Family, span: Span) -> Bool {
  every at: Int, cost: Int {
    if is_restart(family, at, cost, span.run, span.end) and is_saved_before(family, at, span.end) {
      is_saved_by(family, at, span.start)
    }
  }
}

// A step only has no length if it's its entry's first moment.
pub spec fn is_step(family: Family, entries: [Entry], span: Span) -> Bool {
  is_within_entry(family, entries, span)
    and is_uncut(family, span)
    and (span.start < span.end or entries.get(span.entry)?.from == span.end)
}

// The chain has every restart for the step's end that was saved by its start, and nothing else.
pub spec fn is_chain_through(family: Family, step: Span, chain: [Restart]) -> Bool {
  every at: Int, cost: Int {
    lists(chain, at, cost)
      == (is_restart(family, at, cost, step.run, step.end) and is_saved_by(family, at, step.start))
  }
}

// Lists the steps of each entry in turn, earliest first. A moment is one step.
pub fn steps(family: Family, history: History, entries: [Entry]) -> List<Span> {
  proved require identical(history.family, family)

  claim if succeeds {
    every step in result { is_step(family, entries, step) }
  }

  claim if succeeds {
    every index, entry in entries {
      every time: Time {
        if is_due(family, entry, time) {
          any step in result { step.entry == index and step.has(time) }
        }
      }
    }
  }

  var found = List<Span>()
  for index, entry in entries {
    span = due_span(history, index, entry) else continue
    found.append(cut(family, history, span))
  }

  found
}

// An entry that can't wait is due even where it isn't reached, and is then refused for having no
// cost.
fn due_span(history: History, index: Size, entry: Entry) -> Span? {
  claim if succeeds {
    every time: Time {
      is_due(history.family, entry, time) == (result is some(span) and span.has(time))
    }
  }

  claim if succeeds and result is some(span) {
    span.entry == index and span.run == entry.run and span.start == entry.from
  }

  reached = history.reached(entry.run)
  if entry.may_wait and not entry.is_begun_by(reached) { return none }

  end = match entry.extent {
    :moment => entry.from
    :until(to) => if entry.may_wait and reached is some(last) and last < to { last } else { to }
    :so_far => if reached is some(last) and last > entry.from { last } else { entry.from }
  }

  Span { entry: index, run: entry.run, start: entry.from, end }
}

// Returns what has to wait of each entry.
pub fn waiting(history: History, entries: [Entry]) -> List<Entry?> {
  claim if succeeds {
    result.size == entries.size
      and every index, entry in entries { is_rest_of(history.family, entry, result[index]) }
  }

  entries.map(entry => rest_of(history, entry))
}

fn rest_of(history: History, entry: Entry) -> Entry? {
  claim if succeeds { is_rest_of(history.family, entry, result) }

  if not entry.may_wait { return none }

  reached = history.reached(entry.run)
  if not entry.is_begun_by(reached) { return entry }

  if entry.extent is :until(to) and reached is some(last) and last < to {
    Entry { ..entry, from: last }
  } else {
    none
  }
}

spec fn is_step_of(family: Family, span: Span, step: Span) -> Bool {
  is_inside(span, step) and is_uncut(family, step)
}

spec fn is_inside(span: Span, step: Span) -> Bool {
  step.entry == span.entry
    and step.run == span.run
    and span.has(step.start)
    and span.has(step.end)
    and (step.start < step.end or step.end == span.start)
}

fn cut(family: Family, history: History, span: Span) -> List<Span> {
  proved require identical(history.family, family)

  claim if succeeds {
    every step in result { is_step_of(family, span, step) }
  }

  claim if succeeds {
    every time: Time {
      if span.has(time) {
        any step in result { step.has(time) }
      }
    }
  }

  if span.start == span.end { return [span] }

  times = times_saved(family, history, Target { run: span.run, time: span.end })
  prove every time: Time, at: Int, cost: Int {
    if time <= span.end and is_restart(family, at, cost, span.run, time) {
      family.checkpoints.get(at)?.condition is some(:complete(saved))
        and any each in times { each == saved }
    }
  } by {
    lineage.restart_is_an_ancestor(family, at, cost, span.run, time, family.runs.size)
    if family.checkpoints.get(at) is some(start) and start.condition is :complete(saved) {
      lineage.stays_in_past_later(
        family, start.address.run, saved, span.run, time, span.end, family.runs.size,
      )
    }
  }

  var found = List<Span>(), rest = copy span
  for done, time in times {
    invariant is_inside(span, rest) and rest.start == span.start
    invariant every passed in times[..done] { passed <= span.start or rest.end <= passed }
    invariant every step in found { is_step_of(family, span, step) }
    invariant every moment: Time {
      if span.has(moment) {
        rest.has(moment) or any step in found { step.has(moment) }
      }
    }

    if span.start < time < rest.end {
      found.push(Span { ..rest, start: time })
      rest.end = time
    }
  }

  found.push(rest)
  found.reversed()
}

// Lists the times of the complete checkpoints in the past of a stretch's end, latest first. If the
// end has no cost, that's the reason that's given, before any step is found to lack a restart.
fn times_saved(family: Family, history: History, end: Target) -> List<Time> {
  proved require identical(history.family, family)

  claim if succeeds {
    every checkpoint in family.checkpoints {
      if checkpoint.condition is :complete(saved)
          and is_complete_ancestor(family, checkpoint, end.run, end.time) {
        any time in result { time == saved }
      }
    }
  }

  claim if succeeds {
    every at, time in result {
      every before in result[..at] { time <= before }
    }
  }

  var times = List<Time>()
  for restart in history.restarts(end) {
    :complete(time) = family.checkpoints[restart.checkpoint].condition else continue
    times.push(time)
  }

  times.sort_with((one, other) => one > other)
  times
}

// The two steps have the same chain.
pub spec fn are_alike(family: Family, step: Span, other: Span) -> Bool {
  identical(step.start, other.start)
    and identical(step.end, other.end)
    and have_same_past(family, step.run, other.run, step.end)
}

// The bits of a step's start and end, the run that computed it, and whether it `follows`.
data Work { run: Text, start: u64, end: u64, follows: Bool }

// Returns for each step the first that's the same work, as a step in the past of two branches is.
pub fn first_alike(history: History, steps: [Span]) -> List<Size> {
  claim if succeeds {
    result.size == steps.size and every at, first in result {
      first <= at and are_alike(history.family, steps[at], steps[first])
    }
  }

  var firsts = Map<Work, Size>(), found = List<Size>()
  for at, step in steps {
    invariant every work, first in firsts {
      first < at
        and steps[first].start.bits() == work.start
        and steps[first].end.bits() == work.end
        and have_same_past(history.family, steps[first].run, work.run, steps[first].end)
    }

    work = Work {
      run: history.owner(Target { run: step.run, time: step.end }),
      start: step.start.bits(),
      end: step.end.bits(),
      follows: follows(steps, at),
    }

    found.push(firsts.get_or_insert(work, at))
  }

  found
}

// This step isn't the first of its stretch.
pub fn follows(steps: [Span], at: Size) -> Bool {
  at > 0 and steps[at].entry == steps[at - 1].entry
}

// Lists the restarts that serve all of a step, nearest first.
pub fn restarts(family: Family, history: History, step: Span) -> Chain {
  proved require identical(history.family, family)

  claim if succeeds { is_chain_through(family, step, result) }

  var chain = history.restarts(Target { run: step.run, time: step.end })
  chain.retain(restart => {
    family.checkpoints[restart.checkpoint].condition is :complete(time) and time <= step.start
  })

  chain
}

pub spec fn Span.holds(self, step: Span) -> Bool {
  step.entry == @entry and @has(step.start) and @has(step.end)
}

// The part begins as one step does, and ends as one does.
pub spec fn is_joined(steps: [Span], chosen: [Restart], part: Part) -> Bool {
  (any at, step in steps {
    step.entry == part.span.entry
      and identical(step.start, part.span.start)
      and chosen.get(at)?.checkpoint == part.restart.checkpoint
  })
    and any at, step in steps {
      part.span.holds(step)
        and step.run == part.span.run
        and identical(step.end, part.span.end)
        and chosen.get(at) == part.restart
    }
}

// Joins the steps of an entry that follow one another, and restart from the same checkpoint.
pub fn join(steps: [Span], chosen: [Restart]) -> List<Part> {
  claim every part in result { is_joined(steps, chosen, part) }
  claim every step in steps {
    any part in result { part.span.holds(step) }
  }

  var parts = List<Part>()
  for at, step in steps {
    var part = Part { span: step, restart: chosen[at] }
    if parts.last() is some(before) and part.continues(before) {
      part.span.start = before.span.start
      _ = parts.pop()
    }

    parts.push(part)
  }

  parts
}

fn Part.continues(self, before: Part) -> Bool {
  @span.entry == before.span.entry
    and @span.start == before.span.end
    and @restart.checkpoint == before.restart.checkpoint
}
