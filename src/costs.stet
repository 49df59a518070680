// A run's record of how much computing it took to reach each simulation time. It's kept apart from
// the checkpoints, so that removing some doesn't change what a stretch is thought to cost.

// A simulation time, in whatever unit the family uses.
pub type Time = F64 where it.is_finite()

// Up to here, a float holds the number of seconds exactly.
const max_hours = 1e12

// By `time`, the run had used `seconds` core-seconds.
data Mark { time: Time, seconds: F64 } where 0.0 <= seconds <= max_hours * 3600.0

pub type Costs { marks: List<Mark> }
  // The marks' times rise, and their costs never fall.
  claim every later, mark in @marks {
    every earlier in @marks[..later] {
      earlier.time < mark.time and earlier.seconds <= mark.seconds
    }
  }

pub table Mistake | message: Str {
  not_two_numbers | "expected a time, and then the core-hours used so far"
  bad_hours       | "core-hours have to be from 0 to 1e12"
  time_goes_back  | "the time has to be later than the one before"
  cost_goes_back  | "core-hours are a running total, so they can't fall"
}

pub data BadLine { line_number: Int, mistake: Mistake }

pub fn Costs.empty() -> Costs { Costs { marks: [] } }

pub fn parse_time(text: Str) -> Time? { Time.of(try text.to_float()) }

// Reads lines such as "2.5 1200". A # starts a comment.
pub fn parse(text: Str) -> Costs {
  var marks = List<Mark>()
  for index, line in text.lines() {
    (content, _) = line.cut('#')
    if content.is_blank() { continue }
    mark = parse_mark(content, marks.last()) catch mistake {
      fail BadLine { line_number: index + 1, mistake }
    }

    marks.push(mark)
  }

  Costs { marks }
}

fn parse_mark(line: Str, previous: Mark?) -> Mark {
  [time_text, hours_text] = line.words().list() else fail Mistake.not_two_numbers
  time = parse_time(time_text) else fail Mistake.not_two_numbers
  hours = hours_text.to_float() else fail Mistake.not_two_numbers
  if not (0.0 <= hours <= max_hours) { fail Mistake.bad_hours }

  seconds = (hours * 3600.0).round()
  if previous is some(earlier) {
    if time <= earlier.time { fail Mistake.time_goes_back }
    if seconds < earlier.seconds { fail Mistake.cost_goes_back }
  }

  Mark { time, seconds }
}

pub fn Costs.last_time(self) -> Time? {
  claim every time: Time {
    (result is some(last) and time <= last) == @marks.any(mark => mark.time >= time)
  }

  @marks.last()?.time
}

pub spec fn Costs.covers(self, time: Time) -> Bool {
  @marks.any(mark => mark.time <= time) and @marks.any(mark => mark.time >= time)
}

// What `spent_by` gives, for claims. Unlike it, this is known not to panic.
pub spec fn Costs.on_the_line(self, time: Time) -> Int? {
  opaque

  next = try @marks.find_where(mark => mark.time >= time)
  after = @marks[next]
  if after.time == time { return after.seconds.round().to_int() }

  before = try @marks.get(next - 1)
  share = share_of_span(before.time, time, after.time)
  (before.seconds + share * (after.seconds - before.seconds)).round().to_int()
}

// Returns the core-seconds used by `time`, on a straight line between the marks around it. Outside
// the marks it's none, since late stretches cost too much more than early ones to extrapolate.
pub fn Costs.spent_by(self, time: Time) -> Size? {
  claim if result is some(spent) {
    @on_the_line(time) is some(exact) and exact == spent
  } else {
    @on_the_line(time) is none
  }

  // Only the marks' span has costs, and at a mark it's that mark's. The line between two marks is
  // only tested, since the prover can't follow rounding over a float's whole range.
  claim (result is not none) == @covers(time)
  claim every mark in @marks {
    if mark.time == time {
      result is some(spent) and spent == mark.seconds.round().to_int()
    }
  }

  next = @marks.partition_point(mark => mark.time < time)
  after = try @marks.get(next)
  if after.time == time { return whole_seconds(after.seconds) }

  before = try @marks.get(next - 1)
  share = share_of_span(before.time, time, after.time)
  whole_seconds(before.seconds + share * (after.seconds - before.seconds))
}

fn share_of_span(start: F64, time: F64, end: F64) -> F64 {
  // The span between two finite times can overflow, but half of it can't.
  scale = if (end - start).is_finite() { 1.0 } else { 0.5 }
  (time * scale - start * scale) / (end * scale - start * scale)
}

fn whole_seconds(seconds: F64) -> Size {
  Size(seconds.round().to_int() else panic("a cost lies between two marks, which are in range"))
}
