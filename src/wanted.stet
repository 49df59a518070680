// What the user expects to revisit: a moment of a run, or a whole stretch of it.
import ./costs { Time }

pub type Extent =
  | moment       // RUN@TIME
  | until(Time)  // RUN@FROM..TO
  | so_far       // RUN@FROM..

pub data Entry { run: Text, from: Time, extent: Extent }
  where extent is not :until(to) or from <= to

pub Entry is Shown, FromText {
  misfit = "must be RUN@TIME, RUN@FROM.. or RUN@FROM..TO with FROM no later than TO"

  fn text(self) -> Text {
    match @extent {
      :moment => "{@run}@{@from}"
      :until(to) => "{@run}@{@from}..{to}"
      :so_far => "{@run}@{@from}.."
    }
  }

  fn read(text: Str) -> Entry? {
    (run, some(times)) = text.cut_last('@') else return none

    // 0...5 could be from 0. to 5, or from 0 to .5.
    if times.contains("...") { return none }

    (first, rest) = times.cut_text("..")
    from = try costs.parse_time(first)
    last = rest else return Entry { run, from, extent: :moment }
    if last.is_empty() { return Entry { run, from, extent: :so_far } }

    to = try costs.parse_time(last)
    if from > to { return none }
    Entry { run, from, extent: :until(to) }
  }
}
