// What the user expects to revisit: a moment of a run, or a whole stretch of it.
import ./costs { Time }

// The standing list, in the family's folder.
pub const file_name = "wanted.txt"

pub type Extent =
  | moment       // RUN@TIME
  | until(Time)  // RUN@FROM..TO
  | so_far       // RUN@FROM..

// An entry of the standing list may wait for its run to get that far. One on the command line
// can't.
pub data Entry { run: Text, from: Time, extent: Extent, may_wait: Bool = false }
  where extent is not :until(to) or from <= to

const entry_forms = "must be RUN@TIME, RUN@FROM.. or RUN@FROM..TO with FROM no later than TO"

pub Entry is Shown, FromText {
  misfit = entry_forms

  fn text(self) -> Text {
    match @extent {
      :moment => "{@run}@{@from}"
      :until(to) => "{@run}@{@from}..{to}"
      :so_far => "{@run}@{@from}.."
    }
  }

  fn read(text: Str) -> Entry? {
    (run, some(times)) = text.cut_last('@') else return none

    // 0...5 could be from 0. to 5, or from 0 to .5.
    if times.contains("...") { return none }

    (first, rest) = times.cut_text("..")
    from = try costs.parse_time(first)
    last = rest else return Entry { run, from, extent: :moment }
    if last.is_empty() { return Entry { run, from, extent: :so_far } }

    to = try costs.parse_time(last)
    if from > to { return none }
    Entry { run, from, extent: :until(to) }
  }
}

pub fn Entry.is_begun_by(self, reached: Time?) -> Bool { reached is some(last) and @from <= last }

pub type Mistake = not_an_entry | no_such_run(Text)

pub data BadLine { line_number: Int, mistake: Mistake }

pub fn Mistake.message(self) -> Text {
  match self {
    :not_an_entry => "an entry {entry_forms}"
    :no_such_run(run) => "there's no run named {run}"
  }
}

// Reads an entry from each line that has one. A # starts a comment.
pub fn parse_list(text: Str, runs: [Text]) -> List<Entry> {
  known = Set.of(runs)
  var entries = List<Entry>()
  for index, line in text.lines() {
    (content, _) = line.cut('#')
    if content.is_blank() { continue }

    line_number = index + 1
    entry = Entry.read(content.trim()) else fail BadLine { line_number, mistake: :not_an_entry }
    if not known.has(entry.run) {
      fail BadLine { line_number, mistake: :no_such_run(entry.run) }
    }

    entries.push(Entry { ..entry, may_wait: true })
  }

  entries
}
