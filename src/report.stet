// Puts a plan into words.
import unicode
import ./family { Checkpoint, Family, Landmarks }
import ./plan { Plan }
import ./refusal { Refusal }
import ./spans { Span }
import ./wanted { Entry }

pub fn describe(family: Family, named: [Entry], budget: Int, chosen: Plan) -> Text {
  "{checkpoint_table(family, chosen)}\n{restart_table(family, named + family.listed, chosen)}\n"
    + summary(family, budget, chosen)
}

fn checkpoint_table(family: Family, chosen: Plan) -> Text {
  restart_points = chosen.restart_points()
  landmarks = Landmarks.of(family)
  all = family.checkpoints + family.saved_meanwhile
  kept = chosen.kept + family.saved_meanwhile.map(_ => true)
  var order = List.filled_by(all.size, index => index)
  order.sort_by(index => (all[index].address.run[..], all[index].time() else F64.infinity()))

  var rows: List<List<Text>> = [["action", "checkpoint", "time", "size", "note"]]
  for index in order {
    checkpoint = all[index]
    rows.push([
      if kept[index] { "keep" } else { "remove" },
      checkpoint.address.path(),
      if checkpoint.time() is some(time) { "{time}" } else { "?" },
      size(checkpoint.bytes),
      notes(landmarks, checkpoint, restart_points.has(index)).join("; "),
    ])
  }

  unicode.format_table(rows, [:left, :left, :right, :right, :left])
}

fn notes(landmarks: Landmarks, checkpoint: Checkpoint, is_restart_point: Bool) -> List<Text> {
  var found = List<Text>()
  match landmarks.protection(checkpoint) {
    some(:branch_point) => found.push("branch point")
    some(:newest) => found.push("newest")
    some(:in_doubt) => found.push("left alone")
    some(:write_protected) | none => {}
  }

  match checkpoint.condition {
    :complete(_) => if is_restart_point { found.push("restart point") }
    :damaged(_, fault) => found.push("damaged: {fault}")
    :doubtful(_, why) => found.push(why)
  }

  if checkpoint.is_write_protected { found.push("write-protected") }
  found
}

fn restart_table(family: Family, entries: [Entry], chosen: Plan) -> Text {
  var rows: List<List<Text>> = [["wanted", "restart from", "core-hours"]]
  parts_by_entry = chosen.parts.group_by(part => part.span.entry)
  for index, entry in entries {
    if parts_by_entry.get(index) is some(parts) {
      for part in parts {
        start = family.checkpoints[part.restart.checkpoint].address.path()
        rows.push([label(entry, part.span), start, hours(part.restart.cost)])
      }
    }

    if chosen.waiting[index] is some(rest) { rows.push([rest.text(), "not reached", "-"]) }
  }

  unicode.format_table(rows, [:left, :left, :right])
}

fn label(entry: Entry, span: Span) -> Text {
  if entry.extent is :moment { entry.text() } else { "{span.run}@{span.start}..{span.end}" }
}

fn summary(family: Family, budget: Int, chosen: Plan) -> Text {
  var kept_bytes = 0, removed_bytes = 0
  for index, checkpoint in family.checkpoints {
    if chosen.kept[index] {
      kept_bytes += checkpoint.bytes
    } else {
      removed_bytes += checkpoint.bytes
    }
  }

  kept_count = chosen.kept.count(is_kept => is_kept)
  longest = chosen.parts.map(part => part.restart.cost).max() else 0
  "Keep {kept_count} ({size(kept_bytes)} of {size(budget)}) and "
    + "remove {chosen.kept.size - kept_count} ({size(removed_bytes)}). "
    + "The longest recomputation is {hours(longest)} core-hours.{uncounted(family.saved_meanwhile)}\n"
}

fn uncounted(saved: [Checkpoint]) -> Text {
  if saved.is_empty() { return "" }

  " Saved meanwhile and not counted: {saved.size} ({size(saved.sum(each => Int(each.bytes)))})."
}

pub fn explain(refusal: Refusal) -> Text {
  match refusal {
    :no_restart_point(target) => "{target} has no complete checkpoint in its past"
    :budget_too_small(needed) => {
      "the budget is too small: what must stay, with a restart point for each wanted moment, "
        + "takes {needed} bytes ({size(needed)})"
    }
    :too_many_bytes => "the checkpoints hold too many bytes to count"
  }
}

fn hours(seconds: Size) -> Text { (F64(seconds) / 3600.0).to_fixed(2) }

fn size(bytes: Int) -> Text {
  if bytes < 1000 { return "{bytes} B" }

  var amount = F64(bytes) / 1000.0
  for unit in ["kB", "MB", "GB", "TB", "PB"] {
    if amount < 999.95 { return "{amount.to_fixed(1)} {unit}" }
    amount /= 1000.0
  }

  "{amount.to_fixed(1)} EB"
}

expect size(999) == "999 B" and size(1000) == "1.0 kB" and size(999_999) == "1.0 MB"
expect size(Int.max_value()) == "9.2 EB"
