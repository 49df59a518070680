test "an entry is a moment, a stretch, or a stretch with no end" {
  expect Entry.read("base@2.5") == Entry { run: "base", from: 2.5, extent: :moment }
  expect Entry.read("base@-1..2.5") == Entry { run: "base", from: -1.0, extent: :until(2.5) }
  expect Entry.read("base@3..3") == Entry { run: "base", from: 3.0, extent: :until(3.0) }
  expect Entry.read("base@1e1..") == Entry { run: "base", from: 10.0, extent: :so_far }
  expect Entry.read("a@b...c@1..") == Entry { run: "a@b...c", from: 1.0, extent: :so_far }
}

test "a missing FROM, a FROM after TO and three dots in a row are bad" {
  times = each("", "..", "..5", "3..1", "0...5", "1...", "1....2", "1..2..", "1..2..3", "1.. 2")
  expect Entry.read("base@{times}") is none
  expect Entry.read(each("1..2", "base@1..inf", "base@nan..", "base@1..x")) is none
}

test "an entry reads back from its text" (entry: Entry) {
  expect Entry.read(entry.text()) == Entry { ..entry, may_wait: false }
}

fn listed(text: Str) -> List<Text> {
  parse_list(text, ["base", "hot gas"]).map(entry => entry.text())
}

test "a list keeps its order and its repeats, and ignores comments, blank lines and spaces" {
  expect listed("# the merger\nbase@9..12\r\n\n \t\n  hot gas@6  # base@7\n\tbase@9..12#\nbase@5..")
    == ["base@9..12", "hot gas@6", "base@9..12", "base@5.."]
  expect listed(each("", "\n", "# base@1")).is_empty()
}

test "a bad line is refused by its number" {
  expect listed(
    "# later\n\n{each("base@3..1", "base", "base@1 2", "base@#1")}\nbase@2"
  ) fails BadLine { line_number: 3, mistake: :not_an_entry }

  expect listed("base@1\n{each("warm@1", "@1", "base@1 base@2")}") fails BadLine {
    line_number: 2,
    mistake: :no_such_run(_),
  }
}
