test "an entry is a moment, a stretch, or a stretch with no end" {
  expect Entry.read("base@2.5") == Entry { run: "base", from: 2.5, extent: :moment }
  expect Entry.read("base@-1..2.5") == Entry { run: "base", from: -1.0, extent: :until(2.5) }
  expect Entry.read("base@3..3") == Entry { run: "base", from: 3.0, extent: :until(3.0) }
  expect Entry.read("base@1e1..") == Entry { run: "base", from: 10.0, extent: :so_far }
  expect Entry.read("a@b...c@1..") == Entry { run: "a@b...c", from: 1.0, extent: :so_far }
}

test "a missing FROM, a FROM after TO and three dots in a row are bad" {
  times = each("", "..", "..5", "3..1", "0...5", "1...", "1....2", "1..2..", "1..2..3", "1.. 2")
  expect Entry.read("base@{times}") is none
  expect Entry.read(each("1..2", "base@1..inf", "base@nan..", "base@1..x")) is none
}

test "an entry reads back from its text" (entry: Entry) { expect Entry.read(entry.text()) == entry }
