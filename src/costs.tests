test "a cost is interpolated within its own stretch" {
  costs = parse("# Gyr  core-hours\n0 0\n\n1\t10\r\n2 1010  # the merger\n")
  expect costs.spent_by(0.0) == 0
  expect costs.spent_by(0.5) == 5 * 3600
  expect costs.spent_by(1.5) == 510 * 3600
  expect costs.spent_by(2.0) == 1010 * 3600
}

test "a time outside the record has no cost" {
  expect parse("1 0\n2 5").spent_by(each(0.99, 2.01)) is none
  expect parse("").spent_by(0.0) is none
}

test "a bad line is refused by its number" {
  expect parse(each("1", "1 2 3", "x 1", "1 x", "inf 1", "nan 1", "1e999 1")) fails BadLine {
    line_number: 1,
    mistake: :not_two_numbers,
  }

  expect parse(each("1 -1", "1 2e12")) fails BadLine { line_number: 1, mistake: :bad_hours }
  expect parse("1 1\n\n1 2") fails BadLine { line_number: 3, mistake: :time_goes_back }
  expect parse("1 2\n2 1") fails BadLine { line_number: 2, mistake: :cost_goes_back }
}

test "times at the ends of a float's range" {
  expect parse("-1e308 0\n1e308 2").spent_by(0.0) == 3600
  expect parse("0 0\n1e-323 2").spent_by(5e-324) == 3600
}

test "a later time never costs less" (a: Time, b: Time) {
  costs = parse("-1.7e308 0\n-1 0.1\n0 0.1\n0.3 7\n1000 999999\n1.7e308 1e12")
  if a <= b and costs.spent_by(a) is some(early) and costs.spent_by(b) is some(late) {
    expect early <= late
  }
}

test "a cost lies between its two marks, and never falls" (times: [Time; 4], hours: [u32; 2]) {
  [start, early, late, end] = times.sorted() else panic("there are four times")
  [low, high] = hours.sorted() else panic("there are two costs")
  if start == end { return }

  costs = parse("{start} {low}\n{end} {high}")
  first = costs.spent_by(early) else panic("it's within the marks")
  second = costs.spent_by(late) else panic("it's within the marks")
  expect Int(low) * 3600 <= first <= second <= Int(high) * 3600
}

test "a cost is on the straight line, to the nearest second" (before: u16, after: u16, hours: u16) {
  span = Int(before) + after + 1
  spent = parse("0 0\n{span} {hours}").spent_by(F64(before)) else panic("it's within the marks")
  expect 2 * (spent * span - Int(hours) * 3600 * before).abs() <= span
}
