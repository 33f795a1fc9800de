test "places are near up to the given number of lines, in one document only" {
  nearness = Nearness<Text> { measure: within_lines(10) }
  expect nearness.joins(Place("a", 20), Place("a", 30, 99))
  expect nearness.joins(Place("a", 20), Place("a", 10))
  expect not nearness.joins(Place("a", 20), Place("a", 31))
  expect not nearness.joins(Place("a", 20), Place("a", 9))
  expect not nearness.joins(Place("a", 20), Place("b", 20))
}

fn ends_on_odd_line(_doc: Bool, _earlier: Position, later: Position) -> Bool { later.line % 2 == 1 }

test "a lopsided measure still gives one answer for a pair" (a: Place<Bool>, b: Place<Bool>) {
  nearness = Nearness<Bool> { measure: ends_on_odd_line }
  expect nearness.joins(a, b) == nearness.joins(b, a)
  expect nearness.joins(a, a)
}
