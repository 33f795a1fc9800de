import ./places { within_lines }

fn stops_on(lines: [Size], limit: StopLimit? = none) -> Stops<Text> {
  var stops = Stops<Text>.new(Nearness { measure: within_lines(10) }, limit)
  for line in lines { stops.record(Place("a", line)) }
  stops
}

fn Stops.lines(self) -> List<Int> { @places.map(place => place.position.line) }

test "a place near the current stop replaces it" {
  expect stops_on([0, 100, 105, 0]).lines() == [0, 105, 0]
}

test "a jump discards the forward stops, and a small move doesn't" {
  var stops = stops_on([0, 100, 200])
  stops.set_reached(1)
  stops.record(Place("a", 5))
  expect stops.lines() == [5, 100, 200]
  stops.record(Place("a", 50))
  expect stops.lines() == [5, 50] and stops.reached == 2
}

test "the current stop absorbs all the neighbors that it moves near" {
  var stops = stops_on([0, 92, 108, 500, 95, 110, 300])
  stops.set_reached(4)
  stops.move_current(Place("a", 100))
  expect stops.lines() == [0, 100, 300] and stops.reached == 2
}

test "a search passes over the stops that are near what's shown" {
  var stops = stops_on([0, 92, 108, 95, 300])
  stops.set_reached(3)
  expect stops.find_behind(3, Place("a", 100)) == 0 and stops.find_ahead(Place("a", 100)) == 4
  expect stops.find_behind(3, none) == 2 and stops.find_ahead(none) == 3
}

test "at the limit, a jump forgets the oldest stop, unless it discards a forward one" {
  var stops = stops_on([0, 100, 200, 300, 305], limit: 3)
  expect stops.lines() == [100, 200, 305]
  stops.set_reached(2)
  stops.record(Place("a", 500))
  expect stops.lines() == [100, 200, 500]
}
