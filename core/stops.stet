// A row of stops, oldest first, in which no two neighbors are near each other.

import ./changes { Change }
import ./places { Nearness, Place }

// With fewer than two stops, a jump would leave nowhere to go back to.
pub type StopLimit = Int where it >= 2

pub type Stops<Doc: Key + Copy + Owned> {
  pub readonly nearness: Nearness<Doc>,
  pub readonly limit: StopLimit?,
  pub readonly places: List<Place<Doc>> = [],
  // How many stops come before the forward ones. The last of these is the current stop.
  pub readonly reached: Size = 0,
} where reached <= places.size
  claim are_apart(@places, @nearness)
  claim if @limit is some(limit) { @places.size <= limit }

pub spec fn are_apart<Doc: Key + Copy + Owned>(
  places: [Place<Doc>],
  nearness: Nearness<Doc>,
) -> Bool {
  every i in 1..places.size { not nearness.joins(places[i - 1], places[i]) }
}

pub spec fn Stops.mentions(self, doc: Doc) -> Bool {
  any place in @places { place.doc == doc }
}

pub spec fn Stops.is_at_end(self) -> Bool { @reached == @places.size }

pub fn Stops.new(take nearness: Nearness<Doc>, limit: StopLimit?) -> Stops<Doc> {
  Stops { nearness, limit }
}

// Makes a row of any places. Neighbors that are near collapse, as after a change. Then if there are
// too many, the forward ones go, farthest first, and then the oldest.
pub fn Stops.of(
  reached: [Place<Doc>],
  ahead: [Place<Doc>],
  take nearness: Nearness<Doc>,
  limit: StopLimit?,
) -> Stops<Doc> {
  claim identical(result.nearness, old nearness) and result.limit == limit
  claim result.places.get(result.reached - 1) == reached.last()
  claim every stop in result.places { reached.has(stop) or ahead.has(stop) }
  claim if limit is none {
    every stop in reached + ahead { covers(result.places, stop, result.nearness) }
  }

  claim if are_apart(reached + ahead, result.nearness)
      and not (limit is some(room) and reached.size + ahead.size > room) {
    result.places == reached + ahead and result.reached == reached.size
  }

  var places = reached + ahead
  count = collapse(edit places, reached.size, nearness)
  room = limit else places.size
  first = max(count - room, 0)
  places.truncate(first + room)
  places.remove_range(0, first)
  Stops { nearness, limit, places, reached: count - first }
}

// Makes `place` the current stop. If it's near the one that was, it takes that one's place.
// Otherwise it's a jump, which discards the forward stops, and the oldest if there's no room.
pub fn Stops.record(edit self, place: Place<Doc>) {
  claim @reached > 0 and @places[@reached - 1] == place and identical(@nearness, old @nearness)
  claim every stop in @places { stop == place or (old @places).has(stop) }
  claim if (old self).is_at(place) {
    every stop in old @places { @nearness.joins(stop, place) or @places.has(stop) }
  } else {
    dropped = if @limit == old @reached { 1 } else { 0 }
    @places == (old @places)[dropped..old @reached] + [place] and @is_at_end()
  }

  claim @next_behind(@reached - 1, place) == (old self).next_behind(old @reached, place)
  claim @next_ahead(place)
    == if (old self).is_at(place) { (old self).next_ahead(place) } else { none }
  claim every doc: Doc {
    if @mentions(doc) { (old self).mentions(doc) or doc == place.doc }
  }

  if @is_at(place) { return @move_current(place) }
  @places.truncate(@reached)
  if @limit == @places.size { _ = @places.remove(0) }
  @places.push(place)
  @reached = @places.size
}

// The stops as they'd be after `record`. It's only for claims.
pub fn Stops.recorded(self, place: Place<Doc>) -> Stops<Doc> {
  var stops = copy self
  stops.record(place)
  stops
}

// Whether `place` is near the current stop.
pub fn Stops.is_at(self, place: Place<Doc>) -> Bool {
  claim if result { @reached > 0 }

  @reached > 0 and @nearness.joins(@places[@reached - 1], place)
}

// Whether these are the stops from `before`, with the current one moved to `place`. The others keep
// their order and their side of it, apart from some next to it that are near `place`.
pub spec fn Stops.has_moved_current(self, before: Stops<Doc>, place: Place<Doc>) -> Bool {
  opaque

  dropped = before.places.size - @places.size
  0 < @reached <= before.reached <= @reached + dropped
    and @places[@reached - 1] == place
    and (every i in 0..@reached - 1 { @places[i] == before.places[i] })
    and (every i in @reached..@places.size { @places[i] == before.places[i + dropped] })
    and every i in @reached - 1..@reached + dropped {
      i == before.reached - 1 or @nearness.joins(before.places[i], place)
    }
}

// Moves the current stop, which absorbs the neighbors that it's then near.
pub fn Stops.move_current(edit self, place: Place<Doc>) {
  require @reached > 0

  claim @reached > 0 and @places[@reached - 1] == place and identical(@nearness, old @nearness)
  claim @has_moved_current(old self, place)
  claim @next_behind(@reached - 1, place) == (old self).next_behind(old @reached - 1, place)
  claim @next_ahead(place) == (old self).next_ahead(place)
  claim if place == (old @places)[old @reached - 1] { identical(self, old self) }
  claim every doc: Doc {
    if @mentions(doc) { (old self).mentions(doc) or doc == place.doc }
  }

  var first = @reached - 1, last = @reached - 1
  while first > 0 and @nearness.joins(@places[first - 1], place) { first -= 1 }
  while last + 1 < @places.size and @nearness.joins(place, @places[last + 1]) { last += 1 }

  spec (behind, ahead) = (@places.get(first - 1), @places.get(last + 1))

  // Back and Forward passed over just the stops from `first` to `last`, which become one. A host
  // has to find this proof for its own types, so it's spelled out.
  proof {
    prove @find_behind(@reached - 1, place) == if first > 0 { some(first - 1) } else { none }
    prove @find_ahead(place) == if last + 1 < @places.size { some(last + 1) } else { none }
    prove @next_behind(@reached - 1, place) == behind and @next_ahead(place) == ahead
  }

  @places[last] = place
  @places.remove_range(first, last)
  @reached = first + 1

  // So the same two stops are next.
  proof {
    prove @places.get(first - 1) == behind and @places.get(first + 1) == ahead
    prove @find_behind(first, place) == if first > 0 { some(first - 1) } else { none }
    prove @find_ahead(place) == if first + 1 < @places.size { some(first + 1) } else { none }
  }
}

// Returns the index of the latest stop before `end` that isn't near what's shown.
pub fn Stops.find_behind(self, end: Size, shown: Place<Doc>?) -> Int? {
  require end <= @places.size

  claim if result is some(index) { 0 <= index < end }

  @places[..end].find_last_where(stop => @is_elsewhere(stop, shown))
}

// Returns the index of the first forward stop that isn't near what's shown.
pub fn Stops.find_ahead(self, shown: Place<Doc>?) -> Int? {
  claim if result is some(index) { @reached <= index < @places.size }

  @reached + try @places[@reached..].find_where(stop => @is_elsewhere(stop, shown))
}

// Returns the stop that `find_behind` finds.
pub fn Stops.next_behind(self, end: Size, shown: Place<Doc>?) -> Place<Doc>? {
  require end <= @places.size

  @places[try @find_behind(end, shown)]
}

// Returns the stop that `find_ahead` finds.
pub fn Stops.next_ahead(self, shown: Place<Doc>?) -> Place<Doc>? { @places[try @find_ahead(shown)] }

fn Stops.is_elsewhere(self, stop: Place<Doc>, shown: Place<Doc>?) -> Bool {
  not (shown is some(place) and @nearness.joins(stop, place))
}

pub fn Stops.set_reached(edit self, reached: Size) {
  require reached <= @places.size

  claim @reached == reached

  @reached = reached
}

pub fn Stops.has_room_for(self, change: Change<Doc>) -> Bool {
  @places.all(place => change.has_room_for(place))
}

// Adjusts the stops for a change, and collapses the neighbors that it brings together. If the
// current stop goes with its document, the one before it becomes current.
pub fn Stops.follow(edit self, change: Change<Doc>) {
  claim @row().has_followed((old self).row(), change, @nearness)
  claim if (old self).is_at_end() { @is_at_end() }
  claim identical(@nearness, old @nearness)

  reached = @places[..@reached].count(place => not change.removes(place.doc))
  @places.retain(place => not change.removes(place.doc))
  spec survivors = @places
  prove if old @reached > 0 and not change.removes((old @places)[old @reached - 1].doc) {
    reached > 0 and survivors[reached - 1] == (old @places)[old @reached - 1]
  } by {
    spec (all, n) = (old @places, old @reached)
    prove all == all[..n - 1] + [all[n - 1]] + all[n..]
  }

  for edit place in @places { change.adjust(edit place) }
  prove every i, stop in survivors { change.carry(stop) == @places[i] }

  // The panic lets a host's release prove what `collapse` requires without the prover of claims.
  // The step shows that it's never reached.
  prove reached <= @places.size
  if reached > @places.size { panic("no more stops are reached than survive") }

  // The parts of `has_followed`, one at a time, since a host has to find this proof for its types.
  spec (before, carried) = (old @places, @places)
  prove every stop in before {
    if change.carry(stop) is some(place) { carried.has(place) }
  }

  prove every place in carried {
    any stop in before { change.carry(stop) == place }
  }

  prove if every stop in before { change.carry(stop) is not none } {
    survivors == before and reached == old @reached
  }

  @reached = collapse(edit @places, reached, @nearness)

  // Collapsing keeps each of those, and does nothing unless two stops have come together.
  prove every stop in before {
    if change.carry(stop) is some(place) { covers(@places, place, @nearness) }
  }

  prove every kept in @places {
    any stop in before { change.carry(stop) == kept }
  }

  prove if survivors == before and not are_apart(carried, @nearness) {
    any i in 1..before.size {
      change.carry(before[i - 1]) is some(a)
        and change.carry(before[i]) is some(b)
        and @nearness.joins(a, b)
    }
  }
}

// Stops as claims see them, whether they're in a trail or in the history that a host is given.
pub spec data Row<Doc: Key + Copy + Owned> { places: [Place<Doc>], reached: Int }

pub spec fn Stops.row(self) -> Row<Doc> { Row { places: @places, reached: @reached } }

// What a change may do to a row of stops.
pub spec fn Row.has_followed(
  self,
  before: Row<Doc>,
  change: Change<Doc>,
  nearness: Nearness<Doc>,
) -> Bool {
  opaque

  keeps_current = not (before.places.get(before.reached - 1) is some(current)
    and change.carry(current) is some(place)
    and @places.get(@reached - 1) != place)
  loses_none = every stop in before.places {
    if change.carry(stop) is some(place) { covers(@places, place, nearness) }
  }

  invents_none = every kept in @places {
    any stop in before.places { change.carry(stop) == kept }
  }

  // Unless the change removes a stop or brings two together, they all keep their order.
  keeps_all = @reached == before.reached
    and @places.size == before.places.size
    and every i, stop in before.places { change.carry(stop) == @places[i] }
  removes_one = any stop in before.places { change.carry(stop) is none }
  joins_two = any i in 1..before.places.size {
    change.carry(before.places[i - 1]) is some(a)
      and change.carry(before.places[i]) is some(b)
      and nearness.joins(a, b)
  }

  keeps_current and loses_none and invents_none and (keeps_all or removes_one or joins_two)
}

pub proof fn spared_row_has_followed<Doc: Key + Copy + Owned>(
  row: Row<Doc>,
  change: Change<Doc>,
  nearness: Nearness<Doc>,
) {
  require every stop in row.places { change.spares(stop) }

  claim row.has_followed(row, change, nearness)
}

spec fn covers<Doc: Key + Copy + Owned>(
  stops: [Place<Doc>],
  place: Place<Doc>,
  nearness: Nearness<Doc>,
) -> Bool {
  any stop in stops { nearness.joins(stop, place) }
}

// Drops stops until no neighbors are near, and returns how many of the reached ones remain.
fn collapse<Doc: Key + Copy + Owned>(
  edit places: List<Place<Doc>>,
  reached: Size,
  nearness: Nearness<Doc>,
) -> Size {
  require reached <= places.size

  claim result <= places.size
  claim are_apart(places, nearness) and places.size <= old places.size
  claim if reached > 0 {
    result > 0 and places[result - 1] == (old places)[reached - 1]
  }

  claim if are_apart(old places, nearness) { places == old places and result == reached }
  claim if reached == old places.size { result == places.size }
  claim every place in old places { covers(places, place, nearness) }
  claim every place in places { (old places).has(place) }

  // Most changes bring nothing together, and then no place has to be copied.
  if every i in 1..places.size { not nearness.joins(places[i - 1], places[i]) } { return reached }

  // Working outward from the current stop keeps that one, and leaves each stop that's dropped near
  // one that's kept. A long row of stops that are each near the next doesn't shrink to one.
  var kept = List<Place<Doc>>()
  extend_apart(edit kept, places[..reached].reversed(), nearness)
  kept.reverse()
  kept_reached = kept.size

  // These two steps keep the proof quick, for a host's types too.
  prove every place in places[..reached] { covers(kept, place, nearness) }
  extend_apart(edit kept, places[reached..], nearness)
  prove every place in places[..reached] { covers(kept, place, nearness) }
  places = kept
  kept_reached
}

// Adds each place that isn't near the last one that was kept.
fn extend_apart<Doc: Key + Copy + Owned>(
  edit kept: List<Place<Doc>>,
  places: [Place<Doc>],
  nearness: Nearness<Doc>,
) {
  claim if are_apart(old kept, nearness) { are_apart(kept, nearness) }
  claim old kept.size <= kept.size
  claim kept.size <= old kept.size + places.size and kept[..old kept.size] == old kept
  claim if (old kept).is_empty() and not places.is_empty() { kept.first() == places[0] }
  claim every place in places { covers(kept, place, nearness) }
  claim every place in kept { (old kept).has(place) or places.has(place) }

  for place in places {
    if not (kept.last() is some(last) and nearness.joins(last, place)) { kept.push(place) }
  }
}
