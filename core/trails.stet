// One pane's trail: its stops, and what it shows now.

import ./changes { Change }
import ./places { Nearness, Place }
import ./stops { Stops }

type View<Doc: Owned> =
  | nothing
  // The person is at the current stop, or has wandered from it in small steps. The stop only
  // catches up when they leave, so that walking past a neighboring stop doesn't absorb it.
  | cursor(Place<Doc>)

pub type Trail<Doc: Key + Copy + Owned> { stops: Stops<Doc>, view: View<Doc> = :nothing }
  claim if @view is :cursor(_) { @stops.reached > 0 }

pub fn Trail.new(take nearness: Nearness<Doc>) -> Trail<Doc> {
  Trail { stops: Stops.new(nearness) }
}

pub fn Trail.shown(self) -> Place<Doc>? {
  match @view {
    :nothing => none
    :cursor(place) => place
  }
}

pub fn Trail.visit(edit self, place: Place<Doc>) {
  is_small_step = @view is :cursor(cursor) and @stops.nearness.joins(cursor, place)
  if not is_small_step {
    @settle()
    @stops.record(place)
  }

  @view = :cursor(place)
}

pub fn Trail.close(edit self, doc: Doc) {
  if @shown() is some(place) and place.doc == doc {
    @settle()
    @view = :nothing
  }
}

pub fn Trail.has_room_for(self, change: Change<Doc>) -> Bool {
  @stops.has_room_for(change) and not (@shown() is some(place) and not change.has_room_for(place))
}

pub fn Trail.follow(edit self, change: Change<Doc>) {
  @settle()
  if @shown() is some(place) and change.removes(place.doc) { @view = :nothing }
  if edit @view is :cursor(place) { change.adjust(edit place) }
  @stops.follow(change)
}

pub fn Trail.back_target(self) -> Place<Doc>? { @stops.places[try @stops.find_behind(@shown())] }

pub fn Trail.forward_target(self) -> Place<Doc>? { @stops.places[try @stops.find_ahead(@shown())] }

pub fn Trail.go_back(edit self) -> Place<Doc>? {
  if @back_target() is none { return none }
  @settle()
  @land_on(@stops.find_behind(@shown()) else panic("settling keeps the stop that Back goes to"))
}

pub fn Trail.go_forward(edit self) -> Place<Doc>? {
  if @forward_target() is none { return none }
  @settle()
  @land_on(@stops.find_ahead(@shown()) else panic("settling keeps the stop that Forward goes to"))
}

// Returns the stops as they'd be if the person left now.
pub fn Trail.settled_stops(self) -> Stops<Doc> {
  var trail = copy self
  trail.settle()
  trail.stops
}

// Brings the stops up to date with what's shown.
fn Trail.settle(edit self) {
  if @view is :cursor(place) { @stops.move_current(place) }
}

fn Trail.land_on(edit self, index: Size) -> Place<Doc> {
  require index < @stops.places.size

  place = @stops.places[index]
  @stops.set_reached(index + 1)
  @view = :cursor(place)
  place
}
