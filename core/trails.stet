// One pane's trail: its stops, and what it shows now.
//
// The stops may lag behind what's shown in two ways, and one function mends each:
// - The cursor has taken small steps since its stop was made (`move_stop_to_cursor`).
// - A preview has lingered, and there's no timer to notice that (`record_lingered_preview`).
//
// `settle` does both, after which the trail `is_settled` until a brief preview lingers. For a pane
// that's closed, `settle_for_good` also ends any preview, so that time makes no more difference.

import ./changes { Change }
import ./places { Nearness, Place, Position }
import ./stops { StopLimit, Stops, spared_row_has_followed }

type View<Doc: Owned> =
  | nothing
  // The person is at the current stop, or has wandered from it in small steps. The stop only
  // catches up when they leave, so that walking past a neighboring stop doesn't absorb it.
  | cursor(Place<Doc>, Origin)
  // The stops are as they were before the preview. It has lingered from the given time on, and has
  // to be made a cursor before it or the stops move, since that could change which stops it leaves.
  | preview(Place<Doc>, Anchor, MonotonicTime)

// Where in its document a preview's time started. Any place near that is the same preview.
type Anchor = Position

// A preview that has lingered is a stop like any other, but the host still shows it as a preview.
type Origin = visited | lingered(Anchor)

// A brief preview that Back has just left. It isn't a stop, but Forward has to return to it.
// Any other move forgets it, in `step_to`, `stop_at` or `go_to_stop`. So does settling, in
// `move_stop_to_cursor`, since its count of stops could go stale.
type LeftPreview<Doc: Owned> { place: Place<Doc>, reached: Size }

pub type Trail<Doc: Key + Copy + Owned> {
  pub readonly stops: Stops<Doc>,
  pub readonly linger: Duration,
  view: View<Doc> = :nothing,
  left_preview: LeftPreview<Doc>? = none,
}
  where if view is :cursor(_, _) { stops.reached > 0 },
    if left_preview is some(left) { left.reached <= stops.places.size }
  claim if @view is :cursor(place, _) { @stops.places.get(@stops.reached - 1)?.doc == place.doc }

// Whether the trail remembers any place in this document.
pub spec fn Trail.mentions(self, doc: Doc) -> Bool {
  @stops.mentions(doc)
    or (@shown() is some(place) and place.doc == doc)
    or (@left_preview is some(left) and left.place.doc == doc)
}

pub spec fn Trail.has_left_preview(self) -> Bool { @left_preview is not none }

// When the preview that's shown becomes a stop, unless the stops already have it.
pub spec fn Trail.lingers_at(self) -> MonotonicTime? {
  if @view is :preview(_, _, time) { time } else { none }
}

// Whether the stops are up to date with what's shown.
pub spec fn Trail.is_settled(self, now: MonotonicTime) -> Bool {
  match @view {
    :nothing => true
    :cursor(place, _) => @stops.places[@stops.reached - 1] == place
    :preview(_, _, lingers_at) => now < lingers_at
  }
}

// Whether the trail shows its current stop as a visit, or nothing, and remembers no preview.
pub spec fn Trail.is_settled_for_good(self) -> Bool {
  opaque

  @left_preview is none and match @view {
    :nothing => true
    :cursor(place, origin) => origin is :visited and @stops.places[@stops.reached - 1] == place
    :preview(_, _, _) => false
  }
}

// Whether the change leaves every place that the trail remembers where it is.
pub spec fn Trail.is_clear_of(self, change: Change<Doc>) -> Bool {
  (every stop in @stops.places { change.spares(stop) })
    and not (@shown() is some(place) and not change.spares(place))
    and not (@anchor() is some(anchor) and not change.spares(anchor))
    and not (@left_preview is some(left) and not change.spares(left.place))
}

// What a change may do to the stops that a host sees.
pub spec fn Trail.has_followed(
  self,
  before: Trail<Doc>,
  change: Change<Doc>,
  now: MonotonicTime,
) -> Bool {
  opaque

  @settled_stops(now).row().has_followed(before.settled_stops(now).row(), change, @stops.nearness)
}

// The same for a trail that's settled for good, and what it shows.
pub spec fn Trail.has_carried(self, before: Trail<Doc>, change: Change<Doc>) -> Bool {
  opaque

  @stops.row().has_followed(before.stops.row(), change, @stops.nearness)
    and @shown() == change.carry_optional(before.shown())
    and if before.is_clear_of(change) { identical(self, before) }
}

pub fn Trail.new(take nearness: Nearness<Doc>, linger: Duration, limit: StopLimit?) -> Trail<Doc> {
  Trail { stops: Stops.new(nearness, limit), linger }
}

// Makes a trail that shows its current stop, as after a visit, or else nothing.
pub fn Trail.of(take stops: Stops<Doc>, linger: Duration, shows_stop: Bool) -> Trail<Doc> {
  claim identical(result.stops, old stops) and result.linger == linger
  claim result.shown()
    == if shows_stop { result.stops.places.get(result.stops.reached - 1) } else { none }
  claim not result.is_previewing() and not result.has_left_preview()
  claim every now: MonotonicTime { result.is_settled(now) }

  var trail = Trail { stops, linger }
  if shows_stop and trail.stops.places.get(trail.stops.reached - 1) is some(place) {
    trail.view = :cursor(place, :visited)
  }

  trail
}

pub fn Trail.shown(self) -> Place<Doc>? {
  match @view {
    :nothing => none
    :cursor(place, _) | :preview(place, _, _) => place
  }
}

pub fn Trail.is_previewing(self) -> Bool { @view is :preview(_, _, _) | :cursor(_, :lingered(_)) }

// Whether the trail has no stop and shows nothing.
pub fn Trail.is_empty(self) -> Bool { @stops.places.is_empty() and @view is :nothing }

// Whether what's shown is the current stop, once the stops are settled. A brief preview isn't.
pub fn Trail.shows_stop(self, now: MonotonicTime) -> Bool {
  @view is :cursor(_, _) or @lingered_at(now) is not none
}

// Where the time started, if what's shown came as a preview.
pub fn Trail.anchor(self) -> Place<Doc>? {
  match @view {
    :preview(place, position, _) | :cursor(place, :lingered(position)) => Place {
      ..place,
      position,
    }
    :cursor(_, :visited) | :nothing => none
  }
}

pub fn Trail.visit(edit self, place: Place<Doc>, now: MonotonicTime) {
  claim @view == :cursor(place, :visited)
  claim if old @view is :nothing or (old @view is :preview(_, _, lingers_at) and now < lingers_at) {
    identical(@stops, (old @stops).recorded(place))
      and every later: MonotonicTime { @is_settled(later) }
  }

  claim if (old self).lingered_at(now) is some(start) and not @stops.nearness.joins(start, place) {
    @stops.places.get(@stops.reached - 2) == start
      and every later: MonotonicTime { @is_settled(later) }
  }

  claim if old @view is :cursor(start, _) and not @stops.nearness.joins(start, place) {
    @back_target() == start
  }

  claim if old @view is :cursor(start, _) {
    if @stops.nearness.joins(start, place) {
      identical(@stops, old @stops)
    } else {
      settled = (old self).settled_stops(now)
      dropped = if @stops.limit == settled.reached { 1 } else { 0 }
      @stops.places == settled.places[dropped..settled.reached] + [place]
        and @stops.is_at_end()
        and every later: MonotonicTime { @is_settled(later) }
    }
  }

  claim every other: Doc {
    if @mentions(other) { (old self).mentions(other) or other == place.doc }
  }

  // A host may report the place that Back has just sent it to, and that isn't a change.
  if @view == :cursor(place, :visited) { return }

  @record_lingered_preview(now)
  is_small_step = @view is :cursor(cursor, _) and @stops.nearness.joins(cursor, place)
  if is_small_step { return @step_to(place.position) }
  @move_stop_to_cursor()
  @stop_at(place, :visited)
}

// Takes a small step, for a visit that's near or a landing at any distance. It does nothing unless
// the person is at a stop.
pub fn Trail.step_to(edit self, position: Position) {
  if @view is :cursor(place, _) {
    @view = :cursor(Place { ..place, position }, :visited)
    @left_preview = none
  }
}

pub fn Trail.preview(edit self, place: Place<Doc>, now: MonotonicTime) {
  claim @shown() == place and @is_previewing()
  spec is_new =
    not ((old self).anchor() is some(anchor) and (old @stops).nearness.joins(anchor, place))
  claim if is_new {
    @view == :preview(place, place.position, now + @linger)
      and @left_preview is none
      and identical(@stops, (old self).settled_stops(now))
  } else {
    @anchor() == (old self).anchor()
  }

  claim every other: Doc {
    if @mentions(other) { (old self).mentions(other) or other == place.doc }
  }

  @record_lingered_preview(now)
  is_same = @anchor() is some(anchor) and @stops.nearness.joins(anchor, place)
  if is_same and edit @view is :preview(previewed, _, _) | :cursor(previewed, _) {
    previewed = place
    return
  }

  @move_stop_to_cursor()
  @view = :preview(place, place.position, now + @linger)
}

pub fn Trail.close(edit self, doc: Doc, now: MonotonicTime) {
  claim @shown()?.doc != doc
  claim if (old self).shown()?.doc == doc {
    @view is :nothing and identical(@stops, (old self).settled_stops(now))
  }

  claim every other: Doc {
    if @mentions(other) { (old self).mentions(other) }
  }

  if @shown() is some(place) and place.doc == doc {
    @settle(now)
    @view = :nothing
  }
}

// Leaves the trail as saving and restoring would. A preview that has lingered becomes a visit and a
// brief one is forgotten, so no later time makes a difference.
pub fn Trail.settle_for_good(edit self, now: MonotonicTime) {
  claim @is_settled_for_good() and identical(@stops, (old self).settled_stops(now))
  claim @shown() == if (old self).shows_stop(now) { (old self).shown() } else { none }
  claim every other: Doc {
    if @mentions(other) { (old self).mentions(other) }
  }

  @settle(now)
  @view = if @view is :cursor(place, _) { :cursor(place, :visited) } else { :nothing }
}

pub fn Trail.has_room_for(self, change: Change<Doc>) -> Bool {
  @stops.has_room_for(change)
    and not (@shown() is some(place) and not change.has_room_for(place))
    and not (@anchor() is some(anchor) and not change.has_room_for(anchor))
}

pub fn Trail.follow(edit self, change: Change<Doc>, now: MonotonicTime) {
  claim every doc: Doc {
    if @mentions(doc) { change.allows_mention(doc, (old self).mentions(doc)) }
  }

  claim @shown() == change.carry_optional((old self).shown())
  claim @anchor() == change.carry_optional((old self).anchor())
  claim @is_previewing() == ((old self).is_previewing() and @shown() is not none)
  claim if (old self).settled_stops(now) returns _ { @has_followed(old self, change, now) }
  claim if (old self).is_clear_of(change) { identical(self, old self) }
  claim if (old self).is_settled_for_good() {
    @is_settled_for_good() and @has_carried(old self, change)
  }

  // No stop depends on the anchor, so moving that is no reason to settle.
  if edit @view is :preview(place, anchor, _) | :cursor(place, :lingered(anchor)) {
    change.shift(place.doc, edit anchor)
  }

  // Settling forgets a left preview and absorbs the stops that the cursor is passing, which a log
  // that grows in the background mustn't do.
  if not @is_affected_by(change) {
    proof spared_trail_has_followed(self, change, now)
    return
  }

  @settle(now)

  // This step keeps the proof quick, for a host's types too.
  prove if (old self).settled_stops(now) returns settled { identical(settled, @stops) }
  if @shown() is some(place) and change.removes(place.doc) { @view = :nothing }
  if edit @view is :cursor(place, _) | :preview(place, _, _) { change.adjust(edit place) }
  @stops.follow(change)

  // The panic lets a host's release prove Trail's `where` without the claims of `Stops.follow`.
  // The step shows that it's never reached.
  prove if @view is :cursor(_, _) { @stops.reached > 0 }
  if @view is :cursor(_, _) and @stops.reached == 0 { panic("a cursor keeps its stop") }
  prove @is_settled(now)
}

// The cursor stands for the current stop here too.
fn Trail.is_affected_by(self, change: Change<Doc>) -> Bool {
  (@shown() is some(place) and change.affects(place))
    or (@left_preview is some(left) and change.affects(left.place))
    or @stops.places[..@count_behind()].any(stop => change.affects(stop))
    or @stops.places[@stops.reached..].any(stop => change.affects(stop))
}

proof fn spared_trail_has_followed<Doc: Key + Copy + Owned>(
  trail: Trail<Doc>,
  change: Change<Doc>,
  now: MonotonicTime,
) {
  require not trail.is_affected_by(change)

  claim if trail.settled_stops(now) returns _ { trail.has_followed(trail, change, now) }

  if trail.settled_stops(now) returns settled {
    // `is_affected_by` looks at every stop but the one that the cursor stands for.
    prove every i, stop in trail.stops.places {
      (trail.view is :cursor(_, _) and i == trail.stops.reached - 1) or change.spares(stop)
    }

    // Settling only adds what's shown, and replaces the one stop that wasn't looked at.
    prove every stop in settled.places { change.spares(stop) }
    spared_row_has_followed(settled.row(), change, trail.stops.nearness)
  }
}

pub fn Trail.back_target(self) -> Place<Doc>? { @stops.next_behind(@count_behind(), @shown()) }

pub fn Trail.forward_target(self, now: MonotonicTime) -> Place<Doc>? {
  if @left_preview is some(left) { return left.place }

  // Lingering somewhere new is a jump, so settling will discard the forward stops.
  if @lingered_at(now) is some(place) and not @stops.is_at(place) { return none }
  @stops.next_ahead(@shown())
}

pub fn Trail.go_back(edit self, now: MonotonicTime) -> Place<Doc>? {
  claim every other: Doc {
    if @mentions(other) { (old self).mentions(other) }
  }

  claim result == (old self).back_target()
  claim if result is not none and (old self).lingered_at(now) is some(start) {
    @stops.places.get(@stops.reached) == start
  }

  claim if result is not none {
    @stops.places == (old self).settled_stops(now).places
      and every later: MonotonicTime { @is_settled(later) }
  }

  claim if result is none { identical(self, old self) } else { @shown() == result }
  claim if result is some(target) and (old self).shown() is some(start) {
    not @stops.nearness.joins(target, start)
      and every later: MonotonicTime { @forward_target(later) == start }
  }

  if @back_target() is none { return none }
  @settle(now)
  left: LeftPreview<Doc>? = if @view is :preview(place, _, _) {
    LeftPreview { place, reached: @stops.reached }
  } else {
    none
  }

  // Settling may have shifted the target, so it's looked up again.
  index = @stops.find_behind(@count_behind(), @shown())

  // The panic is only there to unwrap that answer. The step shows that it's never reached.
  prove index is not none
  target = @go_to_stop(index else panic("settling keeps Back's target"))
  @left_preview = left
  target
}

pub fn Trail.go_forward(edit self, now: MonotonicTime) -> Place<Doc>? {
  claim every other: Doc {
    if @mentions(other) { (old self).mentions(other) }
  }

  claim result == (old self).forward_target(now)
  claim if result is not none
      and old @left_preview is none
      and (old self).lingered_at(now) is some(start) {
    @stops.places.get(@stops.reached - 2) == start
  }

  claim if result is not none and old @left_preview is none {
    @stops.places == (old self).settled_stops(now).places
      and every later: MonotonicTime { @is_settled(later) }
  }

  claim if result is none { identical(self, old self) } else { @shown() == result }

  if @left_preview.take() is some(left) {
    @view = :preview(left.place, left.place.position, now + @linger)
    @stops.set_reached(left.reached)
    return left.place
  }

  if @forward_target(now) is none { return none }
  @settle(now)
  index = @stops.find_ahead(@shown())

  // As in `go_back`, the panic only unwraps a second lookup, which the step shows can't miss.
  prove index is not none
  @go_to_stop(index else panic("settling keeps Forward's target"))
}

// Returns the stops as they'd be if the person left now.
pub fn Trail.settled_stops(self, now: MonotonicTime) -> Stops<Doc> {
  claim result.next_behind(result.reached, @shown()) == @back_target()
  claim @has_left_preview() or result.next_ahead(@shown()) == @forward_target(now)
  claim identical(result.nearness, @stops.nearness) and result.limit == @stops.limit
  claim if @is_settled(now) { identical(result, @stops) }
  claim if @view is :cursor(place, _) { result.has_moved_current(@stops, place) }
  claim if @lingered_at(now) is some(place) { identical(result, @stops.recorded(place)) }

  var trail = copy self
  trail.settle(now)

  // Back passes over the stop that the cursor is at. This step keeps the proof quick.
  prove trail.stops.find_behind(trail.stops.reached, @shown())
    == trail.stops.find_behind(trail.count_behind(), @shown())
  trail.stops
}

// Brings the stops up to date with what's shown. Any preview that remains is a brief one.
fn Trail.settle(edit self, now: MonotonicTime) {
  claim every other: Doc {
    if @mentions(other) { (old self).mentions(other) }
  }

  claim @shown() == (old self).shown() and @back_target() == (old self).back_target()
  claim if old @left_preview is none {
    @stops.next_ahead(@shown()) == (old self).forward_target(now)
  }

  claim @left_preview is none
  claim identical(@stops.nearness, old @stops.nearness)
  claim if @view is :cursor(place, _) { @stops.places[@stops.reached - 1] == place }

  @move_stop_to_cursor()
  @record_lingered_preview(now)
}

fn Trail.record_lingered_preview(edit self, now: MonotonicTime) {
  claim if old @left_preview is none { @left_preview is none }

  if @lingered_at(now) is some(place) and @view is :preview(_, anchor, _) {
    @stop_at(place, :lingered(anchor))
  }
}

fn Trail.stop_at(edit self, place: Place<Doc>, origin: Origin) {
  claim @left_preview is none

  @left_preview = none
  @stops.record(place)
  @view = :cursor(place, origin)
}

// The stop absorbs the neighbors that it's then near. A left preview is forgotten, cursor or not.
fn Trail.move_stop_to_cursor(edit self) {
  claim @left_preview is none

  @left_preview = none
  if @view is :cursor(place, _) { @stops.move_current(place) }
}

// The cursor stands for the current stop, however far it has wandered, so that one isn't behind it.
fn Trail.count_behind(self) -> Size {
  if @view is :cursor(_, _) { @stops.reached - 1 } else { @stops.reached }
}

fn Trail.lingered_at(self, now: MonotonicTime) -> Place<Doc>? {
  if @view is :preview(place, _, lingers_at) and now >= lingers_at { place } else { none }
}

// Shows the stop that Back or Forward has chosen, and makes it the current one.
fn Trail.go_to_stop(edit self, index: Size) -> Place<Doc> {
  require index < @stops.places.size

  place = @stops.places[index]
  @stops.set_reached(index + 1)
  @view = :cursor(place, :visited)
  @left_preview = none
  place
}
