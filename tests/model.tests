// A slow, plain navigator that shares no code with the package. It keeps two stacks for each pane,
// and counts time in seconds. Unlike the package it has a timer, which makes a preview a stop at
// the moment that it has lingered.

import ./pages { Point }

pub type Pane = left | right

pub data Spot { doc: Int, point: Point }

pub const near_lines = 3
pub const linger_seconds = 2

// Measures that a host might have.
pub type Ruler =
  | lines
  // Here a rename can bring stops together, and so can an edit within one line.
  | by_document
  // Here so can an insertion, by pushing two stops into one section.
  | sections
  // Two places can be near although one between them is near neither.
  | erratic
  | nothing_is_near

pub fn Ruler.measures(self, doc: Int, earlier: Point, later: Point) -> Bool {
  match self {
    :lines => later.0 - earlier.0 <= near_lines
    :by_document if doc == 0 => later.0 == earlier.0 and later.1 - earlier.1 <= 1
    :by_document => later.0 - earlier.0 <= doc * 2
    :sections => earlier.0 / 5 == later.0 / 5
    :erratic => (earlier.0 + 2 * later.0 + later.1) % 3 == 0
    :nothing_is_near => false
  }
}

pub fn Ruler.is_near(self, a: Spot?, b: Spot?) -> Bool {
  a is some(x)
    and b is some(y)
    and x.doc == y.doc
    and (x == y or @measures(x.doc, min(x.point, y.point), max(x.point, y.point)))
}

// The nearest stop is last on both stacks. While `here` is a stop, it's on neither.
pub data ModelPane {
  ruler: Ruler,
  limit: Int?,
  back: List<Spot> = [],
  here: Spot? = none,
  // Where the preview's time started, if `here` came as a preview.
  started_at: Spot? = none,
  // While `here` isn't a stop yet, the seconds until it becomes one.
  timer: Int? = none,
  forward: List<Spot> = [],
  // The preview that Back has just left, and both stacks as they were then.
  undo: (Spot, List<Spot>, List<Spot>)? = none,
}

fn ModelPane.stop(self) -> Spot? {
  if @timer is none { @here } else { none }
}

pub fn ModelPane.wait_a_second(edit self) {
  @timer = @timer.map(seconds => seconds - 1)
  if @timer == 0 and @here is some(spot) { @arrive(spot) }
}

// Puts the stop that the pane is at on the back stack, and shows nothing.
pub fn ModelPane.leave(edit self) {
  if @stop() is some(spot) {
    @absorb_neighbors()
    @back.push(spot)
  }

  @here = none
  @started_at = none
  @timer = none
  @undo = none
}

fn ModelPane.absorb_neighbors(edit self) {
  while @ruler.is_near(@back.last(), @stop()) { _ = @back.pop() }
  while @ruler.is_near(@forward.last(), @stop()) { _ = @forward.pop() }
}

fn ModelPane.arrive(edit self, spot: Spot) {
  if not @ruler.is_near(@back.last(), spot) { @forward.clear() }
  @here = spot
  @timer = none
  @absorb_neighbors()
  if @back.size == @limit { _ = @back.remove(0) }
}

pub fn ModelPane.visit(edit self, spot: Spot) {
  @started_at = none
  if @stop() == spot { return }
  @undo = none
  if @ruler.is_near(@stop(), spot) {
    @here = spot
    return
  }

  @leave()
  @arrive(spot)
}

pub fn ModelPane.land(edit self, spot: Spot) {
  if @here is none or @started_at is not none or @here == spot { return }
  @here = spot
  @undo = none
}

pub fn ModelPane.preview(edit self, spot: Spot) {
  if not @ruler.is_near(@started_at, spot) {
    @leave()
    @started_at = spot
    @timer = linger_seconds
  }

  @here = spot
}

pub fn ModelPane.go_back(edit self) -> Spot? {
  start = copy self
  @leave()
  undo = if start.here is some(spot) and start.timer is not none {
    some((spot, copy @back, copy @forward))
  } else {
    none
  }

  while @back.pop() is some(spot) {
    if not @ruler.is_near(spot, start.here) {
      @here = spot
      @undo = undo
      return spot
    }

    @forward.push(spot)
  }

  self = start
  none
}

pub fn ModelPane.go_forward(edit self) -> Spot? {
  if @undo is some((spot, back, forward)) {
    self = ModelPane {
      ruler: @ruler,
      limit: @limit,
      back,
      here: spot,
      started_at: spot,
      timer: linger_seconds,
      forward,
    }

    return @here
  }

  start = copy self
  @leave()
  while @forward.pop() is some(spot) {
    if not @ruler.is_near(spot, start.here) {
      @here = spot
      return spot
    }

    @back.push(spot)
  }

  self = start
  none
}

pub fn ModelPane.change(edit self, moved: fn(Spot) -> Spot?) {
  if @started_at is some(spot) { @started_at = moved(spot) }
  spots = @back + @forward + [@here, @undo.map(undo => undo.0)].filter_map(spot => spot)
  if spots.all(spot => moved(spot) == spot) { return }

  @absorb_neighbors()
  @undo = none
  @here = if @here is some(spot) { moved(spot) } else { none }
  if @here is none { @timer = none }

  @back = @ruler.thinned(@back.filter_map(moved), @stop())
  @forward = @ruler.thinned(@forward.filter_map(moved), @stop() else @back.last())
}

pub fn ModelPane.has_stop(self) -> Bool { @stop() is not none or not (@back + @forward).is_empty() }

// The pane as it would come back if it were closed now, which treats previews as saving does.
pub fn ModelPane.closed(self) -> ModelPane { @restored(spot => spot, @ruler, @limit) }

// The pane after it's saved and restored, where `found` says what has become of each spot.
pub fn ModelPane.restored(self, found: fn(Spot) -> Spot?, ruler: Ruler, limit: Int?) -> ModelPane {
  var listed = copy self
  listed.leave()
  var back = ruler.thinned(listed.back.filter_map(found), none)
  var forward = ruler.thinned(listed.forward.filter_map(found), back.last())
  while limit is some(room) and back.size + forward.size > room {
    _ = if forward.is_empty() { back.remove(0) } else { forward.remove(0) }
  }

  here = if @stop() is some(spot) and found(spot) is not none { back.pop() } else { none }
  ModelPane { ruler, limit, back, here, forward }
}

// Goes down a stack from its top, and drops each spot that's near the one kept before it.
fn Ruler.thinned(self, stack: [Spot], start: Spot?) -> List<Spot> {
  var kept = List<Spot>()
  for spot in reverse stack {
    if not @is_near(kept.first() else start, spot) { kept.insert(0, spot) }
  }

  kept
}

// An edit, and the panes whose walks have got to it or past it.
pub data ModelEdit { spot: Spot, passed_by: List<Pane> = [] }

pub data ModelEdits {
  ruler: Ruler,
  limit: Int?,
  edits: List<ModelEdit> = [],
  // Where each pane's walk left it, unless that's gone.
  left_at: List<Spot?> = [none, none],
}

pub fn ModelEdits.add(edit self, spot: Spot) {
  while @ruler.is_near(@edits.last()?.spot, spot) { _ = @edits.pop() }
  @edits = latest(@edits + [ModelEdit { spot }], @limit)
  for pane in Pane.all { @end_walk(pane) }
}

fn latest(edits: [ModelEdit], limit: Int?) -> List<ModelEdit> {
  edits.last_items(limit else edits.size)
}

pub fn ModelEdits.change(edit self, moved: fn(Spot) -> Spot?) {
  @left_at = @left_at.map(spot => moved(try spot))
  var kept = List<ModelEdit>()
  for earlier in reverse @edits {
    if moved(earlier.spot) is some(spot) and not @ruler.is_near(kept.first()?.spot, spot) {
      kept.insert(0, ModelEdit { ..earlier, spot })
    }
  }

  @edits = kept
}

pub fn ModelEdits.restored(
  self,
  found: fn(Spot) -> Spot?,
  ruler: Ruler,
  limit: Int?,
) -> ModelEdits {
  spots = ruler.thinned(@edits.filter_map(made => found(made.spot)), none)
  ModelEdits { ruler, limit, edits: latest(spots.map(spot => ModelEdit { spot }), limit) }
}

pub fn ModelEdits.arrive(edit self, pane: Pane, spot: Spot) {
  if @left_at[Int(pane)] != spot { @end_walk(pane) }
}

// The pane's cursor went from `start` to `end` by itself, and its walk goes along.
pub fn ModelEdits.land(edit self, pane: Pane, start: Spot?, end: Spot?) {
  if @left_at[Int(pane)] == start { @left_at[Int(pane)] = end }
}

pub fn ModelEdits.end_walk(edit self, pane: Pane) {
  @left_at[Int(pane)] = none
  for edit made in @edits { made.passed_by.retain(walker => walker != pane) }
}

pub fn ModelEdits.next(edit self, pane: Pane, shown: Spot?) -> Spot? {
  start = copy self
  if @left_at[Int(pane)] != shown { @end_walk(pane) }
  for index in reverse 0..@edits.size {
    if @edits[index].passed_by.has(pane) { continue }
    @edits[index].passed_by.push(pane)
    if @edits[index].spot != shown {
      @left_at[Int(pane)] = @edits[index].spot
      return @edits[index].spot
    }
  }

  self = start
  none
}
