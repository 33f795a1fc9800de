// Plays a session on both the package and the model, and compares them after every step.

import trail { Edit, Measure, Navigator, Place, Position, within_lines }
import ./actions { Action, Author, Column, Limit, Line, Restart, Span, Step }
import ./helpers { add_lines, cut_lines }
import ./model { ModelEdits, ModelPane, Pane, Ruler, Spot, linger_seconds, near_lines }
import ./pages { Letter, Page, Revision, ragged_lines }

pub data Session {
  ruler: Ruler,
  real: Navigator<Int, Pane>,
  panes: List<ModelPane>,
  // The latest is first.
  closed_panes: List<ModelPane> = [],
  edits: ModelEdits,
  pages: List<Page> = List.filled(3, Page {}),
  time: Int = 0,
}

pub fn run(steps: [Step], ruler: Ruler, is_limited: Bool) {
  var session = Session.new(ruler, is_limited)
  session.play(steps)
}

pub fn Session.new(ruler: Ruler, is_limited: Bool) -> Session {
  linger = Duration.from_seconds(linger_seconds)
  limit: Limit? = if is_limited { 3 } else { none }
  Session {
    ruler,
    real: Navigator.new(measure_for(ruler), linger, limit),
    panes: List.filled(2, ModelPane { ruler, limit }),
    edits: ModelEdits { ruler, limit },
  }
}

pub fn Session.play(edit self, steps: [Step]) {
  for (pane, action) in steps {
    @act(pane, action)
    for each_pane in Pane.all {
      @compare(each_pane)
      @check_promises(each_pane)
    }
  }
}

fn Session.compare(self, pane: Pane) {
  model = @panes[Int(pane)]
  expect @real.shown(pane).map(spot_of) == model.here
  expect @real.is_previewing(pane) == (model.started_at is not none)

  var left = copy model, backed = copy model, advanced = copy model
  left.leave()
  history = @real.history(pane, @now())
  expect history.reached.map(spot_of) == left.back
  expect history.ahead.map(spot_of) == left.forward.reversed()
  expect @real.back_target(pane).map(spot_of) == backed.go_back()
  expect @real.forward_target(pane, @now()).map(spot_of) == advanced.go_forward()
}

// The spec's own promises, which don't depend on the model being right.
fn Session.check_promises(self, pane: Pane) {
  history = @real.history(pane, @now())
  stops = (history.reached + history.ahead).map(spot_of)
  expect every i in 1..stops.size { not @ruler.is_near(stops[i - 1], stops[i]) }

  var trial = copy @real
  if @real.shown(pane) is some(start) and trial.go_back(pane, @now()) is some(target) {
    expect not @ruler.is_near(spot_of(target), spot_of(start))
    expect trial.go_forward(pane, @now() + 1h) == start
  }
}

fn Session.act(edit self, pane: Pane, action: Action) {
  match action {
    :visit(doc, line, column) => {
      spot = @spot(doc, line, column)
      @visit(pane, spot)
    }
    :step(pick, column) => if @nearby(pane, pick, column) is some(spot) { @visit(pane, spot) }
    :land(line, column) => @land(pane, line, column)
    :preview(doc, line, column) => {
      spot = @spot(doc, line, column)
      @preview(pane, spot)
    }
    :peek(pick, column) => if @nearby(pane, pick, column) is some(spot) { @preview(pane, spot) }
    :insert(doc, first, count, author) => @insert(pane, author, doc, first, count)
    :cut(doc, first, count, author) => @cut(pane, author, doc, first, count)
    :replace(span, added, author) => @replace(pane, author, span, added)
    :move(span, pick, author) => @move(pane, author, span, pick)
    :rename(before, after) => @rename(before, after)
    :delete(doc) => @delete(doc)
    :close(doc) => @close(pane, doc)
    :close_pane => @close_pane(pane)
    :reopen_pane => @reopen_pane(pane)
    :back => @go_back(pane)
    :forward => @go_forward(pane)
    :last_edit => @go_to_last_edit(pane)
    :wait => @wait_a_second()
    :linger => for _ in 0..linger_seconds { @wait_a_second() }
    :save => _ = @saved()
    :restart_as_before => @restart_as_before()
    :restart(restart) => @restart(restart)
  }
}

fn Session.visit(edit self, pane: Pane, spot: Spot) {
  @real.visited(pane, place_of(spot), @now())
  @edits.arrive(pane, spot)
  @panes[Int(pane)].visit(spot)
}

fn Session.land(edit self, pane: Pane, line: Line, column: Column) {
  start = @panes[Int(pane)].here
  spot = @spot(start?.doc else 0, line, column)
  @real.landed(pane, place_of(spot).position)
  @panes[Int(pane)].land(spot)
  @edits.land(pane, start, @panes[Int(pane)].here)
}

fn Session.preview(edit self, pane: Pane, spot: Spot) {
  @real.previewed(pane, place_of(spot), @now())
  @panes[Int(pane)].preview(spot)
}

fn Session.go_back(edit self, pane: Pane) {
  target = @panes[Int(pane)].go_back()
  expect @real.go_back(pane, @now()).map(spot_of) == target
  if target is some(spot) { @edits.arrive(pane, spot) }
}

fn Session.go_forward(edit self, pane: Pane) {
  target = @panes[Int(pane)].go_forward()
  expect @real.go_forward(pane, @now()).map(spot_of) == target
  if target is some(spot) { @edits.arrive(pane, spot) }
}

fn Session.go_to_last_edit(edit self, pane: Pane) {
  site = @edits.next(pane, @panes[Int(pane)].here)
  expect @real.go_to_last_edit(pane, @now()).map(spot_of) == site
  if site is some(spot) { @panes[Int(pane)].visit(spot) }
}

fn Session.wait_a_second(edit self) {
  @time += 1
  for edit model in @panes { model.wait_a_second() }
}

fn Session.insert(edit self, pane: Pane, author: Author, doc: Int, first: Line, count: Line) {
  start = @pages[doc].reach(first, 0)
  revision = @pages[doc].replaced(start, start, ragged_lines(count))
  @revise(pane, author, doc, add_lines(first, count), revision, revision.new_end)
}

fn Session.cut(edit self, pane: Pane, author: Author, doc: Int, first: Line, count: Line) {
  start = @pages[doc].reach(first, 0)
  end = @pages[doc].reach(first + count, 0)
  revision = @pages[doc].replaced(start, end, [])
  @revise(pane, author, doc, cut_lines(first, count), revision, start)
}

fn Session.replace(edit self, pane: Pane, author: Author, span: Span, added: [Letter]) {
  (start, end) = @offsets(span)
  revision = @pages[span.doc].replaced(start, end, added)
  change = Edit.replace(
    position_in(revision.before, start),
    position_in(revision.before, end),
    position_in(revision.after, revision.new_end),
  )

  @revise(pane, author, span.doc, change, revision, revision.new_end)
}

fn Session.move(edit self, pane: Pane, author: Author, span: Span, pick: u8) {
  (start, end) = @offsets(span)
  new_start = Int(pick) % (@pages[span.doc].letters.size - (end - start) + 1)
  revision = @pages[span.doc].moved(start, end, new_start)
  change = Edit.move_text(
    position_in(revision.before, start),
    position_in(revision.before, end),
    position_in(revision.after, new_start),
  )

  @revise(pane, author, span.doc, change, revision, new_start)
}

// Tells the package of the `change`, and the model of the same `revision`.
fn Session.revise(
  edit self,
  pane: Pane,
  author: Author,
  doc: Int,
  change: Edit,
  revision: Revision,
  site: Int,
) {
  if author == :person {
    @real.edited(pane, doc, change, @now())
  } else {
    @real.changed(doc, change, @now())
  }

  if author == :person and @panes[Int(pane)].here is some(spot) and spot.doc == doc {
    @panes[Int(pane)].visit(spot)
  }

  @pages[doc] = revision.after
  @change_model(spot => if spot.doc == doc {
    Spot { doc, point: revision.follow(spot.point) }
  } else {
    spot
  })

  if author == :person {
    @edits.add(Spot { doc, point: revision.after.point_at(site) })
  }
}

fn Session.rename(edit self, before: Int, after: Int) {
  @real.renamed(before, after, @now())
  @pages.swap(before, after)
  @change_model(spot => {
    if spot.doc == before { return Spot { ..spot, doc: after } }
    if spot.doc == after { none } else { spot }
  })
}

fn Session.delete(edit self, doc: Int) {
  @real.deleted(doc, @now())
  @change_model(spot => if spot.doc == doc { none } else { spot })
}

fn Session.change_model(edit self, moved: fn(Spot) -> Spot?) {
  for edit pane in @panes { pane.change(moved) }
  for edit pane in @closed_panes { pane.change(moved) }
  @edits.change(moved)
}

fn Session.close(edit self, pane: Pane, doc: Int) {
  @real.closed(pane, doc, @now())
  if @panes[Int(pane)].here?.doc == doc { @panes[Int(pane)].leave() }
}

fn Session.close_pane(edit self, pane: Pane) {
  slot = Int(pane)
  @real.pane_closed(pane, @now())
  @edits.end_walk(pane)
  if @panes[slot].has_stop() {
    @closed_panes.insert(0, @panes[slot].closed())
    @closed_panes.truncate(10)
  }

  @panes[slot] = ModelPane { ruler: @ruler, limit: @panes[slot].limit }
}

fn Session.reopen_pane(edit self, pane: Pane) {
  slot = Int(pane)
  if @closed_panes.is_empty() {
    expect @real.reopen_pane(pane) fails :no_closed_pane
  } else if @panes[slot].has_stop() or @panes[slot].here is not none {
    expect @real.reopen_pane(pane) fails :pane_in_use
  } else {
    @panes[slot] = @closed_panes.remove(0)
    @edits.end_walk(pane)
    expect @real.reopen_pane(pane).map(spot_of) == @panes[slot].here
  }
}

fn Session.restart_as_before(edit self) {
  before = copy @real
  limit = @real.max_stops.map(limit => Limit(limit))
  @restore(@saved(), Restart { docs: [0, 1, 2], panes: [:left, :right], ruler: @ruler, limit })
  expect Pane.all.all(pane => @real.history(pane, @now()) == before.history(pane, @now()))
}

fn Session.restart(edit self, restart: Restart) {
  // Reading both panes back as one is refused, which saving.tests covers.
  if restart.panes[0] is none or restart.panes[0] != restart.panes[1] {
    @restore(@saved(), restart)
  }
}

fn Session.saved(self) -> Text { @real.save(doc => "{doc}", pane => "{Int(pane)}", @now()) }

// Restores the package from `text`, and the model from what it holds now.
pub fn Session.restore(edit self, text: Str, restart: Restart) {
  Restart { docs, panes, ruler, limit } = restart
  @real = Navigator<Int, Pane>.restore(
    text,
    name => docs[try name.to_int()],
    name => panes[try name.to_int()],
    measure_for(ruler),
    Duration.from_seconds(linger_seconds),
    limit,
  )

  before = copy self
  @ruler = ruler
  @closed_panes.clear()
  @edits = before.edits.restored(spot => Spot { ..spot, doc: try docs[spot.doc] }, ruler, limit)
  @panes = List.filled(2, ModelPane { ruler, limit })
  for slot, model in before.panes {
    if panes[slot] is some(pane) {
      @panes[Int(pane)] =
        model.restored(spot => Spot { ..spot, doc: try docs[spot.doc] }, ruler, limit)
    }
  }

  for doc, page in before.pages {
    if docs[doc] is some(new_doc) and new_doc != doc { @pages[new_doc].cover(page) }
  }
}

fn Session.now(self) -> MonotonicTime {
  MonotonicTime.distant_past() + Duration.from_seconds(@time)
}

fn spot_of(place: Place<Int>) -> Spot {
  Spot { doc: place.doc, point: (place.position.line, place.position.column) }
}

fn place_of(spot: Spot) -> Place<Int> { Place(spot.doc, spot.point.0, spot.point.1) }

fn position_in(page: Page, offset: Int) -> Position {
  (line, column) = page.point_at(offset)
  Position { line, column }
}

pub fn Session.spot(edit self, doc: Int, line: Int, column: Int) -> Spot {
  offset = @pages[doc].reach(line, column)
  Spot { doc, point: @pages[doc].point_at(offset) }
}

// Returns a spot within three lines of what the pane shows.
fn Session.nearby(edit self, pane: Pane, pick: Line, column: Column) -> Spot? {
  here = try @panes[Int(pane)].here
  @spot(here.doc, max(here.point.0 + pick % 7 - 3, 0), column)
}

fn Session.offsets(edit self, span: Span) -> (Int, Int) {
  start = @pages[span.doc].reach(span.line, span.column)
  (start, min(start + span.size, @pages[span.doc].letters.size))
}

fn measure_by(doc: Int, earlier: Position, later: Position, ruler: Ruler) -> Bool {
  if earlier >= later {
    panic("a measure is only asked about two positions in order")
  }

  ruler.measures(doc, (earlier.line, earlier.column), (later.line, later.column))
}

fn measure_for(ruler: Ruler) -> Measure<Int> {
  if ruler == :lines { within_lines(near_lines) } else { measure_by(_, _, _, ruler) }
}
