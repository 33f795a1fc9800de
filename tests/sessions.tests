// Runs whole sessions on both the package and the model, and compares them after every step.

import random
import trail { Navigator, Place, within_lines }
import ./helpers { add_lines, cut_lines }
import ./model { ModelEdits, ModelPane, Spot, is_near, linger_seconds, near_lines, thinned }

type Doc = Int where 0 <= it < 3
type Line = Int where 0 <= it < 16

type Action =
  | visit(Doc, Line)
  | step(Line)
  | preview(Doc, Line)
  | insert(Doc, Line, Line, Bool)
  | cut(Doc, Line, Line, Bool)
  | rename(Doc, Doc)
  | delete(Doc)
  | close(Doc)
  | close_pane
  | back
  | forward
  | last_edit
  | wait

data Session {
  real: Navigator<Int, Bool>,
  panes: List<ModelPane>,
  edits: ModelEdits,
  time: Int = 0,
}

fn Session.new(is_limited: Bool) -> Session {
  linger = Duration.from_seconds(linger_seconds)
  limit = if is_limited { 3 } else { Int.max_value() }
  Session {
    real: Navigator.new(within_lines(near_lines), linger, if is_limited { 3 } else { none }),
    panes: List.filled(2, ModelPane { limit }),
    edits: ModelEdits { limit: min(limit, 1 << 40) },
  }
}

fn Session.now(self) -> MonotonicTime {
  MonotonicTime.distant_past() + Duration.from_seconds(@time)
}

fn spot_of(place: Place<Int>) -> Spot { Spot { doc: place.doc, line: place.position.line } }

fn Session.act(edit self, pane: Bool, action: Action) {
  (now, slot) = (@now(), Int(pane))
  match action {
    :visit(doc, line) => @visit(pane, Spot { doc, line })
    :step(pick) => if @panes[slot].here is some(spot) {
      @visit(pane, Spot { ..spot, line: max(spot.line + pick % 7 - 3, 0) })
    }
    :preview(doc, line) => {
      @real.previewed(pane, Place(doc, line), now)
      @panes[slot].preview(Spot { doc, line })
    }
    :insert(doc, first, count, is_own) => {
      change = add_lines(first, count)
      if is_own { @real.edited(pane, doc, change, now) } else { @real.changed(doc, change, now) }
      @edit_model(pane, is_own, Spot { doc, line: first + count }, line => {
        if line < first { line } else { line + count }
      })
    }
    :cut(doc, first, count, is_own) => {
      change = cut_lines(first, count)
      if is_own { @real.edited(pane, doc, change, now) } else { @real.changed(doc, change, now) }
      @edit_model(pane, is_own, Spot { doc, line: first }, line => {
        if line < first { line } else { max(line - count, first) }
      })
    }
    :rename(before, after) => {
      @real.renamed(before, after, now)
      @change_model(spot => {
        if spot.doc == before { return Spot { ..spot, doc: after } }
        if spot.doc == after { none } else { spot }
      })
    }
    :delete(doc) => {
      @real.deleted(doc, now)
      @change_model(spot => if spot.doc == doc { none } else { spot })
    }
    :close(doc) => {
      @real.closed(pane, doc, now)
      if @panes[slot].here?.doc == doc { @panes[slot].leave() }
    }
    :close_pane => {
      @real.pane_closed(pane)
      @edits.end_walk(pane)
      @panes[slot] = ModelPane { limit: @panes[slot].limit }
    }
    :back => {
      expect @real.go_back(pane, now).map(spot_of) == @panes[slot].go_back()
    }
    :forward => {
      expect @real.go_forward(pane, now).map(spot_of) == @panes[slot].go_forward()
    }
    :last_edit => {
      site = @edits.next(pane, @panes[slot].here)
      expect @real.go_to_last_edit(pane, now).map(spot_of) == site
      if site is some(spot) { @panes[slot].visit(spot) }
    }
    :wait => {
      @time += 1
      for edit model in @panes { model.wait_a_second() }
    }
  }
}

fn Session.visit(edit self, pane: Bool, spot: Spot) {
  @real.visited(pane, Place(spot.doc, spot.line), @now())
  if @edits.walked_to(pane, spot) is none { @edits.end_walk(pane) }
  @panes[Int(pane)].visit(spot)
}

fn Session.edit_model(edit self, pane: Bool, is_own: Bool, site: Spot, moved: fn(Int) -> Int) {
  if is_own and @panes[Int(pane)].here is some(spot) and spot.doc == site.doc {
    @panes[Int(pane)].visit(spot)
  }

  @change_model(spot => if spot.doc == site.doc {
    Spot { ..spot, line: moved(spot.line) }
  } else {
    spot
  })

  if is_own { @edits.add(site) }
}

fn Session.change_model(edit self, moved: fn(Spot) -> Spot?) {
  for edit pane in @panes { pane.change(moved) }
  @edits.sites = thinned(@edits.sites.filter_map(moved), none)
}

fn Session.compare(self, pane: Bool) {
  model = @panes[Int(pane)]
  expect @real.shown(pane).map(spot_of) == model.here
  expect @real.is_previewing(pane) == model.is_previewing

  var left = copy model, backed = copy model, advanced = copy model
  left.leave()
  history = @real.history(pane, @now())
  expect history.reached.map(spot_of) == left.back
  expect history.ahead.map(spot_of) == left.forward.reversed()
  expect @real.back_target(pane).map(spot_of) == backed.go_back()
  expect @real.forward_target(pane, @now()).map(spot_of) == advanced.go_forward()
}

// The spec's own promises, which don't depend on the model being right.
fn Session.check_promises(self, pane: Bool) {
  history = @real.history(pane, @now())
  stops = (history.reached + history.ahead).map(spot_of)
  expect every i in 1..stops.size { not is_near(stops[i - 1], stops[i]) }

  var trial = copy @real
  if @real.shown(pane) is some(start) and trial.go_back(pane, @now()) is some(target) {
    expect not is_near(spot_of(target), spot_of(start))
    expect trial.go_forward(pane, @now() + 1h) == start
  }
}

fn run(steps: [(Bool, Action)], is_limited: Bool) {
  var session = Session.new(is_limited)
  for (pane, action) in steps {
    session.act(pane, action)
    for each_pane in [false, true] {
      session.compare(each_pane)
      session.check_promises(each_pane)
    }
  }
}

test "a session agrees with the model" (steps: List<(Bool, Action)>, is_limited: Bool) {
  run(steps, is_limited)
}

// Generated lists are short and delete too often to build up a long trail.
test "a long session agrees with the model" (seed: u64, is_limited: Bool) {
  var rng = random.new(seed)
  run(List.filled_by(400, _ => (rng.below(5) == 0, random_action(edit rng))), is_limited)
}

fn random_action(edit rng: random.Rng) -> Action {
  (doc, line, is_own) = (rng.below(3), rng.below(16), rng.below(2) == 0)
  match rng.below(100) {
    0..=24 => :visit(doc, line)
    25..=36 => :step(line)
    37..=48 => :preview(doc, line)
    49..=52 => :insert(doc, line, rng.below(8), is_own)
    53..=57 => :cut(doc, line, rng.below(8), is_own)
    58 => :rename(doc, rng.below(3))
    59 => :delete(doc)
    60..=61 => :close(doc)
    62 => :close_pane
    63..=75 => :back
    76..=83 => :forward
    84..=89 => :last_edit
    else => :wait
  }
}
