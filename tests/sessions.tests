// Sessions of many shapes, in each of which the package has to agree with the model.

import random
import ./actions {
  Action, Step, random_action, random_command, random_glance, random_pane, random_restart,
  random_walk_step,
}
import ./harness { Session, run }
import ./model { ModelEdit, Ruler, Spot }

test "a session agrees with the model" (steps: List<Step>, is_limited: Bool) {
  run(steps, each(Ruler.all), is_limited)
}

// Generated lists are short and delete too often to build up a long trail.
test "a long session agrees with the model" (seed: u64, is_limited: Bool) {
  var rng = random.new(seed)
  steps = List.filled_by(400, _ => (random_pane(edit rng, one_in: 5), random_action(edit rng)))
  run(steps, each(Ruler.all), is_limited)
}

// An even mix seldom has several commands in a row, as a walk through earlier edits needs.
test "a session that's mostly commands agrees with the model" (seed: u64, is_limited: Bool) {
  var rng = random.new(seed)
  steps = List.filled_by(200, _ => (random_pane(edit rng, one_in: 10), random_command(edit rng)))
  run(steps, each(Ruler.all), is_limited)
}

// Nor does it often have a run of close previews, with time and changes between them.
test "a session that's mostly previews agrees with the model" (seed: u64, is_limited: Bool) {
  var rng = random.new(seed)
  steps = List.filled_by(200, _ => (random_pane(edit rng, one_in: 10), random_glance(edit rng)))
  run(steps, each(Ruler.all), is_limited)
}

// Each round makes some edits, and then both panes walk through them while the documents change.
test "walks through changing documents agree with the model" (seed: u64, is_limited: Bool) {
  var rng = random.new(seed), steps = List<Step>()
  for _ in 0..5 {
    for _ in 0..12 {
      steps.push((:left, :insert(rng.below(3), rng.below(16), 0, :person)))
    }

    for _ in 0..24 {
      steps.push((random_pane(edit rng), random_walk_step(edit rng)))
    }
  }

  run(steps, each(Ruler.all), is_limited)
}

// Each round builds up trails and edits, restarts, and then walks through all the edits.
test "a session with restarts agrees with the model" (seed: u64, is_limited: Bool) {
  var rng = random.new(seed), steps = List<Step>()
  for _ in 0..6 {
    for _ in 0..30 {
      steps.push((random_pane(edit rng, one_in: 3), random_action(edit rng)))
      if rng.below(4) == 0 { steps.push((:left, :save)) }
    }

    restart: Action = if rng.below(3) == 0 {
      :restart_as_before
    } else {
      :restart(random_restart(edit rng))
    }

    steps.push((:left, restart))
    if rng.below(2) == 0 { steps.grow_by(6, (random_pane(edit rng), :last_edit)) }
  }

  run(steps, each(Ruler.all), is_limited)
}

// Each round uses a pane and closes it, often more than ten times in all, and may reopen one.
test "a session that closes and reopens panes agrees with the model" (seed: u64, is_limited: Bool) {
  var rng = random.new(seed), steps = List<Step>()
  for _ in 0..24 {
    pane = random_pane(edit rng)
    for _ in 0..rng.below(12) { steps.push((pane, random_action(edit rng))) }
    steps.push((pane, :close_pane))
    if rng.below(3) == 0 { steps.push((random_pane(edit rng), :reopen_pane)) }
  }

  // With every document gone, a reopened pane is free again, so the rest can be counted.
  for doc in 0..3 { steps.push((:left, :delete(doc))) }
  steps.grow_by(11, (:left, :reopen_pane))
  run(steps, each(Ruler.all), is_limited)
}

// Its stops and edits needn't be apart, or even differ, as those that were saved always do.
test "a text that's written by hand is restored as the model says" (seed: u64) {
  var rng = random.new(seed), session = Session.new(:nothing_is_near, is_limited: false)
  reached = random_spots(edit session, edit rng)
  ahead = random_spots(edit session, edit rng)
  edits = random_spots(edit session, edit rng)
  text = """
    \{ "version": 1, "form": "trail", "edits": {written(edits)}, "panes": [
      \{ "name": "0", "reached": {written(reached)}, "ahead": {written(ahead)}, "shows_stop": false }
    ] }

    """

  session.panes[0].back = reached
  session.panes[0].forward = ahead.reversed()
  session.edits.edits = edits.map(spot => ModelEdit { spot })
  session.restore(text, random_restart(edit rng))
  session.play([(:left, :save)])
  session.play(List.filled_by(30, _ => (random_pane(edit rng), random_command(edit rng))))
}

fn random_spots(edit session: Session, edit rng: random.Rng) -> List<Spot> {
  List.filled_by(rng.below(10), _ => session.spot(rng.below(2), rng.below(8), 0))
}

fn written(spots: [Spot]) -> Text {
  places = spots.map(spot => "[\"{spot.doc}\", {spot.point.0}, {spot.point.1}]")
  "[{places.join(", ")}]"
}
