// Laws about several calls, each as a function that makes them. This file is only here for its
// proofs, and the package's users can't import it.
//
// This is where each of NOTES.md's numbered rules is proved. A name that begins with `Navigator`
// means that function's claims in trail.stet, or a term in terms.stet. The others are laws below.
//
//  1. Back avoids deleted documents        delete_then_navigate
//  2. Back goes elsewhere if it can        Navigator.go_back, Navigator.history
//  3. Forward undoes Back                  back_then_forward
//  4. Neighbors are never near             Navigator.history
//  5. A stop stays with its content        Navigator.has_followed, and the laws on `Edit.follow`
//  6. A brief preview costs nothing        preview_then_*, skim_then_*
//  7. A pane leaves the others alone       Navigator.differs_only_in, move_then_last_edit
//  8. A change spares an unmoved trail     Navigator.has_spared
//  9. A walk repeats and skips no edit     Navigator.go_to_last_edit, Navigator.has_applied
// 10. A landing adds and loses no stop     land_then_look, Navigator.landed
// 11. A reopened pane has its history      close_then_reopen
// 12. A restored navigator is as saved     save_then_restore
// 14. No text breaks restoring             restore_without, though cut texts are only tested
//
// Rule 13 holds because `save` only reads the navigator. Rules 15 and 16 are only tested.

part proofs/round_trip

import ./core/forms { Saved, SavedPane, SavedPlace }
import ./core/restarts
import ./core/stops
import ./core/trails { Trail }
import ./trail {
  Edit, History, Navigator, Place, Position, ReopenError, RestoreError, StopLimit, within_lines,
}

// ---- What the laws share ----

type Editor = Navigator<Int, Int>

// A pane's history before and after the calls that a law makes.
pub data Histories { before: History<Int>, after: History<Int> }

spec fn stops_in(history: History<Int>) -> [Place<Int>] { history.reached + history.ahead }

// Every call that can change a navigator.
pub type Call =
  | visited(Place<Int>)
  | landed(Position)
  | previewed(Place<Int>)
  | edited(Int, Edit)
  | changed(Int, Edit)
  | renamed(Int, Int)
  | deleted(Int)
  | closed(Int)
  | pane_closed
  | reopen_pane
  | go_back
  | go_forward
  | go_to_last_edit

spec fn Call.is_change(self) -> Bool {
  self is :edited(_, _) | :changed(_, _) | :renamed(_, _) | :deleted(_)
}

// Whether the host says by this call that a document with this name exists again.
spec fn Call.revives(self, doc: Int) -> Bool {
  match self {
    :visited(place) | :previewed(place) => place.doc == doc
    :edited(name, _) | :renamed(_, name) => name == doc
    else => false
  }
}

pub data Step { pane: Int, call: Call, now: MonotonicTime }

// Makes one call, and returns where it sends the host.
fn perform(edit editor: Editor, step: Step) -> Place<Int>? {
  claim every doc: Int {
    if not (old editor).mentions(doc) and not step.call.revives(doc) {
      not editor.mentions(doc) and result?.doc != doc
    }
  }

  claim step.call.is_change()
    or step.call is :pane_closed | :reopen_pane
    or identical(editor.closed_trails, (old editor).closed_trails)

  Step { pane, call, now } = step
  match call {
    :visited(place) => editor.visited(pane, place, now)
    :landed(position) => editor.landed(pane, position)
    :previewed(place) => editor.previewed(pane, place, now)
    :edited(doc, change) => editor.edited(pane, doc, change, now) catch _ {}
    :changed(doc, change) => editor.changed(doc, change, now) catch _ {}
    :renamed(old_name, new_name) => editor.renamed(old_name, new_name, now)
    :deleted(doc) => editor.deleted(doc, now)
    :closed(doc) => editor.closed(pane, doc, now)
    :pane_closed => editor.pane_closed(pane, now)
    :reopen_pane => return editor.reopen_pane(pane) catch _ { none }
    :go_back => return editor.go_back(pane, now)
    :go_forward => return editor.go_forward(pane, now)
    :go_to_last_edit => return editor.go_to_last_edit(pane, now)
  }

  none
}

// ---- Nearness ----

// Every claim about nearness rests on this being the measure that the host asked for.
pub fn nearness_by_lines(lines: Size, a: Place<Int>, b: Place<Int>) -> Editor {
  claim result.is_near(a, b)
    == (a.doc == b.doc and (a.position.line - b.position.line).abs() <= lines)

  Editor.new(within_lines(lines))
}

// ---- Visits, landings, Back and Forward ----

// Whether the current stop is now `next`, and each other stop that isn't near it is where it was.
spec fn Histories.has_stepped_to(self, next: Place<Int>, editor: Editor) -> Bool {
  keeps_behind = every i, stop in @before.reached {
    i == @before.reached.size - 1 or editor.is_near(stop, next) or @after.reached.get(i) == stop
  }

  keeps_ahead = every i, stop in @before.ahead {
    editor.is_near(stop, next)
      or @after.ahead.get(i + @after.ahead.size - @before.ahead.size) == stop
  }

  @after.reached.last() == next and keeps_behind and keeps_ahead
}

// A jump keeps the whole way back, and a small step only costs the stops that it comes near.
pub fn visit_then_look(
  edit editor: Editor,
  pane: Int,
  next: Place<Int>,
  now: MonotonicTime,
  later: MonotonicTime,
) -> Histories {
  spec start = if (old editor).is_previewing(pane) { none } else { (old editor).shown(pane) }

  claim result.after.reached.last() == next
  claim if start is some(place) and editor.is_near(place, next) {
    every stop in stops_in(result.before) {
      stop == place or editor.is_near(stop, next) or stops_in(result.after).has(stop)
    }
  }

  claim if start is some(place) and not editor.is_near(place, next) {
    dropped = if editor.max_stops == result.before.reached.size { 1 } else { 0 }
    result.after.reached == result.before.reached[dropped..] + [next]
      and result.after.ahead.is_empty()
  }

  before = editor.history(pane, now)
  editor.visited(pane, next, now)
  seen = Histories { before, after: editor.history(pane, later) }

  // This step keeps the proof quick.
  prove if start is some(place) and editor.is_near(place, next) {
    seen.has_stepped_to(next, editor)
  }

  seen
}

// Saying where the cursor landed moves the current stop there. It adds no other, and only costs the
// stops that it comes near. The rest stay in order, each on its own side of the current one.
pub fn land_then_look(
  edit editor: Editor,
  pane: Int,
  position: Position,
  now: MonotonicTime,
  later: MonotonicTime,
) -> Histories {
  spec start = if (old editor).is_previewing(pane) { none } else { (old editor).shown(pane) }

  claim if start is some(place) { result.has_stepped_to(Place { ..place, position }, editor) }

  // This is about all of the trail's stops, since one that the cursor was near is listed again.
  claim if start is not none and (old editor).trails.get(pane) is some(trail) {
    (places, reached) = (trail.stops.places, trail.stops.reached)
    (behind, ahead) = (result.after.reached, result.after.ahead)
    places[..reached - 1].first_items(behind.size - 1) == behind[..behind.size - 1]
      and places[reached..].last_items(ahead.size) == ahead
  }

  before = editor.history(pane, now)
  editor.landed(pane, position)
  Histories { before, after: editor.history(pane, later) }
}

// Back and Forward only change which stop is current. This returns none if the command has nowhere
// to go, or returns to a preview.
pub fn retrace_then_look(
  edit editor: Editor,
  pane: Int,
  is_back: Bool,
  now: MonotonicTime,
  later: MonotonicTime,
) -> Histories? {
  claim if result is some(seen) {
    stops_in(seen.after) == stops_in(seen.before)
      and seen.after.reached.last() == editor.shown(pane)
  }

  before = editor.history(pane, now)
  _ = try if is_back { editor.go_back(pane, now) } else { editor.go_forward(pane, now) }
  if editor.is_previewing(pane) { return none }
  Histories { before, after: editor.history(pane, later) }
}

// Forward undoes Back, however long the person waits, and whether or not the host reports the
// visit.
pub fn back_then_forward(
  edit editor: Editor,
  pane: Int,
  now: MonotonicTime,
  later: MonotonicTime,
  is_reported: Bool,
) -> Bool {
  claim result

  start = editor.shown(pane) else return true
  target = editor.go_back(pane, now) else return true
  if is_reported { editor.visited(pane, target, later) }
  editor.go_forward(pane, later) == start and editor.shown(pane) == start
}

// A host needn't report the place that a command sends it to, because that changes nothing. This
// returns the navigator as it would be without the report.
pub fn command_then_report(edit editor: Editor, step: Step, later: MonotonicTime) -> Editor {
  claim identical(editor, result)

  target = perform(edit editor, step)
  unreported = copy editor
  if target is some(place) and not editor.is_previewing(step.pane) {
    editor.visited(step.pane, place, later)
  }

  unreported
}

// ---- One preview ----

// A preview, and the time at which the person leaves it or looks at the history.
pub data Glance { pane: Int, place: Place<Int>, shown_at: MonotonicTime, until: MonotonicTime }

// A preview that's near where the time started isn't new, and goes on with that time.
spec fn Glance.is_new(self, editor: Editor) -> Bool {
  not (editor.anchor(@pane) is some(anchor) and editor.is_near(anchor, @place))
}

spec fn Glance.is_brief(self, editor: Editor) -> Bool {
  @is_new(editor) and @until < @shown_at + editor.linger
}

spec fn Glance.lingers(self, editor: Editor) -> Bool {
  @is_new(editor) and @until >= @shown_at + editor.linger
}

// A new preview leaves the history as it was until the person has lingered, and is a stop from then
// on. The laws after this one say that the same holds however they leave it, and for good.
pub fn preview_then_look(edit editor: Editor, glance: Glance) -> Histories {
  claim if glance.is_brief(old editor) { result.after == result.before }
  claim if glance.lingers(old editor) { result.after.reached.last() == glance.place }

  before = editor.history(glance.pane, glance.shown_at)
  editor.previewed(glance.pane, glance.place, glance.shown_at)
  Histories { before, after: editor.history(glance.pane, glance.until) }
}

pub fn preview_then_close(edit editor: Editor, glance: Glance, later: MonotonicTime) -> Histories {
  claim if glance.is_brief(old editor) { result.after == result.before }
  claim if glance.lingers(old editor) { result.after.reached.last() == glance.place }

  before = editor.history(glance.pane, glance.shown_at)
  editor.previewed(glance.pane, glance.place, glance.shown_at)
  editor.closed(glance.pane, glance.place.doc, glance.until)
  Histories { before, after: editor.history(glance.pane, later) }
}

pub fn preview_then_preview(
  edit editor: Editor,
  glance: Glance,
  next: Place<Int>,
  later: MonotonicTime,
) -> Histories {
  spec is_same = (old editor).is_near(glance.place, next)
  spec next_is_brief =
    later < (if is_same { glance.shown_at } else { glance.until }) + (old editor).linger

  claim if glance.is_brief(old editor) and next_is_brief { result.after == result.before }
  claim if glance.lingers(old editor) and next_is_brief and not is_same {
    result.after.reached.last() == glance.place
  }

  claim if glance.is_new(old editor) and not next_is_brief { result.after.reached.last() == next }

  before = editor.history(glance.pane, glance.shown_at)
  editor.previewed(glance.pane, glance.place, glance.shown_at)
  editor.previewed(glance.pane, next, glance.until)
  Histories { before, after: editor.history(glance.pane, later) }
}

// These two return none if the command has nowhere to go, so that the preview is still shown.
pub fn preview_then_back(edit editor: Editor, glance: Glance, later: MonotonicTime) -> Histories? {
  claim if result is some(seen) and glance.is_brief(old editor) {
    stops_in(seen.after) == stops_in(seen.before)
  }

  claim if result is some(seen) and glance.lingers(old editor) {
    seen.after.ahead.first() == glance.place
  }

  before = editor.history(glance.pane, glance.shown_at)
  editor.previewed(glance.pane, glance.place, glance.shown_at)
  _ = try editor.go_back(glance.pane, glance.until)
  Histories { before, after: editor.history(glance.pane, later) }
}

pub fn preview_then_forward(
  edit editor: Editor,
  glance: Glance,
  later: MonotonicTime,
) -> Histories? {
  claim if result is some(seen) and glance.is_brief(old editor) {
    stops_in(seen.after) == stops_in(seen.before)
  }

  claim if result is some(seen) and glance.lingers(old editor) {
    seen.after.reached.get(seen.after.reached.size - 2) == glance.place
  }

  before = editor.history(glance.pane, glance.shown_at)
  editor.previewed(glance.pane, glance.place, glance.shown_at)
  _ = try editor.go_forward(glance.pane, glance.until)
  Histories { before, after: editor.history(glance.pane, later) }
}

// Whether the visit added only its own stop, and either moved the current one or was a jump from
// it.
spec fn Histories.has_only_visited(self, next: Place<Int>, editor: Editor) -> Bool {
  (every stop in stops_in(@after) { stop == next or stops_in(@before).has(stop) })
    and if @before.reached.last() is some(current) and editor.is_near(current, next) {
      every stop in stops_in(@before) { editor.is_near(stop, next) or stops_in(@after).has(stop) }
    } else {
      dropped = if editor.max_stops == @before.reached.size { 1 } else { 0 }
      @after.reached == @before.reached[dropped..] + [next] and @after.ahead.is_empty()
    }
}

// A visit that ends a brief preview does what it would have done to the stops from before it.
fn leave_by_visit(
  edit editor: Editor,
  pane: Int,
  before: History<Int>,
  next: Place<Int>,
  now: MonotonicTime,
  later: MonotonicTime,
) -> Histories {
  claim if (old editor).is_glancing(pane, now, before) { result.has_only_visited(next, editor) }

  editor.visited(pane, next, now)
  Histories { before, after: editor.history(pane, later) }
}

pub fn preview_then_visit(
  edit editor: Editor,
  glance: Glance,
  next: Place<Int>,
  later: MonotonicTime,
) -> Histories {
  claim if glance.is_brief(old editor) { result.has_only_visited(next, editor) }
  claim if glance.lingers(old editor) and not editor.is_near(glance.place, next) {
    result.after.reached.get(result.after.reached.size - 2) == glance.place
  }

  before = editor.history(glance.pane, glance.shown_at)
  editor.previewed(glance.pane, glance.place, glance.shown_at)
  prove if glance.is_brief(old editor) { editor.is_glancing(glance.pane, glance.until, before) }
  leave_by_visit(edit editor, glance.pane, before, next, glance.until, later)
}

// ---- Several previews in a row ----

// Whether the previews from `first` up to `end` are all near the first of them.
spec fn stay_near(glances: [Glance], first: Int, end: Int, editor: Editor) -> Bool {
  every i, glance in glances {
    if 0 <= first <= i < end { editor.is_near(glances[first].place, glance.place) }
  }
}

// Whether these previews come one after another in a pane, starting with a new one, and never stay
// near one place for the whole lingering time.
spec fn is_skim(glances: [Glance], editor: Editor) -> Bool {
  is_one_run = every i in 1..glances.size {
    glances[i].pane == glances[0].pane and glances[i].shown_at == glances[i - 1].until
  }

  never_lingers = every last in 0..glances.size, first in 0..=last {
    if stay_near(glances, first, last + 1, editor) {
      glances[last].until < glances[first].shown_at + editor.linger
    }
  }

  glances.size > 0 and glances[0].is_new(editor) and is_one_run and never_lingers
}

// Skimming leaves no stop and costs none, however many previews there are and however close.
pub fn skim_then_look(edit editor: Editor, glances: [Glance]) -> Histories {
  require glances.size > 0

  claim if is_skim(glances, old editor) {
    result.after == result.before
      and editor.is_glancing(glances[0].pane, glances[glances.size - 1].until, result.before)
  }

  pane = glances[0].pane
  before = editor.history(pane, glances[0].shown_at)
  spec var first = 0
  for at, glance in glances {
    invariant 0 <= first < glances.size and first <= at
    invariant if at == 0 { identical(editor, old editor) }
    invariant editor.linger == (old editor).linger
    invariant every a: Place<Int>, b: Place<Int> {
      editor.is_near(a, b) == (old editor).is_near(a, b)
    }

    invariant if is_skim(glances, old editor) and at > 0 {
      first < at
        and stay_near(glances, first, at, old editor)
        and editor.anchor(pane) == glances[first].place
        and every now: MonotonicTime {
          if now < glances[first].shown_at + editor.linger { editor.is_glancing(pane, now, before) }
        }
    }

    prove if is_skim(glances, old editor) and at > 0 {
      glance.shown_at < glances[first].shown_at + editor.linger
        and editor.is_glancing(pane, glance.shown_at, before)
    }

    spec first = if editor.is_near(glances[first].place, glance.place) { first } else { at }
    editor.previewed(glance.pane, glance.place, glance.shown_at)
  }

  now = glances[glances.size - 1].until
  prove if is_skim(glances, old editor) { now < glances[first].shown_at + editor.linger }
  Histories { before, after: editor.history(pane, now) }
}

pub fn skim_then_visit(
  edit editor: Editor,
  glances: [Glance],
  next: Place<Int>,
  later: MonotonicTime,
) -> Histories {
  require glances.size > 0

  claim if is_skim(glances, old editor) { result.has_only_visited(next, editor) }

  before = skim_then_look(edit editor, glances).before
  leave_by_visit(edit editor, glances[0].pane, before, next, glances[glances.size - 1].until, later)
}

// ---- Edits and deletions ----

// The claims on changes say that each stop goes where `Edit.follow` takes it, and these say what
// that does. A replacement leaves the text before it alone, and what came after it comes after the
// new text.
pub proof fn replacement_keeps_order(
  start: Position,
  old_end: Position,
  new_end: Position,
  first_column: Size,
  a: Position,
  b: Position,
) {
  require start <= old_end and start <= new_end and a <= b

  spec change = Edit.replace(start, old_end, new_end, first_column)
  claim if a < start { change.follow(a) == a }
  claim if start <= a < old_end {
    change.follow(a) is some(moved) and start <= moved <= new_end
  }

  claim change.follow(old_end) == new_end
  claim if change.follow(a) is some(first) and change.follow(b) is some(second) { first <= second }
}

// A formatter that rewrites a whole file doesn't pile its stops up at the top, whether the host has
// lines or only offsets.
pub proof fn rewriting_keeps_positions_apart(
  start: Position,
  old_end: Position,
  new_end: Position,
  first_column: Size,
  position: Position,
) {
  require start <= position < old_end and position <= new_end

  spec moved = Edit.replace(start, old_end, new_end, first_column).follow(position)
  claim moved?.line == position.line
  claim if start.line == new_end.line { moved == position }
}

// A position in text that's still there isn't lost, since undoing the edit brings it back.
pub proof fn undoing_a_replacement(
  start: Position,
  old_end: Position,
  new_end: Position,
  first_column: Size,
  position: Position,
) {
  require start <= old_end and start <= new_end

  claim if position >= old_end
      and Edit.replace(start, old_end, new_end, first_column).follow(position) is some(moved) {
    Edit.replace(start, new_end, old_end, first_column).follow(moved) == position
  }
}

// A moved block takes its start along, and no two positions end up as one.
pub proof fn move_loses_no_position(
  start: Position,
  end: Position,
  new_start: Position,
  a: Position,
  b: Position,
) {
  require start < end

  spec change = Edit.move_text(start, end, new_start)
  claim change.follow(start) == new_start
  claim if a != b and change.follow(a) is some(moved) { change.follow(b) != moved }
}

// After a document is deleted, no command goes there, whatever else happens.
pub fn delete_then_navigate(
  edit editor: Editor,
  doc: Int,
  now: MonotonicTime,
  steps: [Step],
) -> Bool {
  claim if every step in steps { not step.call.revives(doc) } { result }

  editor.deleted(doc, now)
  for at, step in steps {
    invariant if every done in steps[..at] { not done.call.revives(doc) } {
      not editor.mentions(doc)
    }

    if perform(edit editor, step)?.doc == doc { return false }
  }

  true
}

// ---- The last edit ----

// Straight after an edit, the command goes to it from any pane that isn't exactly there.
pub fn edit_then_return(
  edit editor: Editor,
  edited_in: Int,
  pane: Int,
  doc: Int,
  change: Edit,
  now: MonotonicTime,
  later: MonotonicTime,
) -> Bool {
  claim result

  editor.edited(edited_in, doc, change, now) catch _ { return true }
  site = Place {
    doc,
    position: match change {
      :replacement(replacement) => replacement.new_end
      :move(move) => move.new_start
    },
  }

  editor.shown(pane) == site or editor.go_to_last_edit(pane, later) == site
}

// Moving around in one pane, closing it or reopening it never changes where the last-edit command
// goes in another.
pub fn move_then_last_edit(edit editor: Editor, step: Step, pane: Int, now: MonotonicTime) -> Bool {
  claim if step.pane != pane and not step.call.is_change() { result }

  var unmoved = copy editor
  _ = perform(edit editor, step)
  editor.go_to_last_edit(pane, now) == unmoved.go_to_last_edit(pane, now)
}

// ---- Reopening a pane ----

// A pane that has a stop, and is closed and reopened straight away, has the history that it had. It
// may come back as itself, or as any pane that isn't in use.
pub fn close_then_reopen(
  edit editor: Editor,
  pane: Int,
  new_pane: Int,
  now: MonotonicTime,
  later: MonotonicTime,
) -> Place<Int>? fails ReopenError {
  spec history = (old editor).history(pane, now)
  spec is_free = new_pane == pane
    or ((old editor).shown(new_pane) is none
      and stops_in((old editor).history(new_pane, now)).is_empty())
  spec shown = (old editor).shown_stop(pane, now)

  claim if not stops_in(history).is_empty() { succeeds == is_free }
  claim if not stops_in(history).is_empty() and succeeds {
    editor.history(new_pane, later) == history and result == shown
  }

  editor.pane_closed(pane, now)
  editor.reopen_pane(new_pane)
}

// A host needn't report the place that a reopened pane shows. This returns the navigator as it
// would be without the report.
pub fn reopen_then_report(edit editor: Editor, pane: Int, now: MonotonicTime) -> Editor {
  claim identical(editor, result)

  target = editor.reopen_pane(pane) catch _ { none }
  unreported = copy editor
  if target is some(place) { editor.visited(pane, place, now) }
  unreported
}

// ---- Saving and restoring ----

// With the same options and identifiers, a restored navigator has what the saved one had.
pub fn save_then_restore(
  editor: Editor,
  now: MonotonicTime,
  later: MonotonicTime,
  pane: Int,
) -> Editor fails RestoreError {
  claim succeeds
  claim if succeeds { result.history(pane, later) == editor.history(pane, now) }
  claim if succeeds { result.shown(pane) == editor.shown_stop(pane, now) }
  claim if succeeds { result.edit_places() == editor.edit_places() }

  text = save_as_decimals(editor, now)
  saved = forms.decode(text)
  prove is_written_as(editor, now, saved)
  spec docs = saved.read_docs(read_decimal)
  spec panes = saved.panes.map(each => read_decimal(each.name))
  proof documents_are_read(saved)
  proof panes_are_read(editor, now, saved, panes)
  restored = Editor.restore(
    text, read_decimal, read_decimal, editor.nearness.measure, editor.linger, editor.max_stops,
  )
  prove restored.is_restored(saved, docs, panes)
  proof trail_comes_back(editor, restored, now, later, saved, docs, panes, pane)
  proof edits_come_back(editor, restored, now, saved, docs, panes)
  restored
}

// No text makes restoring panic, or gives a navigator that has a preview, or a document or a pane
// that the host said was gone. The laws above hold of that navigator as of any other.
pub fn restore_without(
  text: [u8],
  gone: Set<Int>,
  lines: Size,
  linger: Duration,
  max_stops: StopLimit?,
) -> Editor fails RestoreError {
  claim never panics
  claim if succeeds {
    every id in gone { not result.mentions(id) and not result.trails.has(id) }
  }

  claim if succeeds {
    every pane: Int { not result.is_previewing(pane) }
  }

  claim if succeeds { result.closed_trails.is_empty() }
  claim if succeeds { result.linger == linger and result.max_stops == max_stops }

  Editor.restore(
    text,
    name => read_unless(name, gone),
    name => read_unless(name, gone),
    within_lines(lines),
    linger,
    max_stops,
  )
}

fn read_unless(name: Str, gone: Set<Int>) -> Int? {
  id = try name.to_int()
  if gone.has(id) { none } else { id }
}
