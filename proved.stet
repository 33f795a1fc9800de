// Laws about several calls, each as a function that makes them. This file is only here for its
// proofs, and the package's users can't import it.

import ./trail { Edit, History, Navigator, Place }

type Editor = Navigator<Int, Int>

// Forward undoes Back, however long the person waits, and whether or not the host reports the
// visit.
pub fn back_then_forward(
  edit editor: Editor,
  pane: Int,
  now: MonotonicTime,
  later: MonotonicTime,
  is_reported: Bool,
) -> Bool {
  claim result

  start = editor.shown(pane) else return true
  target = editor.go_back(pane, now) else return true
  if is_reported { editor.visited(pane, target, later) }
  editor.go_forward(pane, later) == start and editor.shown(pane) == start
}

// A new preview leaves the history as it was until the person has lingered, and is a stop from then
// on. One that's near the preview before it isn't new, and goes on with that one's time.
pub fn preview_then_look(
  edit editor: Editor,
  pane: Int,
  place: Place<Int>,
  now: MonotonicTime,
  later: MonotonicTime,
) -> (History<Int>, History<Int>) {
  spec is_new = not ((old editor).is_previewing(pane)
    and (old editor).shown(pane) is some(shown)
    and (old editor).is_near(shown, place))

  claim if is_new and later < now + editor.linger { result.1 == result.0 }
  claim if is_new and later >= now + editor.linger { result.1.reached.last() == place }

  before = editor.history(pane, now)
  editor.previewed(pane, place, now)
  (before, editor.history(pane, later))
}

// Straight after an edit, the command goes to it from any pane that isn't exactly there.
pub fn edit_then_return(
  edit editor: Editor,
  edited_in: Int,
  pane: Int,
  doc: Int,
  change: Edit,
  now: MonotonicTime,
  later: MonotonicTime,
) -> Bool {
  claim result

  editor.edited(edited_in, doc, change, now) catch _ { return true }
  site = Place {
    doc,
    position: match change {
      :replacement(replacement) => replacement.new_end
      :move(move) => move.new_start
    },
  }

  editor.shown(pane) == site or editor.go_to_last_edit(pane, later) == site
}

pub type Call =
  | visited(Place<Int>)
  | previewed(Place<Int>)
  | edited(Int, Edit)
  | changed(Int, Edit)
  | renamed(Int, Int)
  | deleted(Int)
  | closed(Int)
  | pane_closed
  | go_back
  | go_forward
  | go_to_last_edit

pub data Step { pane: Int, call: Call, now: MonotonicTime }

// Makes one call, and returns where it sends the host.
fn perform(edit editor: Editor, step: Step) -> Place<Int>? {
  claim every doc: Int {
    if not (old editor).mentions(doc) and not step.call.revives(doc) {
      not editor.mentions(doc) and result?.doc != doc
    }
  }

  Step { pane, call, now } = step
  match call {
    :visited(place) => editor.visited(pane, place, now)
    :previewed(place) => editor.previewed(pane, place, now)
    :edited(doc, change) => editor.edited(pane, doc, change, now) catch _ {}
    :changed(doc, change) => editor.changed(doc, change, now) catch _ {}
    :renamed(old_name, new_name) => editor.renamed(old_name, new_name, now)
    :deleted(doc) => editor.deleted(doc, now)
    :closed(doc) => editor.closed(pane, doc, now)
    :pane_closed => editor.pane_closed(pane)
    :go_back => return editor.go_back(pane, now)
    :go_forward => return editor.go_forward(pane, now)
    :go_to_last_edit => return editor.go_to_last_edit(pane, now)
  }

  none
}

// Whether the host says by this call that a document with this name exists again.
spec fn Call.revives(self, doc: Int) -> Bool {
  match self {
    :visited(place) | :previewed(place) => place.doc == doc
    :edited(name, _) | :renamed(_, name) => name == doc
    else => false
  }
}

// After a document is deleted, no command goes there, whatever else happens.
pub fn delete_then_navigate(
  edit editor: Editor,
  doc: Int,
  now: MonotonicTime,
  steps: [Step],
) -> Bool {
  claim if every step in steps { not step.call.revives(doc) } { result }

  editor.deleted(doc, now)
  for at, step in steps {
    invariant if every done in steps[..at] { not done.call.revives(doc) } {
      not editor.mentions(doc)
    }

    if perform(edit editor, step)?.doc == doc { return false }
  }

  true
}
