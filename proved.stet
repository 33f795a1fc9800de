// Laws about several calls, each as a function that makes them. This file is only here for its
// proofs, and the package's users can't import it.

import ./trail { Navigator, Place }

type Editor = Navigator<Int, Int>

// Forward undoes Back, however long the person waits, and whether or not the host reports the
// visit.
pub fn back_then_forward(
  edit editor: Editor,
  pane: Int,
  now: MonotonicTime,
  later: MonotonicTime,
  is_reported: Bool,
) -> Bool {
  claim result

  start = editor.shown(pane) else return true
  target = editor.go_back(pane, now) else return true
  if is_reported { editor.visited(pane, target, later) }
  editor.go_forward(pane, later) == start and editor.shown(pane) == start
}
