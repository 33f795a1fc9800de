import sim
import trail { Navigator, OutOfRange, Place, within_lines }
import ./helpers {
  Editor, add_lines, after_typing, after_visits, at, cut_lines, expect_walk, new_editor, now,
  restored, saved, stops, type_at,
}

fn after_closing(route: Str) -> Editor {
  var editor = after_visits(route)
  editor.pane_closed(:left, now())
  editor
}

// Returns a navigator whose left pane has a:100 | b:200, and has just begun to preview c:10.
fn previewing() -> Editor {
  var editor = after_visits("a:100 b:200")
  _ = editor.go_back(:left, now())
  editor.previewed(:left, at("c:10"), now())
  editor
}

test "a closed pane comes back once, under any identifier" {
  var editor = after_visits("a:100 b:200 c:300")
  _ = editor.go_back(:left, now())
  editor.pane_closed(:left, now())
  expect editor.reopen_pane(:right) == at("b:200")
  expect stops(editor, :right) == "a:100 b:200 | c:300"
  expect editor.go_forward(:right, now()) == at("c:300")
  expect stops(editor) == ""
  expect editor.reopen_pane(each(:left, :right)) fails :no_closed_pane
}

test "panes come back latest first, but not into one that's in use" {
  var editor = after_visits("a:1 b:1")
  editor.visited(:right, at("c:1"), now())
  editor.visited(:right, at("d:1"), now())
  editor.pane_closed(:left, now())
  editor.pane_closed(:right, now())
  editor.visited(:left, at("e:1"), now())
  expect stops(editor) == "e:1"
  expect editor.reopen_pane(:left) fails :pane_in_use
  expect editor.reopen_pane(:right) == at("d:1") and stops(editor, :right) == "c:1 d:1"
  expect editor.reopen_pane(:third) == at("b:1") and stops(editor, :third) == "a:1 b:1"
  expect stops(editor) == "e:1"
}

test "a preview that was brief at closing doesn't linger while the pane is closed" {
  var editor = previewing()
  sim.sleep(1s)
  editor.pane_closed(:left, now())
  sim.sleep(1m)
  expect editor.reopen_pane(:left) is none
  expect stops(editor) == "a:100 | b:200" and editor.shown(:left) is none
  expect editor.go_back(:left, now()) == at("a:100")
}

test "a preview that had lingered at closing comes back as a visit" {
  var editor = previewing()
  sim.sleep(each(2s, 3s))
  editor.pane_closed(:left, now())
  expect editor.reopen_pane(:left) == at("c:10")
  expect stops(editor) == "a:100 c:10" and not editor.is_previewing(:left)
}

test "the last ten panes that had stops can be reopened" {
  var editor = Navigator<Text, Int>.new(within_lines(10))
  for pane in 1..=11 { editor.visited(pane, at("d{pane}:1"), now()) }
  editor.previewed(12, at("p:1"), now())
  for pane in 1..=13 { editor.pane_closed(pane, now()) }
  for pane in reverse 2..12 { expect editor.reopen_pane(100 + pane) == at("d{pane}:1") }
  expect editor.reopen_pane(100) fails :no_closed_pane
}

test "a reopened pane's walk starts from the latest edit" {
  var editor = after_typing("a:10 b:20 c:30")
  expect_walk(edit editor, "c:30:1 b:20:1")
  editor.pane_closed(:left, now())
  expect editor.reopen_pane(:left) == Place("b", 20, 1)
  expect_walk(edit editor, "c:30:1 b:20:1 a:10:1")
}

test "closed panes aren't saved, and one that showed nothing comes back so" {
  var editor = after_visits("d:1 e:50")
  editor.closed(:left, "e", now())
  editor.pane_closed(:left, now())
  text = saved(editor)
  expect text == `{"form":"trail","version":1,"panes":[],"edits":[]}`

  var restarted = restored(text)
  expect restarted.reopen_pane(:left) fails :no_closed_pane
  expect editor.reopen_pane(:left) is none and stops(editor) == "d:1 e:50"
  expect editor.go_back(:left, now()) == at("e:50")
}

test "a pane whose only stop is a preview that has lingered counts" {
  var editor = new_editor()
  editor.previewed(:left, at("a:1"), now())
  sim.sleep(3s)
  editor.pane_closed(:left, now())
  expect editor.reopen_pane(:left) == at("a:1") and stops(editor) == "a:1"
}

test "Forward doesn't return to a brief preview from before the closing" {
  var editor = previewing()
  expect editor.go_back(:left, now()) == at("a:100")
  editor.pane_closed(:left, now())
  expect editor.reopen_pane(:left) == at("a:100")
  expect editor.go_forward(:left, now()) == at("b:200")
}

test "a pane is in use even with only a brief preview, or only a forward stop" {
  var editor = after_closing("a:1")
  editor.previewed(:right, at("b:1"), now())
  editor.visited(:third, at("c:1"), now())
  editor.visited(:third, at("d:1"), now())
  _ = editor.go_back(:third, now())
  editor.deleted("c", now())
  expect editor.reopen_pane(each(:right, :third)) fails :pane_in_use
  expect editor.shown(:right) == at("b:1") and stops(editor, :third) == " | d:1"
  expect editor.reopen_pane(:left) == at("a:1")
}

test "a pane that a deletion has emptied is free, and its walk isn't inherited" {
  var editor = after_visits("d:1")
  editor.closed(:left, "d", now())
  editor.pane_closed(:left, now())
  type_at(edit editor, "a:10 b:20")
  expect editor.go_to_last_edit(:right, now()) == Place("b", 20, 1)
  editor.deleted("b", now())
  expect editor.reopen_pane(:right) is none and stops(editor, :right) == "d:1"
  expect editor.go_to_last_edit(:right, now()) == Place("a", 10, 1)
}

test "a closed pane's stops follow edits, renames and deletions" {
  var editor = after_closing("a:10 a:50 b:1 c:1 d:5")
  editor.changed("a", cut_lines(15, 35), now())
  editor.deleted("b", now())
  editor.renamed("d", "e", now())
  editor.edited(:right, "e", add_lines(0, 100), now())
  expect editor.reopen_pane(:left) == at("e:105")
  expect stops(editor) == "a:15 c:1 e:105"
}

test "a pane comes back showing nothing if its document was deleted or overwritten" {
  var editor = after_closing("a:1 b:1")
  if each(true, false) { editor.deleted("b", now()) } else { editor.renamed("c", "b", now()) }
  expect editor.reopen_pane(:left) is none and stops(editor) == "a:1"
  expect editor.go_back(:left, now()) == at("a:1")
}

test "a closed pane keeps its turn even if all its documents are deleted" {
  var editor = after_closing("a:1")
  editor.visited(:right, at("b:1"), now())
  editor.pane_closed(:right, now())
  editor.deleted("b", now())
  expect editor.reopen_pane(:right) is none and stops(editor, :right) == ""
  expect editor.reopen_pane(:left) == at("a:1")
}

test "an edit that would push a closed pane's stop out of range changes nothing" {
  var editor = after_visits("a:10")
  editor.visited(:right, Place("a", 1 << 56), now())
  editor.pane_closed(:right, now())
  expect editor.changed("a", add_lines(0, 1), now()) fails OutOfRange {}
  expect stops(editor) == "a:10" and editor.reopen_pane(:right) == Place("a", 1 << 56)
}
