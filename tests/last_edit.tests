import trail { Edit, OutOfRange, Place, Position, StopLimit, within_lines }
import ./helpers {
  Editor, Pane, add_lines, after_typing, after_visits, at, cut_lines, expect_walk, new_editor, now,
  stops, type_at,
}

// Returns a navigator whose left pane has visited these places, and made an edit that ends at each.
fn after_working_at(route: Str) -> Editor {
  var editor = after_visits(route)
  type_at(edit editor, route, key: :delete)
  editor
}

test "going to the last edit is a jump that Back undoes" {
  var editor = after_working_at("a:10")
  editor.visited(:left, at("b:0"), now())
  expect editor.go_to_last_edit(:left, now()) == at("a:10")
  expect editor.go_back(:left, now()) == at("b:0")
}

test "asking again goes to earlier edits, of which nearby ones count once" {
  var editor = after_working_at("a:10 b:20 b:25 a:10 c:0")
  for place in ["a:10", "b:25", "a:10"] {
    expect editor.go_to_last_edit(:left, now()) == at(place)
    editor.visited(:left, at(place), now())
    editor.changed("log", add_lines(0, 1), now())
  }

  expect editor.go_to_last_edit(:left, now()) is none
}

test "visiting anywhere else starts again from the latest edit" {
  var editor = after_working_at("a:0 b:0 c:0")
  expect editor.go_to_last_edit(:left, now()) == at("b:0")
  editor.visited(:left, at("d:0"), now())
  expect editor.go_back(:left, now()) == at("b:0")
  expect editor.go_to_last_edit(:left, now()) == at("c:0")
}

test "a visit starts again from the latest edit even when it comes by way of a preview" {
  var editor = after_working_at("a:0 b:0 c:0")
  expect editor.go_to_last_edit(:left, now()) == at("b:0")
  editor.previewed(:left, at("d:0"), now())
  editor.visited(:left, at("d:0"), now())
  expect editor.go_back(:left, now()) == at("b:0")
  expect editor.go_to_last_edit(:left, now()) == at("c:0")
}

test "Back starts again from the latest edit, whether or not the host reports its visit" {
  is_reported = each(true, false)
  var editor = after_working_at("a:0 b:0 c:0")
  expect editor.go_to_last_edit(:left, now()) == at("b:0")
  expect editor.go_back(:left, now()) == at("c:0")
  if is_reported { editor.visited(:left, at("c:0"), now()) }
  expect editor.go_forward(:left, now()) == at("b:0")
  expect editor.go_to_last_edit(:left, now()) == at("c:0")
}

test "a new pane with a closed one's name starts from the latest edit" {
  var editor = after_working_at("a:0 b:0 c:0")
  expect editor.go_to_last_edit(:left, now()) == at("b:0")
  editor.pane_closed(:left, now())
  editor.visited(:left, at("b:0"), now())
  expect editor.go_to_last_edit(:left, now()) == at("c:0")
}

test "the last edit is shared by panes, and outlives the one that it was made in" {
  var editor = after_working_at("a:10")
  editor.pane_closed(:left, now())
  expect editor.go_to_last_edit(:right, now()) == at("a:10")
  expect stops(editor, :right) == "a:10"
}

test "a change from elsewhere moves edit sites, but isn't one" {
  var editor = after_working_at("a:10 a:50 b:0")
  editor.changed("a", cut_lines(0, 45), now())
  editor.renamed("a", "c", now())
  editor.deleted("b", now())
  expect editor.go_to_last_edit(:left, now()) == at("c:5")
  expect editor.go_to_last_edit(:left, now()) is none
}

test "a long paste isn't a jump, and its end is the last edit" {
  var editor = after_visits("a:10")
  editor.edited(:left, "a", add_lines(10, 500), now())
  editor.visited(:left, at("a:510"), now())
  expect stops(editor) == "a:510"
  expect editor.go_to_last_edit(:right, now()) == at("a:510")
}

test "editing in a preview makes it a stop, but only in that pane and document" {
  var editor = after_visits("a:0")
  editor.previewed(:left, at("b:0"), now())
  editor.edited(:right, "b", add_lines(50, 1), now())
  editor.edited(:left, "c", add_lines(50, 1), now())
  expect stops(editor) == "a:0"
  editor.edited(:left, "b", add_lines(0, 1), now())
  expect stops(editor) == "a:0 b:1" and not editor.is_previewing(:left)
}

test "an edit that would push an edit site out of range changes nothing" {
  var editor = new_editor()
  editor.edited(:left, "a", add_lines(0, 1 << 56), now())
  editor.previewed(:left, at("a:0"), now())
  expect editor.edited(:left, "a", add_lines(0, 1), now()) fails OutOfRange {}
  expect stops(editor) == "" and editor.go_to_last_edit(:left, now()) == Place("a", 1 << 56)
}

test "max_stops limits both a pane's stops and the edit sites" {
  var editor = Editor.new(within_lines(10), max_stops: 2)
  for doc in ["a", "b", "c"] {
    editor.visited(:left, Place(doc, 0), now())
    editor.edited(:left, doc, add_lines(0, 1), now())
  }

  expect stops(editor) == "b:1 c:1"
  expect editor.go_to_last_edit(:left, now()) == at("b:1")
  expect editor.go_to_last_edit(:left, now()) is none
}

test "after the person moves a block, the last edit is at its new start" {
  var editor = after_visits("a:0")
  editor.edited(
    :left,
    "a",
    Edit.move_text(at("a:10").position, at("a:20").position, at("a:70").position),
    now(),
  )
  expect editor.go_to_last_edit(:left, now()) == at("a:70")
}

test "two panes that take turns each walk through all the edits" {
  var editor = after_typing("a:10 b:20 c:30 d:40")
  for place in ["d:40:1", "c:30:1", "b:20:1", "a:10:1", "none"] {
    for pane in Pane.all { expect_walk(edit editor, place, pane) }
  }
}

test "a walk goes on after an older edit's file is deleted" {
  var editor = after_typing("a:10 b:20 c:30 d:40")
  expect_walk(edit editor, "d:40:1 c:30:1")
  editor.deleted("a", now())
  expect_walk(edit editor, "b:20:1 none")
}

test "a walk goes on after the edit that it had reached is deleted" {
  var editor = after_typing("a:10 b:20 c:30 d:40")
  expect_walk(edit editor, "d:40:1 c:30:1")
  editor.deleted("c", now())
  expect_walk(edit editor, "b:20:1 a:10:1 none")
}

test "a walk goes on after older edits collapse" {
  var editor = after_typing("a:10 a:100 b:20 c:30 d:40")
  expect_walk(edit editor, "d:40:1 c:30:1")
  editor.changed("a", cut_lines(12, 85), now())
  expect_walk(edit editor, "b:20:1 a:15:1 none")
}

test "a walk goes on after the edit that it had reached collapses into a later one" {
  is_reported = each(true, false)
  var editor = after_typing("b:20 a:10 a:100 d:40")
  expect_walk(edit editor, "d:40:1 a:100:1 a:10:1")
  editor.changed("a", cut_lines(12, 85), now())
  if is_reported { editor.visited(:left, Place("a", 10, 1), now()) }
  expect_walk(edit editor, "b:20:1 none")
}

test "an edit that collapses into one that a walk has passed isn't offered" {
  var editor = after_typing("b:20 a:10 c:30 a:15")
  expect_walk(edit editor, "a:15:1 c:30:1")
  editor.renamed("x", "c", now())
  expect_walk(edit editor, "b:20:1 none")
}

test "the command starts again from a preview of elsewhere, but not once the pane is back" {
  var editor = after_typing("a:10 b:20 c:30 d:40")
  expect_walk(edit editor, "d:40:1 c:30:1")
  editor.previewed(:left, at("e:0"), now())
  expect editor.go_back(:left, now()) == Place("c", 30, 1)
  expect_walk(edit editor, "b:20:1")
  editor.previewed(:left, at("e:0"), now())
  expect_walk(edit editor, "d:40:1")
}

test "a replace-all that's reported as changes and then one edit keeps the earlier edits" {
  var editor = Editor.new(within_lines(10), max_stops: each(none, some(100)))
  type_at(edit editor, "b:20")
  editor.visited(:left, at("c:1"), now())
  for match_number in 0..1000 {
    start = Position { line: match_number * 12 }
    change = Edit.replace(start, Position { ..start, column: 3 }, Position { ..start, column: 5 })
    if match_number < 999 {
      editor.changed("a", change, now())
    } else {
      editor.edited(:left, "a", change, now())
    }
  }

  expect editor.go_to_last_edit(:left, now()) == Place("a", 11_988, 5)
  expect_walk(edit editor, "b:20:1 none")
}

test "the limit covers the edits of all panes together" {
  var editor = Editor.new(within_lines(10), max_stops: 2)
  type_at(edit editor, "a:0", :left)
  type_at(edit editor, "b:0", :right)
  type_at(edit editor, "c:0", :third)
  expect_walk(edit editor, "c:0:1 b:0:1 none")
}

expect StopLimit.of(1) is none and StopLimit.of(2) == 2
