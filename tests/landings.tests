import trail { Edit, Place, Position }
import ./helpers {
  Editor, Pane, add_lines, after_typing, after_visits, at, expect_walk, new_editor, now, restored,
  saved, stops,
}

test "Back goes on past a place that's beyond the end of its file" {
  var before = after_visits("z:1 a:500 b:1 c:1")
  _ = before.go_back(:left, now())
  var editor = restored(saved(before))

  expect editor.go_back(:left, now()) == at("a:500")
  editor.landed(:left, Position { line: 50 })
  expect stops(editor) == "z:1 a:50 | b:1 c:1" and editor.shown(:left) == at("a:50")
  expect editor.go_back(:left, now()) == at("z:1")
  for place in ["a:50", "b:1", "c:1"] { expect editor.go_forward(:left, now()) == at(place) }
}

test "a landing merges with a neighbor that it's near, and changes nothing in a preview" {
  var editor = after_visits("z:1 a:45 a:500 b:1")
  expect editor.go_back(:left, now()) == at("a:500")
  editor.landed(:left, Position { line: 50 })
  expect stops(editor) == "z:1 a:50 | b:1"
  expect editor.go_back(:left, now()) == at("z:1")

  editor.previewed(:left, at("c:1"), now())
  editor.landed(:left, Position { line: 300 })
  expect editor.is_previewing(:left) and editor.shown(:left) == at("c:1")
  expect stops(editor) == "z:1 | a:50 b:1"
}

test "the last-edit command goes on when the cursor rests a column short" {
  var editor = new_editor()
  for place in [at("a:10"), at("b:20")] {
    word = Edit.insert(place.position, Position { ..place.position, column: 5 })
    editor.edited(:left, place.doc, word, now())
  }

  editor.visited(:left, at("c:1"), now())
  expect editor.go_to_last_edit(:left, now()) == Place("b", 20, 5)
  editor.landed(:left, Position { line: 20, column: 4 })
  expect editor.go_to_last_edit(:left, now()) == Place("a", 10, 5)
  editor.landed(:left, Position { line: 10, column: 4 })
  expect editor.go_to_last_edit(:left, now()) is none

  history = editor.history(:left, now())
  expect history.reached == [at("c:1"), Place("b", 20, 4), Place("a", 10, 4)]
  expect history.ahead.is_empty()

  // The edits are where they were.
  expect_walk(edit editor, "b:20:5 a:10:5", :right)
}

test "a paste that leaves the cursor at its start keeps the forward stops" {
  var editor = after_visits("a:100 b:1")
  _ = editor.go_back(:left, now())
  editor.edited(:left, "a", add_lines(100, 30), now())
  editor.landed(:left, Position { line: 100 })
  expect stops(editor) == "a:100 | b:1"
  expect editor.go_to_last_edit(:left, now()) == at("a:130")
}

test "a landing where the pane already is, or in one that shows nothing, changes nothing" {
  var editor = after_visits("a:0 b:0")
  editor.previewed(:left, at("c:0"), now())
  expect editor.go_back(:left, now()) == at("b:0")
  editor.landed(:left, Position { line: 0 })
  expect editor.go_forward(:left, now()) == at("c:0")

  editor.closed(:left, "c", now())
  for pane in [Pane.left, :right] {
    editor.landed(pane, Position { line: 300 })
    expect editor.shown(pane) is none
  }

  expect stops(editor) == "a:0 b:0" and stops(editor, :right) == ""
}

test "a landing changes nothing in a preview that has lingered" {
  var editor = after_visits("a:0")
  editor.previewed(:left, at("b:0"), now() - 1h)
  editor.previewed(:left, at("b:5"), now())
  editor.landed(:left, Position { line: 300 })
  expect editor.is_previewing(:left) and stops(editor) == "a:0 b:5"
}

test "a walk goes on if the host also reports a visit to where the cursor landed" {
  var editor = after_typing("a:10 b:500")
  expect editor.go_to_last_edit(:left, now()) == Place("b", 500, 1)
  editor.landed(:left, Position { line: 50 })
  editor.visited(:left, at("b:50"), now())
  expect editor.go_to_last_edit(:left, now()) == Place("a", 10, 1)
}

test "a neighbor comes back when the cursor lands away from it" {
  var editor = after_visits("a:45 a:500")
  editor.landed(:left, Position { line: 50 })
  expect stops(editor) == "a:50"
  editor.landed(:left, Position { line: 300 })
  expect stops(editor) == "a:45 a:300"
  expect editor.go_back(:left, now()) == at("a:45")
}

test "a landing forgets the preview that Forward would have returned to" {
  var editor = after_visits("a:1 b:1")
  editor.previewed(:left, at("c:10"), now())
  expect editor.go_back(:left, now()) == at("b:1")
  expect editor.forward_target(:left, now()) == at("c:10")
  editor.landed(:left, Position { line: 3 })
  expect editor.go_forward(:left, now()) is none and stops(editor) == "a:1 b:3"
}

test "a landing in a reopened pane keeps its forward stops, and is saved" {
  var editor = after_visits("a:100 b:500 c:1")
  _ = editor.go_back(:left, now())
  editor.pane_closed(:left, now())
  expect editor.reopen_pane(:right) == at("b:500")
  editor.landed(:right, Position { line: 40 })
  for navigator in [restored(saved(editor)), editor] {
    expect stops(navigator, :right) == "a:100 b:40 | c:1" and navigator.shown(:right) == at("b:40")
  }
}

type Line = Int where 0 <= it < 200
type Route = List<(Bool, Line)> where it.size <= 30

// Wherever the cursor lands each time, a command that's repeated runs out of places to go.
test "no command gets stuck" (route: Route, landings: List<Line>) {
  var editor = new_editor()
  for (is_in_a, line) in route {
    place = Place<Text>(if is_in_a { "a" } else { "b" }, line)
    editor.visited(:left, place, now())
    editor.edited(:left, place.doc, add_lines(line, 0), now())
  }

  var turn = 0
  for command in ["Back", "Forward", "last edit"] {
    var places_given = 0
    while go(edit editor, command) is not none {
      places_given += 1
      expect places_given <= route.size
      if landings.get(turn % max(landings.size, 1)) is some(line) {
        editor.landed(:left, Position { line })
      }

      turn += 1
    }
  }
}

fn go(edit editor: Editor, command: Str) -> Place<Text>? {
  match command {
    "Back" => editor.go_back(:left, now())
    "Forward" => editor.go_forward(:left, now())
    else => editor.go_to_last_edit(:left, now())
  }
}
