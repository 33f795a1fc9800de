import trail { Edit, Place, Position, within_lines }
import ./helpers { Editor, Pane, add_lines, after_visits, at, now, stops }

// Says where the left pane's cursor really is, in the only way that a host can.
fn land(edit editor: Editor, line: Size, column: Size = 0) {
  shown = editor.shown(:left) else return
  editor.visited(:left, Place(shown.doc, line, column), now())
}

test "Back goes on past a place that's beyond the end of its file" {
  var before = after_visits("z:1 a:500 b:1 c:1")
  _ = before.go_back(:left, now())
  text = before.save(doc => doc, pane => pane.name, now())
  var editor = Editor.restore(text, doc => doc, Pane.from_name, within_lines(10))

  expect editor.go_back(:left, now()) == at("a:500")
  land(edit editor, 50)
  expect stops(editor) == "z:1 a:50 | b:1 c:1" and editor.shown(:left) == at("a:50")
  expect editor.go_back(:left, now()) == at("z:1")
  for place in ["a:50", "b:1", "c:1"] { expect editor.go_forward(:left, now()) == at(place) }
}

test "a landing merges with a neighbor that it's near, and changes nothing in a preview" {
  var editor = after_visits("z:1 a:45 a:500 b:1")
  expect editor.go_back(:left, now()) == at("a:500")
  land(edit editor, 50)
  expect stops(editor) == "z:1 a:50 | b:1"
  expect editor.go_back(:left, now()) == at("z:1")

  editor.previewed(:left, at("c:1"), now())
  land(edit editor, 300)
  expect editor.is_previewing(:left) and editor.shown(:left) == at("c:1")
  expect stops(editor) == "z:1 | a:50 b:1"
}

test "the last-edit command goes on when the cursor rests a column short" {
  var editor = after_visits("")
  for place in [at("a:10"), at("b:20")] {
    word = Edit.insert(place.position, Position { ..place.position, column: 5 })
    editor.edited(:left, place.doc, word, now())
  }

  editor.visited(:left, at("c:1"), now())
  expect editor.go_to_last_edit(:left, now()) == Place("b", 20, 5)
  land(edit editor, 20, 4)
  expect editor.go_to_last_edit(:left, now()) == Place("a", 10, 5)
  land(edit editor, 10, 4)
  expect editor.go_to_last_edit(:left, now()) is none

  history = editor.history(:left, now())
  expect history.reached == [at("c:1"), Place("b", 20, 4), Place("a", 10, 4)]
  expect history.ahead.is_empty()

  // The edits are where they were.
  for place in [Place("b", 20, 5), Place("a", 10, 5)] {
    expect editor.go_to_last_edit(:right, now()) == place
  }
}

test "a paste that leaves the cursor at its start keeps the forward stops" {
  var editor = after_visits("a:100 b:1")
  _ = editor.go_back(:left, now())
  editor.edited(:left, "a", add_lines(100, 30), now())
  land(edit editor, 100)
  expect stops(editor) == "a:100 | b:1"
  expect editor.go_to_last_edit(:left, now()) == at("a:130")
}

type Line = Int where 0 <= it < 200
type Route = List<(Bool, Line)> where it.size <= 30

// Wherever the cursor lands each time, a command that's repeated runs out of places to go.
test "no command gets stuck" (route: Route, landings: List<Line>) {
  var editor = after_visits("")
  for (is_in_a, line) in route {
    place = Place<Text>(if is_in_a { "a" } else { "b" }, line)
    editor.visited(:left, place, now())
    editor.edited(:left, place.doc, add_lines(line, 0), now())
  }

  var turn = 0
  for command in ["Back", "Forward", "last edit"] {
    var places_given = 0
    while go(edit editor, command) is not none {
      places_given += 1
      expect places_given <= route.size
      if landings.get(turn % max(landings.size, 1)) is some(line) { land(edit editor, line) }
      turn += 1
    }
  }
}

fn go(edit editor: Editor, command: Str) -> Place<Text>? {
  match command {
    "Back" => editor.go_back(:left, now())
    "Forward" => editor.go_forward(:left, now())
    else => editor.go_to_last_edit(:left, now())
  }
}
