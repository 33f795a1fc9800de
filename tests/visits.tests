import trail { Edit, Place, Position }
import ./helpers { Editor, after_visits, at, now, stops }

test "Back retraces a chase through six files, and Forward repeats it" {
  route = ["a:10", "b:20", "c:30", "d:40", "e:50", "f:60"]
  var editor = after_visits(route.join(" "))
  for place in reverse route[..5] { expect editor.go_back(:left, now()) == at(place) }
  expect editor.go_back(:left, now()) is none and editor.shown(:left) == at("a:10")
  for place in route[1..] { expect editor.go_forward(:left, now()) == at(place) }
  expect editor.go_forward(:left, now()) is none
}

test "small steps aren't jumps, and Back returns to where they ended" {
  var editor = after_visits("a:0 a:10 a:20 a:30 a:41")
  expect stops(editor) == "a:30 a:41"
  expect editor.go_back(:left, now()) == at("a:30")
}

test "a jump discards the forward stops, and a small step doesn't" {
  var editor = after_visits("a:0 b:0 c:0")
  _ = editor.go_back(:left, now())
  editor.visited(:left, at("b:0"), now())
  editor.visited(:left, at("b:5"), now())
  expect stops(editor) == "a:0 b:5 | c:0"
  editor.visited(:left, at("d:0"), now())
  expect stops(editor) == "a:0 b:5 d:0"
}

test "after walking up to the previous stop, Back passes over it" {
  var editor = after_visits("b:0 a:0 a:20 a:12 a:4")
  expect editor.go_back(:left, now()) == at("b:0")
  expect editor.go_forward(:left, now()) == at("a:4")
  expect stops(editor) == "b:0 a:4"
}

test "walking past a stop doesn't lose it" {
  var editor = after_visits("a:20 a:40 a:30 a:20 a:10 a:0")
  expect editor.go_back(:left, now()) == at("a:20")
}

test "wandering far in small steps leaves nothing to go back to" {
  var editor = after_visits("a:0 a:10 a:20")
  expect editor.back_target(:left) is none and editor.go_back(:left, now()) is none
}

test "each pane has its own trail, which ends with the pane" {
  var editor = after_visits("a:0 b:0")
  expect editor.go_back(:right, now()) is none and editor.go_forward(:right, now()) is none
  editor.visited(:right, at("c:0"), now())
  editor.visited(:right, at("d:0"), now())
  expect editor.go_back(:right, now()) == at("c:0")
  editor.pane_closed(:right, now())
  expect stops(editor, :right) == "" and editor.shown(:right) is none
  expect stops(editor) == "a:0 b:0"
}

test "Back reopens a closed document where it was left" {
  var editor = after_visits("a:0 b:0 b:7")
  editor.closed(:left, "b", now())
  expect editor.shown(:left) is none
  expect editor.go_back(:left, now()) == at("b:7")
}

test "closing a document that isn't shown changes nothing" {
  var editor = after_visits("a:0 b:0")
  editor.closed(:left, "a", now())
  editor.closed(:right, "b", now())
  expect editor.shown(:left) == at("b:0") and editor.back_target(:left) == at("a:0")
}

fn is_same_passage(doc: Text, earlier: Position, later: Position) -> Bool {
  if doc.ends_with(".pdf") {
    earlier.line == later.line
  } else {
    later.column - earlier.column <= 500
  }
}

test "the host's measure can depend on the document, and work with offsets" {
  var editor = Editor.new(is_same_passage)
  for place in [Place("a.pdf", 1), Place("a.pdf", 2), Place("a.pdf", 2, 900), Place("b", 0, 100)] {
    editor.visited(:left, place, now())
  }

  editor.visited(:left, Place("b", 0, 601), now())
  expect stops(editor) == "a.pdf:1 a.pdf:2:900 b:0:100 b:0:601"
  editor.changed(
    "b",
    Edit.delete(Position { line: 0, column: 200 }, Position { line: 0, column: 201 }),
    now(),
  )
  expect stops(editor) == "a.pdf:1 a.pdf:2:900 b:0:600" and editor.shown(:left) == at("b:0:600")
}

test "a host that has only offsets keeps its stops when a formatter rewrites the file" {
  var editor = Editor.new(is_same_passage)
  for offset in [1000, 4000, 8000] { editor.visited(:left, Place("a", 0, offset), now()) }
  start = Position { line: 0 }
  formatted =
    Edit.replace(start, Position { ..start, column: 9000 }, Position { ..start, column: 9010 })
  editor.changed("a", formatted, now())
  expect editor.go_back(:left, now()) == Place("a", 0, 4000)
  expect editor.go_back(:left, now()) == Place("a", 0, 1000)
}

test "Forward doesn't undo a Back from a pane that showed nothing" {
  var editor = after_visits("a:100 b:200")
  editor.closed(:left, "b", now())
  expect editor.go_back(:left, now()) == at("b:200")
  expect editor.go_forward(:left, now()) is none
  expect editor.go_back(:left, now()) == at("a:100")
}

test "a stop that the cursor is near comes back after a small step away, but not after a preview" {
  var editor = after_visits("a:100 a:115 b:1")
  for _ in 0..2 { _ = editor.go_back(:left, now()) }
  editor.visited(:left, at("a:106"), now())
  expect stops(editor) == "a:106 | b:1"
  editor.visited(:left, at("a:100"), now())
  expect stops(editor) == "a:100 | a:115 b:1"

  editor.visited(:left, at("a:106"), now())
  editor.previewed(:left, at("c:1"), now())
  editor.visited(:left, at("a:100"), now())
  expect stops(editor) == "a:100 | b:1"
}
