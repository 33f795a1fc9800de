import sim
import trail { Edit, OutOfRange, Place, Position }
import ./helpers { add_lines, after_visits, at, cut_lines, new_editor, now, stops, type_at }

test "stops follow their content, in every pane and in that document only" {
  var editor = after_visits("a:10 b:50 a:50 a:90")
  editor.visited(:right, at("a:70"), now())
  _ = editor.go_back(:left, now())
  editor.changed("a", add_lines(20, 100), now())
  expect stops(editor) == "a:10 b:50 a:150 | a:190"
  expect editor.shown(:left) == at("a:150") and editor.shown(:right) == at("a:170")
}

test "a stop goes with a block that's moved" {
  var editor = after_visits("a:15 b:0")
  editor.changed(
    "a",
    Edit.move_text(at("a:10").position, at("a:20").position, at("a:70").position),
    now(),
  )
  expect editor.go_back(:left, now()) == at("a:75")
}

test "neighbors that an edit brings together collapse into the later one" {
  var editor = after_visits("a:10 a:50 a:100 b:0")
  editor.changed("a", cut_lines(12, 85), now())
  expect stops(editor) == "a:15 b:0"
}

test "the current stop absorbs its neighbors on both sides" {
  var editor = after_visits("b:0 a:10 a:50 a:100 c:0")
  for _ in 0..2 { _ = editor.go_back(:left, now()) }
  editor.changed("a", cut_lines(12, 85), now())
  expect stops(editor) == "b:0 a:12 | c:0"
}

test "stops that aren't neighbors stay separate" {
  var editor = after_visits("a:10 b:0 a:50")
  editor.changed("a", cut_lines(10, 40), now())
  expect stops(editor) == "a:10 b:0 a:10"
}

test "a row of stops that are each near the next keeps enough to cover them all" {
  var editor = after_visits("a:0 b:0 a:8 b:0 a:16 b:0 a:24 b:0 a:32")
  editor.deleted("b", now())
  expect stops(editor) == "a:0 a:16 a:32"
}

test "a deleted document's stops go, and those on either side of them collapse" {
  var editor = after_visits("c:0 a:10 b:0 a:15 b:50 d:0")
  editor.deleted("b", now())
  expect stops(editor) == "c:0 a:15 d:0"
}

test "when the shown document is deleted, Back goes to the stop before it" {
  var editor = after_visits("a:0 b:0 c:0")
  _ = editor.go_back(:left, now())
  editor.deleted("b", now())
  expect editor.shown(:left) is none and editor.forward_target(:left, now()) == at("c:0")
  expect editor.go_back(:left, now()) == at("a:0")
}

test "a new document with a deleted one's name inherits nothing" {
  var editor = after_visits("a:10 b:0")
  editor.deleted("a", now())
  editor.visited(:left, at("a:90"), now())
  expect stops(editor) == "b:0 a:90"
}

test "stops follow a rename, and those in a document that it overwrites go" {
  var editor = after_visits("a:10 b:50 c:0 a:90")
  editor.renamed("a", "a", now())
  expect stops(editor) == "a:10 b:50 c:0 a:90"
  editor.renamed("a", "b", now())
  expect stops(editor) == "b:10 c:0 b:90" and editor.shown(:left) == at("b:90")
}

test "stops and edits follow two files that are swapped" {
  var editor = after_visits("a:10")
  type_at(edit editor, "a:10")
  for place in ["b:20", "c:30"] { editor.visited(:left, at(place), now()) }
  editor.renamed("a", "t", now())
  editor.renamed("b", "a", now())
  editor.renamed("t", "b", now())
  expect stops(editor) == "b:10:1 a:20 c:30"
  expect editor.go_to_last_edit(:left, now()) == at("b:10:1")
}

test "an edit that would push a place out of range changes nothing" {
  var editor = after_visits("a:10")
  editor.visited(:right, Place("a", (1 << 56) - 5), now())
  editor.visited(:right, Place("a", 1 << 56), now())
  expect editor.changed("a", add_lines(0, 1), now()) fails OutOfRange {}
  expect stops(editor) == "a:10" and editor.shown(:right) == Place("a", 1 << 56)
  expect editor.changed("b", add_lines(0, 1), now()) succeeds
}

test "a change loses no stop beyond a preview that has lingered" {
  var editor = after_visits("a:0 b:0")
  _ = editor.go_back(:left, now())
  editor.previewed(:left, at("a:5"), now())
  sim.sleep(3s)
  expect stops(editor) == "a:5 | b:0"
  editor.changed("a", add_lines(3, 100), now())
  expect stops(editor) == "a:105 | b:0" and editor.is_previewing(:left)
}

test "a change doesn't bring back the stops that lingering discarded" {
  var editor = after_visits("a:0 b:0")
  _ = editor.go_back(:left, now())
  editor.previewed(:left, at("c:0"), now())
  sim.sleep(3s)
  expect stops(editor) == "a:0 c:0"
  editor.deleted("c", now())
  expect stops(editor) == "a:0"
}

test "a change doesn't make a stop of a brief preview, or lose the forward ones" {
  var editor = after_visits("a:0 b:0")
  _ = editor.go_back(:left, now())
  editor.previewed(:left, at("c:0"), now())
  sim.sleep(1999ms)
  editor.deleted("c", now())
  sim.sleep(1h)
  expect stops(editor) == "a:0 | b:0"
}

test "Forward undoes Back from a preview, though a file that was never visited is deleted" {
  var editor = after_visits("a:0 b:0")
  _ = editor.go_back(:left, now())
  editor.previewed(:left, at("c:0"), now())
  expect editor.go_back(:left, now()) == at("a:0")
  editor.deleted("build.tmp", now())
  expect editor.go_forward(:left, now()) == at("c:0")
}

test "walking past a stop doesn't lose it, though a log is growing" {
  var editor = after_visits("a:20 a:40")
  for place in ["a:30", "a:20", "a:10", "a:0"] {
    editor.visited(:left, at(place), now())
    editor.changed("log", add_lines(0, 1), now())
  }

  expect editor.go_back(:left, now()) == at("a:20")
}

test "a host whose columns count from 1 is never sent to column 0" {
  var editor = new_editor()
  for place in [Place("a", 40, 5), Place("b", 1, 1)] { editor.visited(:left, place, now()) }
  formatted = Edit.replace(line_start(1), line_start(100), line_start(100), first_column: 1)
  editor.changed("a", formatted, now())
  expect editor.back_target(:left) == Place("a", 40, 1)

  // At column 0, the stop would be just before this block, and be left behind.
  editor.changed("a", Edit.move_text(line_start(40), line_start(45), line_start(80)), now())
  expect editor.back_target(:left) == Place("a", 80, 1)
}

fn line_start(line: Size) -> Position { Position { line, column: 1 } }
