import sim
import trail { OutOfRange, Place, within_lines }
import ./helpers { Editor, add_lines, after_visits, at, new_editor, now, stops }

test "brief previews leave no stop, and keep the forward ones" {
  var editor = after_visits("a:0 b:0")
  _ = editor.go_back(:left, now())
  for place in ["c:0", "d:0", "d:50", "a:5"] {
    editor.previewed(:left, at(place), now())
    sim.sleep(1999ms)
  }

  expect stops(editor) == "a:0 | b:0"
  editor.visited(:left, at("a:0"), now())
  expect stops(editor) == "a:0 | b:0"
}

test "lingering makes a preview a jump" {
  var editor = after_visits("a:0 b:0")
  _ = editor.go_back(:left, now())
  editor.previewed(:left, at("c:0"), now())
  expect editor.forward_target(:left, now()) == at("b:0")
  sim.sleep(2s)
  expect stops(editor) == "a:0 c:0" and editor.go_forward(:left, now()) is none
  editor.previewed(:left, at("d:0"), now())
  expect editor.go_back(:left, now()) == at("c:0")
}

test "small steps in a preview don't restart its time" {
  var editor = after_visits("a:0")
  editor.previewed(:left, at("b:0"), now())
  editor.previewed(:left, at("b:5"), now() + 1s)
  editor.visited(:left, at("c:0"), now() + 2s)
  expect stops(editor) == "a:0 b:5 c:0"
}

test "the host chooses how long lingering takes" {
  var editor = Editor.new(within_lines(10), linger: 300ms)
  editor.previewed(:left, at("a:0"), now())
  editor.previewed(:left, at("b:0"), now() + 299ms)
  editor.closed(:left, "b", now() + 599ms)
  expect stops(editor) == "b:0"
}

test "with a lingering time of zero every preview is a stop, and Forward visits it" {
  var editor = Editor.new(within_lines(10), linger: 0s)
  editor.visited(:left, at("a:1"), now())
  for place in ["b:1", "c:1"] { editor.previewed(:left, at(place), now()) }
  expect stops(editor) == "a:1 b:1 c:1" and editor.is_previewing(:left)
  expect editor.go_back(:left, now()) == at("b:1")
  expect editor.go_forward(:left, now()) == at("c:1") and not editor.is_previewing(:left)
}

test "accepting a preview is a visit" {
  var editor = after_visits("a:0")
  editor.previewed(:left, at("b:0"), now())
  editor.visited(:left, at("b:0"), now())
  expect stops(editor) == "a:0 b:0" and not editor.is_previewing(:left)
}

test "Forward returns to the preview that Back left, which still isn't a stop" {
  var editor = after_visits("a:0 b:0")
  editor.previewed(:left, at("c:0"), now())
  expect editor.go_back(:left, now()) == at("b:0")
  editor.visited(:left, at("b:0"), now())
  sim.sleep(1h)
  expect editor.go_forward(:left, now()) == at("c:0") and editor.is_previewing(:left)
  editor.visited(:left, at("d:0"), now())
  expect stops(editor) == "a:0 b:0 d:0"
}

test "moving on forgets the preview that Back left" {
  var editor = after_visits("a:0")
  editor.previewed(:left, at("b:0"), now())
  _ = editor.go_back(:left, now())
  editor.visited(:left, at("a:1"), now())
  expect editor.go_forward(:left, now()) is none
}

test "Back passes over a stop that's near the preview, and Forward undoes that" {
  var editor = after_visits("a:0 b:0")
  editor.previewed(:left, at("b:5"), now())
  expect editor.go_back(:left, now()) == at("a:0")
  expect editor.go_forward(:left, now()) == at("b:5")
  expect stops(editor) == "a:0 b:0"
}

test "a preview follows its content, and goes with its document" {
  var editor = after_visits("a:0")
  editor.previewed(:left, at("b:10"), now())
  editor.changed("b", add_lines(0, 5), now())
  expect editor.shown(:left) == at("b:15") and stops(editor) == "a:0"
  _ = editor.go_back(:left, now())
  editor.deleted("b", now())
  expect editor.go_forward(:left, now()) is none
}

test "small steps from a preview that has lingered only move its stop" {
  var editor = after_visits("a:0 b:0")
  _ = editor.go_back(:left, now())
  editor.previewed(:left, at("a:5"), now())
  sim.sleep(3s)
  for place in ["a:12", "a:15"] { editor.previewed(:left, at(place), now()) }
  expect stops(editor) == "a:15 | b:0" and editor.is_previewing(:left)
  editor.previewed(:left, at("a:20"), now())
  expect stops(editor) == "a:15 | b:0" and editor.is_previewing(:left)
  editor.visited(:left, at("a:20"), now())
  expect stops(editor) == "a:20 | b:0" and not editor.is_previewing(:left)
}

// Previews each of these places in the left pane for `time`.
fn skim(edit editor: Editor, route: Str, time: Duration) {
  for word in route.words() {
    editor.previewed(:left, at(word), now())
    sim.sleep(time)
  }
}

test "skimming close results leaves no stop, and keeps the forward ones" {
  var editor = after_visits("a:100 b:200")
  _ = editor.go_back(:left, now())
  skim(edit editor, "c:10 c:18 c:26 c:34 c:42 c:50 c:58 c:66", 300ms)
  editor.visited(:left, at("a:100"), now())
  expect stops(editor) == "a:100 | b:200"
}

test "skimming on from a result that was read doesn't drag its stop away" {
  var editor = after_visits("a:100")
  skim(edit editor, "c:10", 5s)
  skim(edit editor, "c:18 c:26 c:34 c:42 c:50 c:58 c:66", 300ms)
  editor.visited(:left, at("a:100"), now())
  expect stops(editor) == "a:100 c:18 a:100"
}

test "staying near where a preview started is lingering" {
  var editor = after_visits("a:100")
  skim(edit editor, "c:10", 1s)
  skim(edit editor, "c:14", 500ms)
  skim(edit editor, "c:18", 1s)
  editor.visited(:left, at("d:1"), now())
  expect stops(editor) == "a:100 c:18 d:1"
}

test "the place where a preview started follows its content" {
  var editor = after_visits("a:100")
  skim(edit editor, "c:10", 1s)
  editor.changed("c", add_lines(0, 50), now())
  sim.sleep(500ms)
  skim(edit editor, "c:62", 1s)
  editor.visited(:left, at("d:1"), now())
  expect stops(editor) == "a:100 c:62 d:1"
}

test "a preview keeps its time from one side of where it started to the other" {
  var editor = after_visits("a:0")
  skim(edit editor, "c:20 c:12 c:28", 700ms)
  expect stops(editor) == "a:0 c:28"
}

test "Forward to a preview starts its time again, at the place that it returns to" {
  var editor = after_visits("a:0")
  skim(edit editor, "c:10 c:18", 900ms)
  _ = editor.go_back(:left, now())
  expect editor.go_forward(:left, now()) == at("c:18")
  sim.sleep(1s)
  expect stops(editor) == "a:0"
  skim(edit editor, "c:26", 1s)
  expect stops(editor) == "a:0 c:26"
}

test "a change that moves only where a preview started doesn't absorb the stop that it's passing" {
  var editor = after_visits("a:10 a:28")
  skim(edit editor, "a:28", 3s)
  skim(edit editor, "a:19", 0s)
  editor.changed("a", add_lines(25, 1), now())
  skim(edit editor, "a:39", 0s)
  expect stops(editor) == "a:10 a:39"
}

test "an edit that would push where a preview started out of range changes nothing" {
  var editor = new_editor()
  for line in [1 << 56, (1 << 56) - 5] { editor.previewed(:left, Place("a", line), now()) }
  expect editor.changed("a", add_lines(0, 1), now()) fails OutOfRange {}
  expect editor.shown(:left) == Place("a", (1 << 56) - 5)
}

type Line = Int where 0 <= it < 40
type Tenths = Int where 0 <= it < 20

// Whether some of these previews in a row stay near the first of them for two seconds.
fn stays_near_one_place(glances: [(Line, Tenths)]) -> Bool {
  any first, (start, _) in glances {
    rest = glances[first..]
    end = rest.find_where(((line, _)) => (line - start).abs() > 10) else rest.size
    rest[..end].sum(((_, tenths)) => tenths) >= 20
  }
}

test "previews only cost anything if they stay near one place" (glances: List<(Line, Tenths)>) {
  var editor = after_visits("a:0 b:0")
  _ = editor.go_back(:left, now())
  for index, (line, tenths) in glances {
    editor.previewed(:left, Place("c", line), now())
    sim.sleep(100ms * tenths)
    expect stops(editor) == "a:0 | b:0" or stays_near_one_place(glances[..index + 1])
  }
}
