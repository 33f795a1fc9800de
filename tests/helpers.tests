import trail { Edit, Navigator, Place, Position, within_lines }

pub type Pane = left | right | third
pub type Editor = Navigator<Text, Pane>

pub fn now() -> MonotonicTime { Clock.monotonic() }

// Reads a place such as "a:10".
pub fn at(text: Str) -> Place<Text> {
  (doc, line) = text.cut(':')
  Place(doc, line?.to_int() else panic("a place needs a line"))
}

pub fn add_lines(first: Size, count: Size) -> Edit {
  Edit.insert(Position { line: first }, Position { line: first + count })
}

pub fn cut_lines(first: Size, count: Size) -> Edit {
  Edit.delete(Position { line: first }, Position { line: first + count })
}

// Returns a navigator whose left pane has visited these places.
pub fn after_visits(route: Str) -> Editor {
  var editor = Editor.new(within_lines(10))
  for word in route.words() { editor.visited(:left, at(word), now()) }
  editor
}

// Types one character at each of these places.
pub fn type_at(edit editor: Editor, route: Str) {
  for word in route.split(',') {
    place = at(word)
    letter = Edit.insert(place.position, Position { ..place.position, column: 1 })
    editor.edited(:left, place.doc, letter, now()) catch e { panic("{e}") }
  }
}

// Lists a pane's stops, with a bar before the forward ones.
pub fn stops(editor: Editor, pane: Pane = :left) -> Text {
  history = editor.history(pane, now())
  reached = words(history.reached)
  if history.ahead.is_empty() { reached } else { "{reached} | {words(history.ahead)}" }
}

fn words(places: [Place<Text>]) -> Text {
  places.map(place => "{place.doc}:{place.position.line}").join(" ")
}
