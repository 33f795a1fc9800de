import trail { Edit, Navigator, Place, Position, StopLimit, within_lines }

pub type Pane = left | right | third
pub type Editor = Navigator<Text, Pane>

pub fn now() -> MonotonicTime { Clock.monotonic() }

// Reads a place such as "a:10", or "a:10:1" with a column. A route is places with spaces between.
pub fn at(text: Str) -> Place<Text> {
  match text.split(':').list() {
    [doc, line] => Place(doc, number(line))
    [doc, line, column] => Place(doc, number(line), number(column))
    else => panic("a place needs a document and a line")
  }
}

fn number(text: Str) -> Size { text.to_int() else panic("a line or a column is a number") }

pub fn add_lines(first: Size, count: Size) -> Edit {
  Edit.insert(Position { line: first }, Position { line: first + count })
}

pub fn cut_lines(first: Size, count: Size) -> Edit {
  Edit.delete(Position { line: first }, Position { line: first + count })
}

pub fn new_editor() -> Editor { Editor.new(within_lines(10)) }

// Returns a navigator whose left pane has visited these places.
pub fn after_visits(route: Str) -> Editor {
  var editor = new_editor()
  for word in route.words() { editor.visited(:left, at(word), now()) }
  editor
}

// A letter's edit ends one column after its place, and the Delete key's ends at it.
pub type Keystroke = letter | delete

// Presses one key at each of these places, without visiting them.
pub fn type_at(edit editor: Editor, route: Str, pane: Pane = :left, key: Keystroke = :letter) {
  for word in route.words() {
    Place { doc, position } = at(word)
    next = Position { ..position, column: position.column + 1 }
    change = match key {
      :letter => Edit.insert(position, next)
      :delete => Edit.delete(position, next)
    }

    editor.edited(pane, doc, change, now()) catch e { panic("{e}") }
  }
}

pub fn after_typing(route: Str) -> Editor {
  var editor = new_editor()
  type_at(edit editor, route)
  editor
}

// Expects the last-edit command to give each of these places in turn, or none for "none".
pub fn expect_walk(edit editor: Editor, route: Str, pane: Pane = :left) {
  for word in route.words() {
    place = if word == "none" { none } else { some(at(word)) }
    expect editor.go_to_last_edit(pane, now()) == place
  }
}

pub fn saved(editor: Editor, later: Duration = 0s) -> Text {
  editor.save(doc => doc, pane => pane.name, now() + later)
}

// Restores a text, with the documents and panes that are named in `gone` left out.
pub fn restored(
  text: [u8],
  gone: Str = "",
  near: Size = 10,
  max_stops: StopLimit? = none,
) -> Editor {
  Editor.restore(
    text,
    doc => if gone.words().has(doc) { none } else { doc },
    pane => if gone.words().has(pane) { none } else { Pane.from_name(pane) },
    within_lines(near),
    max_stops: max_stops,
  )
}

// Lists a pane's stops, with a bar before the forward ones.
pub fn stops(editor: Editor, pane: Pane = :left) -> Text {
  history = editor.history(pane, now())
  reached = route_of(history.reached)
  if history.ahead.is_empty() { reached } else { "{reached} | {route_of(history.ahead)}" }
}

fn route_of(places: [Place<Text>]) -> Text { places.map(word_for).join(" ") }

fn word_for(place: Place<Text>) -> Text {
  Position { line, column } = place.position
  if column == 0 { "{place.doc}:{line}" } else { "{place.doc}:{line}:{column}" }
}
