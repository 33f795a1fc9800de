import me/trail { Edit, Navigator, Place, Position, within_lines }

// A script adds Doc and Pane below, with `doc` and `pane`, which make one from a number.
type Editor = Navigator<Doc, Pane>

fn is_near(_doc: Doc, earlier: Position, later: Position, lines: Int) -> Bool {
  later.line - earlier.line <= lines
}

fn read_doc(name: Str) -> Doc? { [1, 2, 3].map(doc).first_where(known => "{known}" == name) }

fn read_pane(name: Str) -> Pane? { [0, 1].map(pane).first_where(known => "{known}" == name) }

fn line(place: Place<Doc>?) -> Int { place?.position.line else -1 }

fn main() {
  (now, left, right) = (Clock.monotonic(), pane(0), pane(1))
  var editor = Editor.new(is_near(_, _, _, 10), linger: 1s, max_stops: 100)
  editor.visited(left, Place(doc(1), 40), now)
  editor.previewed(left, Place(doc(2), 50), now)

  header = Edit.insert(Position { line: 0 }, Position { line: 25 })
  editor.edited(left, doc(2), header, now)
  editor.changed(doc(1), header, now)
  editor.renamed(doc(1), doc(3), now)
  editor.deleted(doc(1), now)
  editor.closed(left, doc(3), now)
  editor.pane_closed(left, now)

  var lines: List<Int> = [line(editor.reopen_pane(right))]
  lines.push(line(editor.back_target(right)))
  lines.push(line(editor.go_back(right, now)))
  editor.landed(right, Position { line: 30 })
  lines.push(line(editor.forward_target(right, now)))
  lines.push(line(editor.go_forward(right, now)))
  lines.push(line(editor.go_to_last_edit(right, now)))

  text = editor.save(each_doc => "{each_doc}", each_pane => "{each_pane}", now)
  restored = Editor.restore(text, read_doc, read_pane, within_lines(10))
  lines.push(line(restored.shown(right)))
  stops = restored.history(right, now).reached.size
  Console.print("{lines} {stops} {restored.is_previewing(right)}")
}
