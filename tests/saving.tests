import trail { Edit, Position }
import ./helpers { Editor, after_visits, at, now }

// What version 1 of the form holds for `sample_session`. Every release has to restore this text, so
// add a sample for a new version, and leave this one as it is.
const sample_1 = `{"form":"trail","version":1,"panes":[`
  + `{"name":"left","reached":[["a",100,0],["b",200,0]],"ahead":[["c",300,0]],"shows_stop":true},`
  + `{"name":"right","reached":[["d",1,0],["e",50,0]],"ahead":[],"shows_stop":false}],`
  + `"edits":[["a",500,1],["é \"1\"",7,1]]}`

fn saved(editor: Editor, later: Duration = 0s) -> Text {
  editor.save(doc => doc, pane => pane.name, now() + later)
}

// Types one character at each of these places.
fn type_at(edit editor: Editor, route: Str) {
  for word in route.split(',') {
    place = at(word)
    letter = Edit.insert(place.position, Position { ..place.position, column: 1 })
    editor.edited(:left, place.doc, letter, now()) catch e { panic("{e}") }
  }
}

fn two_panes() -> Editor {
  var editor = after_visits("a:100 b:200 c:300")
  _ = editor.go_back(:left, now())
  editor.visited(:right, at("d:1"), now())
  editor.visited(:right, at("e:50"), now())
  editor.closed(:right, "e", now())
  editor
}

fn sample_session() -> Editor {
  var editor = two_panes()
  type_at(edit editor, `a:500,é "1":7`)
  editor
}

test "a navigator is saved in version 1 of the form" { expect saved(sample_session()) == sample_1 }

test "a brief preview is saved as if its pane had closed the document" {
  var editor = two_panes()
  editor.previewed(:left, at("f:10"), now())
  text = saved(editor, 1s)
  editor.closed(:left, "f", now() + 1s)
  expect text == saved(editor)
}

test "a preview that has lingered is saved as if it were a visit" {
  var editor = two_panes(), visitor = two_panes()
  editor.previewed(:left, at("f:10"), now())
  visitor.visited(:left, at("f:10"), now())
  expect saved(editor, 2s) == saved(visitor)
}
