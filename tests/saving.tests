import trail { Navigator, Place, within_lines }
import ./helpers {
  Editor, Pane, add_lines, after_typing, after_visits, at, expect_walk, new_editor, now, restored,
  saved, stops, type_at,
}

// What version 1 of the form holds for `sample_session`. Every release has to restore this text, so
// add a sample for a new version, and leave this one as it is.
const sample_1 = `{"form":"trail","version":1,"panes":[`
  + `{"name":"left","reached":[["a",100,0],["b",200,0]],"ahead":[["c",300,0]],"shows_stop":true},`
  + `{"name":"right","reached":[["d",1,0],["e",50,0]],"ahead":[],"shows_stop":false}],`
  + `"edits":[["a",500,1],["é \"1\"",7,1]]}`

fn two_panes() -> Editor {
  var editor = after_visits("a:100 b:200 c:300")
  _ = editor.go_back(:left, now())
  editor.visited(:right, at("d:1"), now())
  editor.visited(:right, at("e:50"), now())
  editor.closed(:right, "e", now())
  editor
}

fn sample_session() -> Editor {
  var editor = two_panes()
  type_at(edit editor, "a:500 x:7")
  editor.renamed("x", `é "1"`, now())
  editor
}

test "a navigator is saved in version 1 of the form" { expect saved(sample_session()) == sample_1 }

test "a brief preview is saved as if its pane had closed the document" {
  var editor = two_panes()
  editor.previewed(:left, at("f:10"), now())
  text = saved(editor, 1s)
  editor.closed(:left, "f", now() + 1s)
  expect text == saved(editor)
}

test "a preview that has lingered is saved as if it were a visit" {
  var editor = two_panes(), visitor = two_panes()
  editor.previewed(:left, at("f:10"), now())
  visitor.visited(:left, at("f:10"), now())
  expect saved(editor, 2s) == saved(visitor)
}

test "the sample of version 1 is restored" {
  var editor = restored(sample_1)
  expect stops(editor) == "a:100 b:200 | c:300" and editor.shown(:left) == at("b:200")
  expect stops(editor, :right) == "d:1 e:50" and editor.shown(:right) is none
  expect editor.go_to_last_edit(:left, now()) == Place(`é "1"`, 7, 1)
  expect_walk(edit editor, "a:500:1 none")
}

test "each pane comes back with its history and what it showed" {
  var editor = restored(saved(two_panes()))
  expect stops(editor) == "a:100 b:200 | c:300" and editor.shown(:left) == at("b:200")
  expect editor.go_forward(:left, now()) == at("c:300")
  expect stops(editor, :right) == "d:1 e:50" and editor.shown(:right) is none
  expect editor.go_back(:right, now()) == at("e:50")
}

test "restored stops follow changes and renames" {
  var editor = restored(saved(two_panes()))
  editor.changed("a", add_lines(0, 25), now())
  editor.renamed("c", "z", now())
  expect stops(editor) == "a:125 b:200 | z:300"
}

test "a walk goes on after saving, and starts again after restoring" {
  var editor = after_typing("a:10 b:20 c:30")
  expect_walk(edit editor, "c:30:1 b:20:1")
  text = saved(editor)
  expect_walk(edit editor, "a:10:1 none")

  var restarted = restored(text)
  expect_walk(edit restarted, "c:30:1 b:20:1 a:10:1 none")

  var limited = restored(text, max_stops: 2)
  expect_walk(edit limited, "c:30:1 b:20:1 none")

  var typed_in = restored(text)
  type_at(edit typed_in, "d:40")
  expect_walk(edit typed_in, "d:40:1 c:30:1 b:20:1 a:10:1 none")
}

test "a preview is only restored if it had lingered, and then as a visit" {
  var editor = after_visits("a:100 b:200")
  _ = editor.go_back(:left, now())
  editor.previewed(:left, at("c:10"), now())

  var brief = restored(saved(editor, 1s))
  expect stops(brief) == "a:100 | b:200" and brief.shown(:left) is none
  expect brief.go_back(:left, now()) == at("a:100")

  lingered = restored(saved(editor, 3s))
  expect stops(lingered) == "a:100 c:10" and lingered.shown(:left) == at("c:10")
  expect not lingered.is_previewing(:left)
}

test "a preview that Forward would return to isn't restored" {
  var editor = after_visits("a:100 b:200")
  editor.previewed(:left, at("c:10"), now())
  expect editor.go_back(:left, now()) == at("b:200")
  after = restored(saved(editor))
  expect stops(after) == "a:100 b:200" and after.forward_target(:left, now()) is none
  expect editor.go_forward(:left, now()) == at("c:10")
}

test "a document that's gone counts as deleted, and a pane as closed" {
  var editor = after_visits("a:100 b:200")
  type_at(edit editor, "b:200")
  editor.visited(:left, at("a:105"), now())
  editor.visited(:left, at("c:300"), now())
  editor.visited(:right, at("d:1"), now())
  text = saved(editor)

  var without_b = restored(text, gone: "b right")
  expect stops(without_b) == "a:105 c:300" and stops(without_b, :right) == ""
  expect_walk(edit without_b, "none")

  var without_c = restored(text, gone: "c")
  expect without_c.history(:left, now()).reached == [at("a:100"), Place("b", 200, 1), at("a:105")]
  expect without_c.shown(:left) is none and without_c.go_back(:left, now()) == at("a:105")
}

test "stops collapse by the new measure, and are then cut to the new limit" {
  var editor = after_visits("a:10 a:40 a:70 b:1 c:1 d:1")
  for _ in 0..2 { _ = editor.go_back(:left, now()) }
  text = saved(editor)
  expect stops(restored(text, near: 30)) == "a:10 a:70 b:1 | c:1 d:1"
  expect stops(restored(text, near: 30, max_stops: 4)) == "a:10 a:70 b:1 | c:1"
  expect stops(restored(text, near: 30, max_stops: 2)) == "a:70 b:1"
}

test "edits collapse into the later one, before the limit is applied" {
  var editor = after_typing("b:1 a:10 a:40 c:1 a:70")

  var collapsed = restored(saved(editor), near: 30)
  expect_walk(edit collapsed, "a:70:1 c:1:1 a:40:1 b:1:1 none")

  var limited = restored(saved(editor), gone: "c", near: 30, max_stops: 3)
  expect_walk(edit limited, "a:70:1 a:10:1 b:1:1 none")
}

test "documents that are read back as one have the stops and edits of both" {
  var editor = after_visits("x:10 y:15 c:1")
  type_at(edit editor, "x:100 y:200")
  var joined = Editor.restore(
    saved(editor),
    doc => if doc == "c" { doc } else { "a" },
    Pane.from_name,
    within_lines(10),
  )

  expect stops(joined) == "a:15 c:1"
  expect_walk(edit joined, "a:200:1 a:100:1 none")
}

// Returns the stops that a pane has after visiting these places, saving and restoring.
fn round_trip(pane: Text, places: [Place<Text>]) -> List<Place<Text>> {
  var before = Navigator<Text, Text>.new(within_lines(10))
  for place in places { before.visited(pane, place, now()) }
  text = before.save(doc => doc, name => name, now())
  after = Navigator<Text, Text>.restore(text, doc => doc, name => name, within_lines(10))
  after.history(pane, now()).reached
}

test "an identifier can be written as awkward text" {
  whole_text = saved(after_visits("x:10 y:15 c:1"))
  docs: List<Text> = ["", " ", "a\nb", `C:\new "dir"\1,2:3`, "é日本語🙂", whole_text]
  places = docs.map(doc => Place(doc, 3, 7))
  expect round_trip("", places) == places
}

test "any identifier and position comes back" (pane: Text, place: Place<Text>) {
  expect round_trip(pane, [place]) == [place]
}

test "the host is asked once about each document" {
  var asked = List<Text>()
  _ = Editor.restore(sample_1, doc => {
    asked.push(doc)
    if doc == "a" { none } else { doc }
  }, Pane.from_name, within_lines(10))

  expect asked.sorted() == ["a", "b", "c", "d", "e", `é "1"`]
}

test "a restored navigator has the new lingering time" {
  var editor = Editor.restore(sample_1, doc => doc, Pane.from_name, within_lines(10), 5s)
  editor.previewed(:left, at("f:1"), now())
  expect editor.history(:left, now() + 4s).reached.last() == at("b:200")
  expect editor.history(:left, now() + 5s).reached.last() == at("f:1")
}

test "a text that's cut anywhere is refused as damaged, even inside a character" {
  for text in [saved(two_panes()), saved(new_editor()), sample_1] {
    for size in 0..text.size { expect restored(text.bytes[..size]) fails :damaged }
  }
}

test "a text that isn't a saved navigator is refused as damaged" {
  text = each("hello", "null", "[]", `{}`, `{"version":2}`, `{"form":"other","version":2}`)
  expect restored(text) fails :damaged
}

test "a text from a later version is refused as that, whatever else it holds" {
  expect restored(saved(two_panes()).replace(`"version":1`, `"version":2`)) fails :later_version
  expect restored(`{"marks":[{}],"panes":7,"version":10,"form":"trail"}`) fails :later_version
}

test "two panes that are read back as one are refused" {
  text = saved(two_panes())
  expect Editor.restore(text, doc => doc, _ => :left, within_lines(10)) fails :same_pane
  expect Editor.restore(text, _ => none, _ => :left, within_lines(10)) fails :same_pane
  expect stops(restored(text, gone: "left right")) == ""
}

test "a text that's well formed but can't be a navigator is refused as damaged" {
  (right, wrong) = each(
    (`"version":1`, `"version":0`),
    (`"version":1`, `"version":1,"version":1`),
    (`"version":1`, `"version":1,"marks":[]`),
    (`"trail"`, `"other"`),
    (`100`, `-1`),
    (`100`, `1.5`),
    (`100`, "{(1 << 56) + 1}"),
    (`100`, `99999999999999999999`),
    (`["a",100,0]`, `["a",100]`),
    (`[["a",100,0],["b",200,0]]`, `[]`),
    (`"ahead":[],`, ""),
    (`"a"`, `"\ud800"`),
    (`]]}`, `]]}}`),
  )

  expect restored(sample_1.replace(right, wrong)) fails :damaged
}

test "deep nesting is refused as damaged" {
  nested = "[".repeat(1_000_000)
  expect restored(nested) fails :damaged
  expect restored(sample_1.replace(`"version"`, `"marks":` + nested)) fails :damaged
}

test "a text with any byte changed or taken out is refused, or gives a navigator that works" {
  for offset in 0..sample_1.size {
    for replacement in List<List<u8>>.filled_by(257, byte => if byte < 256 {
      [u8(byte)]
    } else {
      []
    }) {
      text = concat([sample_1.bytes[..offset], replacement, sample_1.bytes[offset + 1..]])
      var editor = Editor.restore(text, doc => doc, Pane.from_name, within_lines(100)) catch _ {
        continue
      }

      if editor.shown(:left) is some(start) and editor.go_back(:left, now()) is some(target) {
        expect target.doc != start.doc or (target.position.line - start.position.line).abs() > 100
        expect editor.go_forward(:left, now()) == start
      }
    }
  }
}
