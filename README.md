# trail

Back, forward and last-edit navigation through documents that keep changing. You report visits, edits, renames and closures, with your own identifiers for documents and panes. The package keeps a trail for each pane, merges nearby stops, and keeps each stop with its content. It uses no clock, files or timers.

Add it with `stet add DIR me/trail`, where DIR is this folder.

```stet
import me/trail { Edit, Navigator, Place, Position, within_lines }

type Pane = left | right

fn main() {
  var navigator = Navigator<Text, Pane>.new(within_lines(10))
  navigator.visited(:left, Place("main.c", 40), Clock.monotonic())
  navigator.visited(:left, Place("parse.c", 120), Clock.monotonic())

  // Something adds 25 lines to the top of main.c.
  header = Edit.insert(Position { line: 0 }, Position { line: 25 })
  navigator.changed("main.c", header, Clock.monotonic())

  if navigator.go_back(:left, Clock.monotonic()) is some(place) {
    Console.print("{place.doc}:{place.position.line}")  // main.c:65
  }
}
```

demo/main.stet plays a longer session.

## Calls

| Report | When |
|-|-|
| `visited(pane, place, now)` | The cursor moved. A step near the last place only moves the current stop. Anything else is a jump, which adds a stop and discards the forward ones. |
| `previewed(pane, place, now)` | A place is shown in passing, such as a search result. It becomes a stop only if the person lingers or edits there, or you report a visit. |
| `edited(pane, doc, change, now)` | The person edited a document. Report this before the cursor's move. |
| `changed(doc, change, now)` | Something else did, such as a formatter or a reload. It doesn't count as a last edit. |
| `renamed(old_name, new_name, now)` | A document has a new identifier. One that had it before counts as deleted. |
| `deleted(doc, now)` | A document is gone, or an unsaved buffer was thrown away. |
| `closed(pane, doc, now)` | A document was closed. Its stops stay, so Back may ask you to reopen it. |
| `pane_closed(pane)` | A pane is gone, and its trail with it. |

| Ask | For |
|-|-|
| `go_back(pane, now)`, `go_forward(pane, now)` | The place to show, or none. You needn't report that visit. If `is_previewing(pane)` is true afterward, open it as a preview. |
| `go_to_last_edit(pane, now)` | The person's latest edit in any pane. Ask again for earlier ones. |
| `back_target(pane)`, `forward_target(pane, now)` | Where those commands would go, for buttons and tooltips. |
| `shown(pane)`, `history(pane, now)` | Where the pane is, and its stops. |

**Positions** are a line and a column, in your own units. If you only have offsets, keep to line 0.

**An edit** is `Edit.insert(start, end)`, `Edit.delete(start, end)`, `Edit.replace(start, old_end, new_end)` or `Edit.move_text(start, end, new_start)`. Report several one at a time, each with positions in the document as the one before left it.

**Options.** `Navigator.new(measure, linger: 500ms, max_stops: 100)` sets how long lingering takes (2 seconds by default) and how many stops each pane keeps (all by default).

**Your own measure** is a named function. It's only asked about two different positions in one document, with the earlier one first. To give it settings, store them with it, as in `Navigator.new(is_near(_, _, _, 500))` for this one:

```stet
fn is_near(doc: Text, earlier: Position, later: Position, bytes: Int) -> Bool {
  if doc.ends_with(".pdf") { earlier.line == later.line } else { later.column - earlier.column <= bytes }
}
```

**Cost.** A visit, Back or Forward takes about 100 ns. An edit, a rename or a deletion looks at every stop, which took about 1 ms with 100,000 of them.

## What's proved

These hold for any measure, and for calls that return. The proofs are checked with Ints as identifiers.

- After a document is deleted, Back, Forward and last edit never go there, until you report a visit, a preview, the person's edit or a rename that uses its identifier again.
- Back goes to the latest reached stop in the history that isn't near what's shown, and gives none only if there's no such stop. After a jump from a place that wasn't a preview, that's exactly the place that was left.
- If a pane shows a place, Back and then Forward returns exactly there, however long the wait, and whether or not you report Back's visit.
- No two neighboring stops in a pane's history are ever near each other.
- When a row of stops is adjusted for a change, each one whose document survives ends up as a stop or near one, and no stop is made up.
- A new preview leaves the history as it was until the person has lingered, and from then on is its current stop.
- Visits, previews, closures and commands in one pane leave the other panes' trails alone.

## What's only tested

- Where an edit takes a position. This is compared with edits to real text.
- That edits and renames reach every pane, the order of the stops, which ones a collapse or `max_stops` drops, that an edit keeps a preview, and the order of last edits. Long random sessions are compared with a plain model.

## What's checked at run time

- An edit whose range ends before it starts is the caller's mistake, and panics.
- An edit that would push a remembered place past line or column 2^56 fails with `OutOfRange`, and changes nothing.
