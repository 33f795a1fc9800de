# trail

Back, forward and last-edit navigation through documents that keep changing. You report visits, edits, renames and closures, with your own identifiers for documents and panes. The package keeps a trail for each pane, merges nearby stops, and keeps each stop with its content. It can save all of that as one text, for the next run. It uses no clock, files or timers.

Add it with `stet add DIR me/trail`, where DIR is this folder. Releasing your program takes no extra steps. If it has claims of its own, `stet release` also proves the package's for your identifiers, which took under a minute.

```stet
import me/trail { Edit, Navigator, Place, Position, within_lines }

type Pane = left | right

fn main() {
  var navigator = Navigator<Text, Pane>.new(within_lines(10))
  navigator.visited(:left, Place("main.c", 40), Clock.monotonic())
  navigator.visited(:left, Place("parse.c", 120), Clock.monotonic())

  // Something adds 25 lines to the top of main.c.
  header = Edit.insert(Position { line: 0 }, Position { line: 25 })
  navigator.changed("main.c", header, Clock.monotonic())

  if navigator.go_back(:left, Clock.monotonic()) is some(place) {
    Console.print("{place.doc}:{place.position.line}")  // main.c:65
  }
}
```

demo/main.stet plays a longer session.

## Calls

| Report | When |
|-|-|
| `visited(pane, place, now)` | The person moved the cursor. A step near the last place only moves the current stop. Anything else is a jump, which adds a stop and discards the forward ones. |
| `landed(pane, position)` | The cursor isn't where a command or an edit put it. See **Where the cursor lands** below. |
| `previewed(pane, place, now)` | A place is shown in passing, such as a search result. It becomes a stop only if the person lingers or edits there, or you report a visit. Lingering is staying near the place where the preview's time started, and a preview of anywhere else is a new one. |
| `edited(pane, doc, change, now)` | The person edited a document. Report this first, and then where the cursor `landed`. |
| `changed(doc, change, now)` | Something else did, such as a formatter or a reload. It doesn't count as a last edit. |
| `renamed(old_name, new_name, now)` | A document has a new identifier. One that had it before counts as deleted, so see **Renames and saves** below. |
| `deleted(doc, now)` | A document is gone, or an unsaved buffer was thrown away. |
| `closed(pane, doc, now)` | A document was closed. Its stops stay, so Back may ask you to reopen it. |
| `pane_closed(pane, now)` | A pane is gone, and with it its walk through the edits. Its identifier is free at once, and its trail is kept for `reopen_pane`. |

| Ask | For |
|-|-|
| `go_back(pane, now)`, `go_forward(pane, now)` | The place to show, or none. You needn't report that visit, but if the cursor ends up elsewhere, report where it `landed`. If `is_previewing(pane)` is true afterward, open it as a preview. |
| `go_to_last_edit(pane, now)` | The person's latest edit in any pane. Ask again for earlier ones. Each pane keeps its own place in that walk, whatever is changed, renamed or deleted meanwhile. |
| `reopen_pane(pane)` | The pane that was closed last, brought back as `pane`. It returns the place to show, or none, and you needn't report that visit. See **Reopening a pane** below. |
| `back_target(pane)`, `forward_target(pane, now)` | Where those commands would go, for buttons and tooltips. |
| `shown(pane)`, `history(pane, now)` | Where the pane is, and its stops. |

**`now`** is `Clock.monotonic()`. A change to a document and the closing of a pane need it too, to tell whether a preview had become a stop by then.

**Positions** are a line and a column, in your own units. If you only have offsets, keep to line 0. If your columns count from 1, pass `first_column: 1` to `Edit.replace`.

**An edit** is `Edit.insert(start, end)`, `Edit.delete(start, end)`, `Edit.replace(start, old_end, new_end)` or `Edit.move_text(start, end, new_start)`. Report several one at a time, each with positions in the document as the one before left it.

**A replace-all,** or any one action that makes many edits, should count as one of the person's edits, and the package can't tell that they belong together. So **report all but the last with `changed`, and the last with `edited`.** Stops follow them just the same. If each is reported with `edited`, each is remembered, which gets slow and buries the earlier edits, or pushes them out at `max_stops`.

**Renames and saves.** A file that a rename overwrites is deleted, with its stops and edits, and the package can't tell that from a save. So report each rename once. Report a save by way of a temporary file as a change, with `changed`, or not at all if the text is the same.

**Options.** `Navigator.new(measure, linger: 500ms, max_stops: 100)` sets how long lingering takes (2 seconds by default) and how many stops each pane keeps (all by default). `max_stops` also limits how many of the person's edits are remembered, in all panes together. It has to be at least 2, and a smaller one panics, so check a number from someone's settings with `StopLimit.of`.

**Your own measure** is a named function. It's only asked about two different positions in one document, with the earlier one first. To give it settings, store them with it, as in `Navigator.new(is_near(_, _, _, 500))` for this one:

```stet
fn is_near(doc: Text, earlier: Position, later: Position, bytes: Int) -> Bool {
  if doc.ends_with(".pdf") { earlier.line == later.line } else { later.column - earlier.column <= bytes }
}
```

**Cost.** A visit, a landing, Back or Forward takes about 100 ns. An edit, a rename or a deletion looks at every stop and the place of every earlier edit, which took 1 to 3 ms with 100,000 of them. That includes the stops of the panes that can be reopened, and ten of 100,000 each made it 13 ms. Closing or reopening one of those took about 1 µs. Once a pane has `max_stops` stops, a jump shifts them all, which took 0.2 ms with 100,000. With only a few stops, a replace-all of 100,000 matches took 6 ms when it was reported as above, and about a minute with `edited` for each.

## Where the cursor lands

The package never sees your text, so **a place that it gives may be past the end of its document or its line, or inside a character.** Put the cursor as near as you can, and report that with `landed(pane, position)`. The position is in the document that the pane shows.

Do that whenever the cursor isn't at `shown(pane)` and the person didn't move it:

- **After Back, Forward, last edit, reopening or restoring,** as when a file was shortened, or the cursor can't rest after a line's last character.
- **After `edited` or `changed`,** as when a paste leaves the cursor at the start of the new lines, or it stays with the end of a moved block.

Don't report those moves with `visited` instead. That would start a walk through the edits again, and a far one is a jump, which discards the forward stops and has Back give the same place again.

A landing is a small step, however far it goes. It moves the current stop, adds none and keeps the forward ones, and a neighbor that it's near merges as after any small step. A walk through the edits goes on, and the edits keep their places. It changes nothing if the pane shows nothing, is previewing or is exactly there, so it's safe to report after every command and edit. In a preview, report the move with `previewed`.

## Reopening a pane

`reopen_pane(pane)` brings back the pane that was closed last, with its history and what it showed. Give it its old identifier or another. Ask again for the one that was closed before that. The latest ten can be reopened, each once, and a pane that's closed with no stops doesn't count.

```stet
fn reopen_closed_pane(edit navigator: Navigator<Text, Int>, new_pane: Int) -> Text {
  shown = navigator.reopen_pane(new_pane) catch e {
    return match e {
      :no_closed_pane => "There's no pane to reopen"
      :pane_in_use => "Pane {new_pane} is in use"
    }
  }

  place = shown else return "Pane {new_pane} is back, and shows nothing"
  "Pane {new_pane} is back at {place.doc}:{place.position.line}"
}
```

| `ReopenError` | When |
|-|-|
| `:no_closed_pane` | There's no pane to reopen. |
| `:pane_in_use` | There is one, but the given pane has a stop or shows a place. |

A refusal changes nothing. A preview that had lingered when the pane was closed comes back as a visit, and after a brief one the pane shows nothing. Its walk through the edits starts from the latest.

A closed pane's stops go on following edits, renames and deletions, so **keep reporting those for documents that no pane shows.** If all its documents are deleted, it comes back empty. If you report `closed` for the pane's document before `pane_closed`, it comes back showing nothing, so report only `pane_closed` when they go together.

## Saving and restoring

`save(write_doc, write_pane, now)` returns the navigator as one text, and changes nothing. Your two functions write an identifier as any text. It holds each pane's history as it would be listed at `now`, what the pane shows, and the person's edits. A preview that has lingered comes back as a visit. A brief one isn't saved, so its pane comes back showing nothing, and every walk through the edits starts again. Closed panes aren't saved.

`Navigator.restore(text, read_doc, read_pane, measure, linger, max_stops)` takes that text, or a file's bytes, and the same options as `new`. It does these in order:

1. It calls your two functions once for each identifier. They return none for a document or a pane that you know is gone, which counts as deleted, or as closed for good. Documents that are read back as the same identifier become one.
2. Neighbors that are near by the new measure collapse, as after a change.
3. A pane that's over `max_stops` loses its forward stops, farthest first, and then its oldest. The latest edits are kept.

**The package can't know what happened to a file while the editor was off.** Places come back as they were saved, so report any changes and renames afterward, with `changed` and `renamed`. **Otherwise a place may lie past the end of its document,** and you'll have to report where the cursor `landed`. Your measure is asked about those places during `restore`, before you can report anything, so it has to cope with them too. Don't call a renamed file gone: read it back under its old name and report the rename, or read it back under its new name.

This whole program is demo/restart.stet. It only drops a file's stops when it knows that the file is gone, so a name that's outside the project's folder or has `..` in it is always kept. If your package.stet limits files, `stet needs --fix` allows the two that it names.

```stet
import io
import me/trail { Navigator, Place, within_lines }

const project: Path = "project"

type Pane = left | right
type Trails = Navigator<Text, Pane>

fn load_trails() -> Trails {
  if not io.exists("trails.json") { return Trails.new(within_lines(10)) }
  text = io.read("trails.json")

  // Every file is read back, since one that's missing may only have been renamed.
  Trails.restore(text, name => name, Pane.from_name, within_lines(10)) catch :damaged {
    Log.line("trails.json is damaged, so the trails start afresh")
    Trails.new(within_lines(10))
  }
}

fn as_text(navigator: Trails) -> Text {
  navigator.save(doc => doc, pane => pane.name, Clock.monotonic())
}

// Restoring asks about each file that's remembered, under the name that it has by now.
fn without_gone_files(navigator: Trails) -> Trails {
  Trails.restore(
    as_text(navigator),
    name => if is_gone(name) { none } else { name },
    Pane.from_name,
    within_lines(10),
    navigator.linger,
    navigator.max_stops,
  )
}

// A file may still be there if its name can't be checked, or if the project's folder is away.
fn is_gone(name: Str) -> Bool {
  (not io.exists(project.resolve_inside(name)) and io.stat(project)?.kind == :folder) catch _ {
    false
  }
}

fn main() {
  // Any other failure ends the run, so that a later version's trails aren't overwritten.
  var navigator = load_trails()

  // Here an editor would report what changed while it was off, by `changed` and `renamed`.

  // Only after that is a missing file known to be gone.
  navigator = without_gone_files(navigator)

  for name in Env.args() {
    navigator.visited(:left, Place("{name}", 1), Clock.monotonic())
  }

  Console.print("Back: {navigator.back_target(:left)?.doc else "nowhere to go"}")

  io.save("trails.json", as_text(navigator))
}
```

| `RestoreError` | When |
|-|-|
| `:damaged` | The text is damaged or cut short, or isn't a saved navigator. |
| `:later_version` | It's in a later version of the form. What's saved today can always be restored. |
| `:same_pane` | Two saved panes were read back as the same pane. |

The text is JSON, with no checksum. So one that was altered but is still well formed, as by a changed digit, is restored as it reads. With 100,000 stops, saving took 10 to 50 ms and restoring 30 to 100 ms.

## What's proved

These rules hold for any measure. The proofs use Ints as identifiers, and have two gaps in common:

- **They're about the stops that `history` lists.** That list leaves out a neighboring stop while the cursor is near it. Small steps or a landing away from it bring the stop back. But it's lost for good if a preview, a jump, a closure, Back or Forward comes first, or a change that moves one of the pane's stops.
- **They're about calls that return.** That a correct call never panics is only tested, except for `restore`.

**Visits, Back and Forward**

- No two neighboring stops are ever near each other, and a pane never has more than `max_stops`.
- A navigator starts with the options that you gave. With `within_lines`, near means at most that many lines apart in one document.
- A jump from a place that wasn't a preview discards the forward stops. It keeps the others in order, except the oldest at `max_stops`. Back then returns to exactly the place that was left.
- A small step from a place that wasn't a preview moves the current stop. It only loses another stop by ending near it.
- Back goes to the latest reached stop that isn't near what's shown, and gives none only if there's no such stop. Forward goes to the first such stop ahead. Neither adds, drops or reorders a stop. The exception is a Forward that returns to a brief preview.
- If Back leaves a place that the pane showed, Forward returns exactly there, however long the wait.
- Back, Forward and last edit leave the pane showing the place that they return, and change nothing if they return none. Reporting that visit changes nothing, unless the place is a preview.
- Visits, landings, previews, commands, closing a document, and closing or reopening a pane never change another open pane's trail, or where the last-edit command goes in it.

**Landings**

- A landing moves the current stop and what's shown, and adds no stop. It only loses one that it's near, and the others keep their order and their side of the current one.
- It never starts a walk through the edits again, or moves an edit's place.
- It changes nothing if the pane shows nothing, is previewing or is exactly there.

**Previews**

- A new preview leaves the history as it was until the person has lingered. From then on it's the current stop.
- A brief preview adds no stop and costs none when it's left by Back, Forward, another brief preview or closing its document. A visit that ends it adds only its own stop, and drops only those that it would have anyway.
- A preview that has lingered is still a stop after it's left in any of those ways, unless that's by a visit or a preview near it.
- Any number of previews in a row, starting with a new one, leave the history as it was, unless they stay near one place for the whole lingering time. A visit after them does just what it would after one brief preview.

**Changes: edits, renames and deletions**

The person's edit in a previewed document counts here as a visit to the preview, and then the edit. So it can discard the forward stops.

- After a document is deleted, Back, Forward, last edit and reopening a pane never go there. That lasts until you use its identifier again for a visit, a preview, the person's edit or a rename.
- After a rename, nothing is remembered under the old name.
- Each stop goes where the change takes it, unless its document is gone or it collapses into a stop that's near it. The current stop is never the one that collapses, and no stop is made up. If the change removes no stop and brings no two together, they all keep their order.
- `changed`, `renamed` and `deleted` carry the places of the person's edits in the same way.
- A change that moves or removes nothing that a pane remembers leaves its trail exactly as it was, so Forward still undoes Back.
- A replacement leaves positions before it alone, and never swaps two positions. Undoing it brings back those after it.
- A position in replaced text ends up in the new text. If the new text reaches that far, the position keeps its line, and its column too if the new text is within one line.
- Moving a block takes its start along, and never makes two positions one.
- An edit fails if it would push a stop, an edit's place or what's shown past line or column 2^56, and then nothing changes. No edit fails while all lines and columns are at most 2^54.

**The last edit**

A walk is one pane's run of last-edit commands. These rules are about the edits that are still remembered. That a new edit keeps the earlier ones is only tested.

- Straight after the person's edit, the command goes there from any pane that isn't exactly there.
- After that, it goes to the next older edit each time, passing over any that the pane is exactly at. It gives none only if there are no more. So a walk repeats no edit and skips none.
- `changed`, `renamed` and `deleted` never start a walk again, or reorder the edits. They only drop an edit whose document is gone, or that's near a later one that they keep.
- The person's edit starts every walk again, and a pane that's closed forgets its own.

**Reopening a pane**

- A pane that has a stop, and is closed and reopened straight away, has the history that it had. It shows what it showed, or nothing if that was a brief preview.
- A reopened pane isn't previewing and has no walk. Reporting its visit changes nothing.
- The last ten panes that were closed with a stop are reopened latest first, each once.
- Reopening is refused if there's no such pane, or else if the given pane has a stop or shows a place, and at no other time. A refusal changes nothing.
- A closed pane's stops, and what it showed, follow changes as an open pane's do. Visits, landings, previews, closing a document, Back, Forward and last edit leave them alone.

**Saving and restoring**

- Saving changes nothing.
- With the same options, and identifiers that are written as decimals, a saved text is always restored. Each pane has the history that it had, and shows what it showed, or nothing if that was a brief preview. The edits are the same, in the same order.
- With `within_lines` as the measure, no text makes `restore` panic.
- A restored navigator has no preview, no walk, no pane to reopen, and no document or pane that you said was gone. It keeps all the rules above, whatever the text was.

## What's only tested

Long random sessions are compared with a plain model, on real text and with five different measures. They cover the rules above, and these that aren't proved:

- That the line and column that an edit gives a position are those of the same character.
- Which stops or edits a collapse drops, and the order of the other stops after a collapse or a removal.
- That small steps never add a stop, and what a visit does to the other stops when the pane shows nothing, or a preview that has lingered.
- That a preview keeps its time through a change, and that the place where the time started follows its content.
- What a preview leaves if the last-edit command ends it, and what several in a row leave if they linger, or end with anything but a visit.
- When Forward returns to a brief preview, other than straight after Back, and that this starts its time again.
- That the person's edit keeps their earlier ones, and which visits, previews, closures, Backs and Forwards in a pane start its own walk again.
- That your measure is only asked about two different positions, with the earlier one first.
- Which stops and edits are restored when documents are gone or joined, when the measure or the limit is new, or when the text was written by hand, and what a pane then shows.

Counting columns from 1 is tested on real text too, but one edit at a time. Examples test the three refusals to restore, a text that's cut at each byte, a sample of version 1 of the form, and identifiers that are any text.

test/release.sh releases this page's two programs in new projects, and one that makes every call with texts, whole numbers and records as identifiers. slow/release_with_claims.sh does the same for hosts that have claims.

## What's checked at run time

- An edit whose range ends before it starts is the caller's mistake, and panics.
- An edit that would push a remembered place past line or column 2^56 fails with `OutOfRange`. Above 2^54, so may one that would just fit.
