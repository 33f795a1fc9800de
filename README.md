# trail

This package gives an editor, or any Stet program that shows documents, its Back, Forward and last-edit commands. Your program, the *host*, reports where the person goes and how the documents change. The package keeps a trail of *stops* for each pane, merges neighboring stops that are near each other, and keeps each stop with its content through edits and renames. It can save the trails as a text for the next run. It uses no clock, files or timers.

The main rules are proved. Back never goes to a deleted document or to the place already shown, Forward returns to the place that Back left, a brief preview leaves no stop, and a saved history comes back as it was. Other things are only tested, such as that a stop stays on the very same character through an edit, and that a correct call never panics. [What's proved](#whats-proved) has the details, and two gaps that the proofs share.

## A first program

Run these commands in an empty folder, with the path of this package's folder in place of `/path/to/trail`.

```sh
stet new editor tool empty
cd editor
stet add /path/to/trail me/trail
cat > src/main.stet <<'END'
import me/trail { Edit, Navigator, Place, Position, within_lines }

type Pane = left | right

fn main() {
  var navigator = Navigator<Text, Pane>.new(within_lines(10))
  navigator.visited(:left, Place("main.c", 40), Clock.monotonic())
  navigator.visited(:left, Place("parse.c", 120), Clock.monotonic())

  // Something adds 25 lines to the top of main.c.
  header = Edit.insert(Position { line: 0 }, Position { line: 25 })
  navigator.changed("main.c", header, Clock.monotonic())

  if navigator.go_back(:left, Clock.monotonic()) is some(place) {
    Console.print("{place.doc}:{place.position.line}")
  }
}
END
stet run
stet release
```

`stet run` prints `main.c:65`, since what was on line 40 is now 25 lines down. `stet release` writes the same program to out/main. In a project that was made without `empty`, first remove the starter's tests, src/main.tests, or the release will fail. If your program has claims of its own, a release also proves the package's for your identifiers, which took under a minute.

demo/main.stet plays a longer session.

## Calls

Tell the navigator what happens, using your own identifiers for documents and panes. Pass `Clock.monotonic()` as `now`.

| Report | When |
|-|-|
| `visited(pane, place, now)` | The person moved the cursor. A small step, near the last place, only moves the current stop. Anything else is a jump, which adds a stop and discards the forward ones. |
| `landed(pane, position)` | The cursor isn't where a command or an edit put it. |
| `previewed(pane, place, now)` | A place is shown in passing, such as a search result. It becomes a stop only if the person lingers near where the preview started, or edits that document in that pane, or you report a visit. If that's a jump, it discards the forward stops. A preview of anywhere else is a new one. |
| `edited(pane, doc, change, now)` | The person edited a document. Report this first, and then where the cursor `landed`. |
| `changed(doc, change, now)` | Something else did, such as a formatter or a reload. It doesn't count as a last edit. |
| `renamed(old_name, new_name, now)` | A document has a new identifier. |
| `deleted(doc, now)` | A document is gone, or an unsaved buffer was thrown away. |
| `closed(pane, doc, now)` | A document was closed. Its stops stay, so Back may ask you to reopen it. |
| `pane_closed(pane, now)` | A pane is gone. Its identifier is free at once, and its trail is kept for `reopen_pane`. |

The commands return the place to show, or none. You needn't report that visit.

| Ask | For |
|-|-|
| `go_back(pane, now)`, `go_forward(pane, now)` | The next stop in that direction. If `is_previewing(pane)` is true afterward, open the place as a preview. |
| `go_to_last_edit(pane, now)` | The person's latest edit in any pane. Ask again for earlier ones. Each pane has its own *walk* through them. |
| `reopen_pane(pane)` | The pane that was closed last, brought back as `pane`. |
| `back_target(pane)`, `forward_target(pane, now)` | Where those commands would go, for buttons and tooltips. |
| `shown(pane)`, `history(pane, now)` | Where the pane is, and its stops. |

### Options

`Navigator.new(measure, linger: 500ms, max_stops: 100)` sets how long lingering takes (2 seconds by default) and how many stops each pane keeps (all by default). `max_stops` also limits how many of the person's edits are remembered, in all panes together. **A limit below 2 panics,** so check a number from someone's settings with `StopLimit.of`.

The measure says what's near. It's `within_lines(n)` or a named function of your own, which is only asked about two different positions in one document, with the earlier one first. To give it settings, store them with it, as in `Navigator.new(is_near(_, _, _, 500))` for this one:

```stet
fn is_near(doc: Text, earlier: Position, later: Position, bytes: Int) -> Bool {
  if doc.ends_with(".pdf") { earlier.line == later.line } else { later.column - earlier.column <= bytes }
}
```

### Edits and renames

A position is a line and a column, in your own units. If you only have offsets, keep to line 0. If your columns count from 1, pass `first_column: 1` to `Edit.replace`.

An edit is `Edit.insert(start, end)`, `Edit.delete(start, end)`, `Edit.replace(start, old_end, new_end)` or `Edit.move_text(start, end, new_start)`. Report several one at a time, each with positions in the document as the one before left it. **A range that ends before it starts panics.** An edit that would push a remembered place past line or column 2^56 fails with `OutOfRange`, and changes nothing. Above 2^54, so may one that would just fit.

**Report a replace-all with `changed`, and only its last edit with `edited`.** The same goes for any one action that makes many edits. Otherwise each is remembered, which gets slow and buries the earlier edits, or pushes them out at `max_stops`.

**Report each rename once.** A file that a rename overwrites is deleted, with its stops and edits, and the package can't tell that from a save. So report a save by way of a temporary file with `changed`, or not at all if the text is the same.

### Where the cursor lands

The package never sees your text, so **a place that it gives may be past the end of its document or its line, or inside a character.** Put the cursor as near as you can, and report that with `landed`. Do so whenever the cursor isn't at `shown(pane)` and the person didn't move it: after a command, after restoring, and after an edit or a change, as when a paste leaves the cursor at the start of the new lines.

**Don't report those moves with `visited`.** That would start a walk again, and a far one is a jump, which discards the forward stops and has Back give the same place again.

A landing is a small step within the document that's shown, however far it goes. It changes nothing if the pane shows nothing, is previewing or is exactly there, so it's safe to report after every command and edit. In a preview, report the move with `previewed`.

### Reopening a pane

The last ten panes that were closed with a stop can be reopened, latest first, each once and under any identifier. A pane comes back with its history and what it showed, and its walk starts from the latest edit. A preview that had lingered by the closing comes back as a visit, and after a brief one the pane shows nothing.

`reopen_pane` fails with a `ReopenError`, and changes nothing, if there's no pane to reopen (`:no_closed_pane`), or else if the given pane has any stop or shows any place (`:pane_in_use`).

**Keep reporting edits, renames and deletions for documents that no pane shows,** since a closed pane's stops follow them too. If all its documents are deleted, it keeps its turn and comes back empty. When a pane and its document close together, **report only `pane_closed`,** or the pane will come back showing nothing.

### Saving and restoring

`save(write_doc, write_pane, now)` returns a text with each open pane's history, what it shows, and the person's edits. Your two functions write an identifier as any text. Previews and walks come back as they do in a reopened pane, and closed panes aren't saved.

`Navigator.restore(text, read_doc, read_pane, measure, linger, max_stops)` takes that text, or a file's bytes, and does these in order:

1. It calls your two functions once for each identifier. They return none for a document or a pane that you know is gone, which counts as deleted, or as closed for good. Documents that are read back as the same identifier become one.
2. Neighbors that are near by the new measure collapse, as after a change.
3. A pane that's over `max_stops` loses its forward stops, farthest first, and then its oldest. The latest edits are kept.

**The package can't know what happened to a file while the editor was off.** Places come back as they were saved, so report any changes and renames afterward, with `changed` and `renamed`. **Otherwise a place may lie past the end of its document,** and you'll have to report where the cursor `landed`. Your measure is asked about those places during `restore`, before you can report anything, so it has to cope with them too. Don't call a renamed file gone: read it back under its old name and report the rename, or read it back under its new name.

Restoring fails with a `RestoreError`:

| Case | When |
|-|-|
| `:damaged` | The text is damaged or cut short, or isn't a saved navigator. |
| `:later_version` | It's in a later version of the form. What's saved today can always be restored. |
| `:same_pane` | Two saved panes were read back as the same pane. |

The text is JSON, with no checksum. So one that was altered but is still well formed, as by a changed digit, is restored as it reads.

This whole program is demo/restart.stet. It only drops a file's stops when it knows that the file is gone, so a name that's outside the project's folder or has `..` in it is always kept. If your package.stet limits files, `stet needs --fix` allows the two that it names.

```stet
import io
import me/trail { Navigator, Place, within_lines }

const project: Path = "project"

type Pane = left | right
type Trails = Navigator<Text, Pane>

fn load_trails() -> Trails {
  if not io.exists("trails.json") { return Trails.new(within_lines(10)) }
  text = io.read("trails.json")

  // Every file is read back, since one that's missing may only have been renamed.
  Trails.restore(text, name => name, Pane.from_name, within_lines(10)) catch :damaged {
    Log.line("trails.json is damaged, so the trails start afresh")
    Trails.new(within_lines(10))
  }
}

fn as_text(navigator: Trails) -> Text {
  navigator.save(doc => doc, pane => pane.name, Clock.monotonic())
}

// Restoring asks about each file that's remembered, under the name that it has by now.
fn without_gone_files(navigator: Trails) -> Trails {
  Trails.restore(
    as_text(navigator),
    name => if is_gone(name) { none } else { name },
    Pane.from_name,
    within_lines(10),
    navigator.linger,
    navigator.max_stops,
  )
}

// A file may still be there if its name can't be checked, or if the project's folder is away.
fn is_gone(name: Str) -> Bool {
  (not io.exists(project.resolve_inside(name)) and io.stat(project)?.kind == :folder) catch _ {
    false
  }
}

fn main() {
  // Any other failure ends the run, so that a later version's trails aren't overwritten.
  var navigator = load_trails()

  // Here an editor would report what changed while it was off, by `changed` and `renamed`.

  // Only after that is a missing file known to be gone.
  navigator = without_gone_files(navigator)

  for name in Env.args() {
    navigator.visited(:left, Place("{name}", 1), Clock.monotonic())
  }

  Console.print("Back: {navigator.back_target(:left)?.doc else "nowhere to go"}")

  io.save("trails.json", as_text(navigator))
}
```

### Cost

These times are with 100,000 stops. An edit, a rename or a deletion looks at every stop and every earlier edit.

| Call | Time |
|-|-|
| A visit, a landing, Back or Forward | 100 ns, or 0.2 ms for a jump once the pane has `max_stops` |
| An edit, a rename or a deletion | 1 to 3 ms, or 13 ms with ten closed panes of that size |
| Closing or reopening a pane | 1 µs |
| Saving | 10 to 50 ms |
| Restoring | 30 to 100 ms |

With only a few stops, a replace-all of 100,000 matches took 6 ms when it was reported as above, and about a minute with `edited` for each.

## What's proved

The proofs hold for any measure, and use Ints as identifiers. The top of proved.stet says where to find them. They share two gaps:

- **They're about the stops that `history` lists.** That list leaves out a neighboring stop while the cursor is near it. Small steps or a landing away from it bring the stop back. But it's lost for good if a preview, a jump, a closure, Back or Forward comes first, or a change that moves one of the pane's stops.
- **They're about calls that return.** That a correct call never panics is only tested, except for `restore`.

**Visits and landings.** No two neighboring stops are near each other, and a pane never has more than `max_stops`. From a place that wasn't a preview, a jump keeps the way back, except the oldest stop at `max_stops`, and a small step or a landing only loses a stop by ending near it. A landing never adds a stop or starts a walk again.

**Back and Forward.** Each goes to the next stop that isn't near what's shown, gives none only if there's no such stop, and adds, drops and reorders none. The exception is a Forward that returns to a brief preview. If Back leaves a place that the pane showed, Forward returns exactly there, however long the wait.

**Previews.** A run of previews that starts with a new one leaves the history as it was, unless it stays near one place for the whole lingering time. A new preview that lingers is a stop from then on. A brief one adds no stop and costs none when it's left by Back, Forward, another brief preview or closing its document, and a visit that ends it does only what it would have anyway.

**Changes.** Through an edit, a rename or a deletion, each stop of an open or closed pane goes where the change takes it, unless its document is gone or it collapses into a stop that's near it. The current stop is never the one that collapses, and no stop is made up. A position in replaced text ends up in the new text. A change that moves nothing in a trail leaves it exactly as it was. No command goes to a deleted document, until you use its identifier again. In all of this, the person's edit in a previewed document counts as a visit to the preview, and then the edit.

**The last edit.** The person's edit starts every walk again, from that edit, and `changed`, `renamed` and `deleted` never do. A walk repeats no remembered edit, and only skips one that the pane is exactly at.

**Panes.** Moving around in a pane, closing it or reopening it never changes another open pane's trail, or where the last-edit command goes in it. A pane that has a stop, and is closed and reopened straight away, has the history that it had.

**Saving.** Saving changes nothing. With the same options, and identifiers that are written as decimals, a saved text is always restored, with the same histories and edits. With `within_lines` as the measure, no text makes `restore` panic, or brings back a document or a pane that you said was gone. A restored navigator keeps all these rules, whatever the text was.

## What's only tested

Long random sessions are compared with a plain model, on real text and with five different measures. They cover the rules above, and these that aren't proved:

- That the line and column that an edit gives a position are those of the same character.
- Which stops or edits a collapse drops, and the order of the other stops after a collapse or a removal.
- That small steps never add a stop, and what a visit does to the other stops when the pane shows nothing, or a preview that has lingered.
- That a preview keeps its time through a change, and that the place where the time started follows its content.
- What a preview leaves if the last-edit command ends it, and what several in a row leave if they linger, or end with anything but a visit.
- When Forward returns to a brief preview, other than straight after Back, and that this starts its time again.
- That the person's edit keeps their earlier ones, and which visits, previews, closures, Backs and Forwards in a pane start its own walk again.
- That your measure is only asked about two different positions, with the earlier one first.
- Which stops and edits are restored when documents are gone or joined, when the measure or the limit is new, or when the text was written by hand, and what a pane then shows.

Counting columns from 1 is tested on real text too, but one edit at a time. Examples test the three refusals to restore, a text that's cut at each byte, a sample of version 1 of the form, and identifiers that are any text.

To check all this, run `stet prove --thorough` and `stet test --thorough --scripts` in this folder. The scripts release this page's two programs in new projects, and one that makes every call with texts, whole numbers and records as identifiers. slow/release_with_claims.sh, which you run by hand, does the same for hosts that have claims.
