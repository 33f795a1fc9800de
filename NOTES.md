# Notes

## Rules that must always hold
1. Back never takes me to a deleted document.
2. Back never takes me to where I already am, and it works whenever there's somewhere else to go back to.
3. Back and then Forward puts me exactly where I was, if nothing changed in between.
4. Two neighboring stops are never near each other, even after an edit brings them together.
5. A stop that the history lists stays with its content, and no edit or rename loses it, except into a stop that's near it.
6. A preview leaves no stop, and costs me no forward stop that the history lists, unless I edit there, accept it, or stay near one place for the whole lingering time.
7. Moving around in a pane, closing it or reopening it never changes another open pane's trail, or where the last-edit command goes in it.
8. A change that moves nothing in a pane's trail leaves that trail exactly as it was.
9. One walk through my edits never offers the same edit twice, and never skips one that remains, unless I'm exactly at it.
10. Saying where the cursor landed never adds a stop, loses one that isn't near it, or starts a walk again. A neighbor that's listed again when the cursor lands away from it isn't an added stop.
11. A pane that I close and reopen straight away has the history that it had. One that's closed with no stops doesn't count.
12. With the same options and identifiers, a restored navigator has the history that each pane had when it was saved, and the same edits in the same order.
13. Saving changes nothing, not even a preview's time or my place in a walk.
14. No text, however damaged or edited by hand, makes restoring crash, or gives a navigator that breaks one of these rules. A text that's cut anywhere is refused.
15. What any release has saved can be restored by every later one.
16. A program that uses the package as README.md shows can be released, whether its identifiers are texts, whole numbers or records.

## Other rules that a user would notice
These are the ones that neither SPEC.md nor README.md gives.

### Stops
- Small steps never add a stop, however far they go in all. The stop is where they ended.
- When stops collapse, the one that's closer along the trail to the current stop is kept. Stops that aren't neighbors never collapse.
- Back and Forward take a pane that shows nothing to be just after the stop that it last left, so Forward doesn't undo a Back from there.

### Changes
- Text that's inserted exactly at a stop pushes the stop along.
- A stop in deleted text goes to where that text was. One in replaced text stays put if the new text is within one line, as it always is for a host with only offsets. Otherwise it goes to the start of its line, if the new text has that line.
- A stop follows text that's moved within a document. A move to another document is a deletion and an insertion.
- A change costs a pane the neighbor that its cursor is near, and the preview that Forward would return to, only if it moves or removes that preview, a stop or what's shown.
- An edit fails if it would push even a closed pane's stop out of range.

### Previews
- A preview near the place where the time started keeps that time, whether or not it's near the preview before it.
- That place follows its content through changes, and a change never starts the time again. Forward to a preview does, at the place that it returns to.
- A pane still counts as previewing once its preview has lingered. The stop moves with that preview, and stays at the last place shown before a new one.
- A Forward straight after Back from a brief preview shows it again, still as a preview. Any other move in that pane forgets it, even a landing.
- A preview that Forward would return to isn't saved or reopened.

### The last edit
- An edit's place is at the end of the new text, or the start of moved text. Successive edits that are near each other count as the later of them, and so do those that a change brings together.
- Going to the last edit is a visit.
- A visit, Back or Forward to anywhere else starts that pane's walk again. So does using the command while the pane previews somewhere else, or has closed the document that the walk reached.
- If the edit that a walk had reached is gone, it goes on with the latest remaining edit that's older.

### Restoring
- Two saved panes that are read back as the same are refused even if one has no stops left. Panes that are gone don't clash.
- Saving 100,000 stops has to take under a second, and so does restoring them.
