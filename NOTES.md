# Notes

## Open questions
- Does a landing "add a stop" if it brings back a neighbor that the history had left out while the cursor was near it? From a:45, a:500, landing at line 50 lists only a:50, and landing again at line 300 lists a:45, a:300. The ticket says that a landing counts as a small step, and those bring the neighbor back, so for now a landing does too.

## Rules that must always hold
1. Back never takes me to a deleted document.
2. Back never takes me to where I already am, and it works whenever there's somewhere else to go back to.
3. Back and then Forward puts me exactly where I was, if nothing changed in between.
4. Two neighboring stops are never near each other, even after an edit brings them together.
5. A stop that the history lists stays with its content, and no edit or rename loses it, except into a stop that's near it.
6. A preview leaves no stop, and costs me no forward stop that the history lists, unless I edit there, accept it, or stay near one place for the whole lingering time.
7. Moving around in one pane never changes another pane's trail.
8. A change that moves nothing in a pane's trail leaves that trail exactly as it was.
9. Moving around in one pane never changes where the last-edit command goes in another.
10. One walk through my edits never offers the same edit twice, and never skips one that remains, unless I'm exactly at it.
11. With the same options and identifiers, a restored navigator has the history that each pane had when it was saved, and the same edits in the same order.
12. Saving changes nothing, not even a preview's time or my place in a walk.
13. No text, however damaged or edited by hand, makes restoring crash, or gives a navigator that breaks one of these rules. A text that's cut anywhere is refused.
14. What any release has saved can be restored by every later one.
15. A pane that I close and reopen straight away has the history that it had. One that's closed with no stops doesn't count.
16. Closing or reopening a pane never changes another open pane's trail, or where the last-edit command goes in it.
17. A program that uses the package as README.md shows can be released, whether its identifiers are texts, whole numbers or records.
18. Saying where the cursor landed never adds a stop, loses one that isn't near it, or starts a walk again.

## Other rules that a user would notice
- "The place already shown" is anywhere near what the pane shows, by the host's measure.
- There's no limit on stops by default.
- A closed document isn't a deleted one: its stops stay, and Back asks the host to reopen it. A host reports an unsaved buffer that it throws away as deleted.
- A file that a rename overwrites is deleted. The package can't tell that from a save, so README.md has to tell hosts to report each rename once, and a save by way of a temporary file as a change, or not at all if the text is the same.
- Small steps never add a stop, however far they go in all. The stop is where they ended.
- Walking past a neighboring stop doesn't absorb it. Being near it does, at the time of a jump, a preview, a closure, Back or Forward, or a change that moves or removes a stop, what's shown, or a preview that Forward would return to.
- When stops collapse, the one that's closer along the trail to the current stop is kept. Stops that aren't neighbors never collapse.
- Text that's inserted exactly at a stop pushes the stop along.
- A stop in deleted text goes to where that text was. One in replaced text stays put if the new text is within one line, as it always is for a host with only offsets. Otherwise it goes to the start of its line, if the new text has that line. It never goes outside the new text.
- A stop follows text that's moved within a document. A move to another document is a deletion and an insertion.
- A preview near the place where the time started is the same preview, and keeps that time. Any other is a new one, whose time starts again. Whether it's near the one before it doesn't matter.
- The place where the time started follows its content through changes, and a change never starts the time again. Forward to a preview does, at the place that it returns to.
- A preview is a stop from the moment that it has lingered, though the pane still counts as previewing. The stop moves with that preview, and stays at the last place shown before a new one.
- A Forward straight after Back from a brief preview shows it again, still as a preview. Any other move in that pane forgets it, even a landing, and so does a change that moves or removes a place in that pane's trail.
- An edit anywhere in the previewed document, in that pane, makes the preview a stop. Like any visit, that discards the forward stops if it's a jump, however brief the preview was.
- Back and Forward take a pane that shows nothing to be just after the stop that it last left, so Forward doesn't undo a Back from there.
- The last edit is the person's, in whichever pane they made it. It's at the end of the new text, or the start of moved text. Successive edits that are near each other count as one.
- Going to the last edit is a visit, and passes over an edit that the pane is exactly at.
- Each pane has its own walk through the edits, which is forgotten when the pane is closed. A reopened pane's starts from the latest, whatever walk its identifier had. An edit by the person starts every pane's walk again from the latest. A visit, Back or Forward to anywhere else starts that pane's again. So does using the command while the pane previews somewhere else, or has closed the document that the walk reached.
- A change that isn't the person's edit, a rename or a deletion never starts a walk again. It goes on with the latest remaining edit that's older than the one that it had reached, even if that one is gone. Edits that have collapsed count as the later of them.
- A brief preview isn't saved or reopened, and nor is one that Forward would return to. Whether a closed pane's preview had lingered is decided at the moment of closing.
- The ten most recently closed panes can be reopened, latest first, each once and under any identifier. They aren't saved. One whose documents were all deleted keeps its turn, and comes back empty.
- A closed pane's trail follows edits, renames and deletions as an open one's does, since rules 1, 4 and 5 hold of it when it's reopened. So an edit that would push one of its stops out of range fails.
- Reopening is refused if there's no pane to reopen, or else if the given pane has a stop, even a forward one, or shows a place, even a brief preview. A refusal changes nothing.
- Restoring collapses neighbors once, after all the documents that are gone have been dropped and those that are read back as one have been joined.
- Two saved panes that are read back as the same are refused even if one has no stops left. Panes that are gone don't clash.
- Saving 100,000 stops takes under a second, and so does restoring them.
