# Notes

## Open questions about the spec
- **Does Forward return to a brief preview?** The spec says both that such a preview leaves no stop, and that Back followed by Forward returns to the same place. Here, a Forward straight after that Back shows the preview again, still as a preview. Anything else forgets it.
- **Is a closed document a deleted one?** Here it isn't: its stops stay, and Back asks the host to reopen it. A host reports an unsaved buffer that it throws away as deleted.
- **Is the last edit the pane's, or the person's?** Here it's the person's, in whichever pane they made it.
- **What is "the place already shown"?** Here it's anywhere near what the pane shows, by the host's measure.

## Rules that must always hold
1. Back never takes me to a deleted document.
2. Back never takes me to where I already am, and it works whenever there's somewhere else to go back to.
3. Back and then Forward puts me exactly where I was, if nothing changed in between.
4. Two neighboring stops are never near each other, even after an edit brings them together.
5. A stop stays with its content, and no edit or rename loses it, except into a stop that's near it.
6. A preview leaves no stop, unless I linger or edit there.
7. Moving around in one pane never changes another pane's trail.
