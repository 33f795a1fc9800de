# Reviews

## 2027-01-07, of ca2b587

One bug, in README.md's example of saving. None was found in the package itself.

Below, near means within 10 lines, places are document:line, and a bar comes before the forward stops.

### Bug: the example of saving loses the stops of files that still exist

This is demo/restart.stet, which README.md prints in full for hosts to copy.

- **Input.** Create project/a.c and project/b.c. Run the program with `./a.c b.c`, which prints `Back: ./a.c`. Run it again with no arguments.
- **Right answer.** Back still goes to that file, as it does after `a.c b.c`. README.md says to return none for a document "that's gone", and the example says that even a file that can't be checked keeps its stops. Refusing the name on the first run would also do.
- **What it did.** It printed `Back: nowhere to go`, with no warning, and saved trails.json without the stop, so the loss is for good. The same happens with `src//m.c`, `src/../a.c`, the absolute path of project/a.c, and a file that exists outside project/.

### For the owner to decide

README.md or NOTES.md allows each of these, but each could hurt a user. All were seen.

1. **A brief preview or a change can cost a stop that the cursor is only passing.** Start from a:100 | a:115, b:1, and step to a:106. Stepping back to a:100 keeps a:115. But a 100 ms preview of c:1 before stepping back loses it, which rule 6 forbids as it's worded. So does an insertion of 100 lines at a:110, after which no stop is near that content, now at a:215 (rule 5). NOTES.md's "Walking past a neighboring stop" allows both. Should it, or the two rules, give way?
2. **A large replace-all takes quadratic time with the default options.** 20,000 calls of `edited`, 12 lines apart, took 2 s, and 100,000 took 57 s. With `max_stops: 100` they took 0.1 s.
3. **Forward doesn't undo a Back from a pane that shows nothing,** though SPEC.md makes no exception. Visit a:100 and b:200, and close b. Back gives b:200, and Forward then gives none. With c:300 ahead, it gives that.
4. **A rename that's reported twice, or a save that's reported as a rename, silently erases the file's stops.** From a:100, b:1, a:300, renaming a to z twice leaves only b:1. So does renaming a temporary file to a, which erases the edits in a too.
5. **Undo doesn't bring stops back.** From a:100, a:200, a:300, b:1, delete a's 500 lines and insert them again. That leaves a:500, b:1.
6. **Reopening can bring back a blank pane.** A closed pane whose documents were all deleted keeps its turn, and comes back empty, which is NOTES.md's open question. One whose host reported `closed` just before `pane_closed` has its stops, but shows nothing.
7. **The example of saving erases every trail if project/ is away for one run,** as on a disk that isn't mounted. It also overwrites a damaged trails.json, with a warning but no copy.

### What was tried

All of it was through the two demos, and a caller that added the package with `stet add`.

- About 45 short sessions where rules meet: previews with Back, Forward, closing and limits; walks through edits with deletions; swapped and repeated renames; reopening twice; lingering times that are zero, negative or huge; and line 2^56.
- 1.2 million random calls in five panes, on a navigator with Ints as identifiers and on a twin with records. The twin's panes were closed and reopened 88,000 times, and it was restarted now and then. Histories, what was shown, Back and Forward always agreed.
- Handwritten saved texts, with a byte-order mark, the same text twice, repeated, missing and null fields, half a surrogate pair, numbers out of range and equal stops.
- Saving and restoring 100,000 panes, 100,000 documents (0.2 s) and 2 million (4 s), and a deletion that collapses 50,000 equal stops.
- All of README.md's examples. The one on saving also had hidden, linked and non-UTF-8 names, and a file that was cut short.
