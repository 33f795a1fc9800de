# Reviews

## 2027-01-07, of ca2b587

One bug, in README.md's example of saving. None was found in the package itself.

Below, near means within 10 lines, places are document:line, and a bar comes before the forward stops.

### Bug: the example of saving loses the stops of files that still exist

This is demo/restart.stet, which README.md prints in full for hosts to copy.

- **Input.** Create project/a.c and project/b.c. Run the program with `./a.c b.c`, which prints `Back: ./a.c`. Run it again with no arguments.
- **Right answer.** Back still goes to that file, as it does after `a.c b.c`. README.md says to return none for a document "that's gone", and the example says that even a file that can't be checked keeps its stops. Refusing the name on the first run would also do.
- **What it did.** It printed `Back: nowhere to go`, with no warning, and saved trails.json without the stop, so the loss is for good. The same happens with `src//m.c`, `src/../a.c`, the absolute path of project/a.c, and a file that exists outside project/.

### For the owner to decide

README.md or NOTES.md allows each of these, but each could hurt a user. All were seen.

1. **A brief preview or a change can cost a stop that the cursor is only passing.** Start from a:100 | a:115, b:1, and step to a:106. Stepping back to a:100 keeps a:115. But a 100 ms preview of c:1 before stepping back loses it, which rule 6 forbids as it's worded. So does an insertion of 100 lines at a:110, after which no stop is near that content, now at a:215 (rule 5). NOTES.md's "Walking past a neighboring stop" allows both. Should it, or the two rules, give way?
2. **A large replace-all takes quadratic time with the default options.** 20,000 calls of `edited`, 12 lines apart, took 2 s, and 100,000 took 57 s. With `max_stops: 100` they took 0.1 s.
3. **Forward doesn't undo a Back from a pane that shows nothing,** though SPEC.md makes no exception. Visit a:100 and b:200, and close b. Back gives b:200, and Forward then gives none. With c:300 ahead, it gives that.
4. **A rename that's reported twice, or a save that's reported as a rename, silently erases the file's stops.** From a:100, b:1, a:300, renaming a to z twice leaves only b:1. So does renaming a temporary file to a, which erases the edits in a too.
5. **Undo doesn't bring stops back.** From a:100, a:200, a:300, b:1, delete a's 500 lines and insert them again. That leaves a:500, b:1.
6. **Reopening can bring back a blank pane.** A closed pane whose documents were all deleted keeps its turn, and comes back empty, which is NOTES.md's open question. One whose host reported `closed` just before `pane_closed` has its stops, but shows nothing.
7. **The example of saving erases every trail if project/ is away for one run,** as on a disk that isn't mounted. It also overwrites a damaged trails.json, with a warning but no copy.

### What was tried

All of it was through the two demos, and a caller that added the package with `stet add`.

- About 45 short sessions where rules meet: previews with Back, Forward, closing and limits; walks through edits with deletions; swapped and repeated renames; reopening twice; lingering times that are zero, negative or huge; and line 2^56.
- 1.2 million random calls in five panes, on a navigator with Ints as identifiers and on a twin with records. The twin's panes were closed and reopened 88,000 times, and it was restarted now and then. Histories, what was shown, Back and Forward always agreed.
- Handwritten saved texts, with a byte-order mark, the same text twice, repeated, missing and null fields, half a surrogate pair, numbers out of range and equal stops.
- Saving and restoring 100,000 panes, 100,000 documents (0.2 s) and 2 million (4 s), and a deletion that collapses 50,000 equal stops.
- All of README.md's examples. The one on saving also had hidden, linked and non-UTF-8 names, and a file that was cut short.

## 2027-01-07, of 03ac0e0

One bug: a program that imports the package can't be released. The code is the same as in the review above, so that one's bug is still open. Places are written as they are there.

### Bug: README.md's examples fail `stet release`

- **Input.** Run `stet new host tool`, and in it `stet add DIR me/trail`. Make README.md's first example its src/main.stet, unchanged, and remove src/main.tests. Run `stet release`.
- **Right answer.** It writes out/main, which prints `main.c:65`. SPEC.md asks for "a package that other programs import", and `stet release` is how they ship. The same starter is released if it adds the package without calling it.
- **What it did.** After 83 s, with an empty cache and an idle machine, it printed `release: FAILED: 3 claims aren't proved` and released nothing. It named core/stops.stet:132, core/stops.stet:133 and core/trails.stet:459, in deps/me.trail. The example of saving, after `stet needs --fix`, fails on the last of those alone, and so does the first example with Ints as documents. It made no difference to pass `--no-tests`, or to run `stet prove deps` first.
- **Nothing warns of it earlier.** The host's `stet run`, `stet build`, `stet prove` and `stet prove deps` all pass, and so does the package's own `stet release`. For core/trails.stet:459, one run said that it "may be a gap in Stet".

### For the owner to decide

README.md or NOTES.md allows each of these, but each could hurt a user. All were seen.

1. **Back gets stuck on a place past the end of its document.** Restore z:1, a:500, b:1 | c:1, after a was cut to 50 lines while the editor was off. Back gives a:500, so the host shows a:50 and reports that move. That's a jump, which discards b:1 and c:1. Every Back after it gives a:500 again, and z:1 is never reached. README.md warns of such places, but not of this. The last-edit command sticks in the same way if the host reports a cursor that's one column short of the edit, as one that can't rest past a line's end would.
2. **An edit costs the forward stops if the host moves its cursor differently from a stop.** From a:100 | b:1, paste 30 lines at the cursor, and report that the cursor stayed at a:100. That leaves a:130, a:100, with nothing ahead. From a:130 | b:1, move lines 100 to 129 down by one, with the cursor following the selection's end to a:131. That leaves a:100, a:131, with nothing ahead.
3. **The example of saving drops a renamed file's stops before the line where it says to report renames.** Add `renamed("a.c", "z.c", …)` at that comment, run it with `a.c b.c`, rename the file, and run it again. Back has nowhere to go, and the stop is gone from trails.json. README.md says "Don't call a renamed file gone", but the example does.
4. **A measure's settings can't be updated, so one that knows a document's outline goes stale and loses stops.** Let near mean in the same function, with functions at lines 0, 100 and 200. From a:50, a:150, a:250, insert 200 lines at the top. Only a:450 is left, though the three are still in different functions.
5. **With byte offsets, a stop in replaced text can land inside a character.** Put a stop at offset 1 of `ab`, and replace both letters with `é`. Back gives offset 1, and a host that slices its text there panics.
6. **README.md leaves out two things about `max_stops`.** A value of 0 or 1, as from a person's settings, panics. And it limits the edits too, in all panes together, so one replace-all with that many scattered matches pushes out every earlier edit.

### What was tried

All of it was through callers that added the package with `stet add`.

- Releasing a host, and building one for JavaScript and WebAssembly. Those two builds agreed, with 100,000 stops and with lines from 2^53 to just past 2^56.
- 10,000 random sessions of 60 steps, each played again in five ways that should change no answer: counting from 1, starting at line 10^12, with a limit that's never reached, typing a letter at a time, and with unrelated or empty changes and a third pane's moves between the steps. None differed.
- About 30 short sessions in which the host's cursor isn't where the package put it, or a file is renamed and renamed back, minified or reformatted whole.
- Saved texts with a million levels of nesting, a million unknown fields, a number of 20 million digits, trailing zero bytes, and places with too few or too many parts. Each was refused, and all took 0.2 s together.
- Times with 100,000 stops whose names are over 200 bytes (0.05 s to save, 0.14 s to restore), and with a measure that holds the outlines of 20,000 files (2 ms for `history`, 4 ms for a new pane).
