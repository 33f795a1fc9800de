// Runs a session far longer than a person's through the built package, with no limit on stops, and
// prints what each kind of call costs.

import trail { Edit, Navigator, Place, Position, StopLimit, within_lines }
import ./support/timing { time }

const jumps = 100_000
const keystrokes = 200
const matches = 100_000

fn place_of(jump: Int) -> Place<Text> { Place("src/file_{jump / 1000}.c", jump % 1000 * 20) }

// Reports it as README.md says to, with only the last replacement as the person's edit.
fn replace_all(max_stops: StopLimit?) {
  var navigator = Navigator<Text, Int>.new(within_lines(10), 2s, max_stops)
  now = Clock.monotonic()
  navigator.edited(
    0,
    "b",
    Edit.insert(Position { line: 20 }, Position { line: 20, column: 1 }),
    now,
  )
  navigator.visited(0, Place("c", 1), now)
  for i in 0..matches {
    start = Position { line: i * 12 }
    change = Edit.replace(start, Position { ..start, column: 3 }, Position { ..start, column: 5 })
    if i < matches - 1 {
      navigator.changed("a", change, now)
    } else {
      navigator.edited(0, "a", change, now)
    }
  }

  took = Clock.monotonic() - now
  Console.print("replace-all: {took.ms()} ms")
  if took >= 1s { panic("that should take under a second") }
  for expected in [some(Place<Text>("a", 1_199_988, 5)), Place("b", 20, 1), none] {
    if navigator.go_to_last_edit(0, now) != expected { panic("an edit was lost or made up") }
  }
}

fn main() -> u8 {
  var navigator = Navigator<Text, Int>.new(within_lines(10))
  now = Clock.monotonic()
  time("jump", jumps, i => navigator.visited(0, place_of(i), now))
  time("back", jumps - 1, _ => { _ = navigator.go_back(0, now) })
  if navigator.shown(0) != place_of(0) { panic("Back didn't reach the first stop") }
  time("forward", jumps - 1, _ => { _ = navigator.go_forward(0, now) })

  time("landing", jumps, i => navigator.landed(0, Position { line: 30_000 + i * 20 }))
  navigator.landed(0, place_of(jumps - 1).position)

  letter = Edit.insert(Position { line: 5 }, Position { line: 5, column: 1 })
  time("keystroke", keystrokes, _ => {
    navigator.edited(0, "src/file_99.c", letter, now) catch e { panic("{e}") }
  })

  everything = Edit.delete(Position { line: 0 }, Position { line: 20_000 })
  time("emptying a file", 100, i => {
    navigator.changed("src/file_{i}.c", everything, now) catch e { panic("{e}") }
  })

  if navigator.history(0, now).reached.size != 100 { panic("each file should have one stop left") }

  replace_all(100)
  replace_all(none)
  0
}
