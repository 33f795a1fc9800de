// Runs a session far longer than a person's through the built package, with no limit on stops, and
// prints what each kind of call costs.

import trail { Edit, Navigator, Place, Position, within_lines }

const jumps = 100_000
const keystrokes = 200

fn time(label: Str, count: Int, work: fn(Int)) {
  start = Clock.monotonic()
  for i in 0..count { work(i) }
  Console.print("{label}: {(Clock.monotonic() - start).micros() * 1000 / count} ns each")
}

fn place_of(jump: Int) -> Place<Text> { Place("src/file_{jump / 1000}.c", jump % 1000 * 20) }

fn main() -> u8 {
  var navigator = Navigator<Text, Int>.new(within_lines(10))
  now = Clock.monotonic()
  time("jump", jumps, i => navigator.visited(0, place_of(i), now))
  time("back", jumps - 1, _ => { _ = navigator.go_back(0, now) })
  if navigator.shown(0) != place_of(0) { panic("Back didn't reach the first stop") }
  time("forward", jumps - 1, _ => { _ = navigator.go_forward(0, now) })

  letter = Edit.insert(Position { line: 5 }, Position { line: 5, column: 1 })
  time("keystroke", keystrokes, _ => {
    navigator.edited(0, "src/file_99.c", letter, now) catch e { panic("{e}") }
  })

  everything = Edit.delete(Position { line: 0 }, Position { line: 20_000 })
  time("emptying a file", 100, i => {
    navigator.changed("src/file_{i}.c", everything, now) catch e { panic("{e}") }
  })

  if navigator.history(0, now).reached.size != 100 { panic("each file should have one stop left") }
  0
}
