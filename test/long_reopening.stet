// Closes and reopens ten panes of 100,000 stops each through the built package, with changes in
// between, and prints what each kind of call costs.

import trail { Edit, Navigator, Place, Position, within_lines }
import ./support/timing { time }

const panes = 10
const stops = 100_000

fn place_of(pane: Int, jump: Int) -> Place<Text> {
  Place("src/file_{jump / 1000}.c", jump % 1000 * 20 + pane)
}

fn main() -> u8 {
  var navigator = Navigator<Text, Int>.new(within_lines(10))
  now = Clock.monotonic()
  for pane in 0..panes {
    for jump in 0..stops { navigator.visited(pane, place_of(pane, jump), now) }
  }

  var never_closed = copy navigator
  time("closing", panes, pane => navigator.pane_closed(pane, now))

  new_line = Edit.insert(Position { line: 0 }, Position { line: 1 })
  time("adding a line", 100, i => {
    navigator.changed("src/file_{i}.c", new_line, now) catch e { panic("{e}") }
  })

  for i in 0..100 { never_closed.changed("src/file_{i}.c", new_line, now) }
  navigator.deleted("src/file_50.c", now)
  never_closed.deleted("src/file_50.c", now)

  time("reopening", panes, i => {
    _ = navigator.reopen_pane(panes - 1 - i) catch e { panic("{e}") }
  })

  for pane in 0..panes {
    if navigator.history(pane, now) != never_closed.history(pane, now) {
      panic("closing a pane made a difference to its history")
    }
  }

  0
}
