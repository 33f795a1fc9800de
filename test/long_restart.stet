// Saves and restores 100,000 stops through the built package, in several shapes, and checks that
// each takes under a second.

import trail { Navigator, Place, StopLimit, within_lines }

const stops = 100_000

type Editor = Navigator<Text, Int>

// Returns a navigator whose stops are spread evenly over this many documents and panes.
fn after_jumps(docs: Int, panes: Int, now: MonotonicTime) -> Editor {
  var editor = Editor.new(within_lines(10))
  for jump in 0..stops {
    doc = "workspace/services/billing/src/invoices/file_{jump * docs / stops}.c"
    editor.visited(jump % panes, Place(doc, jump * 20, 7), now)
  }

  editor
}

fn within_a_second<T>(label: Str, work: fn() -> T) -> T {
  start = Clock.monotonic()
  result = work()
  took = Clock.monotonic() - start
  Console.print("{label}: {took.ms()} ms")
  if took >= 1s { panic("that should take under a second") }
  result
}

fn restored(text: Str, near: Size, max_stops: StopLimit?) -> Editor {
  Editor.restore(
    text,
    doc => doc,
    pane => pane.to_int(),
    within_lines(near),
    2s,
    max_stops,
  ) catch e {
    panic("{e}")
  }
}

fn main() -> u8 {
  now = Clock.monotonic()
  for (docs, panes) in [(100, 1), (stops, 1), (100, stops)] {
    Console.print("{docs} documents in {panes.with_noun("pane", "panes")}")
    before = after_jumps(docs, panes, now)
    text = within_a_second("  saving", () => before.save(doc => doc, pane => "{pane}", now))
    after = within_a_second("  restoring", () => restored(text, 10, none))
    for pane in 0..panes {
      if after.history(pane, now) != before.history(pane, now) { panic("a history changed") }
    }

    cut = within_a_second("  restoring with collapses and a limit", () => restored(text, 50, 100))
    if cut.history(0, now).reached.size != min(stops / panes, 100) { panic("the limit was missed") }
  }

  0
}
