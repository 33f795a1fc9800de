// Keeps the trails from one run to the next. Each run visits the given files in project/, and
// prints where Back would go. README.md shows this program.

import io
import trail { Navigator, Place, within_lines }

const project: Path = "project"

type Pane = left | right
type Trails = Navigator<Text, Pane>

fn load_trails() -> Trails {
  if not io.exists("trails.json") { return Trails.new(within_lines(10)) }
  text = io.read("trails.json")

  // Every file is read back, since one that's missing may only have been renamed.
  Trails.restore(text, name => name, Pane.from_name, within_lines(10)) catch :damaged {
    Log.line("trails.json is damaged, so the trails start afresh")
    Trails.new(within_lines(10))
  }
}

fn as_text(navigator: Trails) -> Text {
  navigator.save(doc => doc, pane => pane.name, Clock.monotonic())
}

// Restoring asks about each file that's remembered, under the name that it has by now.
fn without_gone_files(navigator: Trails) -> Trails {
  Trails.restore(
    as_text(navigator),
    name => if is_gone(name) { none } else { name },
    Pane.from_name,
    within_lines(10),
    navigator.linger,
    navigator.max_stops,
  )
}

// A file may still be there if its name can't be checked, or if the project's folder is away.
fn is_gone(name: Str) -> Bool {
  (not io.exists(project.resolve_inside(name)) and io.stat(project)?.kind == :folder) catch _ {
    false
  }
}

fn main() {
  // Any other failure ends the run, so that a later version's trails aren't overwritten.
  var navigator = load_trails()

  // Here an editor would report what changed while it was off, by `changed` and `renamed`.

  // Only after that is a missing file known to be gone.
  navigator = without_gone_files(navigator)

  for name in Env.args() {
    navigator.visited(:left, Place("{name}", 1), Clock.monotonic())
  }

  Console.print("Back: {navigator.back_target(:left)?.doc else "nowhere to go"}")

  io.save("trails.json", as_text(navigator))
}
