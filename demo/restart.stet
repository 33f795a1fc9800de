// Keeps the trails from one run to the next. Each run visits the given files in project/, and
// prints where Back would go. README.md shows this program.

import io
import trail { Navigator, Place, within_lines }

const project: Path = "project"

type Pane = left | right
type Trails = Navigator<Text, Pane>

fn load_trails() -> Trails {
  if not io.exists("trails.json") { return Trails.new(within_lines(10)) }
  text = io.read("trails.json")
  Trails.restore(text, find_file, Pane.from_name, within_lines(10)) catch :damaged {
    Log.line("trails.json is damaged, so the trails start afresh")
    Trails.new(within_lines(10))
  }
}

// A file that can't be checked just now may still be there, so it keeps its stops.
fn find_file(name: Str) -> Text? {
  path = try project.inside(name)
  if io.exists(path) catch _ { true } { name } else { none }
}

fn main() {
  // Any other failure ends the run, so that a later version's trails aren't overwritten.
  var navigator = load_trails()

  // Here an editor would report what changed while it was off, by `changed` and `renamed`.
  for name in Env.args() {
    navigator.visited(:left, Place("{name}", 1), Clock.monotonic())
  }

  Console.print("Back: {navigator.back_target(:left)?.doc else "nowhere to go"}")

  io.save("trails.json", navigator.save(doc => doc, pane => pane.name, Clock.monotonic()))
}
