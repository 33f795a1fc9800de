// Plays a short editing session, and prints where each command goes.

import trail { Edit, Navigator, Place, Position, within_lines }

type Pane = left | right

fn report(command: Str, target: Place<Text>?) {
  match target {
    some(place) => Console.print("{command}: {place.doc}, line {place.position.line}")
    none => Console.print("{command}: nowhere to go")
  }
}

fn main() {
  var navigator = Navigator<Text, Pane>.new(within_lines(10))

  // The person types a word, moves down a little, and then chases a reference.
  navigator.visited(:left, Place("main.c", 40), Clock.monotonic())
  word = Edit.insert(Position { line: 40 }, Position { line: 40, column: 5 })
  navigator.edited(:left, "main.c", word, Clock.monotonic())
  navigator.visited(:left, Place("main.c", 43), Clock.monotonic())
  navigator.visited(:left, Place("old.c", 7), Clock.monotonic())
  navigator.visited(:left, Place("parse.c", 120), Clock.monotonic())
  navigator.previewed(:left, Place("lex.h", 3), Clock.monotonic())
  navigator.visited(:left, Place("lex.c", 88), Clock.monotonic())

  // Meanwhile, a pull deletes one file, renames another, and adds 25 lines to the top of a third.
  navigator.deleted("old.c", Clock.monotonic())
  navigator.renamed("parse.c", "parser.c", Clock.monotonic())
  header = Edit.insert(Position { line: 0 }, Position { line: 25 })
  navigator.changed("main.c", header, Clock.monotonic())

  for _ in 0..3 { report("Back", navigator.go_back(:left, Clock.monotonic())) }
  report("Forward", navigator.go_forward(:left, Clock.monotonic()))
  report("Last edit", navigator.go_to_last_edit(:right, Clock.monotonic()))
}
