// Places in documents, and what it means for two of them to be near each other.

// A point in a document. The host chooses the units, and whether they start at 0 or 1, which
// `Edit.replace` has to be told. One that has only offsets can keep to line 0.
pub data Position { line: Size, column: Size = 0 }

Position is Ordered

pub data Place<Doc: Owned> { doc: Doc, position: Position }

pub fn Place.new(take doc: Doc, line: Size, column: Size = 0) -> Place<Doc> {
  Place { doc, position: Position { line, column } }
}

// The host's measure of nearness. It's asked about two different positions in one document, with
// the earlier one first.
pub type Measure<Doc> = fn(Doc, Position, Position) -> Bool

// A ready-made measure, for which positions are near if they're at most `lines` lines apart.
pub fn within_lines<Doc>(lines: Size) -> Measure<Doc> { are_within_lines(_, _, _, lines) }

fn are_within_lines<Doc>(_doc: Doc, earlier: Position, later: Position, lines: Size) -> Bool {
  later.line - earlier.line <= lines
}

// Wraps the host's measure so that, however it's written, a place is near itself, and the order of
// two places doesn't matter. Back and Forward rely on both to undo each other.
pub data Nearness<Doc: Equal + Owned> { measure: Measure<Doc> }

pub fn Nearness.joins(self, a: Place<Doc>, b: Place<Doc>) -> Bool {
  claim if a == b { result }
  claim if a.doc != b.doc { not result }

  if a.doc != b.doc { return false }
  if a.position == b.position { return true }
  if a.position < b.position {
    @measure(a.doc, a.position, b.position)
  } else {
    @measure(a.doc, b.position, a.position)
  }
}
