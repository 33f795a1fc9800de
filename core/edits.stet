// Edits to one document, and where each one leaves a remembered position.

import ./places { Position }

// What was between `start` and `old_end` is now between `start` and `new_end`. An insertion has
// `old_end == start`, and a deletion has `new_end == start`.
pub data Replacement {
  start: Position,
  old_end: Position,
  new_end: Position,
  first_column: Size = 0,
} where start <= old_end and start <= new_end

// What was between `start` and `end` was taken out whole, and now begins at `new_start`, which is a
// position in the document as it is after the move.
pub data Move { start: Position, end: Position, new_start: Position } where start <= end

pub type Edit = replacement(Replacement) | move(Move)

pub fn Edit.insert(start: Position, end: Position) -> Edit {
  require start <= end

  Edit.replace(start, start, end)
}

pub fn Edit.delete(start: Position, end: Position) -> Edit {
  require start <= end

  Edit.replace(start, end, start)
}

// A position in the old text may go to the start of its line, so a host whose columns count from 1
// has to say so. `insert`, `delete` and `move_text` work either way.
pub fn Edit.replace(
  start: Position,
  old_end: Position,
  new_end: Position,
  first_column: Size = 0,
) -> Edit {
  require start <= old_end and start <= new_end

  :replacement(Replacement { start, old_end, new_end, first_column })
}

pub fn Edit.move_text(start: Position, end: Position, new_start: Position) -> Edit {
  require start <= end

  :move(Move { start, end, new_start })
}

// Where the person was working: at the end of what they wrote, or the start of what they moved.
pub fn Edit.site(self) -> Position {
  match self {
    :replacement(replacement) => replacement.new_end
    :move(move) => move.new_start
  }
}

// Returns where the content at `position` is after the edit, or none if that's past the largest
// line or column.
pub fn Edit.follow(self, position: Position) -> Position? {
  claim if @is_modest() and is_modest(position) { result is not none }

  match self {
    :replacement(replacement) => replacement.follow(position)
    :move(move) => move.follow(position)
  }
}

// No real document comes close to this limit, and no edit within it runs out of room.
spec fn is_modest(position: Position) -> Bool { max(position.line, position.column) <= 1 << 54 }

spec fn Edit.is_modest(self) -> Bool {
  match self {
    :replacement(replacement) => is_modest(replacement.new_end)
    :move(move) => is_modest(move.start) and is_modest(move.end) and is_modest(move.new_start)
  }
}

fn Replacement.follow(self, position: Position) -> Position? {
  claim if position < @start { result == position }
  claim if @start <= position < @old_end { result is some(moved) and @start <= moved <= @new_end }
  claim if position >= @old_end and result is some(moved) { moved >= @new_end }

  if position < @start { return position }
  if position >= @old_end { return carried(position, @old_end, @new_end) }

  // The content is gone. Staying put keeps stops apart when a formatter replaces a whole file,
  // which is a single line to a host that has only offsets.
  if @start.line == @new_end.line { return min(position, @new_end) }

  // The lengths of the new lines aren't known, so only their starts are sure to exist.
  if position.line == @start.line {
    @start
  } else {
    min(Position { line: position.line, column: @first_column }, @new_end)
  }
}

fn Move.follow(self, position: Position) -> Position? {
  if @start <= position < @end { return carried(position, @start, @new_start) }

  after_cut = if position < @start { position } else { try carried(position, @end, @start) }
  if after_cut < @new_start { return after_cut }
  carried(after_cut, @new_start, try carried(@end, @start, @new_start))
}

// Returns where `position` ends up when the text that runs to it from `anchor` is put at `target`.
fn carried(position: Position, anchor: Position, target: Position) -> Position? {
  require anchor <= position

  if position.line == anchor.line {
    Position { ..target, column: try Size.of(target.column + (position.column - anchor.column)) }
  } else {
    Position { ..position, line: try Size.of(target.line + (position.line - anchor.line)) }
  }
}
