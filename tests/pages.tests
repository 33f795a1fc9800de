// The model's documents. They hold real text, and a position is followed through an edit by looking
// for its character afterward. This shares no code with the package.

pub type Letter = letter | newline

// A line and a column.
pub type Point = (Int, Int)

pub data Page { letters: List<Letter> = [] }

// Returns lines of 0 to 4 letters.
pub fn ragged_lines(count: Int) -> List<Letter> {
  var letters = List<Letter>()
  for line in 0..count {
    letters.grow_by((line * 3 + 4) % 5, :letter)
    letters.push(:newline)
  }

  letters
}

// Returns the offset nearest to this point on its line. A page that's too short gets more lines.
pub fn Page.reach(edit self, line: Int, column: Int) -> Int {
  @letters.append(ragged_lines(max(line - @point_at(@letters.size).0, 0)))
  start = @offset_of((line, 0)) else panic("the page has this line now")
  var offset = start
  while offset < start + column and @letters.get(offset) == :letter { offset += 1 }
  offset
}

// Lengthens the page and its lines until it has every point that `other` has.
pub fn Page.cover(edit self, other: Page) {
  for offset in 0..=other.letters.size {
    (line, column) = other.point_at(offset)
    nearest = @reach(line, column)
    if @point_at(nearest) != (line, column) { @letters.insert(nearest, :letter) }
  }
}

pub fn Page.point_at(self, offset: Int) -> Point {
  var point = (0, 0)
  for letter in @letters[..offset] { point = next_point(point, letter) }
  point
}

fn Page.offset_of(self, wanted: Point) -> Int? {
  var point = (0, 0)
  for offset, letter in @letters {
    if point == wanted { return offset }
    point = next_point(point, letter)
  }

  if point == wanted { @letters.size } else { none }
}

fn next_point(point: Point, letter: Letter) -> Point {
  if letter == :newline { (point.0 + 1, 0) } else { (point.0, point.1 + 1) }
}

// A page before and after an edit.
pub data Revision {
  before: Page,
  after: Page,
  // For each offset afterward, including the page's end, where that character was, unless it's new.
  sources: List<Int?>,
  // What the edit took out, as offsets before it, and what it put in, as offsets after it.
  start: Int,
  end: Int,
  new_start: Int,
  new_end: Int,
}

pub fn Page.replaced(self, start: Int, end: Int, added: [Letter]) -> Revision {
  Revision {
    before: self,
    after: Page { letters: @letters[..start] + added + @letters[end..] },
    sources: offsets(0, start) + added.map(_ => none) + offsets(end, @letters.size + 1),
    start,
    end,
    new_start: start,
    new_end: start + added.size,
  }
}

pub fn Page.moved(self, start: Int, end: Int, new_start: Int) -> Revision {
  rest = offsets(0, start) + offsets(end, @letters.size + 1)
  sources = rest[..new_start] + offsets(start, end) + rest[new_start..]
  Revision {
    before: self,
    after: Page { letters: sources.filter_map(source => @letters.get(try source)) },
    sources,
    start,
    end,
    new_start,
    new_end: new_start + end - start,
  }
}

fn offsets(start: Int, end: Int) -> List<Int?> { List.filled_by(end - start, i => some(start + i)) }

pub fn Revision.follow(self, point: Point) -> Point {
  offset = @before.offset_of(point) else panic("a remembered position isn't in the text")
  if @sources.find(offset) is some(new_offset) { return @after.point_at(new_offset) }

  // Its character is gone. If the new text has no line break, it stays put as long as it's in that.
  if not @after.letters[@new_start..@new_end].has(:newline) {
    return @after.point_at(min(@after.offset_of(point) else @new_end, @new_end))
  }

  // Otherwise it goes to the first of the new text that's on its line, if any is.
  for new_offset in @new_start..=@new_end {
    if @after.point_at(new_offset).0 == point.0 { return @after.point_at(new_offset) }
  }

  @after.point_at(@new_end)
}
