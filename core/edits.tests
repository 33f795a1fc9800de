fn at(line: Size, column: Size) -> Position { Position { line, column } }

test "an insertion pushes along what's at or after it" {
  typed = Edit.insert(at(5, 4), at(7, 1))
  expect typed.follow(at(5, 3)) == at(5, 3)
  expect typed.follow(at(5, 4)) == at(7, 1)
  expect typed.follow(at(5, 9)) == at(7, 6)
  expect typed.follow(at(6, 9)) == at(8, 9)
}

test "a position in deleted text goes to where that text was" {
  cut = Edit.delete(at(5, 4), at(9, 2))
  expect cut.follow(each(at(5, 4), at(5, 8), at(7, 0), at(9, 1), at(9, 2))) == at(5, 4)
  expect cut.follow(at(9, 3)) == at(5, 5)
}

test "a position in rewritten text keeps its line while there is one" {
  formatted = Edit.replace(at(0, 0), at(100, 0), at(80, 3))
  expect formatted.follow(at(40, 17)) == at(40, 0)
  expect formatted.follow(at(90, 17)) == at(80, 3)
}

test "a moved block takes its positions with it" {
  moved = Edit.move_text(at(10, 0), at(20, 0), at(50, 0))
  expect moved.follow(at(12, 7)) == at(52, 7)
  expect moved.follow(at(20, 0)) == at(10, 0)
  expect moved.follow(at(60, 0)) == at(60, 0)
}

test "nothing is pushed past the largest line or column" {
  expect Edit.insert(at(0, 0), at(1, 0)).follow(at(1 << 56, 0)) is none
  expect Edit.insert(at(0, 0), at(0, 1)).follow(at(0, 1 << 56)) is none
}

// The tests below edit real text, and look for each character where `follow` says that it went.
type Letter = letter | newline
type Page = List<Letter> where it.size <= 12

// Lines and columns count from `first`.
fn position_in(page: [Letter], offset: Int, first: Size) -> Position {
  var line = first, column = first
  for letter in page[..offset] {
    if letter == :newline {
      line += 1
      column = first
    } else {
      column += 1
    }
  }

  at(line, column)
}

test "a replacement agrees with real text" (head: Page, removed: Page, added: Page, tail: Page) {
  first = each(0, 1)
  before = head + removed + tail
  after = head + added + tail
  (old_end, new_end) = (head.size + removed.size, head.size + added.size)
  change = Edit.replace(
    position_in(before, head.size, first),
    position_in(before, old_end, first),
    position_in(after, new_end, first),
    first_column: first,
  )

  for offset in 0..=before.size {
    moved = change.follow(position_in(before, offset, first))
    if offset < head.size {
      expect moved == position_in(after, offset, first)
    } else if offset >= old_end {
      expect moved == position_in(after, offset - old_end + new_end, first)
    } else {
      expect any inside in head.size..=new_end { moved == position_in(after, inside, first) }
    }
  }
}

test "a move agrees with real text" (head: Page, block: Page, tail: Page, pick: u8) {
  first = each(0, 1)
  before = head + block + tail
  end = head.size + block.size

  // These are the old offsets in their new order, including that of the document's end.
  var order = List.filled_by(before.size + 1, offset => offset)
  order.remove_range(head.size, end)
  new_start = Int(pick) % order.size
  for offset in reverse head.size..end { order.insert(new_start, offset) }

  after = order[..before.size].map(offset => before[offset])
  change = Edit.move_text(
    position_in(before, head.size, first),
    position_in(before, end, first),
    position_in(after, new_start, first),
  )

  for new_offset, offset in order {
    expect change.follow(position_in(before, offset, first))
      == position_in(after, new_offset, first)
  }
}
