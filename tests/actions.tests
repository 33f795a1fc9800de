// What can happen in a session, and several mixes to draw it from.

import random
import ./model { Pane, Ruler }
import ./pages { Letter }

pub type Doc = Int where 0 <= it < 3
pub type Line = Int where 0 <= it < 16
pub type Column = Int where 0 <= it < 5
pub type SpanSize = Int where 0 <= it < 32
pub type Letters = List<Letter> where it.size < 32

// Some text that may begin and end in the middle of a line.
pub data Span { doc: Doc, line: Line, column: Column, size: SpanSize }

pub type Limit = Int where 2 <= it <= 6

// What the host says when it restores: what each document and pane is read back as, and its
// options.
pub data Restart { docs: [Doc?; 3], panes: [Pane?; 2], ruler: Ruler, limit: Limit? }

// The person's edit is reported with `edited`, and a tool's with `changed`.
pub type Author = tool | person

pub type Action =
  | visit(Doc, Line, Column)
  | step(Line, Column)
  | land(Line, Column)
  | preview(Doc, Line, Column)
  | peek(Line, Column)
  | insert(Doc, Line, Line, Author)
  | cut(Doc, Line, Line, Author)
  | replace(Span, Letters, Author)
  | move(Span, u8, Author)
  | rename(Doc, Doc)
  | delete(Doc)
  | close(Doc)
  | close_pane
  | reopen_pane
  | back
  | forward
  | last_edit
  | wait
  | linger
  | save
  | restart_as_before
  | restart(Restart)

pub type Step = (Pane, Action)

// Draws the right pane one time in `one_in`, and otherwise the left.
pub fn random_pane(edit rng: random.Rng, one_in: Int = 2) -> Pane {
  if rng.below(one_in) == 0 { :right } else { :left }
}

pub fn random_action(edit rng: random.Rng) -> Action {
  (doc, line, column) = (rng.below(3), rng.below(16), rng.below(5))
  author: Author = if rng.below(2) == 0 { :person } else { :tool }
  span = Span { doc, line, column, size: rng.below(32) }
  match rng.below(126) {
    0..=24 => :visit(doc, line, column)
    25..=36 => :step(line, column)
    37..=48 => :preview(doc, line, column)
    49..=52 => :insert(doc, line, rng.below(8), author)
    53..=57 => :cut(doc, line, rng.below(8), author)
    58 => :rename(doc, rng.below(3))
    59 => :delete(doc)
    60..=61 => :close(doc)
    62 => :close_pane
    63..=75 => :back
    76..=83 => :forward
    84..=89 => :last_edit
    90..=93 => :peek(line, column)
    94..=97 => :replace(span, List.filled_by(rng.below(24), _ => random_letter(edit rng)), author)
    98..=101 => :move(span, u8(rng.below(256)), author)
    102..=105 => :linger
    106..=107 => :reopen_pane
    108..=115 => :land(line, column)
    else => :wait
  }
}

fn random_letter(edit rng: random.Rng) -> Letter {
  if rng.below(3) == 0 { :newline } else { :letter }
}

pub fn random_command(edit rng: random.Rng) -> Action {
  match rng.below(8) {
    0 => :back
    1 => :forward
    2..=4 => :last_edit
    5 => :insert(rng.below(3), rng.below(16), rng.below(2), :person)
    else => random_action(edit rng)
  }
}

pub fn random_glance(edit rng: random.Rng) -> Action {
  match rng.below(10) {
    0..=3 => :peek(rng.below(16), rng.below(5))
    4..=5 => :wait
    6 => :insert(rng.below(3), rng.below(16), rng.below(4), :tool)
    else => random_action(edit rng)
  }
}

pub fn random_walk_step(edit rng: random.Rng) -> Action {
  match rng.below(20) {
    0..=8 => :last_edit
    9..=11 => :cut(rng.below(3), rng.below(16), rng.below(12), :tool)
    12 => :rename(rng.below(3), rng.below(3))
    13 => :delete(rng.below(3))
    14..=17 => :land(rng.below(16), rng.below(5))
    else => random_action(edit rng)
  }
}

pub fn random_restart(edit rng: random.Rng) -> Restart {
  var docs: [Doc?; 3] = [0, 1, 2], panes: [Pane?; 2] = [:left, :right]
  for edit doc in docs {
    if rng.below(3) == 0 { doc = Doc.of(rng.below(5)) }
  }

  if rng.below(4) == 0 { panes.swap(0, 1) }
  if rng.below(4) == 0 { panes[rng.below(2)] = none }
  Restart {
    docs,
    panes,
    ruler: Ruler.all[rng.below(Ruler.all.size)],
    limit: Limit.of(rng.below(10)),
  }
}
