// What can happen to a document, and what that does to a remembered place.

import ./edits { Edit }
import ./places { Place, Position }

pub type Change<Doc: Key + Copy + Owned> = edited(Doc, Edit) | renamed(Doc, Doc) | deleted(Doc)

// Whether the change does away with this document. A rename does so to one that had the new name.
pub fn Change.removes(self, doc: Doc) -> Bool {
  match self {
    :edited(_, _) => false
    :renamed(old_name, new_name) => doc == new_name and doc != old_name
    :deleted(deleted) => doc == deleted
  }
}

// Whether the change moves, renames or removes this place.
pub fn Change.affects(self, place: Place<Doc>) -> Bool {
  claim result != @spares(place)

  match self {
    :edited(doc, change) => place.doc == doc and change.follow(place.position) != place.position
    :renamed(old_name, new_name) => (place.doc == old_name) != (place.doc == new_name)
    :deleted(doc) => place.doc == doc
  }
}

// Whether the place would stay within the largest line and column.
pub fn Change.has_room_for(self, place: Place<Doc>) -> Bool {
  not (self is :edited(doc, change) and place.doc == doc and change.follow(place.position) is none)
}

// Updates a place whose document the change doesn't remove.
pub fn Change.adjust(self, edit place: Place<Doc>) {
  claim @removes((old place).doc) or @carry(old place) == place

  @shift(place.doc, edit place.position)
  if self is :renamed(old_name, new_name) and place.doc == old_name { place.doc = new_name }
}

// Updates a position in `doc`.
pub fn Change.shift(self, doc: Doc, edit position: Position) {
  if self is :edited(edited, change) and doc == edited {
    position = change.follow(position) else panic("an edit is checked for room first")
  }
}

// Where the content at `place` is after the change, or none if its document is gone. Claims use
// this and not `removes`, so that a slip there can't excuse a lost stop.
pub spec fn Change.carry(self, place: Place<Doc>) -> Place<Doc>? {
  match self {
    :edited(doc, change)
      if place.doc == doc and change.follow(place.position) is some(position) => Place {
        doc,
        position,
      }
    :renamed(old_name, new_name) if place.doc == old_name => Place { ..place, doc: new_name }
    :renamed(_, doc) | :deleted(doc) if place.doc == doc => none
    else => place
  }
}

pub spec fn Change.carry_optional(self, place: Place<Doc>?) -> Place<Doc>? {
  if place is some(present) { @carry(present) } else { none }
}

pub spec fn Change.spares(self, place: Place<Doc>) -> Bool {
  @has_room_for(place) and @carry(place) == place
}

// Whether a place may be remembered in `doc` after the change, given whether one was before it.
pub spec fn Change.allows_mention(self, doc: Doc, was_mentioned: Bool) -> Bool {
  match self {
    :renamed(_, new_name) if doc == new_name => true
    :renamed(gone, _) | :deleted(gone) if doc == gone => false
    else => was_mentioned
  }
}
