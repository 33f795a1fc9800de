// Back, forward and last-edit navigation through documents that keep changing.

pub module

import ./core/edits
import ./core/places

pub type Position = places.Position
pub type Place<Doc> = places.Place<Doc>
pub type Measure<Doc> = places.Measure<Doc>
pub type Edit = edits.Edit
pub type Replacement = edits.Replacement
pub type Move = edits.Move
