// The form of a saved navigator, which is one JSON object. Nothing follows its closing brace, so no
// shorter beginning of it can be read.
//
// Hosts keep these texts, so don't change what a version means. Add another, and go on reading this
// one. Every version has to be an object with `form` and `version`.

import json { Json }
import ./places { Place }

const form_name = "trail"
const form_version = 1

// A document, a line and a column. Each place spells out its document, since with a table of them a
// short text could stand for more copies of a long identifier than fit in memory.
pub type SavedPlace = (Text, Size, Size)

pub data SavedPane {
  name: Text,
  reached: List<SavedPlace>,
  ahead: List<SavedPlace>,
  // Whether the pane shows the last of the reached stops. Otherwise it shows nothing.
  shows_stop: Bool,
} where not shows_stop or reached.size > 0

pub data Saved {
  form: Text,
  version: Int,
  panes: List<SavedPane>,
  // These are oldest first.
  edits: List<SavedPlace>,
}

Saved is Json { is_saved = true }

pub fn encode(take panes: List<SavedPane>, take edits: List<SavedPlace>) -> Text {
  json.encode(Saved { form: form_name, version: form_version, panes, edits })
}

pub fn write_place<Doc: Owned>(place: Place<Doc>, write_doc: fn(Doc) -> Text) -> SavedPlace {
  (write_doc(place.doc), place.position.line, place.position.column)
}
