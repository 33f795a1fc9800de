// The form of a saved navigator, which is one JSON object. Nothing follows its closing brace, so no
// shorter beginning of it can be read.
//
// Hosts keep these texts, so don't change what a version means. Add another, and go on reading this
// one. Every version has to be an object with `form` and `version`.

import json { Json }
import ./places { Place }

const form_name = "trail"
const form_version = 1

// A document, a line and a column. Each place spells out its document, since with a table of them a
// short text could stand for more copies of a long identifier than fit in memory.
pub type SavedPlace = (Text, Size, Size)

pub data SavedPane {
  name: Text,
  reached: List<SavedPlace>,
  ahead: List<SavedPlace>,
  // Whether the pane shows the last of the reached stops. Otherwise it shows nothing.
  shows_stop: Bool,
} where not shows_stop or reached.size > 0

pub data Saved {
  form: Text,
  version: Int,
  panes: List<SavedPane>,
  // These are oldest first.
  edits: List<SavedPlace>,
}

Saved is Json { is_saved = true }

// What every version of the form has.
data Header is Json { form: Text, version: Int }

pub type RestoreError =
  // The text is damaged or cut short, or isn't a saved navigator.
  | damaged
  // A later version of the package saved it, in a form that this one can't read.
  | later_version
  // Two saved panes were read back as the same pane.
  | same_pane

RestoreError is Shown {
  fn text(self) -> Text {
    match self {
      :damaged => "the text is damaged, or isn't a saved navigator"
      :later_version => "the navigator was saved by a later version"
      :same_pane => "two saved panes were read back as the same pane"
    }
  }
}

// Whether this is the text that `encode` writes for `saved`.
pub spec fn is_saved_text(text: [u8], saved: Saved) -> Bool {
  json.spells(text, saved) and saved.form == form_name and saved.version == form_version
}

pub fn encode(take panes: List<SavedPane>, take edits: List<SavedPlace>) -> Text {
  claim is_saved_text(result, Saved {
    form: form_name,
    version: form_version,
    panes: old panes,
    edits: old edits,
  })

  json.encode(Saved { form: form_name, version: form_version, panes, edits })
}

pub fn decode(text: [u8]) -> Saved fails RestoreError {
  claim every saved: Saved {
    if is_saved_text(text, saved) { succeeds and result == saved }
  }

  if (json.decode_strict<Saved>(text) catch _ { none }) is some(saved)
      and saved.form == form_name
      and saved.version == form_version {
    return saved
  }

  // A later version may have any other fields, so only these two can tell it from damage.
  header = json.decode<Header>(text) catch _ { fail :damaged }
  fail if header.form == form_name and header.version > form_version {
    :later_version
  } else {
    :damaged
  }
}

pub fn write_places<Doc: Owned>(
  places: [Place<Doc>],
  write_doc: fn(Doc) -> Text,
) -> List<SavedPlace> {
  claim result.size == places.size

  places.map(place => (write_doc(place.doc), place.position.line, place.position.column))
}

// Asks the host about each document, and returns those that aren't gone. It's asked only once, so
// that a document can't be gone for just some of its places.
pub fn Saved.read_docs<Doc: Owned>(self, read_doc: fn(Str) -> Doc?) -> Map<Text, Doc> {
  Map.of_pairs(@doc_names().filter_map(name => (name, try read_doc(name))))
}

pub fn Saved.doc_names(self) -> List<Text> {
  claim every place in @edits { result.has(place.0) }
  claim every pane in @panes {
    (every place in pane.reached { result.has(place.0) })
      and every place in pane.ahead { result.has(place.0) }
  }

  places = @panes.flat_map(pane => pane.reached + pane.ahead) + @edits
  prove every pane in @panes {
    every place in pane.reached + pane.ahead { places.has(place) }
  }

  Set.of(places.map(place => place.0)).keys()
}

// Returns the places whose documents aren't gone.
pub fn read_places<Doc: Key + Copy + Owned>(
  saved: [SavedPlace],
  docs: Map<Text, Doc>,
) -> List<Place<Doc>> {
  claim every place in result {
    any _, doc in docs { doc == place.doc }
  }

  claim if every place in saved { docs.has(place.0) } { reads_as(saved, result, docs) }

  saved.filter_map(((name, line, column)) => Place(try docs.get(name), line, column))
}

// Whether these are the saved places, with none gone.
pub spec fn reads_as<Doc: Key + Copy + Owned>(
  saved: [SavedPlace],
  places: [Place<Doc>],
  docs: Map<Text, Doc>,
) -> Bool {
  saved.size == places.size and every i, place in places {
    docs.get(saved[i].0) == place.doc
      and saved[i].1 == place.position.line
      and saved[i].2 == place.position.column
  }
}
