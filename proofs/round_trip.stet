// The steps of `save_then_restore`, for identifiers that are Ints and are written as decimals.

part of proved

fn decimal(id: Int) -> Text {
  claim result.to_int() == id

  "{id}"
}

fn read_decimal(name: Str) -> Int? { name.to_int() }

spec fn are_written_as(places: [Place<Int>], saved: [SavedPlace]) -> Bool {
  saved.size == places.size and every i, place in places {
    saved[i].0.to_int() == place.doc
      and saved[i].1 == place.position.line
      and saved[i].2 == place.position.column
  }
}

spec fn is_pane_written_as(trail: Trail<Int>, now: MonotonicTime, saved: SavedPane) -> Bool {
  opaque

  saved.shows_stop == trail.shows_stop(now)
    and if trail.settled_stops(now) returns settled {
      are_written_as(settled.places[..settled.reached], saved.reached)
        and are_written_as(settled.places[settled.reached..], saved.ahead)
    }
}

// Whether `saved` has the edits, and each pane as it would be listed at `now`.
spec fn is_written_as(editor: Editor, now: MonotonicTime, saved: Saved) -> Bool {
  are_written_as(editor.edit_places(), saved.edits)
    and saved.panes.size == editor.trails.size
    and every i, entry in editor.trails.entry_list() {
      saved.panes[i].name.to_int() == entry.key
        and is_pane_written_as(entry.value, now, saved.panes[i])
    }
}

fn save_as_decimals(editor: Editor, now: MonotonicTime) -> Text {
  claim any saved: Saved {
    forms.is_saved_text(result, saved) and is_written_as(editor, now, saved)
  }

  editor.save(decimal, decimal, now)
}

// Whether `docs` has each document that the saved places name.
spec fn are_all_read(saved: Saved, docs: Map<Text, Int>) -> Bool {
  (every place in saved.edits { docs.get(place.0) == place.0.to_int() })
    and every pane in saved.panes {
      (every place in pane.reached { docs.get(place.0) == place.0.to_int() })
        and every place in pane.ahead { docs.get(place.0) == place.0.to_int() }
    }
}

proof fn documents_are_read(saved: Saved) {
  claim are_all_read(saved, saved.read_docs(read_decimal))
}

proof fn panes_are_read(editor: Editor, now: MonotonicTime, saved: Saved, panes: [Int?]) {
  require is_written_as(editor, now, saved)
  require panes.size == saved.panes.size
    and every i, pane in panes { pane == saved.panes[i].name.to_int() }

  claim every i in 0..panes.size, j in 0..i { panes[i] != panes[j] }
  claim every pane: Int { panes.has(pane) == editor.trails.has(pane) }
  claim every i in 0..panes.size {
    panes[i] is some(pane)
      and editor.trails.has(pane)
      and is_pane_written_as(editor.trails[pane], now, saved.panes[i])
  }
}

proof fn trail_comes_back(
  editor: Editor,
  restored: Editor,
  now: MonotonicTime,
  later: MonotonicTime,
  saved: Saved,
  docs: Map<Text, Int>,
  panes: [Int?],
  pane: Int,
) {
  require restored.is_restored(saved, docs, panes) and are_all_read(saved, docs)
  require identical(restored.nearness, editor.nearness) and restored.max_stops == editor.max_stops
  require panes.size == saved.panes.size and panes.has(pane) == editor.trails.has(pane)
  require every i in 0..panes.size {
    panes[i] is some(each)
      and editor.trails.has(each)
      and is_pane_written_as(editor.trails[each], now, saved.panes[i])
  }

  claim if editor.history(pane, now) returns before
      and restored.history(pane, later) returns after {
    after == before and restored.shown(pane) == editor.shown_stop(pane, now)
  }

  if panes.find(pane) is some(i) and editor.trails[pane].settled_stops(now) returns settled {
    spec trail = restored.trails[pane]
    prove is_pane_written_as(editor.trails[pane], now, saved.panes[i])
    prove restarts.is_as_saved(trail, saved.panes[i], docs) and trail.is_settled(later)
    prove forms.reads_as(saved.panes[i].reached, settled.places[..settled.reached], docs)
    prove forms.reads_as(saved.panes[i].ahead, settled.places[settled.reached..], docs)
    prove settled.places[..settled.reached] + settled.places[settled.reached..] == settled.places
    prove trail.stops.places == settled.places and trail.stops.reached == settled.reached
    prove trail.shown()
      == if editor.trails[pane].shows_stop(now) {
        settled.places.get(settled.reached - 1)
      } else {
        none
      }
  }
}

proof fn edits_come_back(
  editor: Editor,
  restored: Editor,
  now: MonotonicTime,
  saved: Saved,
  docs: Map<Text, Int>,
  panes: [Int?],
) {
  require restored.is_restored(saved, docs, panes) and are_all_read(saved, docs)
  require identical(restored.nearness, editor.nearness) and restored.max_stops == editor.max_stops
  require is_written_as(editor, now, saved)

  claim restored.edit_places() == editor.edit_places()
}
