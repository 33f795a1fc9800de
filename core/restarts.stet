// Turns trails into their saved form, and back.

import ./forms { RestoreError, SavedPane, read_places, reads_as, write_places }
import ./places { Place }
import ./stops { Stops, are_apart }
import ./trails { Trail }

pub fn save_trail<Doc: Key + Copy + Owned>(
  trail: Trail<Doc>,
  take name: Text,
  write_doc: fn(Doc) -> Text,
  now: MonotonicTime,
) -> SavedPane {
  stops = trail.settled_stops(now)
  shows_stop = trail.shows_stop(now)

  // The panic lets a host's release prove SavedPane's `where` without the claims of
  // `settled_stops`. The step shows that it's never reached.
  prove if shows_stop { stops.reached > 0 }
  if shows_stop and stops.reached == 0 { panic("a stop that's shown has been reached") }
  SavedPane {
    name,
    reached: write_places(stops.places[..stops.reached], write_doc),
    ahead: write_places(stops.places[stops.reached..], write_doc),
    shows_stop,
  }
}

// `panes` says what each of the saved ones was read back as, and `docs` has those that aren't gone.
pub fn restore_trails<Doc: Key + Copy + Owned, Pane: Key + Copy + Owned>(
  saved: [SavedPane],
  panes: [Pane?],
  docs: Map<Text, Doc>,
  blank: Trail<Doc>,
) -> Map<Pane, Trail<Doc>> fails RestoreError {
  require panes.size == saved.size

  claim fails == any i in 0..panes.size, j in 0..i { panes[i] is not none and panes[i] == panes[j] }
  claim if fails { fails :same_pane }
  claim if succeeds {
    every pane: Pane { result.has(pane) == panes.has(pane) }
  }

  claim if succeeds {
    every _, trail in result { is_newly_restored(trail, docs, blank) }
  }

  claim if succeeds {
    every i, saved_pane in saved {
      if panes[i] is some(pane) { is_as_saved(result[pane], saved_pane, docs) }
    }
  }

  var trails = Map<Pane, Trail<Doc>>()
  for at, saved_pane in saved {
    invariant every pane: Pane { trails.has(pane) == panes[..at].has(pane) }
    invariant every i in 0..at, j in 0..i { panes[i] is none or panes[i] != panes[j] }
    invariant every i in 0..at {
      if panes[i] is some(pane) { is_as_saved(trails[pane], saved[i], docs) }
    }

    pane = panes[at] else continue
    if trails.has(pane) { fail :same_pane }
    trails[pane] = restore_trail(saved_pane, docs, blank)
  }

  trails
}

fn restore_trail<Doc: Key + Copy + Owned>(
  saved: SavedPane,
  docs: Map<Text, Doc>,
  blank: Trail<Doc>,
) -> Trail<Doc> {
  claim is_newly_restored(result, docs, blank) and is_as_saved(result, saved, docs)

  reached = read_places(saved.reached, docs)
  ahead = read_places(saved.ahead, docs)
  stops = Stops.of(reached, ahead, blank.stops.nearness, blank.stops.limit)

  // As after a deletion, a pane shows nothing if the document that it showed is gone.
  shows_stop = saved.shows_stop and saved.reached.last() is some((name, _, _)) and docs.has(name)
  Trail.of(stops, blank.linger, shows_stop)
}

// Whether the trail has the options of `blank`, no preview, and only documents that were read back.
pub spec fn is_newly_restored<Doc: Key + Copy + Owned>(
  trail: Trail<Doc>,
  docs: Map<Text, Doc>,
  blank: Trail<Doc>,
) -> Bool {
  identical(trail.stops.nearness, blank.stops.nearness)
    and trail.stops.limit == blank.stops.limit
    and trail.linger == blank.linger
    and not trail.is_previewing()
    and (every now: MonotonicTime { trail.is_settled(now) })
    and every doc: Doc {
      if trail.mentions(doc) {
        any _, known in docs { known == doc }
      }
    }
}

// Whether the trail is just what was saved, provided that no stop has to be dropped.
pub spec fn is_as_saved<Doc: Key + Copy + Owned>(
  trail: Trail<Doc>,
  saved: SavedPane,
  docs: Map<Text, Doc>,
) -> Bool {
  opaque

  every reached: List<Place<Doc>>, ahead: List<Place<Doc>> {
    if reads_as(saved.reached, reached, docs)
        and reads_as(saved.ahead, ahead, docs)
        and are_apart(reached + ahead, trail.stops.nearness)
        and not (trail.stops.limit is some(room) and reached.size + ahead.size > room) {
      trail.stops.places == reached + ahead
        and trail.stops.reached == reached.size
        and trail.shown() == if saved.shows_stop { reached.last() } else { none }
    }
  }
}
