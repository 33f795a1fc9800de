// The terms that the claims in trail.stet and the laws in proved.stet are stated in. None of this
// runs in a host.

part of trail

spec fn History.row<Doc: Key + Copy + Owned>(self) -> Row<Doc> {
  Row { places: @reached + @ahead, reached: @reached.size }
}

// Whether the navigator remembers any place in this document. It's only for claims.
pub spec fn Navigator.mentions(self, doc: Doc) -> Bool {
  @edit_sites.mentions(doc)
    or (any _, walk in @walks { walk.place?.doc == doc })
    or @closed_panes_mention(doc)
    or any _, trail in @trails { trail.mentions(doc) }
}

spec fn Navigator.closed_panes_mention(self, doc: Doc) -> Bool {
  any trail in @closed_trails { trail.mentions(doc) }
}

// Whether two places are near each other by the host's measure. It's only for claims.
pub spec fn Navigator.is_near(self, a: Place<Doc>, b: Place<Doc>) -> Bool { @nearness.joins(a, b) }

// The places of the person's edits, oldest first.
internal spec fn Navigator.edit_places(self) -> [Place<Doc>] { @edit_sites.row().places }

// What the pane shows, or none if that's a preview that hasn't lingered by `now`.
internal spec fn Navigator.shown_stop(self, pane: Pane, now: MonotonicTime) -> Place<Doc>? {
  is_brief = @trails.get(pane) is some(trail) and trail.lingers_at() is some(time) and now < time
  if is_brief { none } else { @shown(pane) }
}

// Where the time of the pane's preview started.
internal spec fn Navigator.anchor(self, pane: Pane) -> Place<Doc>? {
  (try @trails.get(pane)).anchor()
}

// Whether the pane shows a preview that's still brief at `now`, over exactly these stops.
internal spec fn Navigator.is_glancing(
  self,
  pane: Pane,
  now: MonotonicTime,
  history: History<Doc>,
) -> Bool {
  @trails.get(pane) is some(trail)
    and trail.lingers_at() is some(time)
    and now < time
    and trail.stops.places[..trail.stops.reached] == history.reached
    and trail.stops.places[trail.stops.reached..] == history.ahead
}

// Whether the edit would push a remembered place past the largest line or column.
spec fn Navigator.would_overflow(self, doc: Doc, change: Edit) -> Bool {
  (any site in @edit_sites.all { overflows(site.place, doc, change) })
    or (any _, walk in @walks { walk.place is some(place) and overflows(place, doc, change) })
    or (any trail in @closed_trails {
      any stop in trail.stops.places { overflows(stop, doc, change) }
    })
    or any _, trail in @trails {
      (any stop in trail.stops.places { overflows(stop, doc, change) })
        or (trail.shown() is some(shown) and overflows(shown, doc, change))
        or (trail.anchor() is some(anchor) and overflows(anchor, doc, change))
    }
}

spec fn overflows<Doc: Key + Copy + Owned>(place: Place<Doc>, doc: Doc, change: Edit) -> Bool {
  place.doc == doc and change.follow(place.position) is none
}

// Whether everything that was remembered in `before` has been carried through the change.
spec fn Navigator.has_applied(
  self,
  before: Navigator<Doc, Pane>,
  change: Change<Doc>,
  now: MonotonicTime,
) -> Bool {
  @has_followed(before, change, now)
    and @has_spared(before, change)
    and @has_carried_closed_panes(before, change)
    and @has_carried_edits(before, change)
    and @has_kept_walks(before)
}

// Whether each pane's history is what it was in `before`, with its stops carried through the
// change.
spec fn Navigator.has_followed(
  self,
  before: Navigator<Doc, Pane>,
  change: Change<Doc>,
  now: MonotonicTime,
) -> Bool {
  opaque

  every pane: Pane {
    if before.history(pane, now) returns earlier and @history(pane, now) returns later {
      later.row().has_followed(earlier.row(), change, @nearness)
    }
  }
}

// Whether the same panes can be reopened as in `before`, each carried through the change.
spec fn Navigator.has_carried_closed_panes(
  self,
  before: Navigator<Doc, Pane>,
  change: Change<Doc>,
) -> Bool {
  @closed_trails.size == before.closed_trails.size
    and every i, trail in @closed_trails { trail.has_carried(before.closed_trails[i], change) }
}

spec fn Navigator.has_carried_edits(
  self,
  before: Navigator<Doc, Pane>,
  change: Change<Doc>,
) -> Bool {
  @edit_sites.row().has_followed(before.edit_sites.row(), change, @nearness)
    and @edit_sites.has_kept_numbers(before.edit_sites, change)
}

// Whether each walk through the edits goes on from the one that it had reached in `before`.
spec fn Navigator.has_kept_walks(self, before: Navigator<Doc, Pane>) -> Bool {
  every pane: Pane {
    if before.reached_edit(pane) is some(number) { @reached_edit(pane) == number }
  }
}

// Whether each trail in which the change moves nothing is exactly as it was in `before`.
spec fn Navigator.has_spared(self, before: Navigator<Doc, Pane>, change: Change<Doc>) -> Bool {
  every pane, trail in before.trails {
    if trail.is_clear_of(change) { @trails.has(pane) and identical(@trails[pane], trail) }
  }
}

// The navigator as it would be if the person had accepted the pane's preview of this document, if
// it has one. It's only for claims.
fn Navigator.accepting(self, pane: Pane, doc: Doc, now: MonotonicTime) -> Navigator<Doc, Pane> {
  var accepted = copy self
  if @is_previewing(pane) and @shown(pane) is some(place) and place.doc == doc {
    accepted.visited(pane, place, now)
  }

  accepted
}

spec fn Navigator.differs_only_in(self, pane: Pane, before: Navigator<Doc, Pane>) -> Bool {
  every other: Pane {
    if other != pane {
      identical(@trails.get(other), before.trails.get(other))
        and @walks.get(other) == before.walks.get(other)
    }
  }
}

// Whether it has the panes that were read back, with their trails and the edits just as they were
// saved wherever none has to be dropped.
internal spec fn Navigator.is_restored(
  self,
  saved: Saved,
  docs: Map<Text, Doc>,
  panes: [Pane?],
) -> Bool {
  opaque

  has_panes = every pane: Pane { @trails.has(pane) == panes.has(pane) }
  has_trails = every i, saved_pane in saved.panes {
    if panes.get(i) is some(some(pane)) and @trails.get(pane) is some(trail) {
      is_as_saved(trail, saved_pane, docs) and every now: MonotonicTime { trail.is_settled(now) }
    }
  }

  has_edits = every places: List<Place<Doc>> {
    if forms.reads_as(saved.edits, places, docs) and stops.are_apart(places, @nearness) {
      @edit_places() == places.last_items(@max_stops else places.size)
    }
  }

  has_panes and has_trails and has_edits
}
