// The last step of `Navigator.follow`: if each trail has followed a change, so has each history.

part of trail

proof fn histories_follow_trails<Doc: Key + Copy + Owned, Pane: Key + Copy + Owned>(
  before: Navigator<Doc, Pane>,
  after: Navigator<Doc, Pane>,
  change: Change<Doc>,
  now: MonotonicTime,
) {
  require every pane: Pane { after.trails.has(pane) == before.trails.has(pane) }
  require every pane, trail in after.trails {
    if before.trails[pane].settled_stops(now) returns _ {
      trail.has_followed(before.trails[pane], change, now)
    }
  }

  claim after.has_followed(before, change, now)

  prove every pane: Pane {
    if before.history(pane, now) returns earlier and after.history(pane, now) returns later {
      later.row().has_followed(earlier.row(), change, after.nearness)
    }
  } by {
    if after.trails.get(pane) is some(trail) {
      spec settled = before.trails[pane].settled_stops(now)
      prove trail.has_followed(before.trails[pane], change, now)
      prove trail.settled_stops(now).row().has_followed(settled.row(), change, after.nearness)
      prove identical(after.history(pane, now).row(), trail.settled_stops(now).row())
      prove identical(before.history(pane, now).row(), settled.row())
    } else {
      prove after.history(pane, now).row().places.size == 0
      prove before.history(pane, now).row().places.size == 0
    }
  }
}
