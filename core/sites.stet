// The places where the person has edited, and a pane's walk back through them.

import ./changes { Change }
import ./places { Nearness, Place }
import ./stops { Row, StopLimit }

// A later edit has a higher number, which it keeps whatever happens to the others.
pub data Site<Doc: Owned> { place: Place<Doc>, number: Int }

// These are oldest first, and no two neighbors are near each other.
pub type Sites<Doc: Key + Copy + Owned> {
  pub readonly nearness: Nearness<Doc>,
  limit: StopLimit?,
  pub readonly all: List<Site<Doc>> = [],
  next_number: Int = 0,
}
  claim are_in_order(@all) and every site in @all { site.number < @next_number }
  claim are_apart(@all, @nearness)
  claim if @limit is some(limit) { @all.size <= limit }

spec fn are_in_order<Doc: Key + Copy + Owned>(sites: [Site<Doc>]) -> Bool {
  every i in 0..sites.size, j in 0..i { sites[j].number < sites[i].number }
}

spec fn are_apart<Doc: Key + Copy + Owned>(sites: [Site<Doc>], nearness: Nearness<Doc>) -> Bool {
  every i in 1..sites.size { not nearness.joins(sites[i - 1].place, sites[i].place) }
}

pub spec fn Sites.mentions(self, doc: Doc) -> Bool {
  any site in @all { site.place.doc == doc }
}

pub spec fn Sites.row(self) -> Row<Doc> {
  Row { places: @all.map(site => site.place), reached: @all.size }
}

pub fn Sites.new(take nearness: Nearness<Doc>, limit: StopLimit?) -> Sites<Doc> {
  Sites { nearness, limit }
}

// Adds the latest edit, which takes the place of those just before it that it's near.
pub fn Sites.record(edit self, place: Place<Doc>) {
  claim @all.last()?.place == place and identical(@nearness, old @nearness)
  claim every doc: Doc {
    if @mentions(doc) { (old self).mentions(doc) or doc == place.doc }
  }

  while @all.last() is some(last) and @nearness.joins(last.place, place) { _ = @all.pop() }
  if @limit == @all.size { _ = @all.remove(0) }
  @all.push(Site { place, number: @next_number })
  @next_number += 1
}

// Returns the latest edit that isn't exactly at `shown`, and is older than the one with `number`.
pub fn Sites.latest_before(self, number: Int?, shown: Place<Doc>?) -> Site<Doc>? {
  end = @all.partition_point(site => site.number < (number else @next_number))
  @all[..end].last_where(site => site.place != shown)
}

pub fn Sites.has_room_for(self, change: Change<Doc>) -> Bool {
  @all.all(site => change.has_room_for(site.place))
}

// Adjusts the sites for a change. Neighbors that it brings together collapse into the later one.
pub fn Sites.follow(edit self, change: Change<Doc>) {
  claim @row().has_followed((old self).row(), change, @nearness)
  claim identical(@nearness, old @nearness)

  @all.retain(site => not change.removes(site.place.doc))
  for edit site in @all { change.adjust(edit site.place) }
  collapse(edit @all, @nearness)
}

fn collapse<Doc: Key + Copy + Owned>(edit sites: List<Site<Doc>>, nearness: Nearness<Doc>) {
  // Most changes bring nothing together, and then no place has to be copied.
  if every i in 1..sites.size { not nearness.joins(sites[i - 1].place, sites[i].place) } { return }

  var kept = List<Site<Doc>>()
  for site in reverse sites {
    if not (kept.last() is some(later) and nearness.joins(site.place, later.place)) {
      kept.push(site)
    }
  }

  kept.reverse()
  sites = kept
}

// How far a pane has gone back through the edits.
pub data Walk<Doc: Key + Copy + Owned> {
  // The number of the edit that it has reached, which may be gone by now.
  reached: Int,
  // Where that left the pane, unless the document is gone. It isn't looked up by the number, since
  // the edit may have collapsed into one at another place.
  place: Place<Doc>?,
}

pub fn Walk.has_room_for(self, change: Change<Doc>) -> Bool {
  not (@place is some(place) and not change.has_room_for(place))
}

pub fn Walk.follow(edit self, change: Change<Doc>) {
  if @place is some(place) and change.removes(place.doc) { @place = none }
  if edit @place is some(place) { change.adjust(edit place) }
}
