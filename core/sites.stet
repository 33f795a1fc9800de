// The places where the person has edited, and a pane's walk back through them.

import ./changes { Change }
import ./places { Nearness, Place }
import ./stops { Row, StopLimit }

// A later edit has a higher number, which it keeps whatever happens to the others.
pub data Site<Doc: Owned> { place: Place<Doc>, number: Int }

// Whether a walk that has reached this number may still offer the site to a pane that's at `shown`.
pub spec fn Site.is_due<Doc: Key + Copy + Owned>(self, reached: Int?, shown: Place<Doc>?) -> Bool {
  @place != shown and not (reached is some(number) and @number >= number)
}

// These are oldest first, and no two neighbors are near each other.
pub type Sites<Doc: Key + Copy + Owned> {
  pub readonly nearness: Nearness<Doc>,
  pub readonly limit: StopLimit?,
  pub readonly all: List<Site<Doc>> = [],
  next_number: Int = 0,
}
  claim are_in_order(@all) and every site in @all { site.number < @next_number }
  claim are_apart(@all, @nearness)
  claim if @limit is some(limit) { @all.size <= limit }

spec fn are_in_order<Doc: Key + Copy + Owned>(sites: [Site<Doc>]) -> Bool {
  every i in 0..sites.size, j in 0..i { sites[j].number < sites[i].number }
}

spec fn are_apart<Doc: Key + Copy + Owned>(sites: [Site<Doc>], nearness: Nearness<Doc>) -> Bool {
  every i in 1..sites.size { not nearness.joins(sites[i - 1].place, sites[i].place) }
}

pub spec fn Sites.mentions(self, doc: Doc) -> Bool {
  any site in @all { site.place.doc == doc }
}

pub spec fn Sites.row(self) -> Row<Doc> {
  Row { places: @all.map(site => site.place), reached: @all.size }
}

// Whether each site is one from `before` with its number, carried through the change, and each one
// that's missing went with its document or is near a later one.
pub spec fn Sites.has_kept_numbers(self, before: Sites<Doc>, change: Change<Doc>) -> Bool {
  opaque

  invents_none = every kept in @all {
    any site in before.all {
      site.number == kept.number and change.carry(site.place) == kept.place
    }
  }

  loses_none = every site in before.all {
    if change.carry(site.place) is some(place) { covers(@all, place, site.number, @nearness) }
  }

  invents_none and loses_none
}

spec fn covers<Doc: Key + Copy + Owned>(
  sites: [Site<Doc>],
  place: Place<Doc>,
  number: Int,
  nearness: Nearness<Doc>,
) -> Bool {
  any site in sites { site.number >= number and nearness.joins(site.place, place) }
}

pub fn Sites.new(take nearness: Nearness<Doc>, limit: StopLimit?) -> Sites<Doc> {
  Sites { nearness, limit }
}

// Makes the sites of edits at any places, oldest first. Neighbors that are near collapse, as after
// a change, and then the latest are kept.
pub fn Sites.of(
  places: [Place<Doc>],
  take nearness: Nearness<Doc>,
  limit: StopLimit?,
) -> Sites<Doc> {
  claim identical(result.nearness, old nearness) and result.limit == limit
  claim result.all.last()?.place == places.last()
  claim every site in result.all { places.has(site.place) }
  claim if stops.are_apart(places, result.nearness) {
    result.row().places == places.last_items(limit else places.size)
  }

  var all = List.filled_by(places.size, number => Site { place: places[number], number })
  collapse(edit all, nearness)
  if limit is some(room) and all.size > room { all.remove_range(0, all.size - room) }
  Sites { nearness, limit, all, next_number: places.size }
}

// Adds the latest edit, which takes the place of those just before it that it's near.
pub fn Sites.record(edit self, place: Place<Doc>) {
  claim @all.last()?.place == place and identical(@nearness, old @nearness)
  claim every doc: Doc {
    if @mentions(doc) { (old self).mentions(doc) or doc == place.doc }
  }

  while @all.last() is some(last) and @nearness.joins(last.place, place) { _ = @all.pop() }
  if @limit == @all.size { _ = @all.remove(0) }
  @all.push(Site { place, number: @next_number })
  @next_number += 1
}

// Returns the latest edit that isn't exactly at `shown`, and is older than the one with `number`.
pub fn Sites.latest_before(self, number: Int?, shown: Place<Doc>?) -> Site<Doc>? {
  claim if result is some(site) { @all.has(site) and site.is_due(number, shown) }
  claim every site in @all {
    if site.is_due(number, shown) { result is some(latest) and latest.number >= site.number }
  }

  end = @all.partition_point(site => site.number < (number else @next_number))
  @all[..end].last_where(site => site.place != shown)
}

pub fn Sites.has_room_for(self, change: Change<Doc>) -> Bool {
  @all.all(site => change.has_room_for(site.place))
}

// Adjusts the sites for a change. Neighbors that it brings together collapse into the later one.
pub fn Sites.follow(edit self, change: Change<Doc>) {
  claim @row().has_followed((old self).row(), change, @nearness)
  claim @has_kept_numbers(old self, change) and identical(@nearness, old @nearness)
  claim every doc: Doc {
    if @mentions(doc) { change.allows_mention(doc, (old self).mentions(doc)) }
  }

  @all.retain(site => not change.removes(site.place.doc))
  spec survivors = @all
  prove if (old @all).last() is some(last) and not change.removes(last.place.doc) {
    survivors.last() == last
  }

  prove if every site in old @all { not change.removes(site.place.doc) } { survivors == old @all }
  for edit site in @all { change.adjust(edit site.place) }
  prove every i, site in survivors {
    change.carry(site.place) == @all[i].place and site.number == @all[i].number
  }

  spec before = (old self).row().places
  prove every i, site in old @all { before[i] == site.place }
  prove if survivors == old @all {
    every i, site in @all { change.carry(before[i]) == site.place }
  }

  collapse(edit @all, @nearness)
  prove every kept in @all {
    any stop in before { change.carry(stop) == kept.place }
  }

  prove every kept in @row().places {
    any stop in before { change.carry(stop) == kept }
  }
}

fn collapse<Doc: Key + Copy + Owned>(edit sites: List<Site<Doc>>, nearness: Nearness<Doc>) {
  proved require are_in_order(sites)

  claim are_in_order(sites) and are_apart(sites, nearness) and sites.size <= old sites.size
  claim if are_apart(old sites, nearness) { sites == old sites }
  claim sites.last() == (old sites).last()
  claim every site in old sites { covers(sites, site.place, site.number, nearness) }
  claim every site in sites { (old sites).has(site) }

  // Most changes bring nothing together, and then no place has to be copied.
  if every i in 1..sites.size { not nearness.joins(sites[i - 1].place, sites[i].place) } { return }

  var kept = List<Site<Doc>>()
  for at, site in reverse sites {
    invariant every later in kept { sites[at..].has(later) }
    invariant every done in sites[at..] { covers(kept, done.place, done.number, nearness) }

    if not (kept.last() is some(later) and nearness.joins(site.place, later.place)) {
      kept.push(site)
    }
  }

  kept.reverse()
  sites = kept
}

// How far a pane has gone back through the edits.
pub data Walk<Doc: Key + Copy + Owned> {
  // The number of the edit that it has reached, which may be gone by now.
  reached: Int,
  // Where that left the pane, unless the document is gone. It isn't looked up by the number, since
  // the cursor may have landed elsewhere, or the edit collapsed into one at another place.
  place: Place<Doc>?,
}

pub fn Walk.has_room_for(self, change: Change<Doc>) -> Bool {
  not (@place is some(place) and not change.has_room_for(place))
}

pub fn Walk.follow(edit self, change: Change<Doc>) {
  claim @reached == old @reached
  claim @place == change.carry_optional(old @place)

  if @place is some(place) and change.removes(place.doc) { @place = none }
  if edit @place is some(place) { change.adjust(edit place) }
}
