// Back, forward and last-edit navigation through documents that keep changing.
//
// The host tells a Navigator what has happened, by the methods whose names are in the past tense.
// `reopen_pane` and those that begin with `go_` return the place to show, and take it as shown.
// That may be past its document's end or inside a character, so say where the cursor `landed`.
// The package reads no clock and sets no timer, so the host passes in `Clock.monotonic()` as `now`.
// Even a change to a document needs that, to tell whether a preview had become a stop by then.
//
// The terms that the claims use, such as `mentions` and `has_followed`, are defined in terms.stet.

pub module

// A host's release proves the guards again, for its own types. So none may need the prover of
// claims: rest it on a `where`, a `require` or a claim that's only about sizes and cases.
must only panic explicitly

part terms, proofs/histories

import ./core/changes { Change }
import ./core/edits
import ./core/forms { Saved, read_places, write_places }
import ./core/places { Nearness }
import ./core/restarts { is_as_saved, restore_trails, save_trail }
import ./core/sites { Site, Sites, Walk }
import ./core/stops { Row }
import ./core/trails { Trail }

pub type Position = places.Position
pub type Place<Doc: Owned> = places.Place<Doc>
pub type Measure<Doc> = places.Measure<Doc>
pub type Edit = edits.Edit
pub type Replacement = edits.Replacement
pub type Move = edits.Move
pub type StopLimit = stops.StopLimit
pub type RestoreError = forms.RestoreError

const max_closed_panes = 10

// A ready-made measure, for which positions are near if they're at most `lines` lines apart.
pub fn within_lines<Doc>(lines: Size) -> Measure<Doc> { places.within_lines(lines) }

// Doc and Pane are the host's own identifiers. A pane's trail begins when it first shows a place.
pub type Navigator<Doc: Key + Copy + Owned, Pane: Key + Copy + Owned> {
  internal readonly nearness: Nearness<Doc>,
  pub readonly linger: Duration,
  pub readonly max_stops: StopLimit?,
  internal readonly trails: Map<Pane, Trail<Doc>> = Map(),
  // The trails of the panes that can be reopened, with the one that was closed last at the end.
  internal readonly closed_trails: List<Trail<Doc>> = [],
  // Where the person has edited, in any pane.
  edit_sites: Sites<Doc>,
  walks: Map<Pane, Walk<Doc>> = Map(),
}
  claim every _, trail in @trails {
    identical(trail.stops.nearness, @nearness)
      and trail.linger == @linger
      and trail.stops.limit == @max_stops
  }
  claim every trail in @closed_trails {
    identical(trail.stops.nearness, @nearness)
      and trail.linger == @linger
      and trail.stops.limit == @max_stops
      and trail.is_settled_for_good()
  }
  claim @closed_trails.size <= max_closed_panes
  claim identical(@edit_sites.nearness, @nearness) and @edit_sites.limit == @max_stops

// A preview becomes a stop once it has stayed near where it started for `linger`. With `max_stops`,
// each pane keeps only that many of its latest stops, and the navigator that many edit sites.
pub fn Navigator.new(
  take measure: Measure<Doc>,
  linger: Duration = 2s,
  max_stops: StopLimit? = none,
) -> Navigator<Doc, Pane> {
  claim result.linger == linger and result.max_stops == max_stops
  claim identical(result.nearness.measure, measure) and every doc: Doc { not result.mentions(doc) }

  nearness = Nearness { measure }
  Navigator { nearness, linger, max_stops, edit_sites: Sites.new(nearness, max_stops) }
}

// The person is now at `place`. Report each of their moves: one that's near the last only moves the
// current stop, and any other is a jump, which adds a stop and discards the forward ones.
pub fn Navigator.visited(edit self, pane: Pane, place: Place<Doc>, now: MonotonicTime) {
  // After a jump, Back returns to exactly where the person was.
  claim if (old self).shown(pane) is some(start)
      and not (old self).is_previewing(pane)
      and not @is_near(start, place) {
    @back_target(pane) == start
  }

  claim @shown(pane) == place and not @is_previewing(pane)
  claim @differs_only_in(pane, old self)

  @end_walk_unless_at(pane, place)
  @get_or_start_trail(pane).visit(place, now)
}

// The cursor really landed at `position`, in the document that the pane shows. Report this in place
// of a visit when it isn't where a command or an edit put it. It's a small step however far it
// goes, and a walk through the edits goes on. It does nothing to a preview.
pub fn Navigator.landed(edit self, pane: Pane, position: Position) {
  claim if (old self).shown(pane) is some(start)
      and not (old self).is_previewing(pane)
      and start.position != position {
    @shown(pane) == Place { ..start, position } and not @is_previewing(pane)
  } else {
    identical(self, old self)
  }

  claim @has_kept_walks(old self) and identical(@edit_sites, old @edit_sites)
  claim @differs_only_in(pane, old self)

  edit trail = @trails.get(pane) else return
  start = trail.shown() else return
  if trail.is_previewing() or start.position == position { return }
  trail.step_to(position)
  if edit @walks.get(pane) is some(walk) and walk.place == start { walk.place = trail.shown() }
}

// The pane shows `place` in passing, as when stepping through search results. Report moves within
// a preview this way too, and `visited` once the person accepts it or returns to where they were.
pub fn Navigator.previewed(edit self, pane: Pane, place: Place<Doc>, now: MonotonicTime) {
  claim @shown(pane) == place and @is_previewing(pane)
  claim @differs_only_in(pane, old self)

  @get_or_start_trail(pane).preview(place, now)
}

// An edit would have pushed a remembered place past line or column 2^56. Nothing was changed.
pub data OutOfRange {}

OutOfRange is Shown {
  fn text(self) -> Text {
    "the edit would move a place past the largest line or column"
  }
}

// The person edited a document in this pane. That's a change, as below, which also makes a last
// edit and keeps a preview of the document. Afterward, report where the cursor `landed`.
pub fn Navigator.edited(edit self, pane: Pane, doc: Doc, change: Edit, now: MonotonicTime)
    fails OutOfRange {
  claim fails == (old self).would_overflow(doc, change)
  claim if fails { identical(self, old self) }
  claim if succeeds { @walks.is_empty() }
  claim if succeeds { @has_carried_closed_panes(old self, :edited(doc, change)) }
  claim if succeeds { not (@is_previewing(pane) and @shown(pane)?.doc == doc) }
  claim if succeeds {
    @has_followed((old self).accepting(pane, doc, now), :edited(doc, change), now)
  }

  claim if succeeds {
    @has_spared((old self).accepting(pane, doc, now), :edited(doc, change))
  }

  @check_room(:edited(doc, change))
  if @is_previewing(pane) and @shown(pane) is some(place) and place.doc == doc {
    @visited(pane, place, now)
  }

  @follow(:edited(doc, change), now)
  @edit_sites.record(Place { doc, position: change.site() })
  @walks.clear()
}

// Something else changed a document, such as a formatter or a collaborator. Places in it follow
// their content, in every pane.
pub fn Navigator.changed(edit self, doc: Doc, change: Edit, now: MonotonicTime) fails OutOfRange {
  claim fails == (old self).would_overflow(doc, change)
  claim if fails { identical(self, old self) }
  claim if succeeds { @has_applied(old self, :edited(doc, change), now) }

  @check_room(:edited(doc, change))
  @follow(:edited(doc, change), now)
}

// If another document had the new name, it counts as deleted. So report each rename once, and a
// save by way of a temporary file with `changed`, or not at all if the text is the same.
pub fn Navigator.renamed(edit self, old_name: Doc, new_name: Doc, now: MonotonicTime) {
  claim @has_applied(old self, :renamed(old_name, new_name), now)
  claim old_name == new_name or not @mentions(old_name)

  @follow(:renamed(old_name, new_name), now)
}

// The document no longer exists, so every place in it is forgotten.
pub fn Navigator.deleted(edit self, doc: Doc, now: MonotonicTime) {
  claim @has_applied(old self, :deleted(doc), now)
  claim not @mentions(doc)

  @follow(:deleted(doc), now)
}

// The document was closed in this pane, but still exists. Its stops stay, so Back may reopen it.
pub fn Navigator.closed(edit self, pane: Pane, doc: Doc, now: MonotonicTime) {
  claim @shown(pane)?.doc != doc
  claim @differs_only_in(pane, old self)

  if edit @trails.get(pane) is some(trail) { trail.close(doc, now) }
}

// The pane is gone, and so is its walk through the edits. Its identifier is free at once. If it has
// a stop, its trail is kept for `reopen_pane`, and goes on following changes.
pub fn Navigator.pane_closed(edit self, pane: Pane, now: MonotonicTime) {
  claim not @trails.has(pane) and not @walks.has(pane)
  claim @differs_only_in(pane, old self)

  // This is README.md's number and not `max_closed_panes`, so that a slip there fails the proof.
  spec promised_panes = 10
  spec kept_trails = (old @closed_trails).last_items(promised_panes - 1)

  // A pane with a stop joins those that were closed last, and any other doesn't count.
  claim if (old self).history(pane, now).row().places.is_empty() {
    identical(@closed_trails, old @closed_trails)
  } else {
    @closed_trails.last() is some(trail)
      and identical(@closed_trails[..@closed_trails.size - 1], kept_trails)
      and identical(trail.stops.row(), (old self).history(pane, now).row())
      and trail.shown() == (old self).shown_stop(pane, now)
  }

  _ = @walks.swap_remove(pane)
  var trail = @trails.swap_remove(pane) else return
  trail.settle_for_good(now)
  if trail.is_empty() { return }
  if @closed_trails.size == max_closed_panes { _ = @closed_trails.remove(0) }
  @closed_trails.push(trail)
}

// Why a pane wasn't reopened. Nothing was changed.
pub type ReopenError =
  // There's no pane to reopen.
  | no_closed_pane
  // There is one, but the given pane has a stop or shows a place.
  | pane_in_use

ReopenError is Shown {
  fn text(self) -> Text {
    match self {
      :no_closed_pane => "there's no pane to reopen"
      :pane_in_use => "the pane is in use"
    }
  }
}

// Brings back the pane that was closed last, as `pane`, and returns the place that it shows, if
// any. Asking again brings back the one before, as far as the ten latest.
pub fn Navigator.reopen_pane(edit self, pane: Pane) -> Place<Doc>? fails ReopenError {
  spec is_in_use = (old self).shown(pane) is not none
    or ((old @trails).get(pane) is some(given) and given.stops.places.size > 0)
  claim if (old @closed_trails).is_empty() {
    fails :no_closed_pane
  } else if is_in_use {
    fails :pane_in_use
  } else {
    succeeds
  }

  claim if fails { identical(self, old self) }
  claim if succeeds {
    @trails.get(pane) is some(trail) and identical(@closed_trails + [trail], old @closed_trails)
  }

  claim if succeeds {
    result == @shown(pane) and not @is_previewing(pane) and not @walks.has(pane)
  }

  claim @differs_only_in(pane, old self)

  if @closed_trails.is_empty() { fail :no_closed_pane }
  if @trails.get(pane) is some(trail) and not trail.is_empty() { fail :pane_in_use }

  // A pane whose documents were all deleted is free, but may be partway through a walk.
  _ = @walks.swap_remove(pane)
  @trails[pane] = @closed_trails.remove(@closed_trails.size - 1)
  @shown(pane)
}

// Goes to the latest earlier stop that isn't near what the pane shows. If there's none, nothing
// changes.
pub fn Navigator.go_back(edit self, pane: Pane, now: MonotonicTime) -> Place<Doc>? {
  claim result == (old self).back_target(pane)
  claim if result is some(target) and (old self).shown(pane) is some(start) {
    not (old self).is_near(target, start)
  }

  claim if result is none { identical(self, old self) } else { @shown(pane) == result }
  claim @differs_only_in(pane, old self)

  edit trail = try @trails.get(pane)
  target = try trail.go_back(now)
  @end_walk_unless_at(pane, target)
  target
}

// Goes to the first forward stop that isn't near what the pane shows, or to the brief preview that
// Back has just left. If there's neither, nothing changes.
pub fn Navigator.go_forward(edit self, pane: Pane, now: MonotonicTime) -> Place<Doc>? {
  claim result == (old self).forward_target(pane, now)
  claim if result is none { identical(self, old self) } else { @shown(pane) == result }
  claim @differs_only_in(pane, old self)

  edit trail = try @trails.get(pane)
  target = try trail.go_forward(now)
  @end_walk_unless_at(pane, target)
  target
}

// Visits the place of the person's latest edit, or the one before if the pane is exactly there.
// Asking again in that pane goes on to earlier edits, until there are none, and then nothing
// changes. `changed`, `renamed` and `deleted` don't start that walk again.
pub fn Navigator.go_to_last_edit(edit self, pane: Pane, now: MonotonicTime) -> Place<Doc>? {
  claim if result is some(site) {
    @shown(pane) == site and not @is_previewing(pane) and (old self).shown(pane) != site
  } else {
    identical(self, old self)
  }

  // It goes to an edit that's older than the one that the walk had reached, and skips none.
  spec reached = (old self).reached_edit(pane)
  spec shown = (old self).shown(pane)
  claim if result is some(place) {
    any site in @edit_sites.all {
      site.place == place and site.is_due(reached, shown) and @reached_edit(pane) == site.number
    }
  }

  claim every site in @edit_sites.all {
    if site.is_due(reached, shown) {
      result is not none and @reached_edit(pane) is some(number) and number >= site.number
    }
  }

  // It's a visit, so Back undoes it.
  claim if result is some(site)
      and (old self).shown(pane) is some(start)
      and not (old self).is_previewing(pane)
      and not @is_near(start, site) {
    @back_target(pane) == start
  }

  claim identical(@edit_sites, old @edit_sites) and @differs_only_in(pane, old self)

  Site { place, number } = try @edit_sites.latest_before(@reached_edit(pane), @shown(pane))
  @get_or_start_trail(pane).visit(place, now)
  @walks[pane] = Walk { reached: number, place }
  place
}

// Where `go_back` would go, for a button's state or its tooltip.
pub fn Navigator.back_target(self, pane: Pane) -> Place<Doc>? {
  (try @trails.get(pane)).back_target()
}

// Where `go_forward` would go.
pub fn Navigator.forward_target(self, pane: Pane, now: MonotonicTime) -> Place<Doc>? {
  (try @trails.get(pane)).forward_target(now)
}

pub fn Navigator.shown(self, pane: Pane) -> Place<Doc>? { (try @trails.get(pane)).shown() }

// Whether what the pane shows came as a preview. After `go_forward`, this says how to open it.
pub fn Navigator.is_previewing(self, pane: Pane) -> Bool {
  @trails.get(pane) is some(trail) and trail.is_previewing()
}

// A pane's stops, oldest first, as a history menu would list them.
pub data History<Doc: Owned> {
  // These end with the stop that the pane is at, or else the one that it last left.
  reached: List<Place<Doc>> = [],
  ahead: List<Place<Doc>> = [],
}

pub fn Navigator.history(self, pane: Pane, now: MonotonicTime) -> History<Doc> {
  // Back goes to the latest of these that isn't near what's shown, if there is one.
  claim @back_target(pane) == result.reached.last_where(stop => {
    not (@shown(pane) is some(shown) and @is_near(stop, shown))
  })

  // Forward goes to the first such stop ahead, unless Back has just left a brief preview.
  claim (@trails.get(pane) is some(trail) and trail.has_left_preview())
    or @forward_target(pane, now) == result.ahead.first_where(stop => {
      not (@shown(pane) is some(shown) and @is_near(stop, shown))
    })

  claim if @max_stops is some(limit) { result.reached.size + result.ahead.size <= limit }

  // No two neighbors are near each other.
  claim every i, stop in result.reached { i == 0 or not @is_near(result.reached[i - 1], stop) }
  claim every i, stop in result.ahead { i == 0 or not @is_near(result.ahead[i - 1], stop) }
  claim if result.reached.last() is some(current) and result.ahead.first() is some(next) {
    not @is_near(current, next)
  }

  claim if @trails.get(pane) is some(trail) and trail.settled_stops(now) returns settled {
    identical(result.row(), settled.row())
  }

  trail = @trails.get(pane) else return History {}
  settled = trail.settled_stops(now)
  History { reached: settled.places[..settled.reached], ahead: settled.places[settled.reached..] }
}

// Returns each pane's history, what it shows and the person's edits, as a text for `restore`. An
// identifier may be written as any text. Brief previews, walks and closed panes aren't saved.
pub fn Navigator.save(
  self,
  write_doc: fn(Doc) -> Text,
  write_pane: fn(Pane) -> Text,
  now: MonotonicTime,
) -> Text {
  panes = @trails.map((pane, trail) => save_trail(trail, write_pane(pane), write_doc, now))
  forms.encode(panes, write_places(@edit_sites.all.map(site => site.place), write_doc))
}

// Makes a navigator from a text that `save` returned, or a file's bytes, with options as for `new`.
// `read_doc` and `read_pane` return none for an identifier that's gone. Places come back as they
// were saved, so report any changes and renames since then, or one may be past its document's end.
pub fn Navigator.restore(
  text: [u8],
  read_doc: fn(Str) -> Doc?,
  read_pane: fn(Str) -> Pane?,
  take measure: Measure<Doc>,
  linger: Duration = 2s,
  max_stops: StopLimit? = none,
) -> Navigator<Doc, Pane> fails RestoreError {
  saved = forms.decode(text)
  docs = saved.read_docs(read_doc)
  panes = saved.panes.map(pane => read_pane(pane.name))
  Navigator.restore_decoded(saved, docs, panes, Nearness { measure }, linger, max_stops)
}

// The second half of `restore`, once the text is decoded and the host has read its identifiers.
// `docs` has the documents that aren't gone, and `panes` says what each pane was read back as.
fn Navigator.restore_decoded(
  saved: Saved,
  docs: Map<Text, Doc>,
  panes: [Pane?],
  take nearness: Nearness<Doc>,
  linger: Duration,
  max_stops: StopLimit?,
) -> Navigator<Doc, Pane> fails RestoreError {
  require panes.size == saved.panes.size

  claim fails == any i in 0..panes.size, j in 0..i { panes[i] is not none and panes[i] == panes[j] }
  claim if succeeds { result.is_restored(saved, docs, panes) }
  claim if succeeds {
    identical(result.nearness, old nearness)
      and result.linger == linger
      and result.max_stops == max_stops
  }

  claim if succeeds {
    result.closed_trails.is_empty()
      and result.walks.is_empty()
      and every pane: Pane { not result.is_previewing(pane) }
  }

  claim if succeeds {
    every doc: Doc {
      if result.mentions(doc) {
        any _, known in docs { known == doc }
      }
    }
  }

  trails = restore_trails(saved.panes, panes, docs, Trail.new(nearness, linger, max_stops))
  edit_sites = Sites.of(read_places(saved.edits, docs), nearness, max_stops)
  Navigator { nearness, linger, max_stops, trails, edit_sites }
}

fn Navigator.check_room(self, change: Change<Doc>) fails OutOfRange {
  if not @trails.all((_, trail) => trail.has_room_for(change)) { fail OutOfRange {} }
  if not @closed_trails.all(trail => trail.has_room_for(change)) { fail OutOfRange {} }
  if not @walks.all((_, walk) => walk.has_room_for(change)) { fail OutOfRange {} }
  if not @edit_sites.has_room_for(change) { fail OutOfRange {} }
}

fn Navigator.follow(edit self, change: Change<Doc>, now: MonotonicTime) {
  claim every doc: Doc {
    if @mentions(doc) { change.allows_mention(doc, (old self).mentions(doc)) }
  }

  claim @has_applied(old self, change, now)
  claim every pane: Pane {
    if @is_previewing(pane) {
      (old self).is_previewing(pane)
        and (old self).shown(pane) is some(place)
        and @shown(pane) == change.carry(place)
    }
  }

  @follow_in_closed_panes(change, now)
  for _, edit trail in @trails { trail.follow(change, now) }
  for _, edit walk in @walks { walk.follow(change) }
  prove every pane: Pane { @walks.has(pane) == (old @walks).has(pane) }
  prove every pane, walk in @walks {
    walk.reached == (old @walks)[pane].reached
      and walk.place == change.carry_optional((old @walks)[pane].place)
  }

  prove every pane: Pane {
    @shown(pane) == change.carry_optional((old self).shown(pane))
  }

  @edit_sites.follow(change)
  proof histories_follow_trails(old self, self, change, now)
}

fn Navigator.follow_in_closed_panes(edit self, change: Change<Doc>, now: MonotonicTime) {
  claim @has_carried_closed_panes(old self, change)
  claim every doc: Doc {
    if @closed_panes_mention(doc) {
      change.allows_mention(doc, (old self).closed_panes_mention(doc))
    }
  }

  for edit trail in @closed_trails { trail.follow(change, now) }
}

fn Navigator.get_or_start_trail(edit self, pane: Pane) -> edit Trail<Doc> {
  @trails.get_or_insert_by(pane, () => Trail.new(@nearness, @linger, @max_stops))
}

// Returns the number of the edit that the pane's walk goes on from. There's none if the pane has
// since closed that document or is previewing elsewhere, but coming back resumes the walk.
fn Navigator.reached_edit(self, pane: Pane) -> Int? {
  walk = try @walks.get(pane)
  if walk.place == @shown(pane) { walk.reached } else { none }
}

// Going anywhere else makes the last-edit command start again from the latest edit.
fn Navigator.end_walk_unless_at(edit self, pane: Pane, place: Place<Doc>) {
  if @walks.get(pane) is some(walk) and walk.place != place { _ = @walks.swap_remove(pane) }
}
