// The terms in which a load's claims are written, and why a load that fits a history goes on to.

part of loads

// Whether the load has just what the source gives of the scope, after the event `now`.
pub spec fn Load.fits(self, source: Source, history: History, scope: Str, now: Int) -> Bool {
  source.has_ways(@ways, history, scope, now)
    and (every way in @ways { way.lender.number <= now + 1 })
    and source.has_oldest(@for_life, history, scope, :for_life, now)
    and every at: Place {
      if @ranking is some(ranking) and sources.is_open_at(history, at, scope, now) {
        ranking.bounds(@ways, at)
      }
    }
}

// A load that's missing stands for an empty one.
pub spec fn fits(load: Load?, source: Source, history: History, scope: Str, now: Int) -> Bool {
  opaque

  claim if load is some(found) { result == found.fits(source, history, scope, now) }

  if load is some(found) { return found.fits(source, history, scope, now) }
  Load {}.fits(source, history, scope, now)
}

pub spec fn load_in(cargo: Cargo?, scope: Str) -> Load? { (try cargo).get(scope) }

pub spec fn Load.lends(self, task: Str, entry: Int) -> Bool {
  any way in @ways { way.lends(task, entry) }
}

pub spec fn Load.is_join_of(self, first: Load, second: Load) -> Bool {
  @ways == first.ways + second.ways
    and @for_life == older(first.for_life, second.for_life)
    and @ranking is none
}

pub spec fn Load.is_step_from(self, before: Load, step: Frozen<Spawn>) -> Bool {
  are_steps_from(@ways, before.ways, step)
    and @for_life == before.for_life.map(origin => origin.followed_by(step))
    and @ranking is none
}

spec fn are_steps_from(ways: [Way], before: [Way], step: Frozen<Spawn>) -> Bool {
  ways.size == before.size and every i in 0..ways.size { ways[i] == before[i].followed_by(step) }
}

// Nothing has changed that bears on an entry that's in force.
pub spec fn Load.is_rest_of(self, whole: Load, tracker: Tracker, scope: Str) -> Bool {
  have_same_origins(@ways, whole.ways, tracker, scope)
    and @for_life == whole.for_life
    and (@is_ranked(tracker, scope) or not whole.is_ranked(tracker, scope))
}

spec fn Load.is_ranked(self, tracker: Tracker, scope: Str) -> Bool {
  if @ranking is some(ranking) { ranking.covers(@ways, tracker, scope) } else { true }
}

spec fn have_same_origins(rest: [Way], whole: [Way], tracker: Tracker, scope: Str) -> Bool {
  (every way in rest { whole.has(way) }) and every at: Place {
    if tracker.is_open_at(at, scope) { origin_by(rest, at) == origin_by(whole, at) }
  }
}

proof fn oldest_lent_is_oldest(
  oldest: Origin?,
  ways: [Way],
  tracker: Tracker,
  source: Source,
  history: History,
  scope: Str,
  now: Int,
) {
  require is_oldest_lent(oldest, ways, tracker, scope), tracker.has_entries_of(history, now)
  require source.has_ways(ways, history, scope, now)
  claim source.has_oldest(oldest, history, scope, :open, now)

  tracking.has_open_places(tracker, history, scope, now)
}

proof fn ended_ways_lend_nothing(rest: [Way], whole: [Way], tracker: Tracker, scope: Str) {
  decreases whole.size
  require rest == whole.filter(way => tracker.oldest_before(way.lender.value, scope) is not none)
  claim have_same_origins(rest, whole, tracker, scope)

  if whole.is_empty() { return }
  earlier = whole[..whole.size - 1]
  kept = earlier.filter(way => tracker.oldest_before(way.lender.value, scope) is not none)
  ended_ways_lend_nothing(kept, earlier, tracker, scope)
}

pub proof fn rest_fits(
  rest: Load,
  whole: Load,
  tracker: Tracker,
  source: Source,
  history: History,
  scope: Str,
  now: Int,
) {
  require rest.is_rest_of(whole, tracker, scope), tracker.has_entries_of(history, now)
  require whole.fits(source, history, scope, now)
  claim rest.fits(source, history, scope, now)

  tracking.has_open_places(tracker, history, scope, now)
}

pub proof fn nothing_fits(source: Source, history: History, scope: Str, now: Int) {
  require every entry: Int {
    source.way(history, scope, entry, false) is none
      and source.way(history, scope, entry, true) is none
  }

  claim fits(none, source, history, scope, now)
}

pub proof fn none_has_nothing(source: Source, history: History, scope: Str, now: Int) {
  require fits(none, source, history, scope, now)
  claim every entry: Int {
    every kind: sources.Kind { source.route(history, scope, entry, kind, now) is none }
  }

  claim every entry: Int {
    if history.is_open(entry, now) { source.way(history, scope, entry, false) is none }
  }

  prove every entry: Int { source.route(history, scope, entry, :for_life, now) is none }

  prove every entry: Int {
    if history.is_open(entry, now) { source.way(history, scope, entry, false) is none }
  } by {
    if history.place(entry) is some(at) {
      prove not sources.is_open_at(history, at, scope, now)
        or source.way(history, scope, at.number, false) is none
    }
  }
}

pub proof fn like_fits(
  load: Load,
  source: Source,
  like: Source,
  history: History,
  scope: Str,
  now: Int,
) {
  require source.is_like(like, history, scope, now), load.fits(like, history, scope, now)
  claim load.fits(source, history, scope, now)
}

proof fn origin_by_joined(first: [Way], second: [Way], at: Place) {
  decreases second.size
  claim origin_by(first + second, at) == (origin_by(first, at) else origin_by(second, at))

  if second.is_empty() { return }
  origin_by_joined(first, second[..second.size - 1], at)
}

pub proof fn join_fits(
  load: Load,
  earlier: Load,
  later: Load?,
  source: Source,
  first: Source,
  second: Source,
  history: History,
  scope: Str,
  now: Int,
) {
  require if later is some(added) {
    load.is_join_of(earlier, added)
  } else {
    identical(load, earlier)
  }

  require source.joins(first, second, history, scope, now)
  require earlier.fits(first, history, scope, now), fits(later, second, history, scope, now)
  claim load.fits(source, history, scope, now)

  added = later else {
    none_has_nothing(second, history, scope, now)
    like_fits(load, source, first, history, scope, now)
    return
  }

  prove every at: Place {
    if sources.is_open_at(history, at, scope, now) {
      sources.shows(origin_by(load.ways, at), source.way(history, scope, at.number, false))
    }
  } by {
    origin_by_joined(earlier.ways, added.ways, at)
    prove source.route(history, scope, at.number, :open, now)
      == (first.route(history, scope, at.number, :open, now)
        else second.route(history, scope, at.number, :open, now))
  }
}

pub spec fn Load.is_handed_from(
  self,
  had: Load,
  is_for_life: Bool,
  all: Source,
  history: History,
  scope: Str,
  now: Int,
) -> Bool {
  if had.is_empty() or not is_for_life { return identical(self, had) }
  identical(self, Load { ..had, for_life: @for_life })
    and all.has_oldest(@for_life, history, scope, :in_force, now)
}

pub proof fn handed_fits(
  load: Load,
  had: Load,
  is_for_life: Bool,
  handed: Source,
  all: Source,
  history: History,
  scope: Str,
  now: Int,
) {
  require had.fits(all, history, scope, now),
    handed.passes_on(all, is_for_life, history, scope, now)
  require load.is_handed_from(had, is_for_life, all, history, scope, now)
  claim load.fits(handed, history, scope, now)

  if had.is_empty() { none_has_nothing(all, history, scope, now) }
}

proof fn origin_by_step(ways: [Way], before: [Way], step: Frozen<Spawn>, at: Place) {
  decreases ways.size
  require are_steps_from(ways, before, step)
  claim origin_by(ways, at) == origin_by(before, at).map(origin => origin.followed_by(step))

  if ways.is_empty() { return }
  origin_by_step(ways[..ways.size - 1], before[..ways.size - 1], step, at)
}

pub proof fn step_fits(
  load: Load?,
  before: Load?,
  step: Frozen<Spawn>,
  arrival: Int,
  history: History,
  scope: Str,
  now: Int,
) {
  require if before is some(had) {
    load is some(has) and has.is_step_from(had, step)
  } else {
    load is none
  }

  require history.step(arrival) == step.value,
    fits(before, :handed(step.at.number), history, scope, now)
  claim fits(load, :brought(arrival), history, scope, now)

  brought = Source.brought(arrival)

  if before is some(had) and load is some(has) {
    prove every at: Place {
      if sources.is_open_at(history, at, scope, now) {
        sources.shows(origin_by(has.ways, at), brought.way(history, scope, at.number, false))
      }
    } by {
      origin_by_step(has.ways, had.ways, step, at)
    }
  }
}

pub proof fn lends_as_source(
  load: Load?,
  source: Source,
  at: Place,
  history: History,
  scope: Str,
  now: Int,
) {
  require fits(load, source, history, scope, now), sources.is_open_at(history, at, scope, now)
  claim (load is some(found) and found.lends(at.task, at.number))
    == (source.way(history, scope, at.number, false) is not none)
}
