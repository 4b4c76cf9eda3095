// What a job carries of one scope, or what a child inherits of it from its parent's jobs.
//
// Spawns alone pass a scope down a single line of tasks, which the tracker follows. Jobs make
// lines meet, so here each lender has a route of its own, and an entry can come by several.

part proofs/loads

import ./events { Place }
import ./histories { History }
import ./origins { Origin, Spawn, Way, older, origin_by }
import ./rankings { Ranking, is_oldest_lent }
import ./sources { Source }
import ./tracking { Credit, Tracker }
import ./walks { Walk }

// All that a job carries, or that a child inherited from its parent's jobs, by scope.
pub type Cargo = Map<Text, Load>

pub type Load {
  // An open entry is shown with the first of these that lends it.
  pub readonly ways: List<Way> = [],

  // The oldest entry that's held for life, by the first way that does.
  pub readonly for_life: Origin? = none,

  // Spares `oldest_open` from looking at every way. It's made when an effect first needs it.
  ranking: Ranking? = none,
}
  claim if @ranking is some(ranking) { ranking.is_within(@ways) }

pub fn Load.empty() -> Load { Load {} }

pub fn Load.of(take ways: List<Way>, take for_life: Origin?) -> Load { Load { ways, for_life } }

// Returns what the task at this place has of the scope by its own entries and by spawns alone.
pub fn Load.direct(tracker: Tracker, scope: Str, at: Place) -> Load {
  proved require tracker.is_running(at.task), tracker.is_before(at.number)

  claim every history: History {
    now = at.number - 1
    if tracker.follows(history, now) {
      result.fits(Source.direct(at.task, now), history, scope, now)
    }
  }

  Load { ways: tracker.ways(scope, at), for_life: tracker.for_life(at.task, scope) }
}

pub fn Load.is_empty(self) -> Bool { @ways.is_empty() and @for_life is none }

// Adds a load that came later, and whose ways therefore come after these.
pub fn Load.join(edit self, later: Load) {
  claim @is_join_of(old self, later)

  @ways.extend(later.ways)
  @for_life = older(@for_life, later.for_life)
  @ranking = none
}

// Drops each way that's first for no open entry. Otherwise a task that submits each job from its
// last would give every one of them another way for each of its own entries.
pub fn Load.drop_needless_ways(edit self, tracker: Tracker, scope: Str) {
  claim @is_rest_of(old self, tracker, scope)

  var needed = List<Way>(), walk = Walk.new()
  for index, way in @ways {
    // A way that's dropped lends only what an earlier way from the same task does.
    invariant have_same_origins(needed, @ways[..index], tracker, scope)
    invariant walk.is_backed_by(needed)

    if walk.oldest_new_entry(way, tracker, scope) is not none { needed.push(way) }
  }

  @ways = needed
  @ranking = none
}

// Holds for life whatever is in force now.
pub fn Load.keep_for_life(edit self, tracker: Tracker, scope: Str) {
  claim identical(self, Load { ..old self, for_life: @for_life })
  claim every history: History {
    every source: Source {
      every now: Int {
        if tracker.has_entries_of(history, now) and (old self).fits(source, history, scope, now) {
          source.has_oldest(@for_life, history, scope, :in_force, now)
        }
      }
    }
  }

  @for_life = @origin(tracker, scope)
}

pub fn Load.passed_down(self, step: Frozen<Spawn>) -> Load {
  claim result.is_step_from(self, step)

  Load {
    ways: @ways.map(way => way.followed_by(step)),
    for_life: @for_life.map(origin => origin.followed_by(step)),
  }
}

// Returns the oldest entry that's in force, by the first way that is, or none if there's none.
pub fn Load.origin(self, tracker: Tracker, scope: Str) -> Origin? {
  claim every history: History {
    every source: Source {
      every now: Int {
        if tracker.has_entries_of(history, now) and @fits(source, history, scope, now) {
          source.has_oldest(result, history, scope, :in_force, now)
        }
      }
    }
  } by {
    sources.oldest_in_force(source, @oldest_open(tracker, scope), @for_life, history, scope, now)
  }

  older(@oldest_open(tracker, scope), @for_life)
}

pub fn Load.oldest_open(self, tracker: Tracker, scope: Str) -> Origin? {
  claim every history: History {
    every source: Source {
      every now: Int {
        if tracker.has_entries_of(history, now) and @fits(source, history, scope, now) {
          source.has_oldest(result, history, scope, :open, now)
        }
      }
    }
  } by {
    oldest_lent_is_oldest(result, @ways, tracker, source, history, scope, now)
  }

  if @ranking is some(ranking) and ranking.oldest(@ways, tracker, scope) is some(origin) {
    return origin
  }

  oldest_lent(@ways, tracker, scope)
}

fn oldest_lent(ways: [Way], tracker: Tracker, scope: Str) -> Origin? {
  claim is_oldest_lent(result, ways, tracker, scope)

  var oldest: (read Way, read Place)? = none
  for index, way in ways {
    invariant is_oldest_lent(
      oldest.map(((first, at)) => first.origin(at)),
      ways[..index],
      tracker,
      scope,
    )

    entry = tracker.oldest_before(way.lender.value, scope) else continue
    if oldest is some((_, at)) and at.number <= entry.at.number { continue }
    oldest = (way, entry.at)
  }

  (way, entered) = try oldest
  way.origin(entered)
}

// Makes the next `oldest_open` quick. Over a load's life, that takes time for each of its ways, and
// for each entry that closes.
pub fn Load.rank(edit self, tracker: Tracker, scope: Str) {
  claim @is_rest_of(old self, tracker, scope)

  if @ways.size <= 1 { return }
  if edit @ranking is some(ranking) {
    ranking.catch_up(@ways, tracker, scope)
    if not ranking.is_empty() { return }
  }

  @drop_ended_ways(tracker, scope)
  if @ways.size > 1 { @ranking = Ranking.of(@ways, tracker, scope) }
}

// Forgets the ways whose entries have all closed.
pub fn Load.drop_ended_ways(edit self, tracker: Tracker, scope: Str) {
  claim @is_rest_of(old self, tracker, scope)

  if @ways.all(way => tracker.oldest_before(way.lender.value, scope) is not none) { return }
  @ranking = none
  @ways.retain(way => tracker.oldest_before(way.lender.value, scope) is not none)
  proof ended_ways_lend_nothing(@ways, old @ways, tracker, scope)
}

// Credits an effect to every open entry that the load lends.
pub fn Load.credit_effect(self, edit tracker: Tracker, context: Str, effect: Str) {
  claim tracker.has_same_scopes(old tracker)
  claim every credit: Credit {
    is_earned =
      credit.context == context and credit.effect == effect and @lends(credit.task, credit.number)
    tracker.is_credited(credit)
      == ((old tracker).is_credited(credit) or (is_earned and tracker.is_running(credit.task)))
  }

  for way in @ways { tracker.credit_before(way.lender.value, context, effect) }
}
