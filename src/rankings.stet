// Finds the oldest open entry that some ways lend, without looking at every way when one closes.

import ./events { Place }
import ./origins { Origin, Way, origin_by }
import ./tracking { Tracker }
import ./walks { Walk }

// The way at this position is first for no open entry that's older than this one. A way gains no
// entries, so that stays true after the entry has closed.
data Rank { entry: Int, position: Size }

fn is_before(first: Rank, second: Rank) -> Bool {
  first.entry < second.entry or (first.entry == second.entry and first.position < second.position)
}

pub type Ranking { ranks: Heap<Rank> }
  claim is_heap(@ranks.items(), is_before)

pub fn Ranking.of(ways: [Way], tracker: Tracker, scope: Str) -> Ranking {
  claim result.is_within(ways), result.covers(ways, tracker, scope)

  // Were a way ranked by entries that an earlier one lends, each exit could move all of a task's.
  var ranks = List<Rank>(), walk = Walk.new()
  ranks.reserve(ways.size)
  for position, way in ways {
    invariant walk.is_backed_by(ways[..position])
    invariant every at: Place {
      every i in 0..position {
        if tracker.is_open_at(at, scope) and is_first(ways, i, at) { has_bound(ranks, i, at) }
      }
    }

    entry = walk.oldest_new_entry(way, tracker, scope) else continue
    ranks.push(Rank { entry, position })
  }

  Ranking { ranks: Heap.of(ranks, is_before) }
}

// Whether every way is known to have ended.
pub fn Ranking.is_empty(self) -> Bool { @ranks.is_empty() }

// Ranks the first way again until its entry is one that's still open.
pub fn Ranking.catch_up(edit self, ways: [Way], tracker: Tracker, scope: Str) {
  proved require @is_within(ways)

  claim @is_within(ways)
  claim if (old self).covers(ways, tracker, scope) { @covers(ways, tracker, scope) }

  // No way has to be ranked twice.
  for _ in 0..@ranks.size {
    invariant is_heap(@ranks.items(), is_before) and @is_within(ways)
    invariant if (old self).covers(ways, tracker, scope) { @covers(ways, tracker, scope) }

    Rank { entry, position } = @ranks.peek() else return
    lender = ways[position].lender
    oldest = tracker.oldest_between(lender.task, scope, entry, lender.number)?.at.number
    if oldest == entry { return }
    @ranks.pop(is_before)
    if oldest is some(number) { @ranks.push(Rank { entry: number, position }, is_before) }
  }
}

// Returns the oldest open entry by the first way that lends it. It's none if there isn't one, and
// may be if the ranking hasn't caught up.
pub fn Ranking.oldest(self, ways: [Way], tracker: Tracker, scope: Str) -> Origin? {
  proved require @is_within(ways)

  claim if result is not none and @covers(ways, tracker, scope) {
    is_oldest_lent(result, ways, tracker, scope)
  } by {
    prove every at: Place {
      origin_by(ways, at) is none or any position in 0..ways.size {
        is_first(ways, position, at) and origin_by(ways, at) == ways[position].origin(at)
      }
    } by {
      has_first_way(ways, at)
    }
  }

  first = try @ranks.peek()
  way = ways[first.position]
  entry = try tracker.oldest_between(way.lender.task, scope, first.entry, way.lender.number)
  if entry.at.number == first.entry { way.origin(entry.at) } else { none }
}

// The claims above are written in these terms.

pub spec fn Ranking.is_within(self, ways: [Way]) -> Bool {
  every rank in @ranks.items() { rank.position < ways.size }
}

pub spec fn Ranking.covers(self, ways: [Way], tracker: Tracker, scope: Str) -> Bool {
  every at: Place {
    if tracker.is_open_at(at, scope) { @bounds(ways, at) }
  }
}

// The first way that lends the entry has a rank that's no later than it.
pub spec fn Ranking.bounds(self, ways: [Way], at: Place) -> Bool {
  every position in 0..ways.size {
    if is_first(ways, position, at) { has_bound(@ranks.items(), position, at) }
  }
}

spec fn has_bound(ranks: [Rank], position: Int, at: Place) -> Bool {
  any rank in ranks { rank.position == position and rank.entry <= at.number }
}

pub spec fn is_first(ways: [Way], position: Int, at: Place) -> Bool {
  0 <= position < ways.size
    and ways[position].lends(at.task, at.number)
    and every earlier in 0..position { not ways[earlier].lends(at.task, at.number) }
}

pub spec fn is_oldest_lent(oldest: Origin?, ways: [Way], tracker: Tracker, scope: Str) -> Bool {
  (if oldest is some(origin) {
    tracker.is_open_at(origin.entered, scope) and origin_by(ways, origin.entered) == origin
  } else {
    true
  })
    and every at: Place {
      if tracker.is_open_at(at, scope) and origin_by(ways, at) is not none {
        oldest is some(origin) and origin.entered.number <= at.number
      }
    }
}

pub proof fn has_first_way(ways: [Way], at: Place) {
  decreases ways.size
  claim origin_by(ways, at) is none or any position in 0..ways.size {
    is_first(ways, position, at) and origin_by(ways, at) == ways[position].origin(at)
  }

  if ways.is_empty() { return }
  has_first_way(ways[..ways.size - 1], at)
}
