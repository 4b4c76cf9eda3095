// The terms in which the index's claims are written, and why it gives each entry its first way.

part of lenders

// What a history says that a task holds of a scope, after the event `now`.
pub spec data View { history: History, task: Text, scope: Text, now: Int }

spec fn View.is_open(self, at: Place) -> Bool { sources.is_open_at(@history, at, @scope, @now) }

spec fn View.holds(self, arrival: Int) -> Bool { @history.holds(@task, arrival, @now) }

spec fn View.brought(self, arrival: Int, at: Place) -> [Spawn]? {
  @history.brought(arrival, @scope, at.number, false)
}

// Whether these are the cargoes that the task holds.
pub spec fn View.has(self, cargoes: Map<Int, Cargo>) -> Bool {
  every arrival: Int {
    if @holds(arrival) {
      loads.fits(load_in(cargoes.get(arrival), @scope), :brought(arrival), @history, @scope, @now)
    } else {
      not cargoes.has(arrival)
    }
  }
}

pub spec fn View.sees(self, cargoes: Map<Int, Cargo>, tracker: Tracker, scope: Str) -> Bool {
  @scope == scope and @has(cargoes) and tracker.has_entries_of(@history, @now)
}

// Whether these ways stand for all that had come to the task by the event `last`.
pub spec fn View.has_ways(self, ways: [Way], last: Int) -> Bool {
  Source.task(@task, false, last, @now).has_ways(ways, @history, @scope, @now)
    and every way in ways { way.lender.number <= @now + 1 }
}

pub spec fn are_arrivals_of(arrivals: [Int], cargoes: Map<Int, Cargo>) -> Bool {
  (every arrival: Int { arrivals.has(arrival) == cargoes.has(arrival) })
    and every j in 0..arrivals.size {
      every i in 0..j { arrivals[i] < arrivals[j] }
    }
}

spec fn Offer.precedes(self, other: Offer) -> Bool {
  @arrival < other.arrival or (@arrival == other.arrival and @position < other.position)
}

spec fn Offer.precedes_or_is(self, other: Offer) -> Bool { @precedes(other) or self == other }

spec fn Offer.lends(self, at: Place) -> Bool { @way.lends(at.task, at.number) }

spec fn are_in_order(offers: [Offer]) -> Bool {
  every j in 0..offers.size {
    every i in 0..j { offers[i].precedes(offers[j]) }
  }
}

spec fn Lenders.has(self, key: Int, offer: Offer) -> Bool {
  @queues.get(key) is some(queue) and queue.items().has(offer)
}

pub spec fn Lenders.is_empty(self) -> Bool { @last_arrival == 0 and @queues.is_empty() }

// Whether it has just what the view's task holds, of the arrivals that it has indexed.
pub spec fn Lenders.fits(self, view: View) -> Bool {
  opaque

  @last_arrival <= max(view.now, 0)
    and (every key: Int {
      every offer: Offer {
        if @has(key, offer) { @is_sound(key, offer, view) }
      }
    })
    and every arrival: Int {
      every at: Place {
        if arrival <= @last_arrival
            and view.holds(arrival)
            and view.is_open(at)
            and view.brought(arrival, at) is not none {
          @has_route(arrival, at, view)
        }
      }
    }
}

// The offer lends its queue's entries, and they really came by its arrival.
spec fn Lenders.is_sound(self, key: Int, offer: Offer, view: View) -> Bool {
  offer.arrival <= @last_arrival
    and offer.way.lender.number <= view.now + 1
    and key <= view.now
    and every at: Place {
      if view.is_open(at) {
        offer.lends(at) == (view.history.event(key)?.task == at.task and at.number <= key)
          and (view.brought(offer.arrival, at) is not none or not offer.lends(at))
      }
    }
}

// The arrival's first offer of the entry has the route by which that arrival brought it.
spec fn Lenders.has_route(self, arrival: Int, at: Place, view: View) -> Bool {
  any key: Int {
    any offer: Offer { offer.arrival == arrival and @is_route(key, offer, at, view) }
  }
}

spec fn Lenders.is_route(self, key: Int, offer: Offer, at: Place, view: View) -> Bool {
  @has(key, offer)
    and offer.lends(at)
    and sources.shows(offer.way.origin(at), view.brought(offer.arrival, at))
    and every other_key: Int {
      every other: Offer {
        if @has(other_key, other) and other.arrival == offer.arrival and other.lends(at) {
          offer.precedes_or_is(other)
        }
      }
    }
}

spec fn Lenders.has_added(
  self,
  before: Lenders,
  arrival: Int,
  ways: [Way],
  tracker: Tracker,
  scope: Str,
) -> Bool {
  every key: Int {
    every offer: Offer {
      is_new = offer.arrival == arrival
        and ways.get(offer.position) == offer.way
        and tracker.latest_before(offer.way.lender.value, scope) == key
      @has(key, offer) == (before.has(key, offer) or is_new)
    }
  }
}

// It has lost only the offers of finished jobs, and queues that lend no open entry.
spec fn Lenders.has_pruned(
  self,
  before: Lenders,
  cargoes: Map<Int, Cargo>,
  tracker: Tracker,
  scope: Str,
) -> Bool {
  @last_arrival == before.last_arrival and every key: Int {
    every offer: Offer {
      if @has(key, offer) {
        before.has(key, offer)
      } else if before.has(key, offer) and cargoes.has(offer.arrival) {
        any ended: Offer {
          before.has(key, ended) and tracker.oldest_before(ended.way.lender.value, scope) is none
        }
      }
    }
  }
}

spec fn is_rest_of(rest: [Offer], whole: [Offer], cargoes: Map<Int, Cargo>) -> Bool {
  (are_in_order(rest) or not are_in_order(whole))
    and (every offer in rest { whole.has(offer) })
    and every offer in whole { rest.has(offer) or not cargoes.has(offer.arrival) }
}

spec fn Lenders.are_held(self, offers: [Offer], cargoes: Map<Int, Cargo>, last: Int) -> Bool {
  every offer in offers {
    cargoes.has(offer.arrival) and offer.arrival <= last and any key: Int { @has(key, offer) }
  }
}

// These have the first of the queue's offers that's held, if it had arrived by `last`.
spec fn Lenders.has_first(
  self,
  firsts: [Offer],
  key: Int,
  cargoes: Map<Int, Cargo>,
  last: Int,
) -> Bool {
  every offer: Offer {
    if @has(key, offer) and cargoes.has(offer.arrival) and offer.arrival <= last {
      any first in firsts { @has(key, first) and first.precedes_or_is(offer) }
    }
  }
}

// A later event can close an entry or finish a job, but it changes nothing that a job brought.
pub proof fn still_fits(lenders: Lenders, before: View, view: View) {
  require lenders.fits(before), before.now + 1 == view.now
  require view == View { ..before, now: view.now }
  claim lenders.fits(view)
}

// What a task holds without a load brought it no open entry.
proof fn has_load(view: View, cargoes: Map<Int, Cargo>, arrival: Int, at: Place) {
  require view.has(cargoes), view.holds(arrival), view.is_open(at)
  claim view.brought(arrival, at) is none or load_in(cargoes.get(arrival), view.scope) is not none
}

proof fn add_fits(
  after: Lenders,
  before: Lenders,
  cargoes: Map<Int, Cargo>,
  arrival: Int,
  ways: [Way],
  tracker: Tracker,
  view: View,
) {
  require view.sees(cargoes, tracker, view.scope), before.fits(view), cargoes.has(arrival)
  require before.last_arrival < arrival, after.last_arrival == arrival
  require ways == (load_in(cargoes.get(arrival), view.scope)?.ways else [])
  require after.has_added(before, arrival, ways, tracker, view.scope)
  require every earlier: Int {
    if before.last_arrival < earlier < arrival { not cargoes.has(earlier) }
  }

  claim after.fits(view)

  prove Source.brought(arrival).has_ways(ways, view.history, view.scope, view.now)
    and every way in ways { way.lender.number <= view.now + 1 }

  prove every key: Int {
    every offer: Offer {
      if after.has(key, offer) { after.is_sound(key, offer, view) }
    }
  } by {
    if not before.has(key, offer) { new_offer_is_sound(after, key, offer, ways, tracker, view) }
  }

  prove every each: Int {
    every at: Place {
      if each <= arrival
          and view.holds(each)
          and view.is_open(at)
          and view.brought(each, at) is not none {
        after.has_route(each, at, view)
      }
    }
  } by {
    has_load(view, cargoes, each, at)
    if each == arrival {
      new_arrival_has_route(after, before, arrival, ways, at, tracker, view)
    } else {
      prove before.has_route(each, at, view)
      prove every key: Int {
        every offer: Offer {
          if offer.arrival == each and before.is_route(key, offer, at, view) {
            after.is_route(key, offer, at, view)
          }
        }
      }
    }
  }
}

proof fn new_offer_is_sound(
  after: Lenders,
  key: Int,
  offer: Offer,
  ways: [Way],
  tracker: Tracker,
  view: View,
) {
  require tracker.has_entries_of(view.history, view.now), offer.arrival == after.last_arrival
  require Source.brought(offer.arrival).has_ways(ways, view.history, view.scope, view.now)
  require ways.get(offer.position) == offer.way, offer.way.lender.number <= view.now + 1
  require tracker.latest_before(offer.way.lender.value, view.scope) == key
  claim after.is_sound(key, offer, view)

  prove view.history.event(key)?.task == offer.way.lender.task and key <= view.now
}

proof fn new_arrival_has_route(
  after: Lenders,
  before: Lenders,
  arrival: Int,
  ways: [Way],
  at: Place,
  tracker: Tracker,
  view: View,
) {
  require after.has_added(before, arrival, ways, tracker, view.scope)
  require every key: Int {
    every offer: Offer { not before.has(key, offer) or offer.arrival < arrival }
  }

  require tracker.is_open_at(at, view.scope), ways.size <= Size.max_items()
  require origin_by(ways, at) is not none,
    sources.shows(origin_by(ways, at), view.brought(arrival, at))
  claim after.has_route(arrival, at, view)

  rankings.has_first_way(ways, at)
  prove every position in 0..ways.size {
    if rankings.is_first(ways, position, at) and origin_by(ways, at) == ways[position].origin(at) {
      after.has_route(arrival, at, view)
    }
  } by {
    offer = Offer { arrival, position, way: ways[position] }
    if tracker.latest_before(offer.way.lender.value, view.scope) is some(key) {
      prove after.is_route(key, offer, at, view)
    }
  }
}

proof fn prune_fits(
  after: Lenders,
  before: Lenders,
  cargoes: Map<Int, Cargo>,
  tracker: Tracker,
  scope: Str,
  view: View,
) {
  require view.sees(cargoes, tracker, scope), before.fits(view)
  require after.has_pruned(before, cargoes, tracker, scope)
  claim after.fits(view)

  prove every arrival: Int {
    every at: Place {
      if arrival <= after.last_arrival
          and view.holds(arrival)
          and view.is_open(at)
          and view.brought(arrival, at) is not none {
        after.has_route(arrival, at, view)
      }
    }
  } by {
    has_load(view, cargoes, arrival, at)
    prove before.has_route(arrival, at, view)
    prove every key: Int {
      every offer: Offer {
        if offer.arrival == arrival and before.is_route(key, offer, at, view) {
          after.is_route(key, offer, at, view)
        }
      }
    } by {
      prove every other: Offer {
        if before.has(key, other) {
          other.lends(at) and tracker.oldest_before(other.way.lender.value, scope) is not none
        }
      } by {
        prove before.is_sound(key, offer, view) and before.is_sound(key, other, view)
      }
    }
  }
}

proof fn firsts_have_ways(
  lenders: Lenders,
  firsts: [Offer],
  ways: [Way],
  cargoes: Map<Int, Cargo>,
  last: Int,
  view: View,
) {
  require view.has(cargoes), lenders.fits(view), last <= lenders.last_arrival
  require lenders.are_held(firsts, cargoes, last),
    every key: Int { lenders.has_first(firsts, key, cargoes, last) }
  require ways.size == firsts.size, every i in 0..ways.size { ways[i] == firsts[i].way }
  require every j in 0..firsts.size {
    every i in 0..j { not firsts[j].precedes(firsts[i]) }
  }

  claim view.has_ways(ways, last)

  prove every offer in firsts {
    any key: Int { lenders.is_sound(key, offer, view) }
  }

  prove every at: Place {
    if view.is_open(at) {
      sources.shows(
        origin_by(ways, at),
        view.history.job_way(view.task, view.scope, at.number, false, last, view.now),
      )
    }
  } by {
    // Whatever brought the entry has an offer of it that's no earlier than one of the firsts.
    prove every arrival: Int {
      if arrival <= last and view.holds(arrival) and view.brought(arrival, at) is not none {
        any first in firsts { first.lends(at) and first.arrival <= arrival }
      }
    } by {
      first_is_no_later(lenders, firsts, cargoes, last, arrival, at, view)
    }

    rankings.has_first_way(ways, at)
    sources.has_job_way(view.history, view.task, view.scope, at.number, false, last, view.now)
    prove every position in 0..ways.size {
      if rankings.is_first(ways, position, at) {
        sources.shows(
          ways[position].origin(at),
          view.history.job_way(view.task, view.scope, at.number, false, last, view.now),
        )
      }
    } by {
      offer = firsts[position]
      prove every first in firsts { not (first.lends(at) and first.precedes(offer)) }

      first_arrival_is_way(view, at, offer.arrival, last)
      earliest_has_route(lenders, firsts, cargoes, last, offer, at, view)
    }
  }
}

proof fn first_is_no_later(
  lenders: Lenders,
  firsts: [Offer],
  cargoes: Map<Int, Cargo>,
  last: Int,
  arrival: Int,
  at: Place,
  view: View,
) {
  require lenders.fits(view), arrival <= last <= lenders.last_arrival, cargoes.has(arrival)
  require every key: Int { lenders.has_first(firsts, key, cargoes, last) }
  require view.holds(arrival), view.is_open(at), view.brought(arrival, at) is not none
  claim any key: Int {
    any offer: Offer {
      offer.arrival == arrival
        and lenders.is_route(key, offer, at, view)
        and any first in firsts { first.lends(at) and first.precedes_or_is(offer) }
    }
  }

  prove lenders.has_route(arrival, at, view)
}

proof fn earliest_has_route(
  lenders: Lenders,
  firsts: [Offer],
  cargoes: Map<Int, Cargo>,
  last: Int,
  earliest: Offer,
  at: Place,
  view: View,
) {
  require lenders.fits(view), earliest.arrival <= last <= lenders.last_arrival
  require every key: Int { lenders.has_first(firsts, key, cargoes, last) }
  require cargoes.has(earliest.arrival), any key: Int { lenders.has(key, earliest) }
  require view.holds(earliest.arrival), view.is_open(at), earliest.lends(at)
  require view.brought(earliest.arrival, at) is not none
  require every first in firsts { not (first.lends(at) and first.precedes(earliest)) }
  claim sources.shows(earliest.way.origin(at), view.brought(earliest.arrival, at))

  first_is_no_later(lenders, firsts, cargoes, last, earliest.arrival, at, view)
}

proof fn first_arrival_is_way(view: View, at: Place, arrival: Int, last: Int) {
  decreases last
  require arrival <= last, view.holds(arrival), view.brought(arrival, at) is not none
  require every earlier: Int {
    if earlier < arrival and view.holds(earlier) { view.brought(earlier, at) is none }
  }

  claim view.history.job_way(view.task, view.scope, at.number, false, last, view.now)
    == view.brought(arrival, at)

  if arrival < last { first_arrival_is_way(view, at, arrival, last - 1) }
}
