// Indexes the ways that a task holds of one scope, by the entries that they lend.
//
// When a task that's running many jobs submits their next steps, each new job carries every one's
// entries. Only the first way of an entry is handed on, and this finds it without reading the rest.

part proofs/lenders

import ./events { Place }
import ./histories { History }
import ./loads { Cargo, load_in }
import ./origins { Spawn, Way, origin_by }
import ./rankings
import ./sources { Source }
import ./tracking { Tracker }

// A way of the cargo that had this arrival, with its position in that cargo's load.
data Offer { arrival: Int, position: Size, way: Way }

pub type Lenders {
  pub readonly last_arrival: Int = 0,  // Later cargoes haven't been indexed.

  // By the latest open entry that a way lent when it was indexed, so that the ways in one queue all
  // lend the same entries. A queue may still have offers of jobs that are done.
  queues: Map<Int, Deque<Offer>> = Map(),
}
  claim every _, queue in @queues { are_in_order(queue.items()) }
  claim every _, queue in @queues {
    every offer in queue.items() { offer.arrival <= @last_arrival }
  }

pub fn Lenders.new() -> Lenders {
  claim result.is_empty()

  Lenders {}
}

// Indexes the cargoes that have arrived since the last call, and forgets what's no longer needed.
pub fn Lenders.update(
  edit self,
  cargoes: Map<Int, Cargo>,
  arrivals: [Int],
  tracker: Tracker,
  scope: Str,
) {
  proved require are_arrivals_of(arrivals, cargoes)

  claim every view: View {
    if view.sees(cargoes, tracker, scope) and (old self).fits(view) { @fits(view) }
  }

  for index, arrival in arrivals {
    // No cargo is passed over, so the index is right for all of them up to the last that it has.
    invariant every i in 0..index { arrivals[i] <= @last_arrival }

    if arrival <= @last_arrival { continue }
    spec before = self
    ways = if cargoes[arrival].get(scope) is some(load) { load.ways[..] } else { [] }
    @add(arrival, ways, tracker, scope)
    prove every view: View {
      if view.sees(cargoes, tracker, scope) and before.fits(view) { @fits(view) }
    } by {
      add_fits(self, before, cargoes, arrival, ways, tracker, view)
    }
  }

  spec whole = self
  @prune(cargoes, tracker, scope)
  prove every view: View {
    if view.sees(cargoes, tracker, scope) and whole.fits(view) { @fits(view) }
  } by {
    prune_fits(self, whole, cargoes, tracker, scope, view)
  }
}

fn Lenders.add(edit self, arrival: Int, ways: [Way], tracker: Tracker, scope: Str) {
  proved require @last_arrival < arrival

  claim @last_arrival == arrival, @has_added(old self, arrival, ways, tracker, scope)

  @last_arrival = arrival
  for position, way in ways {
    invariant @last_arrival == arrival
    invariant every _, queue in @queues {
      are_in_order(queue.items()) and every offer in queue.items() {
        offer.arrival < arrival or (offer.arrival == arrival and offer.position < position)
      }
    }

    invariant @has_added(old self, arrival, ways[..position], tracker, scope)

    latest = tracker.latest_before(way.lender.value, scope) else continue
    @queues.get_or_insert_by(latest, () => Deque()).push_back(Offer { arrival, position, way })
  }
}

fn Lenders.prune(edit self, cargoes: Map<Int, Cargo>, tracker: Tracker, scope: Str) {
  claim @has_pruned(old self, cargoes, tracker, scope)

  for _, edit queue in @queues { drop_finished(edit queue, cargoes) }
  @queues.retain((_, queue) => {
    queue.first() is some(first)
      and tracker.oldest_before(first.way.lender.value, scope) is not none
  })
}

// Drops finished jobs' offers from the front, and from the rest only once they're at least half.
fn drop_finished(edit queue: Deque<Offer>, cargoes: Map<Int, Cargo>) {
  claim is_rest_of(queue.items(), (old queue).items(), cargoes)

  if queue.size > 2 * cargoes.size { queue.retain(offer => cargoes.has(offer.arrival)) }
  while queue.first() is some(first) and not cargoes.has(first.arrival) {
    invariant is_rest_of(queue.items(), (old queue).items(), cargoes)
    decreases queue.size

    queue.pop_front()
  }
}

// Returns the ways of the cargoes up to `last`, in order, less those that repeat an earlier one.
pub fn Lenders.ways(self, cargoes: Map<Int, Cargo>, last: Int) -> List<Way> {
  proved require last <= @last_arrival

  claim every view: View {
    if view.has(cargoes) and @fits(view) { view.has_ways(result, last) }
  }

  var firsts = List<Offer>()
  for _, queue in @queues {
    invariant @are_held(firsts, cargoes, last)
    invariant every each: Int { _rest.has(each) or @has_first(firsts, each, cargoes, last) }

    if first_held(queue, cargoes) is some(first) and first.arrival <= last { firsts.push(first) }
  }

  firsts.sort_by(offer => (offer.arrival, offer.position))
  ways = firsts.map(offer => offer.way)
  prove every view: View {
    if view.has(cargoes) and @fits(view) { view.has_ways(ways, last) }
  } by {
    firsts_have_ways(self, firsts, ways, cargoes, last, view)
  }

  ways
}

fn first_held(queue: Deque<Offer>, cargoes: Map<Int, Cargo>) -> read Offer? {
  proved require are_in_order(queue.items())

  claim if result is some(first) { queue.items().has(first) and cargoes.has(first.arrival) }
  claim every offer in queue.items() {
    if cargoes.has(offer.arrival) { result is some(first) and first.precedes_or_is(offer) }
  }

  for index in 0..queue.size {
    if cargoes.has(queue[index].arrival) { return queue[index] }
  }

  none
}
