// Where a scope was entered, and how it reached a task.

import ./events { Place }

// A step of a route, which is a spawn, or a job if it has a run.
pub data Spawn {
  child: Text,  // The name of the new task, or of the job.
  inheritance: Text,
  at: Place,  // The spawn, or the submit.

  // Where a task began the job. It's kept apart so that a long line of spawns needn't make room.
  run: Frozen<Place>? = none,
}

// The spawns that passed a scope on, latest first. Descendants share their ancestors' part, so a
// long line of tasks takes no more memory than its spawns do.
pub data Lineage { spawn: Frozen<Spawn>, earlier: Frozen<Lineage>? }

// Why a task is in a context.
pub type Origin { pub readonly entered: Place, passage: Passage? }

// The part of a lineage from the task that entered the context to the one that inherited it.
type Passage { first: Frozen<Lineage>, last: Frozen<Lineage> }

internal fn Origin.own(take entered: Place) -> Origin { Origin { entered, passage: none } }

// Returns the origin for a child, whose lineage ends with a spawn by the task that has this origin.
internal fn Origin.passed_down(self, take lineage: Frozen<Lineage>) -> Origin {
  first = @passage?.first else lineage
  Origin { entered: @entered, passage: Passage { first, last: lineage } }
}

// Returns the origin for an heir that's one step further on.
internal fn Origin.followed_by(self, step: Frozen<Spawn>) -> Origin {
  Origin { entered: @entered, passage: extended(@passage, step) }
}

fn extended(passage: Passage?, step: Frozen<Spawn>) -> Passage {
  last = Frozen.of(Lineage { spawn: step, earlier: passage?.last })
  Passage { first: passage?.first else last, last }
}

// Returns the origin that has the older entry, or the first if they have the same one.
internal fn older(take first: Origin?, take second: Origin?) -> Origin? {
  first_number = first?.entered.number else return second
  second_number = second?.entered.number else return first
  if first_number <= second_number { first } else { second }
}

// The route of the entries that a task had open at the place where it lent them.
internal type Way { pub readonly lender: Frozen<Place>, passage: Passage? }

internal fn Way.own(take lender: Place) -> Way { Way { lender: Frozen.of(lender), passage: none } }

// The way down a lineage, from the spawn by which the entries were lent.
internal fn Way.down(take first: Frozen<Lineage>, take last: Frozen<Lineage>) -> Way {
  Way { lender: Frozen.of(first.spawn.at), passage: Passage { first, last } }
}

internal fn Way.followed_by(self, step: Frozen<Spawn>) -> Way {
  Way { lender: @lender, passage: extended(@passage, step) }
}

internal fn Way.origin(self, take entered: Place) -> Origin {
  Origin { entered, passage: @passage }
}

// Returns the step by which the context left the task that entered it, if it was inherited.
pub fn Origin.first_spawn(self) -> Spawn? { @passage?.first.spawn.value }

// Returns every spawn and job that the context passed through, earliest first.
pub fn Origin.route(self) -> List<Spawn> {
  claim never panics
  claim result == @spawns()

  var route = List<Spawn>(), next = @passage?.last
  while next is some(lineage) and lineage.spawn.at.number > @entered.number {
    invariant spawns_since(next, @entered.number) + route.reversed() == @spawns()

    route.push(lineage.spawn.value)
    next = lineage.earlier
  }

  route.reverse()
  route
}

// The claims about routes are written in these terms.

pub spec fn Origin.spawns(self) -> [Spawn] { spawns_since(@passage?.last, @entered.number) }

internal spec fn Origin.has_route(self, route: [Spawn]) -> Bool {
  @spawns() == route and @first_spawn() == route.first()
}

pub spec fn spawns_since(lineage: Frozen<Lineage>?, number: Int) -> [Spawn] {
  latest = lineage else return []
  if latest.spawn.at.number <= number { return [] }
  spawns_since(latest.earlier, number) + [latest.spawn.value]
}

internal spec fn Way.lends(self, task: Str, entry: Int) -> Bool {
  task == @lender.task and entry < @lender.number
}

// The origin that the first of these ways to lend an entry gives it.
internal spec fn origin_by(ways: [Way], entered: Place) -> Origin? {
  decreases ways.size
  claim (result is not none) == any way in ways { way.lends(entered.task, entered.number) }
  claim if result is some(origin) {
    any way in ways {
      way.lends(entered.task, entered.number) and origin == way.origin(entered)
    }
  }

  way = try ways.last()
  if origin_by(ways[..ways.size - 1], entered) is some(origin) { return origin }
  if way.lends(entered.task, entered.number) { way.origin(entered) } else { none }
}
