// The terms in which claims compare origins and loads with a history. None of this runs.

import ./events { Place }
import ./histories { History }
import ./origins { Origin, Spawn, Way, older, origin_by }

// Some of the ways by which entries get to a task or a job.
pub spec type Source =
  // What had come to a task through jobs by the event `last`, perhaps after what it has directly.
  | task(name: Text, with_direct: Bool, last: Int, now: Int)
  | handed(number: Int)
  | brought(arrival: Int)

pub spec fn Source.direct(task: Str, now: Int) -> Source { :task(task, true, 0, now) }

pub spec fn Source.way(self, history: History, scope: Str, entry: Int, for_life: Bool) -> [Spawn]? {
  claim if result is not none { history.enters(entry, scope) }

  match self {
    :task(name, with_direct, last, now) => {
      if with_direct and history.direct_way(name, scope, entry, for_life, now) is some(way) {
        return way
      }

      history.job_way(name, scope, entry, for_life, last, now)
    }
    :handed(number) => history.handed(number, scope, entry, for_life)
    :brought(arrival) => history.brought(arrival, scope, entry, for_life)
  }
}

// Which of a source's entries count.
pub type Kind = open | for_life | in_force

pub spec fn Source.route(
  self,
  history: History,
  scope: Str,
  entry: Int,
  kind: Kind,
  now: Int,
) -> [Spawn]? {
  is_open = history.is_open(entry, now)
  match kind {
    :open => if is_open { @way(history, scope, entry, false) } else { none }
    :for_life => @way(history, scope, entry, true)
    :in_force => if is_open {
      @way(history, scope, entry, false)
    } else {
      @way(history, scope, entry, true)
    }
  }
}

pub spec fn shows(origin: Origin?, route: [Spawn]?) -> Bool {
  if origin is some(found) {
    route is some(steps) and found.has_route(steps)
  } else {
    route is none
  }
}

// Whether this is the source's oldest entry of a kind, with its route, or none if there's none.
pub spec fn Source.has_oldest(
  self,
  oldest: Origin?,
  history: History,
  scope: Str,
  kind: Kind,
  now: Int,
) -> Bool {
  (if oldest is some(origin) {
    history.has_place(origin.entered)
      and shows(origin, @route(history, scope, origin.entered.number, kind, now))
  } else {
    true
  })
    and every entry: Int {
      if @route(history, scope, entry, kind, now) is not none {
        oldest is some(origin) and origin.entered.number <= entry
      }
    }
}

pub spec fn is_open_at(history: History, at: Place, scope: Str, now: Int) -> Bool {
  history.has_place(at) and history.enters(at.number, scope) and history.is_open(at.number, now)
}

// Whether these ways lend just the source's open entries, and the first to lend one has its route.
pub spec fn Source.has_ways(self, ways: [Way], history: History, scope: Str, now: Int) -> Bool {
  every at: Place {
    if is_open_at(history, at, scope, now) {
      shows(origin_by(ways, at), @way(history, scope, at.number, false))
    }
  }
}

// Whether the source has the ways of `first`, and then those of `second`.
pub spec fn Source.joins(
  self,
  first: Source,
  second: Source,
  history: History,
  scope: Str,
  now: Int,
) -> Bool {
  every entry: Int {
    every kind: Kind {
      @route(history, scope, entry, kind, now)
        == (first.route(history, scope, entry, kind, now)
          else second.route(history, scope, entry, kind, now))
    }
  }
}

// Whether the two sources differ only in ways that are no longer in force.
pub spec fn Source.is_like(self, other: Source, history: History, scope: Str, now: Int) -> Bool {
  every entry: Int {
    every kind: Kind {
      @route(history, scope, entry, kind, now) == other.route(history, scope, entry, kind, now)
    }
  }
}

// Whether the source has the ways of `had`, and perhaps has for life all that are in force.
pub spec fn Source.passes_on(
  self,
  had: Source,
  is_for_life: Bool,
  history: History,
  scope: Str,
  now: Int,
) -> Bool {
  every entry: Int {
    lasting: Kind = if is_for_life { :in_force } else { :for_life }
    @way(history, scope, entry, false) == had.way(history, scope, entry, false)
      and @way(history, scope, entry, true) == had.route(history, scope, entry, lasting, now)
  }
}

pub proof fn older_is_oldest(
  source: Source,
  first: Source,
  second: Source,
  of_first: Origin?,
  of_second: Origin?,
  history: History,
  scope: Str,
  kind: Kind,
  now: Int,
) {
  require source.joins(first, second, history, scope, now)
  require first.has_oldest(of_first, history, scope, kind, now),
    second.has_oldest(of_second, history, scope, kind, now)
  claim source.has_oldest(older(of_first, of_second), history, scope, kind, now)
}

pub proof fn oldest_in_force(
  source: Source,
  open: Origin?,
  for_life: Origin?,
  history: History,
  scope: Str,
  now: Int,
) {
  require source.has_oldest(open, history, scope, :open, now),
    source.has_oldest(for_life, history, scope, :for_life, now)
  claim source.has_oldest(older(open, for_life), history, scope, :in_force, now)

  if for_life is some(origin) {
    lasting_is_a_way(source, history, scope, origin.entered.number)
  }
}

pub proof fn has_any_open(source: Source, oldest: Origin?, history: History, scope: Str, now: Int) {
  require source.has_oldest(oldest, history, scope, :open, now)
  claim (oldest is not none) == any entry: Int {
    history.is_open(entry, now) and source.way(history, scope, entry, false) is not none
  }
}

pub proof fn has_job_way(
  history: History,
  task: Str,
  scope: Str,
  entry: Int,
  for_life: Bool,
  last: Int,
  now: Int,
) {
  decreases last
  claim (history.job_way(task, scope, entry, for_life, last, now) is not none) == any arrival: Int {
    arrival <= last
      and history.holds(task, arrival, now)
      and history.brought(arrival, scope, entry, for_life) is not none
  }

  if last >= 1 {
    has_job_way(history, task, scope, entry, for_life, last - 1, now)
  }
}

// What a task holds came by its spawn, or else by a job that it has run since.
pub proof fn jobs_follow_beginning(history: History, task: Str, arrival: Int, now: Int) {
  decreases now
  require history.holds(task, arrival, now)
  claim history.is_on_job(task, arrival, now) == (history.beginning(task, now) < arrival)

  if arrival < now { jobs_follow_beginning(history, task, arrival, now - 1) }
}

// A way that outlasts its entry is also a way while the entry is open.
proof fn lasting_is_a_way(source: Source, history: History, scope: Str, entry: Int) {
  require source.way(history, scope, entry, true) is not none
  claim source.way(history, scope, entry, false) is not none

  match source {
    :task(name, _, last, now) => lasting_job_way(history, name, scope, entry, last, now)
    :handed(number) => lasting_handed(history, number, scope, entry)
    :brought(arrival) => if history.step(arrival) is some(step) {
      lasting_handed(history, step.at.number, scope, entry)
    }
  }
}

proof fn lasting_job_way(history: History, task: Str, scope: Str, entry: Int, last: Int, now: Int) {
  decreases (last, 1)
  claim if history.job_way(task, scope, entry, true, last, now) is not none {
    history.job_way(task, scope, entry, false, last, now) is not none
  }

  if last < 1 { return }
  lasting_job_way(history, task, scope, entry, last - 1, now)
  if history.step(last) is some(step) { lasting_handed(history, step.at.number, scope, entry) }
}

proof fn lasting_handed(history: History, number: Int, scope: Str, entry: Int) {
  decreases (number, 0)
  claim if history.handed(number, scope, entry, true) is not none {
    history.handed(number, scope, entry, false) is not none
  }

  if history.event(number) is some(event) {
    last = history.last_counted(event.task, scope, number - 1)
    lasting_job_way(history, event.task, scope, entry, last, number - 1)
  }
}

// A scope that no inheritance passes is open only for the task that entered it.
pub proof fn stays_with_its_task(history: History, task: Str, scope: Str, now: Int) {
  require every each in history.policy.inheritances { not each.passes(scope) }
  require now <= history.events.size
  claim history.has_open_entry(task, scope, now) == history.has_entered(task, scope, now)

  prove every entry: Int {
    if history.is_open(entry, now) {
      history.is_in_force(task, scope, entry, now)
        == (history.enters(entry, scope) and history.event(entry)?.task == task)
    }
  } by {
    reaches_only_its_task(history, task, scope, entry, now)
    has_job_way(history, task, scope, entry, false, history.last_counted(task, scope, now), now)
  }
}

proof fn reaches_only_its_task(history: History, task: Str, scope: Str, entry: Int, now: Int) {
  decreases now
  require every each in history.policy.inheritances { not each.passes(scope) }
  require history.is_open(entry, now), history.event(now) is not none
  claim history.reaches(task, scope, entry, now) == (history.event(entry)?.task == task)

  if entry < now { reaches_only_its_task(history, task, scope, entry, now - 1) }
}
