// Works out the cargo that a submit or a spawn hands on.

part of holdings

// The tracker gives a child what came by no job, so only a job's cargo has that too.
pub type Heir = job | child

// Returns what the task at this place passes on through an inheritance.
fn Holdings.pack(
  self,
  tracker: Tracker,
  jobs: Jobs,
  at: Place,
  inheritance: Inheritance,
  heir: Heir,
) -> Cargo {
  proved require tracker.is_running(at.task), tracker.is_before(at.number)

  claim every history: History {
    if @is_handing_on(tracker, jobs, history, at, inheritance, heir) {
      carries(result, :handed(at.number), history, at.number - 1)
    }
  } by {
    prove every scope: Text {
      if not inheritance.passes(scope) {
        loads.fits(none, :handed(at.number), history, scope, at.number - 1)
      }
    } by {
      loads.nothing_fits(:handed(at.number), history, scope, at.number - 1)
    }
  }

  var cargo = Cargo()
  passed = inheritance.scopes()
  for index, scope in passed {
    invariant every name, _ in cargo { passed[..index].has(name) }
    invariant every history: History {
      every name in passed[..index] {
        if @is_handing_on(tracker, jobs, history, at, inheritance, heir) {
          loads.fits(cargo.get(name), :handed(at.number), history, name, at.number - 1)
        }
      }
    }

    if @bequest(tracker, jobs, scope, at, inheritance, heir) is some(load) { cargo[scope] = load }
  }

  cargo
}

// Returns what the task passes on of one scope, or none if that's nothing.
fn Holdings.bequest(
  self,
  tracker: Tracker,
  jobs: Jobs,
  scope: Str,
  at: Place,
  inheritance: Inheritance,
  heir: Heir,
) -> Load? {
  proved require tracker.is_running(at.task),
    tracker.is_before(at.number),
    inheritance.passes(scope)

  spec now = at.number - 1

  claim every history: History {
    if @is_handing_on(tracker, jobs, history, at, inheritance, heir) {
      loads.fits(result, :handed(at.number), history, scope, now)
    }
  }

  arrivals = if inheritance.exemptions.has(scope) {
    @exemption_arrivals(tracker, jobs, at.task, scope)
  } else {
    @arrivals(at.task)
  }

  var load = @gather(tracker, scope, at, heir, arrivals)
  load.drop_needless_ways(tracker, scope)
  spec needed = load
  prove every history: History {
    if @is_handing_on(tracker, jobs, history, at, inheritance, heir) {
      load.fits(all_of(history, at.task, heir is :job, scope, now), history, scope, now)
    }
  }

  if not load.is_empty() and inheritance.for_life.has(scope) { load.keep_for_life(tracker, scope) }

  prove every history: History {
    if @is_handing_on(tracker, jobs, history, at, inheritance, heir) {
      load.fits(:handed(at.number), history, scope, now)
    }
  } by {
    is_for_life = inheritance.for_life.has(scope)
    all = all_of(history, at.task, heir is :job, scope, now)
    hands_on_all(history, at, inheritance, heir, scope)
    loads.handed_fits(load, needed, is_for_life, :handed(at.number), all, history, scope, now)
  }

  if load.is_empty() { none } else { load }
}

// Returns every way by which the task has the scope, in order.
fn Holdings.gather(
  self,
  tracker: Tracker,
  scope: Str,
  at: Place,
  heir: Heir,
  arrivals: List<Int>,
) -> Load {
  proved require tracker.is_running(at.task), tracker.is_before(at.number)

  spec now = at.number - 1

  claim every history: History {
    if tracker.follows(history, now) and @counts(arrivals, history, at.task, scope, now) {
      result.fits(all_of(history, at.task, heir is :job, scope, now), history, scope, now)
    }
  } by {
    last_arrival(self, history, at.task, heir is :job, scope, arrivals, now)
    loads.like_fits(
      result,
      all_of(history, at.task, heir is :job, scope, now),
      up_to(at.task, heir is :job, arrivals, arrivals.size, now),
      history,
      scope,
      now,
    )
  }

  var load = if heir is :job { Load.direct(tracker, scope, at) } else { Load.empty() }
  if @gather_by_index(at.task, scope, arrivals) is some(held) {
    spec direct = load
    load.join(held)
    prove every history: History {
      if tracker.follows(history, now) and @counts(arrivals, history, at.task, scope, now) {
        load.fits(up_to(at.task, heir is :job, arrivals, arrivals.size, now), history, scope, now)
      }
    } by {
      loads.join_fits(
        load,
        direct,
        held,
        up_to(at.task, heir is :job, arrivals, arrivals.size, now),
        up_to(at.task, heir is :job, arrivals, 0, now),
        up_to(at.task, false, arrivals, arrivals.size, now),
        history,
        scope,
        now,
      )
    }

    return load
  }

  for index, arrival in arrivals {
    invariant every history: History {
      if tracker.follows(history, now) and @counts(arrivals, history, at.task, scope, now) {
        load.fits(up_to(at.task, heir is :job, arrivals, index, now), history, scope, now)
      }
    }

    spec before = load
    if @load(at.task, arrival, scope) is some(later) { load.join(later) }
    prove every history: History {
      if tracker.follows(history, now) and @counts(arrivals, history, at.task, scope, now) {
        load.fits(up_to(at.task, heir is :job, arrivals, index + 1, now), history, scope, now)
      }
    } by {
      next_arrival(self, history, at.task, heir is :job, scope, arrivals, index, now)
      loads.join_fits(
        load,
        before,
        @load(at.task, arrival, scope),
        up_to(at.task, heir is :job, arrivals, index + 1, now),
        up_to(at.task, heir is :job, arrivals, index, now),
        :brought(arrival),
        history,
        scope,
        now,
      )
    }
  }

  load
}

// Returns what came by these arrivals, less repeated ways, or none if they haven't been indexed.
fn Holdings.gather_by_index(self, task: Str, scope: Str, arrivals: List<Int>) -> Load? {
  claim every history: History {
    every now: Int {
      if result is some(load) and @counts(arrivals, history, task, scope, now) {
        load.fits(up_to(task, false, arrivals, arrivals.size, now), history, scope, now)
      }
    }
  } by {
    view = View { history, task, scope, now }
    is_in_view(self, view)
    prove @lenders(task, scope) is some(index) and index.fits(view)
  }

  holder = try @holders.get(task)
  index = try holder.lenders.get(scope)
  last = try arrivals.last()
  if last > index.last_arrival { return none }
  Load.of(index.ways(holder.by_arrival, last), @oldest_for_life(task, scope, arrivals))
}

fn Holdings.oldest_for_life(self, task: Str, scope: Str, arrivals: List<Int>) -> Origin? {
  claim every history: History {
    every now: Int {
      if @counts(arrivals, history, task, scope, now) {
        up_to(task, false, arrivals, arrivals.size, now)
          .has_oldest(result, history, scope, :for_life, now)
      }
    }
  }

  var oldest: Origin? = none
  for index, arrival in arrivals {
    spec before = oldest
    oldest = older(oldest, @load(task, arrival, scope)?.for_life)
    prove every history: History {
      every now: Int {
        if @counts(arrivals, history, task, scope, now) {
          up_to(task, false, arrivals, index + 1, now)
            .has_oldest(oldest, history, scope, :for_life, now)
        }
      }
    } by {
      next_arrival(self, history, task, false, scope, arrivals, index, now)

      sources.older_is_oldest(
        up_to(task, false, arrivals, index + 1, now),
        up_to(task, false, arrivals, index, now),
        :brought(arrival),
        before,
        @load(task, arrival, scope)?.for_life,
        history,
        scope,
        :for_life,
        now,
      )
    }
  }

  oldest
}
