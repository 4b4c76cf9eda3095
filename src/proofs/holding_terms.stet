// The terms in which the claims about holdings are written.

part of holdings

spec fn Holdings.cargo(self, task: Str, arrival: Int) -> Cargo? {
  opaque

  claim if result is not none { @holders.has(task) }

  (try @holders.get(task)).by_arrival.get(arrival)
}

spec fn Holdings.performed_at(self, task: Str, effect: Str) -> Int? {
  opaque

  (try @holders.get(task)).performed_at.get(effect)
}

spec fn Holdings.lenders(self, task: Str, scope: Str) -> Lenders? {
  opaque

  (try @holders.get(task)).lenders.get(scope)
}

// The task has nothing of the scope, in any way.
pub spec fn Holdings.lacks(self, tracker: Tracker, task: Str, scope: Str) -> Bool {
  tracker.lacks(task, scope) and @has_no_load(task, scope)
}

pub spec fn Holdings.has_no_load(self, task: Str, scope: Str) -> Bool {
  every arrival: Int { load_in(@cargo(task, arrival), scope) is none }
}

spec fn carries(cargo: Cargo?, source: Source, history: History, now: Int) -> Bool {
  opaque

  every scope: Text {
    loads.fits(load_in(cargo, scope), source, history, scope, now)
  }
}

// Whether each task and each waiting job has just what the history says that jobs gave it.
pub spec fn Holdings.follows(self, history: History, now: Int) -> Bool {
  opaque

  @has_cargoes_of(history, now, now)
    and @has_waiting_of(history, now, now)
    and @has_effects_of(history, now)
    and @has_lenders_of(history, now)
}

spec fn Holdings.has_lenders_of(self, history: History, now: Int) -> Bool {
  every task: Text {
    every scope: Text {
      if @lenders(task, scope) is some(index) { index.fits(View { history, task, scope, now }) }
    }
  }
}

// It and the tracker have followed the history, in which this scope isn't an exemption.
pub spec fn Holdings.can_answer(
  self,
  tracker: Tracker,
  history: History,
  context: Str,
  now: Int,
) -> Bool {
  tracker.follows(history, now)
    and @follows(history, now)
    and not history.policy.declares_exemption(context)
}

// In this and the next, the cargoes are those of `now`, and their entries are as of `then`.
spec fn Holdings.has_cargoes_of(self, history: History, now: Int, then: Int) -> Bool {
  every task: Text {
    every arrival: Int {
      if history.holds(task, arrival, now) {
        carries(@cargo(task, arrival), :brought(arrival), history, then)
      } else {
        @cargo(task, arrival) is none
      }
    }
  }
}

spec fn Holdings.has_waiting_of(self, history: History, now: Int, then: Int) -> Bool {
  every name: Text {
    if history.job(name, now) is some(job) and job.run is none {
      carries(@waiting.get(name), :handed(job.at.number), history, then)
    } else {
      not @waiting.has(name)
    }
  }
}

spec fn Holdings.has_effects_of(self, history: History, now: Int) -> Bool {
  every task: Text {
    every effect: Text {
      if @performed_at(task, effect) is some(number) {
        number <= now
          and history.event(number) is some(event)
          and event.task == task
          and event.action == :effect(effect)
      }
    }
  }
}

// It has followed the history up to this place, which is a submit or a spawn with this inheritance.
pub spec fn Holdings.is_handing_on(
  self,
  tracker: Tracker,
  jobs: Jobs,
  history: History,
  at: Place,
  inheritance: Inheritance,
  heir: Heir,
) -> Bool {
  tracker.follows(history, at.number - 1)
    and jobs.has_runs_of(history, at.number - 1)
    and @follows(history, at.number - 1)
    and is_handoff(history, at, inheritance, heir)
}

pub spec fn is_handoff(history: History, at: Place, inheritance: Inheritance, heir: Heir) -> Bool {
  event = history.event(at.number) else return false
  event.task == at.task and history.policy.defines(inheritance) and match event.action {
    :submit(_, name) => heir is :job and name == inheritance.name
    :spawn(_, name) => heir is :child and name == inheritance.name
    else => false
  }
}

// It has followed the history, and these are the arrivals by which the task can have the scope.
spec fn Holdings.counts(
  self,
  arrivals: [Int],
  history: History,
  task: Str,
  scope: Str,
  now: Int,
) -> Bool {
  @follows(history, now) and @has_arrivals(task, arrivals, history.last_counted(task, scope, now))
}

// These are the arrivals of the task's cargoes up to `last`, in order.
spec fn Holdings.has_arrivals(self, task: Str, arrivals: [Int], last: Int) -> Bool {
  (every arrival: Int {
    arrivals.has(arrival) == (@cargo(task, arrival) is not none and arrival <= last)
  })
    and every j in 0..arrivals.size {
      every i in 0..j { arrivals[i] < arrivals[j] }
    }
}

// All that the task has of the scope.
spec fn all_of(history: History, task: Str, with_direct: Bool, scope: Str, now: Int) -> Source {
  :task(task, with_direct, history.last_counted(task, scope, now), now)
}

// What the first `count` of the task's arrivals brought.
spec fn up_to(task: Str, with_direct: Bool, arrivals: [Int], count: Int, now: Int) -> Source {
  :task(task, with_direct, if 1 <= count <= arrivals.size { arrivals[count - 1] } else { 0 }, now)
}

spec fn Holdings.has_same_effects(self, before: Holdings) -> Bool {
  every task: Text {
    every effect: Text {
      @performed_at(task, effect) == before.performed_at(task, effect)
    }
  }
}

spec fn Holdings.has_no_new_effects(self, before: Holdings) -> Bool {
  every task: Text {
    every effect: Text {
      @performed_at(task, effect) is none
        or @performed_at(task, effect) == before.performed_at(task, effect)
    }
  }
}

spec fn Holdings.has_same_arrival(self, before: Holdings, task: Str, arrival: Int) -> Bool {
  identical(@cargo(task, arrival), before.cargo(task, arrival))
}

spec fn Holdings.has_no_new_lenders(self, before: Holdings) -> Bool {
  every task: Text {
    every scope: Text {
      @lenders(task, scope) is none or identical(@lenders(task, scope), before.lenders(task, scope))
    }
  }
}

spec fn Holdings.has_same_cargoes(self, before: Holdings) -> Bool {
  every task: Text {
    every arrival: Int { @has_same_arrival(before, task, arrival) }
  }
}

pub spec fn Holdings.has_finished(self, before: Holdings, run: Place) -> Bool {
  identical(@waiting, before.waiting)
    and @has_no_new_lenders(before)
    and @has_same_effects(before)
    and every task: Text {
      every arrival: Int {
        if task == run.task and arrival == run.number {
          @cargo(task, arrival) is none
        } else {
          @has_same_arrival(before, task, arrival)
        }
      }
    }
}

pub spec fn Holdings.has_ended(self, before: Holdings, ended: Str) -> Bool {
  identical(@waiting, before.waiting)
    and @has_no_new_lenders(before)
    and @has_no_new_effects(before)
    and every task: Text {
      every arrival: Int {
        if task == ended {
          @cargo(task, arrival) is none
        } else {
          @has_same_arrival(before, task, arrival)
        }
      }
    }
}

spec fn is_step_from(cargo: Cargo?, before: Cargo?, step: Frozen<Spawn>) -> Bool {
  every scope: Text {
    if load_in(before, scope) is some(had) {
      load_in(cargo, scope) is some(has) and has.is_step_from(had, step)
    } else {
      load_in(cargo, scope) is none
    }
  }
}

spec fn is_rest_of(rest: Cargo?, whole: Cargo?, tracker: Tracker) -> Bool {
  opaque

  claim if identical(rest, whole) { result }

  (rest is none) == (whole is none) and every scope: Text {
    if load_in(whole, scope) is some(had) {
      load_in(rest, scope) is some(has) and has.is_rest_of(had, tracker, scope)
    } else {
      load_in(rest, scope) is none
    }
  }
}

// It follows whichever history it did before, at the moment that the tracker has reached.
pub spec fn Holdings.follows_like(self, before: Holdings, tracker: Tracker) -> Bool {
  every history: History {
    every now: Int {
      if tracker.has_entries_of(history, now) and before.follows(history, now) {
        @follows(history, now)
      }
    }
  }
}

spec fn Holdings.has_tidied_cargoes_of(
  self,
  before: Holdings,
  task: Str,
  tracker: Tracker,
) -> Bool {
  every other: Text {
    every arrival: Int {
      if other == task {
        is_rest_of(@cargo(other, arrival), before.cargo(other, arrival), tracker)
      } else {
        identical(@cargo(other, arrival), before.cargo(other, arrival))
      }
    }
  }
}

// Nothing has changed but rankings, and ways that lend no open entry.
spec fn Holdings.has_tidied(self, before: Holdings, tracker: Tracker) -> Bool {
  identical(@waiting, before.waiting)
    and @has_no_new_lenders(before)
    and @has_same_effects(before)
    and every task: Text {
      every arrival: Int {
        is_rest_of(@cargo(task, arrival), before.cargo(task, arrival), tracker)
      }
    }
}

pub spec fn Holdings.has_noted(self, before: Holdings, noted: Str, at: Place) -> Bool {
  identical(@waiting, before.waiting)
    and @has_no_new_lenders(before)
    and @has_same_cargoes(before)
    and every task: Text {
      every effect: Text {
        @performed_at(task, effect) == before.performed_at(task, effect)
          or (task == at.task and effect == noted and @performed_at(task, effect) == at.number)
      }
    }
}

// Whether the task's effect counts for the credit's entry, by a cargo that hasn't had it yet.
spec fn Holdings.earns(self, task: Str, credit: Credit) -> Bool {
  any arrival: Int { @earns_by(task, arrival, credit) }
}

spec fn Holdings.earns_by(self, task: Str, arrival: Int, credit: Credit) -> Bool {
  arrival >= (@performed_at(task, credit.effect) else 0)
    and load_in(@cargo(task, arrival), credit.context) is some(load)
    and load.lends(credit.task, credit.number)
}

// The tracker has the effect's credits in these contexts, and no other change.
pub spec fn Holdings.has_credited(
  self,
  tracker: Tracker,
  before: Tracker,
  contexts: [Text],
  effect: Str,
  task: Str,
) -> Bool {
  tracker.has_same_scopes(before) and every credit: Credit {
    is_earned = credit.effect == effect and contexts.has(credit.context) and @earns(task, credit)
    tracker.is_credited(credit)
      == (before.is_credited(credit) or (is_earned and before.is_running(credit.task)))
  }
}
