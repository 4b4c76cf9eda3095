// The terms in which the auditor's claims are written, and the lemmas that they need.

part of auditor

// The event at this place has been counted and its task is running, but it has done nothing yet.
spec fn Auditor.is_current(self, at: Place) -> Bool {
  at.number == @event_count
    and @tracker.is_before(at.number)
    and @jobs.is_before(at.number)
    and @tracker.is_running(at.task)
}

// Upkeep has changed only the tracker and the holdings, and the event still has to do its work.
spec fn Auditor.is_readied_from(self, before: Auditor, at: Place) -> Bool {
  identical(self, Auditor { ..before, tracker: @tracker, holdings: @holdings }) and @is_current(at)
}

// Whether the auditor's state and findings are those of the history's events up to `now`.
spec fn Auditor.follows(self, history: History, now: Int) -> Bool {
  @policy == history.policy
    and @tracker.has_tasks_of(history, now)
    and @tracker.follows(history, now)
    and @tracker.has_credits_of(history, now)
    and @jobs.follows(history, now)
    and @holdings.follows(history, now)
    and has_violations_of(@groups, history, now)
    and every fault: Fault { @faults.has(fault) == history.has_revealed(fault, now) }
}

// It has followed the history up to this event, and begun the event's task if that was missing.
spec fn Auditor.has_reached(self, history: History, action: Action, at: Place) -> Bool {
  before = at.number - 1
  @policy == history.policy
    and history.has_event(action, at)
    and @tracker.follows(history, before)
    and @tracker.has_credits_of(history, before)
    and @jobs.follows(history, before)
    and @holdings.follows(history, before)
    and has_violations_of(@groups, history, before)
    and (every task: Text {
      @tracker.is_running(task)
        == (history.is_running(task, before) or (task == at.task and action is not :start))
    })
    and every fault: Fault {
      @faults.has(fault) == history.has_revealed(
        fault,
        if fault.problem is :not_running { at.number } else { before },
      )
    }
}

// It has the faults up to an event that begins a task, except that it hasn't checked an
// inheritance, or abandoned the jobs of a task that had the name.
spec fn Auditor.has_faults_of_beginning(self, history: History, now: Int) -> Bool {
  every fault: Fault {
    @faults.has(fault) == history.has_revealed(
      fault,
      if fault.problem is :unknown_inheritance(_) | :run_at_task_end(_) { now - 1 } else { now },
    )
  }
}

// It has closed the entry that this exit leaves, and has yet to judge it.
spec fn Auditor.has_left(self, history: History, scope: Str, left: Entry, at: Place) -> Bool {
  entry = left.at.number
  @policy == history.policy
    and history.has_event(:enter(scope, left.key), left.at)
    and history.has_event(:exit(scope, left.key), at)
    and history.leaves(at.number, entry)
    and has_violations_of(@groups, history, at.number - 1)
    and every effect: Text {
      if policies.is_required(@policy.contexts, scope, effect) {
        @tracker.is_credited(tracking.Credit {
          task: left.at.task,
          context: scope,
          number: entry,
          effect,
        }) == history.has_had(scope, entry, effect, at.number - 1)
      }
    }
}

spec fn has_violations_of(groups: Groups, history: History, now: Int) -> Bool {
  opaque

  (every violation: Violation {
    if groups.has(violation) { history.explains(violation) }
  })
    and every breach: violations.Breach {
      groups.times(breach)
        == if breach.number <= now and history.has_breach(breach) { 1 } else { 0 }
    }
}

proof fn adds_verdict(
  before: Groups,
  after: Groups,
  found: [Violation],
  history: History,
  now: Int,
) {
  require has_violations_of(before, history, now - 1),
    after.has_added(before, found),
    judging.is_verdict(found, history, now)
  claim has_violations_of(after, history, now)

  prove every breach: violations.Breach {
    times_in(found, breach)
      == if breach.number == now and history.has_breach(breach) { 1 } else { 0 }
  }
}

// Only a declared effect, or an exit from a context's open entry, can break a rule.
proof fn breaks_nothing(groups: Groups, history: History, action: Action, at: Place) {
  require has_violations_of(groups, history, at.number - 1),
    history.has_event(action, at),
    history.policy.is_valid()
  require match action {
    :effect(name) => not history.policy.effects.has(name)
    :exit(scope, _) => history.moves_no_task(at.number) or history.policy.context(scope) is none
    else => true
  }

  claim has_violations_of(groups, history, at.number)
}
