// Why holdings that agree with a history still do after the next event, and answer as it does.

part of holdings

// What a handoff gave doesn't change, and a later event can only close some of it.
proof fn still_carries(cargo: Cargo?, source: Source, history: History, now: Int) {
  require carries(cargo, source, history, now - 1)
  require source is :handed(number) | :brought(number) and number <= now
  claim carries(cargo, source, history, now)
}

// Once the cargoes are in their new places, they're right for the new moment too.
proof fn catches_up(holdings: Holdings, history: History, now: Int) {
  require holdings.has_cargoes_of(history, now, now - 1),
    holdings.has_waiting_of(history, now, now - 1)
  require holdings.has_effects_of(history, now)
  require holdings.has_lenders_of(history, now - 1), history.event(now) is not none
  claim holdings.follows(history, now)

  prove every task: Text {
    every scope: Text {
      if holdings.lenders(task, scope) is some(index) {
        index.fits(View { history, task, scope, now })
      }
    }
  } by {
    if holdings.lenders(task, scope) is some(index) {
      view = View { history, task, scope, now }
      lenders.still_fits(index, View { ..view, now: now - 1 }, view)
    }
  }

  prove every task: Text {
    every arrival: Int {
      if history.holds(task, arrival, now) {
        carries(holdings.cargo(task, arrival), :brought(arrival), history, now)
      }
    }
  } by {
    still_carries(holdings.cargo(task, arrival), :brought(arrival), history, now)
  }
}

proof fn carries_nothing(source: Source, history: History, now: Int) {
  require every scope: Text {
    every entry: Int {
      source.way(history, scope, entry, false) is none
        and source.way(history, scope, entry, true) is none
    }
  }

  claim carries(none, source, history, now)
}

proof fn carries_on(
  cargo: Cargo?,
  before: Cargo?,
  step: Frozen<Spawn>,
  arrival: Int,
  history: History,
  now: Int,
) {
  require is_step_from(cargo, before, step), history.step(arrival) == step.value
  require carries(before, :handed(step.at.number), history, now)
  claim carries(cargo, :brought(arrival), history, now)

  prove every scope: Text {
    loads.fits(load_in(cargo, scope), :brought(arrival), history, scope, now)
  } by {
    loads.step_fits(
      load_in(cargo, scope),
      load_in(before, scope),
      step,
      arrival,
      history,
      scope,
      now,
    )
  }
}

// Whether the event gives nothing to a task or a job, and takes nothing away.
pub spec fn moves_no_cargo(history: History, now: Int) -> Bool {
  event = history.event(now) else return false
  match event.action {
    :enter(_, _) | :exit(_, _) | :effect(_) => true
    :submit(name, inheritance) =>
      history.job(name, now - 1) is not none or not history.policy.declares_inheritance(inheritance)
    :run(name) => not history.is_waiting(name, now - 1)
    :done(name) => history.run_of(name, now - 1)?.task != event.task
    :start | :spawn(_, _) | :end => false
  }
}

pub proof fn still_follows(holdings: Holdings, history: History, now: Int) {
  require holdings.follows(history, now - 1), moves_no_cargo(history, now)
  claim holdings.follows(history, now)

  catches_up(holdings, history, now)
}

pub proof fn follows_effect(
  before: Holdings,
  after: Holdings,
  history: History,
  effect: Str,
  at: Place,
) {
  require before.follows(history, at.number - 1), after.has_noted(before, effect, at)
  require history.has_event(:effect(effect), at)
  claim after.follows(history, at.number)

  catches_up(after, history, at.number)
}

pub proof fn follows_end(before: Holdings, after: Holdings, history: History, now: Int, task: Str) {
  require before.follows(history, now - 1), after.has_ended(before, task), history.ends(now, task)
  require not (history.event(now)?.action is some(:spawn(_, name))
    and history.policy.declares_inheritance(name))
  claim after.follows(history, now)

  carries_nothing(:brought(now), history, now - 1)
  catches_up(after, history, now)
}

pub proof fn follows_done(
  before: Holdings,
  after: Holdings,
  history: History,
  name: Str,
  run: Place,
  at: Place,
) {
  require before.follows(history, at.number - 1), after.has_finished(before, run)
  require history.has_event(:done(name), at),
    history.run_of(name, at.number - 1) == run,
    run.task == at.task
  claim after.follows(history, at.number)

  catches_up(after, history, at.number)
}

proof fn follows_submit(
  before: Holdings,
  after: Holdings,
  history: History,
  job: Spawn,
  cargo: Cargo,
) {
  spec now = job.at.number

  require before.follows(history, now - 1), carries(cargo, :handed(now), history, now - 1)
  require history.has_event(:submit(job.child, job.inheritance), job.at),
    history.job(job.child, now - 1) is none
  require identical(after.holders, before.holders),
    every name: Text {
      if name == job.child and not cargo.is_empty() {
        identical(after.waiting.get(name), some(cargo))
      } else {
        identical(after.waiting.get(name), before.waiting.get(name))
      }
    }

  claim after.follows(history, now)

  catches_up(after, history, now)
}

proof fn follows_run(
  before: Holdings,
  after: Holdings,
  history: History,
  job: Frozen<Spawn>,
  at: Place,
) {
  spec now = at.number

  require before.follows(history, now - 1),
    history.has_event(:run(job.child), at),
    history.step(now) == job.value
  require after.has_same_effects(before),
    after.has_no_new_lenders(before),
    every name: Text {
      if name == job.child {
        not after.waiting.has(name)
      } else {
        identical(after.waiting.get(name), before.waiting.get(name))
      }
    }

  require every task: Text {
    every arrival: Int {
      if task == at.task and arrival == now and before.waiting.has(job.child) {
        is_step_from(after.cargo(task, arrival), before.waiting.get(job.child), job)
      } else {
        identical(after.cargo(task, arrival), before.cargo(task, arrival))
      }
    }
  }

  claim after.follows(history, now)

  carries_on(after.cargo(at.task, now), before.waiting.get(job.child), job, now, history, now - 1)
  catches_up(after, history, now)
}

proof fn follows_spawn(
  before: Holdings,
  after: Holdings,
  history: History,
  spawn: Frozen<Spawn>,
  cargo: Cargo?,
) {
  spec now = spawn.at.number

  require before.follows(history, now - 1), carries(cargo, :handed(now), history, now - 1)
  require history.has_event(:spawn(spawn.child, spawn.inheritance), spawn.at), spawn.run is none
  require identical(after.waiting, before.waiting), after.has_no_new_effects(before)
  require after.has_no_new_lenders(before)
  require is_step_from(after.cargo(spawn.child, now), cargo, spawn),
    every task: Text {
      every arrival: Int {
        if task == spawn.child {
          arrival == now or after.cargo(task, arrival) is none
        } else {
          after.has_same_arrival(before, task, arrival)
        }
      }
    }

  claim after.follows(history, now)

  carries_on(after.cargo(spawn.child, now), cargo, spawn, now, history, now - 1)
  catches_up(after, history, now)
}

// A task that has no cargo hands none to its child.
proof fn hands_on_nothing(
  holdings: Holdings,
  tracker: Tracker,
  jobs: Jobs,
  history: History,
  at: Place,
  inheritance: Inheritance,
) {
  spec now = at.number - 1

  require holdings.is_handing_on(tracker, jobs, history, at, inheritance, :child),
    not holdings.holders.has(at.task)

  claim carries(none, :handed(at.number), history, now)

  prove every scope: Text { loads.fits(none, :handed(at.number), history, scope, now) } by {
    if inheritance.passes(scope) {
      all = all_of(history, at.task, false, scope, now)
      last_arrival(holdings, history, at.task, false, scope, [], now)
      loads.like_fits(Load.empty(), all, :task(at.task, false, 0, now), history, scope, now)
      loads.handed_fits(
        Load.empty(),
        Load.empty(),
        inheritance.for_life.has(scope),
        :handed(at.number),
        all,
        history,
        scope,
        now,
      )
    }
  }
}

proof fn follows_tidying(before: Holdings, after: Holdings, tracker: Tracker) {
  require after.has_tidied(before, tracker)
  claim after.follows_like(before, tracker)

  prove every history: History {
    every now: Int {
      if tracker.has_entries_of(history, now) and before.follows(history, now) {
        after.follows(history, now)
      }
    }
  } by {
    tidied_follows(before, after, tracker, history, now)
  }
}

proof fn tidied_follows(
  before: Holdings,
  after: Holdings,
  tracker: Tracker,
  history: History,
  now: Int,
) {
  require before.follows(history, now),
    after.has_tidied(before, tracker),
    tracker.has_entries_of(history, now)
  claim after.follows(history, now)

  prove every task: Text {
    every arrival: Int {
      if history.holds(task, arrival, now) {
        carries(after.cargo(task, arrival), :brought(arrival), history, now)
      }
    }
  } by {
    rest_carries(
      after.cargo(task, arrival),
      before.cargo(task, arrival),
      tracker,
      :brought(arrival),
      history,
      now,
    )
  }
}

proof fn rest_carries(
  rest: Cargo?,
  whole: Cargo?,
  tracker: Tracker,
  source: Source,
  history: History,
  now: Int,
) {
  require is_rest_of(rest, whole, tracker),
    carries(whole, source, history, now),
    tracker.has_entries_of(history, now)
  claim carries(rest, source, history, now)

  prove every scope: Text {
    loads.fits(load_in(rest, scope), source, history, scope, now)
  } by {
    if load_in(whole, scope) is some(had) and load_in(rest, scope) is some(has) {
      loads.rest_fits(has, had, tracker, source, history, scope, now)
    }
  }
}

proof fn hands_on_all(
  history: History,
  at: Place,
  inheritance: Inheritance,
  heir: Heir,
  scope: Str,
) {
  spec now = at.number - 1

  require is_handoff(history, at, inheritance, heir), inheritance.passes(scope)

  claim Source.handed(at.number).passes_on(
    all_of(history, at.task, heir is :job, scope, now),
    inheritance.for_life.has(scope),
    history,
    scope,
    now,
  )
}

proof fn held_load_fits(
  holdings: Holdings,
  history: History,
  task: Str,
  arrival: Int,
  scope: Str,
  now: Int,
) {
  require holdings.follows(history, now), history.holds(task, arrival, now)
  claim loads.fits(
    load_in(holdings.cargo(task, arrival), scope),
    :brought(arrival),
    history,
    scope,
    now,
  )

  prove carries(holdings.cargo(task, arrival), :brought(arrival), history, now)
}

proof fn is_in_view(holdings: Holdings, view: View) {
  require holdings.follows(view.history, view.now)
  claim if holdings.holders.get(view.task) is some(holder) { view.has(holder.by_arrival) }

  holder = holdings.holders.get(view.task) else return

  prove every arrival: Int {
    if view.history.holds(view.task, arrival, view.now) {
      load = load_in(holder.by_arrival.get(arrival), view.scope)
      loads.fits(load, :brought(arrival), view.history, view.scope, view.now)
    }
  }
}

// Events that left the task no cargo brought it nothing that's in force.
proof fn skips(
  holdings: Holdings,
  history: History,
  task: Str,
  with_direct: Bool,
  scope: Str,
  from: Int,
  to: Int,
  now: Int,
) {
  decreases to
  require holdings.follows(history, now), 0 <= from <= to <= Int.max_value()
  require every arrival: Int {
    if from < arrival <= to { holdings.cargo(task, arrival) is none }
  }

  claim Source.task(task, with_direct, to, now)
    .is_like(:task(task, with_direct, from, now), history, scope, now)

  if from == to { return }
  skips(holdings, history, task, with_direct, scope, from, to - 1, now)
  if history.holds(task, to, now) {
    held_load_fits(holdings, history, task, to, scope, now)
    loads.none_has_nothing(:brought(to), history, scope, now)
  }
}

proof fn next_arrival(
  holdings: Holdings,
  history: History,
  task: Str,
  with_direct: Bool,
  scope: Str,
  arrivals: List<Int>,
  index: Int,
  now: Int,
) {
  require holdings.counts(arrivals, history, task, scope, now), 0 <= index < arrivals.size

  spec arrival = arrivals[index]

  claim up_to(task, with_direct, arrivals, index + 1, now)
    .joins(up_to(task, with_direct, arrivals, index, now), :brought(arrival), history, scope, now)
  claim loads.fits(
    load_in(holdings.cargo(task, arrival), scope),
    :brought(arrival),
    history,
    scope,
    now,
  )

  prove every each in arrivals { history.holds(task, each, now) }
  from = if index == 0 { 0 } else { arrivals[index - 1] }
  skips(holdings, history, task, with_direct, scope, from, arrival - 1, now)
}

proof fn last_arrival(
  holdings: Holdings,
  history: History,
  task: Str,
  with_direct: Bool,
  scope: Str,
  arrivals: List<Int>,
  now: Int,
) {
  require holdings.counts(arrivals, history, task, scope, now), now <= Int.max_value()
  claim all_of(history, task, with_direct, scope, now)
    .is_like(up_to(task, with_direct, arrivals, arrivals.size, now), history, scope, now)

  if now >= 0 {
    last = history.last_counted(task, scope, now)
    skips(holdings, history, task, with_direct, scope, arrivals.last() else 0, last, now)
  }
}

proof fn oldest_is_origin(
  holdings: Holdings,
  oldest: Origin?,
  history: History,
  task: Str,
  context: Str,
  arrivals: List<Int>,
  now: Int,
) {
  require holdings.counts(arrivals, history, task, context, now), now <= Int.max_value()
  require up_to(task, true, arrivals, arrivals.size, now)
    .has_oldest(oldest, history, context, :in_force, now)
  claim if oldest is some(origin) {
    history.is_origin(origin, task, context, now)
  } else {
    not history.is_inside(task, context, now)
  }

  last_arrival(holdings, history, task, true, context, arrivals, now)
}

proof fn open_ways(history: History, task: Str, scope: Str, now: Int) {
  spec last = history.last_counted(task, scope, now)

  claim every entry: Int {
    history.is_open_for(task, scope, entry, now)
      == (history.shares(task, scope, entry, now)
        or (history.is_open(entry, now) and any arrival: Int {
          arrival <= last
            and history.holds(task, arrival, now)
            and history.brought(arrival, scope, entry, false) is not none
        }))
  } by {
    sources.has_job_way(history, task, scope, entry, false, last, now)
  }
}

proof fn has_open_way(history: History, task: Str, scope: Str, now: Int) {
  claim history.has_open_entry(task, scope, now)
    == ((any entry: Int { history.shares(task, scope, entry, now) }) or any arrival: Int {
      arrival <= history.last_counted(task, scope, now)
        and history.holds(task, arrival, now)
        and history.brings_open_entry(arrival, scope, now)
    })

  open_ways(history, task, scope, now)
}

proof fn open_entry_as_history(
  holdings: Holdings,
  tracker: Tracker,
  history: History,
  task: Str,
  scope: Str,
  arrivals: List<Int>,
  now: Int,
) {
  require tracker.follows(history, now), holdings.counts(arrivals, history, task, scope, now)
  claim history.has_open_entry(task, scope, now)
    == (tracker.shares_any(task, scope) or any arrival in arrivals {
      history.holds(task, arrival, now) and history.brings_open_entry(arrival, scope, now)
    })

  tracking.answers_as_history(tracker, history, task, now)
  has_open_way(history, task, scope, now)
  prove every arrival: Int {
    if history.holds(task, arrival, now) and history.brings_open_entry(arrival, scope, now) {
      holdings.cargo(task, arrival) is not none
    }
  } by {
    if holdings.cargo(task, arrival) is none {
      loads.none_has_nothing(:brought(arrival), history, scope, now)
    }
  }
}

// An effect since a cargo's arrival counted for the entries that the cargo brought.
proof fn has_had_since(
  history: History,
  task: Str,
  context: Str,
  entry: Int,
  effect: Str,
  arrival: Int,
  performed: Int,
  now: Int,
) {
  decreases now
  require history.holds(task, arrival, now), history.is_open(entry, now), arrival < performed <= now
  require history.brought(arrival, context, entry, false) is not none,
    not history.policy.declares_exemption(context)
  require history.event(performed) is some(event)
    and event.task == task
    and event.action == :effect(effect)
  claim history.has_had(context, entry, effect, now)

  if performed < now {
    has_had_since(history, task, context, entry, effect, arrival, performed, now - 1)
  } else {
    sources.has_job_way(history, task, context, entry, false, now - 1, now - 1)
  }
}

// The cargoes that an effect is credited to bring just the entries that it counts for, other than
// some that have had it already.
proof fn earns_as_history(
  holdings: Holdings,
  history: History,
  task: Str,
  credit: Credit,
  entered: Place,
  now: Int,
) {
  require holdings.follows(history, now), sources.is_open_at(history, entered, credit.context, now)
  require entered.task == credit.task, entered.number == credit.number
  require not history.policy.declares_exemption(credit.context)
  claim history.has_had(credit.context, credit.number, credit.effect, now)
    or history.is_open_for(task, credit.context, credit.number, now)
      == (history.shares(task, credit.context, credit.number, now) or holdings.earns(task, credit))

  if history.has_had(credit.context, credit.number, credit.effect, now) { return }
  open_ways(history, task, credit.context, now)
  prove every arrival: Int {
    holdings.earns_by(task, arrival, credit)
      == (history.holds(task, arrival, now)
        and history.brought(arrival, credit.context, credit.number, false) is not none)
  } by {
    if history.holds(task, arrival, now) {
      held_load_fits(holdings, history, task, arrival, credit.context, now)
      loads.lends_as_source(
        load_in(holdings.cargo(task, arrival), credit.context),
        :brought(arrival),
        entered,
        history,
        credit.context,
        now,
      )
      if holdings.performed_at(task, credit.effect) is some(performed)
          and arrival < performed
          and history.brought(arrival, credit.context, credit.number, false) is not none {
        has_had_since(
          history, task, credit.context, credit.number, credit.effect, arrival, performed, now,
        )
      }
    }
  }
}

// `direct` is the tracker once it has its own credits, and `after` once it has the jobs' too.
pub proof fn credits_after_effect(
  holdings: Holdings,
  before: Tracker,
  direct: Tracker,
  after: Tracker,
  history: History,
  contexts: [Text],
  effect: Str,
  at: Place,
) {
  spec now = at.number - 1

  require before.follows(history, now),
    before.has_credits_of(history, now),
    before.is_before(at.number)
  require holdings.follows(history, now), history.has_event(:effect(effect), at)
  require history.policy.is_valid()
  require direct.has_credited(before, contexts, effect, at)
  require holdings.has_credited(after, direct, contexts, effect, at.task)
  require every context: Text {
    if is_required(history.policy.contexts, context, effect) {
      contexts.has(context) or holdings.lacks(before, at.task, context)
    }
  }

  claim after.has_credits_of(history, at.number)

  tracking.earns_as_history(before, history, at)
  prove every credit: Credit {
    every arrival: Int {
      if holdings.earns_by(at.task, arrival, credit) { credit.number < at.number }
    }
  } by {
    held_load_fits(holdings, history, at.task, arrival, credit.context, now)
  }

  prove every credit: Credit {
    if before.open(credit.task, credit.context, credit.number) is not none
        and is_required(history.policy.contexts, credit.context, credit.effect) {
      after.is_credited(credit)
        == history.has_had(credit.context, credit.number, credit.effect, at.number)
    }
  } by {
    if before.open(credit.task, credit.context, credit.number) is some(entry) {
      earns_as_history(holdings, history, at.task, credit, entry.at, now)
    }
  }
}
