// Keeps the contexts and exemptions that jobs carry, both while they wait and once they've reached
// a task.

part proofs/holding_terms, proofs/holdings

import ./events { Place }
import ./histories { History }
import ./lenders { Lenders, View }
import ./loads { Cargo, Load, load_in }
import ./origins { Origin, Spawn, older }
import ./policies { Inheritance, is_required }
import ./sources { Source }
import ./tracking { Credit, Tracker }

// If more of a task's cargoes than this have several ways of a scope, they're worth indexing.
const few_cargoes = 4

type Holder {
  // A cargo's arrival is the number of the run, or of the spawn, that brought it to the task.
  by_arrival: Map<Int, Cargo> = Map(),

  // When the task last performed each effect. The cargoes that it had by then have had that effect.
  performed_at: Map<Text, Int> = Map(),

  lenders: Map<Text, Lenders> = Map(),  // By scope. It's empty while the task has few cargoes.
}

// An empty cargo is left out, so a trace without jobs has nothing here.
pub type Holdings {
  waiting: Map<Text, Cargo> = Map(),   // By job. The routes lack the job's step until it's run.
  holders: Map<Text, Holder> = Map(),  // By task.

  // The arrival of each job that a task is running, even if it carries nothing.
  runs: Map<Text, Set<Int>> = Map(),
}

pub fn Holdings.new() -> Holdings {
  claim every history: History { result.follows(history, 0) }

  Holdings {}
}

// Gives a new job what a child that was spawned in its place would inherit.
pub fn Holdings.submit(edit self, tracker: Tracker, job: Spawn, inheritance: Inheritance) {
  proved require tracker.is_running(job.at.task), tracker.is_before(job.at.number)

  claim every history: History {
    if (old self).is_handing_on(tracker, history, job.at, inheritance, :job)
        and history.has_event(:submit(job.child, job.inheritance), job.at)
        and history.job(job.child, job.at.number - 1) is none {
      @follows(history, job.at.number)
    }
  } by {
    follows_submit(
      old self,
      self,
      history,
      job,
      (old self).pack(tracker, job.at, inheritance, :job),
    )
  }

  cargo = @pack(tracker, job.at, inheritance, :job)
  if not cargo.is_empty() { @waiting[job.child] = cargo }
}

// Gives a job's cargo to the task that has begun it.
pub fn Holdings.run(edit self, job: Frozen<Spawn>, at: Place) {
  claim every history: History {
    if (old self).follows(history, at.number - 1)
        and history.has_event(:run(job.child), at)
        and history.step(at.number) == job.value {
      @follows(history, at.number)
    }
  } by {
    follows_run(old self, self, history, job, at)
  }

  @runs.get_or_insert_by(at.task, () => Set()).add(at.number)
  cargo = @waiting.swap_remove(job.child) else return
  @deliver(cargo, job, at.task, at.number)
}

// Takes away what came by the run at this place, and nothing else.
pub fn Holdings.finish(edit self, run: Place) {
  claim @has_finished(old self, run)

  if edit @runs.get(run.task) is some(runs) { runs.swap_remove(run.number) }
  edit holder = @holders.get(run.task) else return
  holder.by_arrival.swap_remove(run.number)
  if holder.by_arrival.size <= few_cargoes { holder.lenders.clear() }
}

// Gives a child what it inherits from its parent's jobs, in place of all that its name held.
pub fn Holdings.spawn(edit self, tracker: Tracker, spawn: Frozen<Spawn>, inheritance: Inheritance) {
  proved require tracker.is_running(spawn.at.task), tracker.is_before(spawn.at.number)

  claim every history: History {
    if (old self).is_handing_on(tracker, history, spawn.at, inheritance, :child)
        and history.has_event(:spawn(spawn.child, spawn.inheritance), spawn.at)
        and spawn.run is none {
      @follows(history, spawn.at.number)
    }
  } by {
    if (old @holders).has(spawn.at.task) {
      follows_spawn(
        old self,
        self,
        history,
        spawn,
        (old self).pack(tracker, spawn.at, inheritance, :child),
      )
    } else {
      hands_on_nothing(old self, tracker, history, spawn.at, inheritance)
      follows_spawn(old self, self, history, spawn, none)
    }
  }

  if not @holders.has(spawn.at.task) { return @end(spawn.child) }
  cargo = @pack(tracker, spawn.at, inheritance, :child)
  @end(spawn.child)
  if not cargo.is_empty() { @deliver(cargo, spawn, spawn.child, spawn.at.number) }
}

pub fn Holdings.end(edit self, task: Str) {
  claim @has_ended(old self, task)

  @holders.swap_remove(task)
  @runs.swap_remove(task)
}

fn Holdings.deliver(edit self, cargo: Cargo, step: Frozen<Spawn>, task: Str, arrival: Int) {
  claim identical(@waiting, old @waiting), identical(@runs, old @runs)
  claim @has_same_effects(old self), @has_no_new_lenders(old self)
  claim is_step_from(@cargo(task, arrival), cargo, step)
  claim every other: Text {
    every number: Int {
      (other == task and number == arrival)
        or identical(@cargo(other, number), (old self).cargo(other, number))
    }
  }

  var delivered = Cargo()
  for scope, load in cargo {
    invariant every name: Text {
      if cargo.get(name) is some(before) and not _rest.has(name) {
        delivered.get(name) is some(after) and after.is_step_from(before, step)
      } else {
        not delivered.has(name)
      }
    }

    delivered[scope] = load.passed_down(step)
  }

  @holders.get_or_insert_by(task, () => Holder {}).by_arrival[arrival] = delivered
}

// The tracker gives a child what came by no job, so only a job's cargo has that too.
pub type Heir = job | child

// Returns what the task at this place passes on through an inheritance.
fn Holdings.pack(self, tracker: Tracker, at: Place, inheritance: Inheritance, heir: Heir) -> Cargo {
  proved require tracker.is_running(at.task), tracker.is_before(at.number)

  claim every history: History {
    if @is_handing_on(tracker, history, at, inheritance, heir) {
      carries(result, :handed(at.number), history, at.number - 1)
    }
  } by {
    prove every scope: Text {
      if not inheritance.passes(scope) {
        loads.fits(none, :handed(at.number), history, scope, at.number - 1)
      }
    } by {
      loads.nothing_fits(:handed(at.number), history, scope, at.number - 1)
    }
  }

  var cargo = Cargo()
  passed = inheritance.scopes()
  for index, scope in passed {
    invariant every name, _ in cargo { passed[..index].has(name) }
    invariant every history: History {
      every name in passed[..index] {
        if @is_handing_on(tracker, history, at, inheritance, heir) {
          loads.fits(cargo.get(name), :handed(at.number), history, name, at.number - 1)
        }
      }
    }

    if @bequest(tracker, scope, at, inheritance, heir) is some(load) { cargo[scope] = load }
  }

  cargo
}

// Returns what the task passes on of one scope, or none if that's nothing.
fn Holdings.bequest(
  self,
  tracker: Tracker,
  scope: Str,
  at: Place,
  inheritance: Inheritance,
  heir: Heir,
) -> Load? {
  proved require tracker.is_running(at.task),
    tracker.is_before(at.number),
    inheritance.passes(scope)

  spec now = at.number - 1

  claim every history: History {
    if @is_handing_on(tracker, history, at, inheritance, heir) {
      loads.fits(result, :handed(at.number), history, scope, now)
    }
  }

  arrivals = @arrivals_of(tracker, at.task, scope, inheritance.exemptions.has(scope))
  var load = @gather(tracker, scope, at, heir, arrivals)
  load.drop_needless_ways(tracker, scope)
  spec needed = load
  prove every history: History {
    if @is_handing_on(tracker, history, at, inheritance, heir) {
      load.fits(all_of(history, at.task, heir is :job, scope, now), history, scope, now)
    }
  }

  if not load.is_empty() and inheritance.for_life.has(scope) { load.keep_for_life(tracker, scope) }

  prove every history: History {
    if @is_handing_on(tracker, history, at, inheritance, heir) {
      load.fits(:handed(at.number), history, scope, now)
    }
  } by {
    is_for_life = inheritance.for_life.has(scope)
    all = all_of(history, at.task, heir is :job, scope, now)
    hands_on_all(history, at, inheritance, heir, scope)
    loads.handed_fits(load, needed, is_for_life, :handed(at.number), all, history, scope, now)
  }

  if load.is_empty() { none } else { load }
}

// Returns every way by which the task has the scope, in order.
fn Holdings.gather(
  self,
  tracker: Tracker,
  scope: Str,
  at: Place,
  heir: Heir,
  arrivals: List<Int>,
) -> Load {
  proved require tracker.is_running(at.task), tracker.is_before(at.number)

  spec now = at.number - 1

  claim every history: History {
    if tracker.follows(history, now) and @counts(arrivals, history, at.task, scope, now) {
      result.fits(all_of(history, at.task, heir is :job, scope, now), history, scope, now)
    }
  } by {
    last_arrival(self, history, at.task, heir is :job, scope, arrivals, now)
    loads.like_fits(
      result,
      all_of(history, at.task, heir is :job, scope, now),
      up_to(at.task, heir is :job, arrivals, arrivals.size, now),
      history,
      scope,
      now,
    )
  }

  var load = if heir is :job { Load.direct(tracker, scope, at) } else { Load.empty() }
  if @gather_by_index(at.task, scope, arrivals) is some(held) {
    spec direct = load
    load.join(held)
    prove every history: History {
      if tracker.follows(history, now) and @counts(arrivals, history, at.task, scope, now) {
        load.fits(up_to(at.task, heir is :job, arrivals, arrivals.size, now), history, scope, now)
      }
    } by {
      loads.join_fits(
        load,
        direct,
        held,
        up_to(at.task, heir is :job, arrivals, arrivals.size, now),
        up_to(at.task, heir is :job, arrivals, 0, now),
        up_to(at.task, false, arrivals, arrivals.size, now),
        history,
        scope,
        now,
      )
    }

    return load
  }

  for index, arrival in arrivals {
    invariant every history: History {
      if tracker.follows(history, now) and @counts(arrivals, history, at.task, scope, now) {
        load.fits(up_to(at.task, heir is :job, arrivals, index, now), history, scope, now)
      }
    }

    spec before = load
    if @load(at.task, arrival, scope) is some(later) { load.join(later) }
    prove every history: History {
      if tracker.follows(history, now) and @counts(arrivals, history, at.task, scope, now) {
        load.fits(up_to(at.task, heir is :job, arrivals, index + 1, now), history, scope, now)
      }
    } by {
      next_arrival(self, history, at.task, heir is :job, scope, arrivals, index, now)
      loads.join_fits(
        load,
        before,
        @load(at.task, arrival, scope),
        up_to(at.task, heir is :job, arrivals, index + 1, now),
        up_to(at.task, heir is :job, arrivals, index, now),
        :brought(arrival),
        history,
        scope,
        now,
      )
    }
  }

  load
}

// Returns what came by these arrivals, less repeated ways, or none if they haven't been indexed.
fn Holdings.gather_by_index(self, task: Str, scope: Str, arrivals: List<Int>) -> Load? {
  claim every history: History {
    every now: Int {
      if result is some(load) and @counts(arrivals, history, task, scope, now) {
        load.fits(up_to(task, false, arrivals, arrivals.size, now), history, scope, now)
      }
    }
  } by {
    view = View { history, task, scope, now }
    is_in_view(self, view)
    prove @lenders(task, scope) is some(index) and index.fits(view)
  }

  holder = try @holders.get(task)
  index = try holder.lenders.get(scope)
  last = try arrivals.last()
  if last > index.last_arrival { return none }
  Load.of(index.ways(holder.by_arrival, last), @oldest_for_life(task, scope, arrivals))
}

fn Holdings.oldest_for_life(self, task: Str, scope: Str, arrivals: List<Int>) -> Origin? {
  claim every history: History {
    every now: Int {
      if @counts(arrivals, history, task, scope, now) {
        up_to(task, false, arrivals, arrivals.size, now)
          .has_oldest(result, history, scope, :for_life, now)
      }
    }
  }

  var oldest: Origin? = none
  for index, arrival in arrivals {
    spec before = oldest
    oldest = older(oldest, @load(task, arrival, scope)?.for_life)
    prove every history: History {
      every now: Int {
        if @counts(arrivals, history, task, scope, now) {
          up_to(task, false, arrivals, index + 1, now)
            .has_oldest(oldest, history, scope, :for_life, now)
        }
      }
    } by {
      next_arrival(self, history, task, false, scope, arrivals, index, now)

      sources.older_is_oldest(
        up_to(task, false, arrivals, index + 1, now),
        up_to(task, false, arrivals, index, now),
        :brought(arrival),
        before,
        @load(task, arrival, scope)?.for_life,
        history,
        scope,
        :for_life,
        now,
      )
    }
  }

  oldest
}

// Returns the oldest entry that keeps a running task in the context, or none if it's outside. Its
// route is the first that's in force, and one that has no job comes before any that has.
pub fn Holdings.origin(self, tracker: Tracker, task: Str, context: Str) -> Origin? {
  proved require tracker.is_running(task)

  claim if @lacks(tracker, task, context) { result is none }
  claim every history: History {
    every now: Int {
      if @can_answer(tracker, history, context, now) {
        if result is some(origin) {
          history.is_origin(origin, task, context, now)
        } else {
          not history.is_inside(task, context, now)
        }
      }
    }
  } by {
    oldest_is_origin(self, result, history, task, context, @arrivals(task), now)
  }

  var oldest = tracker.origin(task, context)
  arrivals = @arrivals(task)
  for index, arrival in arrivals {
    invariant every history: History {
      every now: Int {
        if @can_answer(tracker, history, context, now) {
          up_to(task, true, arrivals, index, now)
            .has_oldest(oldest, history, context, :in_force, now)
        }
      }
    }

    spec before = oldest
    found = if @load(task, arrival, context) is some(load) {
      load.origin(tracker, context)
    } else {
      none
    }

    spec brought = found
    oldest = older(oldest, found)
    prove every history: History {
      every now: Int {
        if @can_answer(tracker, history, context, now) {
          up_to(task, true, arrivals, index + 1, now)
            .has_oldest(oldest, history, context, :in_force, now)
        }
      }
    } by {
      next_arrival(self, history, task, true, context, arrivals, index, now)
      if @load(task, arrival, context) is none {
        loads.none_has_nothing(:brought(arrival), history, context, now)
      }

      sources.older_is_oldest(
        up_to(task, true, arrivals, index + 1, now),
        up_to(task, true, arrivals, index, now),
        :brought(arrival),
        before,
        brought,
        history,
        context,
        :in_force,
        now,
      )
    }
  }

  oldest
}

// Whether a running task has an open entry into the scope, in any way that counts.
pub fn Holdings.has_open_entry(
  self,
  tracker: Tracker,
  task: Str,
  scope: Str,
  is_exemption: Bool,
) -> Bool {
  proved require tracker.is_running(task)

  claim if @lacks(tracker, task, scope) { not result }
  claim every history: History {
    every now: Int {
      if tracker.follows(history, now)
          and @follows(history, now)
          and is_exemption == history.policy.declares_exemption(scope) {
        result == history.has_open_entry(task, scope, now)
      }
    }
  } by {
    tracking.answers_as_history(tracker, history, task, now)
    has_open_way(history, task, scope, now)
    prove @counts(@arrivals_of(tracker, task, scope, is_exemption), history, task, scope, now)
    prove every arrival: Int {
      @brings_open_entry(tracker, task, arrival, scope)
        == (history.holds(task, arrival, now) and history.brings_open_entry(arrival, scope, now))
    }
  }

  tracker.has_open_entry(task, scope)
    or @arrivals_of(tracker, task, scope, is_exemption)
      .any(arrival => @brings_open_entry(tracker, task, arrival, scope))
}

// Returns the arrivals by which the scope can have come to the task, earliest first. A trace can't
// say which job an effect belongs to, so an exemption comes by all of the task's jobs or by none.
fn Holdings.arrivals_of(
  self,
  tracker: Tracker,
  task: Str,
  scope: Str,
  is_exemption: Bool,
) -> List<Int> {
  claim every history: History {
    every now: Int {
      if tracker.has_entries_of(history, now)
          and @follows(history, now)
          and is_exemption == history.policy.declares_exemption(scope) {
        @counts(result, history, task, scope, now)
      }
    }
  } by {
    prove every arrival: Int {
      if history.holds(task, arrival, now) {
        history.is_on_job(task, arrival, now) == (history.beginning(task, now) < arrival)
      }
    } by {
      sources.jobs_follow_beginning(history, task, arrival, now)
    }
  }

  var arrivals = @arrivals(task)
  if is_exemption and @has_job_without(tracker, task, scope) {
    arrivals.retain(arrival => not @has_run(task, arrival))
  }

  prove every arrival: Int {
    arrivals.has(arrival)
      == (@cargo(task, arrival) is not none
        and not (is_exemption
          and @has_job_without(tracker, task, scope)
          and @has_run(task, arrival)))
  }

  arrivals
}

// Whether the task is running a job that carries no open entry into the scope.
fn Holdings.has_job_without(self, tracker: Tracker, task: Str, scope: Str) -> Bool {
  claim every history: History {
    every now: Int {
      if tracker.has_entries_of(history, now) and @follows(history, now) {
        result == history.has_job_without(task, scope, now)
      }
    }
  } by {
    prove every run: Int {
      @brings_open_entry(tracker, task, run, scope)
        == (history.holds(task, run, now) and history.brings_open_entry(run, scope, now))
    }
  }

  runs = @runs.get(task) else return false
  runs.any(run => not @brings_open_entry(tracker, task, run, scope))
}

fn Holdings.has_run(self, task: Str, arrival: Int) -> Bool {
  @runs.get(task) is some(runs) and runs.has(arrival)
}

fn Holdings.brings_open_entry(self, tracker: Tracker, task: Str, arrival: Int, scope: Str) -> Bool {
  claim if result { load_in(@cargo(task, arrival), scope) is not none }
  claim every history: History {
    every now: Int {
      if tracker.has_entries_of(history, now) and @follows(history, now) {
        result
          == (history.holds(task, arrival, now) and history.brings_open_entry(arrival, scope, now))
      }
    }
  } by {
    if history.holds(task, arrival, now) {
      if @load(task, arrival, scope) is some(load) {
        sources.has_any_open(
          :brought(arrival),
          load.oldest_open(tracker, scope),
          history,
          scope,
          now,
        )
      } else {
        loads.none_has_nothing(:brought(arrival), history, scope, now)
      }
    }
  }

  @load(task, arrival, scope) is some(load) and load.oldest_open(tracker, scope) is not none
}

// Credits an effect to the open entries that jobs have brought to its task, in these contexts.
pub fn Holdings.credit_effect(
  edit self,
  edit tracker: Tracker,
  contexts: [Text],
  effect: Str,
  at: Place,
) {
  claim @has_noted(old self, effect, at)
  claim (old self).has_credited(tracker, old tracker, contexts, effect, at.task)

  if not @holders.has(at.task) { return }
  for context in contexts { @credit_effect_in(edit tracker, context, effect, at.task) }
  @holders[at.task].performed_at[effect] = at.number
}

fn Holdings.credit_effect_in(self, edit tracker: Tracker, context: Str, effect: Str, task: Str) {
  proved require @holders.has(task)

  claim tracker.has_same_scopes(old tracker)
  claim every credit: Credit {
    is_earned = credit.context == context and credit.effect == effect and @earns(task, credit)
    tracker.is_credited(credit)
      == ((old tracker).is_credited(credit) or (is_earned and tracker.is_running(credit.task)))
  }

  since = @holders[task].performed_at.get(effect) else 0
  arrivals = @arrivals(task)
  for index, arrival in arrivals {
    invariant tracker.has_same_scopes(old tracker)
    invariant every credit: Credit {
      is_earned = credit.context == context
        and credit.effect == effect
        and any i in 0..index { @earns_by(task, arrivals[i], credit) }
      tracker.is_credited(credit)
        == ((old tracker).is_credited(credit) or (is_earned and tracker.is_running(credit.task)))
    }

    if arrival >= since and @load(task, arrival, context) is some(load) {
      load.credit_effect(edit tracker, context, effect)
    }
  }
}

// Readies the task's loads for a handoff, so that it needn't look at ways that have ended, or at
// the same entry's in many cargoes.
pub fn Holdings.prepare(edit self, tracker: Tracker, task: Str, inheritance: Inheritance) {
  claim every history: History {
    every now: Int {
      if tracker.has_entries_of(history, now) and (old self).follows(history, now) {
        @follows(history, now)
      }
    }
  }

  is_crowded = @is_crowded(task)
  indexed = if is_crowded {
    @scopes(task).filter(scope => inheritance.has_scope(scope))
  } else {
    []
  }

  if not is_crowded {
    @refresh(tracker, task, passing: inheritance)
  } else if indexed.any(scope => inheritance.exemptions.has(scope)) {
    @refresh(tracker, task, passing: none)  // Each job will be asked whether it has the exemption.
  }

  prove every history: History {
    every now: Int {
      if tracker.has_entries_of(history, now) and (old self).follows(history, now) {
        @follows(history, now)
      }
    }
  } by {
    follows_refresh(old self, self, tracker, history, now)
  }

  for scope in indexed { @update_lenders(tracker, task, scope) }
}

fn Holdings.is_crowded(self, task: Str) -> Bool {
  holder = @holders.get(task) else return false
  if holder.by_arrival.size <= few_cargoes { return false }

  var count = 0
  for _, cargo in holder.by_arrival {
    if cargo.any((_, load) => load.ways.size > 1) { count += 1 }
    if count > few_cargoes { return true }
  }

  false
}

fn Holdings.update_lenders(edit self, tracker: Tracker, task: Str, scope: Str) {
  claim every history: History {
    every now: Int {
      if tracker.has_entries_of(history, now) and (old self).follows(history, now) {
        @follows(history, now)
      }
    }
  } by {
    view = View { history, task, scope, now }
    is_in_view(old self, view)
    prove if (old self).lenders(task, scope) is some(index) { index.fits(view) }
    prove if @lenders(task, scope) is some(index) { index.fits(view) }
  }

  arrivals = @arrivals(task)
  edit holder = @holders.get(task) else return
  holder.lenders
    .get_or_insert_by(scope, () => Lenders.new())
    .update(holder.by_arrival, arrivals, tracker, scope)
  prove @has_same_cargoes(old self) and @has_same_effects(old self)
  prove every other: Text {
    every name: Text {
      (other == task and name == scope)
        or identical(@lenders(other, name), (old self).lenders(other, name))
    }
  }
}

// Refreshes the task's loads, but only drops the ended ways of any that are about to be passed on.
pub fn Holdings.refresh(edit self, tracker: Tracker, task: Str, passing: read Inheritance?) {
  claim @has_refreshed(old self, tracker)

  edit holder = @holders.get(task) else return
  spec before = holder.by_arrival
  for _, edit cargo in holder.by_arrival { refresh_cargo(edit cargo, tracker, passing) }
  prove every arrival: Int {
    is_rest_of(holder.by_arrival.get(arrival), before.get(arrival), tracker)
  }

  prove every other: Text {
    every arrival: Int {
      if other == task {
        is_rest_of(@cargo(other, arrival), (old self).cargo(other, arrival), tracker)
      } else {
        identical(@cargo(other, arrival), (old self).cargo(other, arrival))
      }
    }
  }
}

fn refresh_cargo(edit cargo: Cargo, tracker: Tracker, passing: read Inheritance?) {
  claim is_rest_of(cargo, old cargo, tracker)

  for scope, edit load in cargo {
    if passing is some(inheritance) and inheritance.has_scope(scope) {
      load.drop_ended_ways(tracker, scope)
    } else {
      load.refresh(tracker, scope)
    }
  }
}

// Returns every scope that jobs have brought to the task.
pub fn Holdings.scopes(self, task: Str) -> List<Text> {
  claim every scope: Text { result.has(scope) or @has_no_load(task, scope) }

  holder = @holders.get(task) else return []
  var scopes = Set<Text>()
  for _, cargo in holder.by_arrival {
    invariant every arrival: Int {
      every scope: Text {
        _rest.has(arrival) or scopes.has(scope) or load_in(@cargo(task, arrival), scope) is none
      }
    }

    spec before = scopes
    for scope, _ in cargo {
      invariant every name: Text {
        if before.has(name) or (cargo.has(name) and not _rest.has(name)) { scopes.has(name) }
      }

      scopes.add(scope)
    }
  }

  scopes.into_list()
}

pub fn Holdings.cargo_count(self, task: Str) -> Size { @holders.get(task)?.by_arrival.size else 0 }

// Returns the arrivals of the task's cargoes, earliest first.
fn Holdings.arrivals(self, task: Str) -> List<Int> {
  claim @has_arrivals(task, result, Int.max_value())

  holder = @holders.get(task) else return []
  var arrivals = holder.by_arrival.keys()
  arrivals.sort()
  arrivals
}

fn Holdings.load(self, task: Str, arrival: Int, scope: Str) -> read Load? {
  claim result == load_in(@cargo(task, arrival), scope)

  (try (try @holders.get(task)).by_arrival.get(arrival)).get(scope)
}
