// Keeps the contexts and exemptions that jobs carry, both while they wait and once they've reached
// a task. This file stores those cargoes, and each of its parts has one use for them.

part holdings/packing, holdings/questions, holdings/crediting, holdings/upkeep
part proofs/holding_terms, proofs/holdings

import ./events { Place }
import ./histories { History }
import ./jobs { Jobs }
import ./lenders { Lenders, View }
import ./loads { Cargo, Load, load_in }
import ./origins { Origin, Spawn, older }
import ./policies { Inheritance, is_required }
import ./sources { Source }
import ./tracking { Credit, Tracker }

type Holder {
  // A cargo's arrival is the number of the run, or of the spawn, that brought it to the task.
  by_arrival: Map<Int, Cargo> = Map(),

  // When the task last performed each effect. The cargoes that it had by then have had that effect.
  performed_at: Map<Text, Int> = Map(),

  lenders: Map<Text, Lenders> = Map(),  // By scope. It's empty while the task has few cargoes.
}

// An empty cargo is left out, so a trace without jobs has nothing here.
pub type Holdings {
  waiting: Map<Text, Cargo> = Map(),   // By job. The routes lack the job's step until it's run.
  holders: Map<Text, Holder> = Map(),  // By task.
}

pub fn Holdings.new() -> Holdings {
  claim every history: History { result.follows(history, 0) }

  Holdings {}
}

// Gives a new job what a child that was spawned in its place would inherit.
pub fn Holdings.submit(
  edit self,
  tracker: Tracker,
  jobs: Jobs,
  job: Spawn,
  inheritance: Inheritance,
) {
  proved require tracker.is_running(job.at.task), tracker.is_before(job.at.number)

  claim every history: History {
    if (old self).is_handing_on(tracker, jobs, history, job.at, inheritance, :job)
        and history.has_event(:submit(job.child, job.inheritance), job.at)
        and history.job(job.child, job.at.number - 1) is none {
      @follows(history, job.at.number)
    }
  } by {
    follows_submit(
      old self,
      self,
      history,
      job,
      (old self).pack(tracker, jobs, job.at, inheritance, :job),
    )
  }

  cargo = @pack(tracker, jobs, job.at, inheritance, :job)
  if not cargo.is_empty() { @waiting[job.child] = cargo }
}

// Gives a job's cargo to the task that has begun it.
pub fn Holdings.run(edit self, job: Frozen<Spawn>, at: Place) {
  claim every history: History {
    if (old self).follows(history, at.number - 1)
        and history.has_event(:run(job.child), at)
        and history.step(at.number) == job.value {
      @follows(history, at.number)
    }
  } by {
    follows_run(old self, self, history, job, at)
  }

  cargo = @waiting.swap_remove(job.child) else return
  @deliver(cargo, job, at.task, at.number)
}

// Takes away what came by the run at this place, and nothing else.
pub fn Holdings.finish(edit self, run: Place) {
  claim @has_finished(old self, run)

  edit holder = @holders.get(run.task) else return
  holder.by_arrival.swap_remove(run.number)
  if holder.by_arrival.size <= few_cargoes { holder.lenders.clear() }
}

// Gives a child what it inherits from its parent's jobs, in place of all that its name held.
pub fn Holdings.spawn(
  edit self,
  tracker: Tracker,
  jobs: Jobs,
  spawn: Frozen<Spawn>,
  inheritance: Inheritance,
) {
  proved require tracker.is_running(spawn.at.task), tracker.is_before(spawn.at.number)

  claim every history: History {
    if (old self).is_handing_on(tracker, jobs, history, spawn.at, inheritance, :child)
        and history.has_event(:spawn(spawn.child, spawn.inheritance), spawn.at)
        and spawn.run is none {
      @follows(history, spawn.at.number)
    }
  } by {
    if (old @holders).has(spawn.at.task) {
      follows_spawn(
        old self,
        self,
        history,
        spawn,
        (old self).pack(tracker, jobs, spawn.at, inheritance, :child),
      )
    } else {
      hands_on_nothing(old self, tracker, jobs, history, spawn.at, inheritance)
      follows_spawn(old self, self, history, spawn, none)
    }
  }

  if not @holders.has(spawn.at.task) { return @end(spawn.child) }
  cargo = @pack(tracker, jobs, spawn.at, inheritance, :child)
  @end(spawn.child)
  if not cargo.is_empty() { @deliver(cargo, spawn, spawn.child, spawn.at.number) }
}

pub fn Holdings.end(edit self, task: Str) {
  claim @has_ended(old self, task)

  @holders.swap_remove(task)
}

fn Holdings.deliver(edit self, cargo: Cargo, step: Frozen<Spawn>, task: Str, arrival: Int) {
  claim identical(@waiting, old @waiting)
  claim @has_same_effects(old self), @has_no_new_lenders(old self)
  claim is_step_from(@cargo(task, arrival), cargo, step)
  claim every other: Text {
    every number: Int {
      (other == task and number == arrival)
        or identical(@cargo(other, number), (old self).cargo(other, number))
    }
  }

  var delivered = Cargo()
  for scope, load in cargo {
    invariant every name: Text {
      if cargo.get(name) is some(before) and not _rest.has(name) {
        delivered.get(name) is some(after) and after.is_step_from(before, step)
      } else {
        not delivered.has(name)
      }
    }

    delivered[scope] = load.passed_down(step)
  }

  @holders.get_or_insert_by(task, () => Holder {}).by_arrival[arrival] = delivered
}

// Returns every scope that jobs have brought to the task.
pub fn Holdings.scopes(self, task: Str) -> List<Text> {
  claim every scope: Text { result.has(scope) or @has_no_load(task, scope) }

  holder = @holders.get(task) else return []
  var scopes = Set<Text>()
  for _, cargo in holder.by_arrival {
    invariant every arrival: Int {
      every scope: Text {
        _rest.has(arrival) or scopes.has(scope) or load_in(@cargo(task, arrival), scope) is none
      }
    }

    spec before = scopes
    for scope, _ in cargo {
      invariant every name: Text {
        if before.has(name) or (cargo.has(name) and not _rest.has(name)) { scopes.has(name) }
      }

      scopes.add(scope)
    }
  }

  scopes.into_list()
}

pub fn Holdings.cargo_count(self, task: Str) -> Size { @holders.get(task)?.by_arrival.size else 0 }

// Returns the arrivals of the task's cargoes, earliest first.
fn Holdings.arrivals(self, task: Str) -> List<Int> {
  claim @has_arrivals(task, result, Int.max_value())

  holder = @holders.get(task) else return []
  var arrivals = holder.by_arrival.keys()
  arrivals.sort()
  arrivals
}

fn Holdings.load(self, task: Str, arrival: Int, scope: Str) -> read Load? {
  claim result == load_in(@cargo(task, arrival), scope)

  (try (try @holders.get(task)).by_arrival.get(arrival)).get(scope)
}
