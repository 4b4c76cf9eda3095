// Keeps the contexts that jobs carry, both while they wait and once they've reached a task.

import ./events { Place }
import ./loads { Load }
import ./origins { Origin, Spawn, older }
import ./policies { Inheritance }
import ./tracking { Tracker }

// All that a job carries, or that a child inherited from its parent's jobs, by context.
type Cargo = Map<Text, Load>

type Holder {
  // A cargo's arrival is the number of the run, or of the spawn, that brought it to the task.
  by_arrival: Map<Int, Cargo> = Map(),

  // When the task last performed each effect. The cargoes that it had by then have had that effect.
  performed_at: Map<Text, Int> = Map(),
}

// An empty cargo is left out, so a trace without jobs has nothing here.
pub type Holdings {
  waiting: Map<Text, Cargo> = Map(),   // By job. The routes lack the job's step until it's run.
  holders: Map<Text, Holder> = Map(),  // By task.
}

pub fn Holdings.new() -> Holdings { Holdings {} }

// Gives a new job what a child that was spawned in its place would inherit.
pub fn Holdings.submit(edit self, tracker: Tracker, job: Spawn, inheritance: Inheritance) {
  proved require tracker.is_running(job.at.task)

  cargo = @pack(tracker, job.at, inheritance, :job)
  if not cargo.is_empty() { @waiting[job.child] = cargo }
}

// Gives a job's cargo to the task that has begun it.
pub fn Holdings.run(edit self, take job: Spawn, at: Place) {
  cargo = @waiting.swap_remove(job.child) else return
  @deliver(cargo, Frozen.of(job), at.task, at.number)
}

// Takes away what came by the run at this place, and nothing else.
pub fn Holdings.finish(edit self, run: Place) {
  edit holder = @holders.get(run.task) else return
  holder.by_arrival.swap_remove(run.number)
}

// Gives a child what it inherits from its parent's jobs, in place of all that its name held.
pub fn Holdings.spawn(edit self, tracker: Tracker, spawn: Frozen<Spawn>, inheritance: Inheritance) {
  proved require tracker.is_running(spawn.at.task)

  if not @holders.has(spawn.at.task) { return @end(spawn.child) }
  cargo = @pack(tracker, spawn.at, inheritance, :child)
  @end(spawn.child)
  if not cargo.is_empty() { @deliver(cargo, spawn, spawn.child, spawn.at.number) }
}

pub fn Holdings.end(edit self, task: Str) { @holders.swap_remove(task) }

fn Holdings.deliver(edit self, cargo: Cargo, step: Frozen<Spawn>, task: Str, arrival: Int) {
  var delivered = Cargo()
  for context, load in cargo { delivered[context] = load.passed_down(step) }
  @holders.get_or_insert_by(task, () => Holder {}).by_arrival[arrival] = delivered
}

// The tracker gives a child what came by no job, so only a job's cargo has that too.
type Heir = job | child

// Returns what the task at this place passes on through an inheritance.
fn Holdings.pack(self, tracker: Tracker, at: Place, inheritance: Inheritance, heir: Heir) -> Cargo {
  proved require tracker.is_running(at.task)

  var cargo = Cargo()
  for context in inheritance.while_open + inheritance.for_life {
    var load = if heir is :job { Load.direct(tracker, context, at) } else { Load.empty() }
    for arrival in @arrivals(at.task) {
      if @load(at.task, arrival, context) is some(later) { load.join(later) }
    }

    load.drop_needless_ways(tracker, context)
    if load.is_empty() { continue }
    if inheritance.for_life.has(context) { load.keep_for_life(tracker, context) }
    cargo[context] = load
  }

  cargo
}

// Returns the oldest entry that keeps a running task in the context, or none if it's outside. Its
// route is the first that's in force, and one that has no job comes before any that has.
pub fn Holdings.origin(self, tracker: Tracker, task: Str, context: Str) -> Origin? {
  proved require tracker.is_running(task)

  var oldest = tracker.origin(task, context)
  for arrival in @arrivals(task) {
    load = @load(task, arrival, context) else continue
    oldest = older(oldest, load.origin(tracker, context))
  }

  oldest
}

// Whether a running task has an open entry into the context, in any way.
pub fn Holdings.has_open_entry(self, tracker: Tracker, task: Str, context: Str) -> Bool {
  proved require tracker.is_running(task)

  tracker.has_open_entry(task, context) or @arrivals(task).any(arrival => {
    @load(task, arrival, context) is some(load) and load.oldest_open(tracker, context) is not none
  })
}

// Credits an effect to every open entry into the context that jobs have brought to the task.
pub fn Holdings.fulfill(self, edit tracker: Tracker, task: Str, context: Str, effect: Str) {
  holder = @holders.get(task) else return
  since = holder.performed_at.get(effect) else 0
  for arrival in @arrivals(task) {
    if arrival >= since and @load(task, arrival, context) is some(load) {
      load.fulfill(edit tracker, context, effect)
    }
  }
}

// Spares `fulfill` from crediting the same effect to the same cargoes again.
pub fn Holdings.note_effect(edit self, effect: Str, at: Place) {
  edit holder = @holders.get(at.task) else return
  holder.performed_at[effect] = at.number
}

// Refreshes the task's loads that need it, and those that it's about to pass on. Looking at every
// way of the others would slow down each effect.
pub fn Holdings.refresh(edit self, tracker: Tracker, task: Str, passing: read Inheritance?) {
  edit holder = @holders.get(task) else return
  for _, edit cargo in holder.by_arrival {
    for context, edit load in cargo {
      is_passed = passing is some(inheritance)
        and (inheritance.while_open.has(context) or inheritance.for_life.has(context))
      if is_passed or not load.is_fresh(tracker, context) { load.refresh(tracker, context) }
    }
  }
}

// Returns the arrivals of the task's cargoes, earliest first.
fn Holdings.arrivals(self, task: Str) -> List<Int> {
  holder = @holders.get(task) else return []
  var arrivals = holder.by_arrival.keys()
  arrivals.sort()
  arrivals
}

fn Holdings.load(self, task: Str, arrival: Int, context: Str) -> read Load? {
  (try (try @holders.get(task)).by_arrival.get(arrival)).get(context)
}
