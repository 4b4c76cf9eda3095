// What an audit should find, defined from the policy and the trace alone. The claims on `audit` are
// written in these terms. None of this runs, and it calls none of the code that it judges.
//
// An event or an entry is known by its number in the trace, from 1. A question about `now` is about
// the moment just after the event with that number. A scope is a context or an exemption.

import ./events { Action, Event, Place }
import ./origins { Origin, Spawn }
import ./policies { Policy, is_required }
import ./reports { Fault, Report }
import ./violations { Breach, Cause, SpawnSite, Violation, times_in }

pub data History { policy: Policy, events: List<Event> }

// What `audit` promises of its report. The rest of this file defines the terms.
pub spec fn History.is_report(self, report: Report) -> Bool {
  groups = report.groups

  // It has every fault of the trace, and no other.
  (every fault: Fault { report.faults.has(fault) == @has_fault(fault) })
    // It has one violation for each rule that an event broke, and no other.
    and (every breach: Breach {
      groups.sum(group => times_in(group.violations, breach))
        == if @has_breach(breach) { 1 } else { 0 }
    })
    // Each violation tells the truth, and is in the only group that has its cause.
    and (every group in groups {
      every violation in group.violations {
        @explains(violation) and is_cause_of(group.cause, violation)
      }
    })
    and every j in 0..groups.size {
      every i in 0..j { groups[i].cause != groups[j].cause }
    }
}

pub spec fn History.event(self, number: Int) -> Event? {
  if 1 <= number <= @events.size { @events[number - 1] } else { none }
}

pub spec fn History.place(self, number: Int) -> Place? {
  claim (result is not none) == (@event(number) is not none)
  claim if result is some(at) { at.number == number and @has_place(at) }

  if not (1 <= number <= @events.size) { return none }
  Place { number, task: @events[number - 1].task, site: @events[number - 1].site }
}

pub spec fn History.has_place(self, at: Place) -> Bool {
  @event(at.number) is some(event) and event.task == at.task and event.site == at.site
}

pub spec fn History.has_event(self, action: Action, at: Place) -> Bool {
  @event(at.number) == Event { task: at.task, action, site: at.site }
}

// Whether the event ends any task that has this name, which it also does by beginning another.
pub spec fn History.ends(self, number: Int, task: Str) -> Bool {
  event = @event(number) else return false
  match event.action {
    :start | :end => event.task == task
    :spawn(child, _) => child == task
    else => false
  }
}

pub spec fn History.is_running(self, task: Str, now: Int) -> Bool {
  decreases now

  event = @event(now) else return false
  if event.task == task { return event.action is not :end }
  (event.action is :spawn(child, _) and child == task) or @is_running(task, now - 1)
}

// The job with this name that's waiting or being run, if there is one.
pub spec fn History.job(self, name: Str, now: Int) -> Spawn? {
  decreases now
  claim if result is some(job) {
    job.child == name
      and @has_event(:submit(name, job.inheritance), job.at)
      and job.at.number <= now
  }

  claim if result is some(job) and job.run is some(run) {
    @has_event(:run(name), run.value)
      and job.at.number < run.number <= now
      and @is_running(run.task, now)
  }

  event = try @event(now)
  at = try @place(now)
  job = @job(name, now - 1) else {
    :submit(child, inheritance) = event.action else return none
    return if child == name { Spawn { child, inheritance, at } } else { none }
  }

  run = job.run
    else return if event.action == :run(name) { Spawn { ..job, run: Frozen.of(at) } } else { job }
  is_done = event.task == run.task and event.action == :done(name)
  if is_done or @ends(now, run.task) { none } else { job }
}

pub spec fn History.is_waiting(self, name: Str, now: Int) -> Bool {
  @job(name, now) is some(job) and job.run is none
}

// Where the job was begun, if a task is running it.
pub spec fn History.run_of(self, name: Str, now: Int) -> Place? { (try @job(name, now)).run?.value }

// Whether one event is an entry, and the other is an exit with the same task, scope and key.
pub spec fn History.matches(self, entry: Int, exit: Int) -> Bool {
  entering = @event(entry) else return false
  leaving = @event(exit) else return false
  entering.task == leaving.task
    and entering.action is :enter(scope, key)
    and leaving.action == :exit(scope, key)
}

// An entry is open until its task ends, or until it's left.
pub spec fn History.is_open(self, entry: Int, now: Int) -> Bool {
  decreases (now, 1)
  claim if result {
    entry <= now
      and @event(entry) is some(event)
      and event.action is :enter(scope, _)
      and @policy.declares_scope(scope)
  }

  event = @event(entry) else return false
  :enter(scope, _) = event.action else return false
  if now <= entry { return now == entry and @policy.declares_scope(scope) }

  @is_open(entry, now - 1) and not @ends(now, event.task) and not @leaves(now, entry)
}

// An exit leaves the latest open entry that it matches.
pub spec fn History.leaves(self, now: Int, entry: Int) -> Bool {
  decreases (now, 0)

  @matches(entry, now)
    and @is_open(entry, now - 1)
    and not any later in entry + 1..now { @is_open(later, now - 1) and @matches(later, now) }
}

// Whether the event begins and ends no task, and opens and closes no entry.
pub spec fn History.moves_no_task(self, now: Int) -> Bool {
  event = @event(now) else return false
  match event.action {
    :effect(_) | :submit(_, _) | :run(_) | :done(_) => true
    :enter(scope, _) => not @policy.declares_scope(scope)
    :exit(_, _) => not any entry in 1..now { @is_open(entry, now - 1) and @matches(entry, now) }
    else => false
  }
}

pub spec fn History.enters(self, entry: Int, scope: Str) -> Bool {
  @event(entry) is some(event) and event.action is :enter(entered, _) and entered == scope
}

// The step by which an event brings scopes to a task, if it's a spawn or it begins a job.
pub spec fn History.step(self, arrival: Int) -> Spawn? {
  claim if result is some(step) { 1 <= step.at.number <= arrival }

  event = try @event(arrival)
  at = try @place(arrival)
  match event.action {
    :spawn(child, inheritance) => Spawn { child, inheritance, at }
    :run(name) if @is_waiting(name, arrival - 1) => @job(name, arrival)
    else => none
  }
}

// An entry reaches a task directly if no job lies between them. The next four are about that.

// Whether the task made the entry, or descends from the task that had made it by spawns that each
// pass the scope.
pub spec fn History.reaches(self, task: Str, scope: Str, entry: Int, now: Int) -> Bool {
  decreases now
  claim if result { entry <= now }

  event = @event(now) else return false
  if now <= entry { return now == entry and event.task == task }
  if not @ends(now, task) { return @reaches(task, scope, entry, now - 1) }

  event.action is :spawn(_, inheritance)
    and @policy.passes(inheritance, scope)
    and @reaches(event.task, scope, entry, now - 1)
}

// Whether the entry is an open one into the scope, which the task made or inherited directly.
pub spec fn History.shares(self, task: Str, scope: Str, entry: Int, now: Int) -> Bool {
  @enters(entry, scope) and @is_open(entry, now) and @reaches(task, scope, entry, now)
}

// Whether the task has directly inherited the entry for life.
pub spec fn History.keeps(self, task: Str, scope: Str, entry: Int, now: Int) -> Bool {
  decreases now
  claim if result {
    entry < now and @enters(entry, scope) and @reaches(task, scope, entry, now)
  }

  event = @event(now) else return false
  if not @ends(now, task) { return @keeps(task, scope, entry, now - 1) }

  :spawn(_, inheritance) = event.action else return false
  (@policy.passes(inheritance, scope) and @keeps(event.task, scope, entry, now - 1))
    or (@policy.passes_for_life(inheritance, scope) and @shares(event.task, scope, entry, now - 1))
}

// The spawns that have led to the task since the entry.
pub spec fn History.spawns(self, task: Str, entry: Int, now: Int) -> [Spawn] {
  decreases now

  if now <= entry or @event(now) is none { return [] }
  if not @ends(now, task) { return @spawns(task, entry, now - 1) }
  spawn = @step(now) else return []
  @spawns(spawn.at.task, entry, now - 1) + [spawn]
}

// With jobs, an entry can reach a task in several ways. Each of the next five gives the steps of
// the first of some of those ways. With `for_life`, it counts only ways that outlast the entry.

// A task's own way comes first, and heirs keep the order, so a direct way comes before any other.
pub spec fn History.way(
  self,
  task: Str,
  scope: Str,
  entry: Int,
  for_life: Bool,
  now: Int,
) -> [Spawn]? {
  decreases (now, 5)
  claim if result is not none { entry <= now and @enters(entry, scope) }

  @direct_way(task, scope, entry, for_life, now)
    else @job_way(task, scope, entry, for_life, @last_counted(task, scope, now), now)
}

pub spec fn History.direct_way(
  self,
  task: Str,
  scope: Str,
  entry: Int,
  for_life: Bool,
  now: Int,
) -> [Spawn]? {
  claim if result is not none { entry <= now and @enters(entry, scope) }

  is_direct = if for_life {
    @keeps(task, scope, entry, now)
  } else {
    @enters(entry, scope) and @reaches(task, scope, entry, now)
  }

  if is_direct { some(@spawns(task, entry, now)) } else { none }
}

// The ways through a job that had come to the task by the event `last`, and that it still holds.
pub spec fn History.job_way(
  self,
  task: Str,
  scope: Str,
  entry: Int,
  for_life: Bool,
  last: Int,
  now: Int,
) -> [Spawn]? {
  decreases (last, 2)
  claim if result is not none { entry < last and @enters(entry, scope) }

  if last < 1 { return none }
  if @job_way(task, scope, entry, for_life, last - 1, now) is some(way) { return way }
  if @holds(task, last, now) { @brought(last, scope, entry, for_life) } else { none }
}

// The ways through a job that a spawn or a run brought to its task.
pub spec fn History.brought(
  self,
  arrival: Int,
  scope: Str,
  entry: Int,
  for_life: Bool,
) -> [Spawn]? {
  decreases (arrival, 1)
  claim if result is not none { entry < arrival and @enters(entry, scope) }

  step = try @step(arrival)
  (try @handed(step.at.number, scope, entry, for_life)) + [step]
}

// What a submit hands to its job, or a spawn to its child beside the direct way, without that step.
pub spec fn History.handed(self, number: Int, scope: Str, entry: Int, for_life: Bool) -> [Spawn]? {
  decreases (number, 0)
  claim if result is not none { entry < number and @enters(entry, scope) }

  event = try @event(number)
  :spawn(_, inheritance) | :submit(_, inheritance) = event.action else return none
  if not @policy.passes(inheritance, scope) { return none }

  // Every way of an open entry outlasts it once it's passed on for life.
  before = number - 1
  had_for_life =
    for_life and not (@policy.passes_for_life(inheritance, scope) and @is_open(entry, before))
  if event.action is :submit(_, _) {
    @way(event.task, scope, entry, had_for_life, before)
  } else {
    last = @last_counted(event.task, scope, before)
    @job_way(event.task, scope, entry, had_for_life, last, before)
  }
}

// The last event by which a scope can have come to the task. An exemption that one of its jobs
// lacks comes by none of them, which leaves only the task's spawn.
pub spec fn History.last_counted(self, task: Str, scope: Str, now: Int) -> Int {
  decreases (now, 4)
  claim result <= now

  is_withheld = @policy.declares_exemption(scope) and @has_job_without(task, scope, now)
  if is_withheld { @beginning(task, now) } else { now }
}

// Whether the task is running a job that carries no open entry into the scope.
pub spec fn History.has_job_without(self, task: Str, scope: Str, now: Int) -> Bool {
  decreases (now, 3)

  any run: Int {
    run <= now and @is_on_job(task, run, now) and not @brings_open_entry(run, scope, now)
  }
}

pub spec fn History.brings_open_entry(self, arrival: Int, scope: Str, now: Int) -> Bool {
  decreases (arrival, 2)

  any entry: Int {
    @is_open(entry, now) and @brought(arrival, scope, entry, false) is not none
  }
}

// Whether the task is running the job that it began at the event `run`.
pub spec fn History.is_on_job(self, task: Str, run: Int, now: Int) -> Bool {
  @holds(task, run, now) and @event(run)?.action is some(:run(_))
}

// The latest event that ended any task with this name, such as the spawn of the one that has it.
pub spec fn History.beginning(self, task: Str, now: Int) -> Int {
  decreases now
  claim result <= now, result >= min(now, 0)

  if now < 1 or @ends(now, task) { now } else { @beginning(task, now - 1) }
}

// A task holds what its spawn brought until it ends, and what a run brought until that job is over.
pub spec fn History.holds(self, task: Str, arrival: Int, now: Int) -> Bool {
  decreases now
  claim if result { 1 <= arrival <= now }

  event = @event(now) else return false
  if now <= arrival {
    return now == arrival and @step(now) is some(step) and (step.run?.task else step.child) == task
  }

  is_done = event.task == task
    and event.action is :done(name)
    and @run_of(name, now - 1) is some(run)
    and run.task == task
    and run.number == arrival
  @holds(task, arrival, now - 1) and not @ends(now, task) and not is_done
}

// The first way by which the entry keeps the task in the scope, if there is one.
pub spec fn History.route(self, task: Str, scope: Str, entry: Int, now: Int) -> [Spawn]? {
  @way(task, scope, entry, not @is_open(entry, now), now)
}

pub spec fn History.is_in_force(self, task: Str, scope: Str, entry: Int, now: Int) -> Bool {
  @route(task, scope, entry, now) is not none
}

pub spec fn History.is_open_for(self, task: Str, scope: Str, entry: Int, now: Int) -> Bool {
  @is_open(entry, now) and @is_in_force(task, scope, entry, now)
}

// Only this satisfies `required_for`. A task can be inside a context without it, for life.
pub spec fn History.has_open_entry(self, task: Str, scope: Str, now: Int) -> Bool {
  any entry: Int { @is_open_for(task, scope, entry, now) }
}

pub spec fn History.is_inside(self, task: Str, context: Str, now: Int) -> Bool {
  any entry: Int { @is_in_force(task, context, entry, now) }
}

// Whether the task has an open entry of its own into the scope.
pub spec fn History.has_entered(self, task: Str, scope: Str, now: Int) -> Bool {
  any entry: Int {
    @is_open(entry, now) and @enters(entry, scope) and @event(entry)?.task == task
  }
}

// An exemption only counts while its entry is open. It's inherited as a context is, but for what
// `last_counted` leaves out.
pub spec fn History.is_exempt(self, task: Str, effect: Str, context: Str, now: Int) -> Bool {
  any exemption in @policy.exemptions {
    exemption.allows.has(effect)
      and (if exemption.only_for is some(contexts) { contexts.has(context) } else { true })
      and @has_open_entry(task, exemption.name, now)
  }
}

// Whether a task has performed the effect while the entry was open for it.
pub spec fn History.has_had(self, context: Str, entry: Int, effect: Str, now: Int) -> Bool {
  decreases now
  claim if result { entry < now }

  event = @event(now) else return false
  (event.action is :effect(name)
      and name == effect
      and @is_open_for(event.task, context, entry, now - 1))
    or @has_had(context, entry, effect, now - 1)
}

pub spec fn History.has_breach(self, breach: Breach) -> Bool {
  Breach { number, rule, effect, context } = breach
  event = @event(number) else return false
  before = number - 1
  is_judged =
    event.action == :effect(effect) and not @is_exempt(event.task, effect, context, before)
  is_forbidden = @policy.forbids(context, effect) and @is_inside(event.task, context, before)

  match rule {
    :forbidden => is_judged and is_forbidden
    // An effect is one violation for each context, and it's the forbidden one if it could be both.
    :outside => is_judged
      and @policy.confines(context, effect)
      and not @has_open_entry(event.task, context, before)
      and not is_forbidden
    :omitted => is_required(@policy.contexts, context, effect) and any entry: Int {
      @leaves(number, entry)
        and @enters(entry, context)
        and not @has_had(context, entry, effect, before)
    }
  }
}

// Whether this is the oldest of the entries that keep the task in the context, with its route.
pub spec fn History.is_origin(self, origin: Origin, task: Str, context: Str, now: Int) -> Bool {
  entered = origin.entered
  @has_place(entered)
    and @route(task, context, entered.number, now) is some(route)
    and origin.has_route(route)
    and every entry: Int {
      if @is_in_force(task, context, entry, now) { entered.number <= entry }
    }
}

pub spec fn is_cause_of(cause: Cause, violation: Violation) -> Bool {
  Violation { rule, effect, context, at, .. } = violation
  origin = violation.origin else return cause == Cause { rule, effect, context, site: at.site }
  passed_by = origin.spawns()
    .first()
    .map(spawn => SpawnSite { inheritance: spawn.inheritance, site: spawn.at.site })
  cause == Cause { rule, effect, context, site: origin.entered.site, passed_by }
}

// Whether the violation shows where it really happened, and where its context really came from.
pub spec fn History.explains(self, violation: Violation) -> Bool {
  at = violation.at
  @has_place(at) and match violation.rule {
    :forbidden => violation.origin is some(origin)
      and @is_origin(origin, at.task, violation.context, at.number - 1)
    :outside => violation.origin is none
    :omitted => violation.origin is some(origin)
      and origin.has_route([])
      and @has_place(origin.entered)
      and @leaves(at.number, origin.entered.number)
  }
}

// Whether the event `now` is the one that shows the fault.
pub spec fn History.reveals(self, now: Int, fault: Fault) -> Bool {
  at = fault.at
  event = @event(at.number) else return false
  action = event.action
  if not @has_place(at) { return false }

  match fault.problem {
    :open_at_task_end(scope, key) =>
      action == :enter(scope, key) and @is_open(at.number, now - 1) and @ends(now, at.task)
    :run_at_task_end(job) => @run_of(job, now - 1) == at and @ends(now, at.task)
    :open_at_trace_end(_, _) | :run_at_trace_end(_) => false
    _ if at.number != now => false
    :not_running => action is not :start and not @is_running(at.task, now - 1)
    :already_running(task) => match action {
      :start => task == at.task and @is_running(task, now - 1)
      :spawn(child, _) => task == child and (task == at.task or @is_running(task, now - 1))
      else => false
    }
    :unmatched_exit(scope, key) => action == :exit(scope, key)
      and @policy.declares_scope(scope)
      and not any entry in 1..now { @is_open(entry, now - 1) and @matches(entry, now) }
    :unknown_scope(name) => match action {
      :enter(scope, _) | :exit(scope, _) => name == scope and not @policy.declares_scope(name)
      else => false
    }
    :unknown_effect(name) => action == :effect(name) and not @policy.effects.has(name)
    :unknown_inheritance(name) => action is :spawn(_, used) | :submit(_, used)
      and name == used
      and not @policy.declares_inheritance(name)
    :already_submitted(job) =>
      action is :submit(name, _) and name == job and @job(job, now - 1) is not none
    :not_waiting(job) => action == :run(job) and not @is_waiting(job, now - 1)
    :unmatched_done(job) => action == :done(job) and @run_of(job, now - 1)?.task != at.task
  }
}

pub spec fn History.has_revealed(self, fault: Fault, now: Int) -> Bool {
  decreases now

  now >= 1 and (@reveals(now, fault) or @has_revealed(fault, now - 1))
}

pub spec fn History.has_fault(self, fault: Fault) -> Bool {
  if @has_revealed(fault, @events.size) { return true }
  if fault.problem is :run_at_trace_end(job) { return @run_of(job, @events.size) == fault.at }
  fault.problem is :open_at_trace_end(scope, key)
    and @has_event(:enter(scope, key), fault.at)
    and @is_open(fault.at.number, @events.size)
}
