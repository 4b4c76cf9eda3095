// What an audit should find, defined from the policy and the trace alone. The claims on `audit` are
// written in these terms. None of this runs, and it calls none of the code that it judges.
//
// An event or an entry is known by its number in the trace, from 1. A question about `now` is about
// the moment just after the event with that number.

import ./events { Action, Event, Place }
import ./origins { Origin, Spawn }
import ./policies { Policy, is_required }
import ./reports { Fault, Report }
import ./violations { Breach, Cause, SpawnSite, Violation, times_in }

pub data History { policy: Policy, events: List<Event> }

// What `audit` promises of its report. The rest of this file defines the terms.
pub spec fn History.is_report(self, report: Report) -> Bool {
  groups = report.groups

  // It has every fault of the trace, and no other.
  (every fault: Fault { report.faults.has(fault) == @has_fault(fault) })
    // It has one violation for each rule that an event broke, and no other.
    and (every breach: Breach {
      groups.sum(group => times_in(group.violations, breach))
        == if @has_breach(breach) { 1 } else { 0 }
    })
    // Each violation tells the truth, and is in the only group that has its cause.
    and (every group in groups {
      every violation in group.violations {
        @explains(violation) and is_cause_of(group.cause, violation)
      }
    })
    and every j in 0..groups.size {
      every i in 0..j { groups[i].cause != groups[j].cause }
    }
}

pub spec fn History.event(self, number: Int) -> Event? {
  if 1 <= number <= @events.size { @events[number - 1] } else { none }
}

pub spec fn History.has_place(self, at: Place) -> Bool {
  @event(at.number) is some(event) and event.task == at.task and event.site == at.site
}

pub spec fn History.has_event(self, action: Action, at: Place) -> Bool {
  @event(at.number) == Event { task: at.task, action, site: at.site }
}

// Whether the event ends any task that has this name, which it also does by beginning another.
pub spec fn History.ends(self, number: Int, task: Str) -> Bool {
  event = @event(number) else return false
  match event.action {
    :start | :end => event.task == task
    :spawn(child, _) => child == task
    else => false
  }
}

pub spec fn History.is_running(self, task: Str, now: Int) -> Bool {
  decreases now

  event = @event(now) else return false
  if event.task == task { return event.action is not :end }
  (event.action is :spawn(child, _) and child == task) or @is_running(task, now - 1)
}

// The job with this name that's waiting or being run, if there is one.
pub spec fn History.job(self, name: Str, now: Int) -> Spawn? {
  decreases now

  event = try @event(now)
  at = Place { number: now, task: event.task, site: event.site }
  job = @job(name, now - 1) else {
    :submit(child, inheritance) = event.action else return none
    return if child == name { Spawn { child, inheritance, at } } else { none }
  }

  run = job.run else return if event.action == :run(name) { Spawn { ..job, run: at } } else { job }
  is_done = event.task == run.task and event.action == :done(name)
  if is_done or @ends(now, run.task) { none } else { job }
}

pub spec fn History.is_waiting(self, name: Str, now: Int) -> Bool {
  @job(name, now) is some(job) and job.run is none
}

// Where the job was begun, if a task is running it.
pub spec fn History.run_of(self, name: Str, now: Int) -> Place? { (try @job(name, now)).run }

// Whether one event is an entry, and the other is an exit with the same task, scope and key.
pub spec fn History.matches(self, entry: Int, exit: Int) -> Bool {
  entering = @event(entry) else return false
  leaving = @event(exit) else return false
  entering.task == leaving.task
    and entering.action is :enter(scope, key)
    and leaving.action == :exit(scope, key)
}

// An entry is open until its task ends, or until it's left.
pub spec fn History.is_open(self, entry: Int, now: Int) -> Bool {
  decreases (now, 1)
  claim if result {
    entry <= now
      and @event(entry) is some(event)
      and event.action is :enter(scope, _)
      and @policy.declares_scope(scope)
  }

  event = @event(entry) else return false
  :enter(scope, _) = event.action else return false
  if now <= entry { return now == entry and @policy.declares_scope(scope) }

  @is_open(entry, now - 1) and not @ends(now, event.task) and not @leaves(now, entry)
}

// An exit leaves the latest open entry that it matches.
pub spec fn History.leaves(self, now: Int, entry: Int) -> Bool {
  decreases (now, 0)

  @matches(entry, now)
    and @is_open(entry, now - 1)
    and not any later in entry + 1..now { @is_open(later, now - 1) and @matches(later, now) }
}

// Whether the event begins and ends no task, and opens and closes no entry.
pub spec fn History.moves_no_task(self, now: Int) -> Bool {
  event = @event(now) else return false
  match event.action {
    :effect(_) | :submit(_, _) | :run(_) | :done(_) => true
    :enter(scope, _) => not @policy.declares_scope(scope)
    :exit(_, _) => not any entry in 1..now { @is_open(entry, now - 1) and @matches(entry, now) }
    else => false
  }
}

pub spec fn History.enters(self, entry: Int, scope: Str) -> Bool {
  @event(entry) is some(event) and event.action is :enter(entered, _) and entered == scope
}

// Whether the task made the entry, or descends from the task that had made it by spawns that each
// pass the context.
pub spec fn History.reaches(self, task: Str, context: Str, entry: Int, now: Int) -> Bool {
  decreases now

  event = @event(now) else return false
  if now <= entry { return now == entry and event.task == task }
  if not @ends(now, task) { return @reaches(task, context, entry, now - 1) }

  event.action is :spawn(_, inheritance)
    and @policy.passes(inheritance, context)
    and @reaches(event.task, context, entry, now - 1)
}

// Whether the entry is an open one into the context, which the task made or inherited.
pub spec fn History.shares(self, task: Str, context: Str, entry: Int, now: Int) -> Bool {
  @enters(entry, context) and @is_open(entry, now) and @reaches(task, context, entry, now)
}

// Only this satisfies `required_for`. A task can be inside a context without it, for life.
pub spec fn History.has_open_entry(self, task: Str, context: Str, now: Int) -> Bool {
  any entry: Int { @shares(task, context, entry, now) }
}

// Whether the task has inherited the entry for life.
pub spec fn History.keeps(self, task: Str, context: Str, entry: Int, now: Int) -> Bool {
  decreases now
  claim if result { entry < now }

  event = @event(now) else return false
  if not @ends(now, task) { return @keeps(task, context, entry, now - 1) }

  :spawn(_, inheritance) = event.action else return false
  (@policy.passes(inheritance, context) and @keeps(event.task, context, entry, now - 1))
    or (@policy.passes_for_life(inheritance, context)
      and @shares(event.task, context, entry, now - 1))
}

pub spec fn History.is_in_force(self, task: Str, context: Str, entry: Int, now: Int) -> Bool {
  @shares(task, context, entry, now) or @keeps(task, context, entry, now)
}

pub spec fn History.is_inside(self, task: Str, context: Str, now: Int) -> Bool {
  any entry: Int { @is_in_force(task, context, entry, now) }
}

// Whether the task has an open entry of its own into the scope.
pub spec fn History.has_entered(self, task: Str, scope: Str, now: Int) -> Bool {
  any entry: Int {
    @is_open(entry, now) and @enters(entry, scope) and @event(entry)?.task == task
  }
}

pub spec fn History.is_exempt(self, task: Str, effect: Str, context: Str, now: Int) -> Bool {
  any exemption in @policy.exemptions {
    exemption.allows.has(effect)
      and (if exemption.only_for is some(contexts) { contexts.has(context) } else { true })
      and @has_entered(task, exemption.name, now)
  }
}

// Whether a task has performed the effect while it shared the entry.
pub spec fn History.has_had(self, context: Str, entry: Int, effect: Str, now: Int) -> Bool {
  decreases now
  claim if result { entry < now }

  event = @event(now) else return false
  (event.action is :effect(name)
      and name == effect
      and @shares(event.task, context, entry, now - 1))
    or @has_had(context, entry, effect, now - 1)
}

pub spec fn History.has_breach(self, breach: Breach) -> Bool {
  Breach { number, rule, effect, context } = breach
  event = @event(number) else return false
  before = number - 1
  is_judged =
    event.action == :effect(effect) and not @is_exempt(event.task, effect, context, before)
  is_forbidden = @policy.forbids(context, effect) and @is_inside(event.task, context, before)

  match rule {
    :forbidden => is_judged and is_forbidden
    // An effect is one violation for each context, and it's the forbidden one if it could be both.
    :outside => is_judged
      and @policy.confines(context, effect)
      and not @has_open_entry(event.task, context, before)
      and not is_forbidden
    :omitted => is_required(@policy.contexts, context, effect) and any entry: Int {
      @leaves(number, entry)
        and @enters(entry, context)
        and not @has_had(context, entry, effect, before)
    }
  }
}

// Whether this is the oldest of the entries that keep the task in the context, with its route.
pub spec fn History.is_origin(self, origin: Origin, task: Str, context: Str, now: Int) -> Bool {
  entered = origin.entered
  @has_place(entered)
    and @is_route(origin.spawns(), task, context, entered.number, now)
    and origin.first_spawn() == origin.spawns().first()
    and @is_in_force(task, context, entered.number, now)
    and every entry: Int {
      if @is_in_force(task, context, entry, now) { entered.number <= entry }
    }
}

// Whether these are all the spawns that led from the entry to the task, and each passes the
// context.
pub spec fn History.is_route(
  self,
  route: [Spawn],
  task: Str,
  context: Str,
  entry: Int,
  now: Int,
) -> Bool {
  decreases now

  event = @event(now) else return false
  if now <= entry {
    return now == entry and event.task == task and route.is_empty()
  }

  if not @ends(now, task) { return @is_route(route, task, context, entry, now - 1) }

  spawn = route.last() else return false
  spawn.at.number == now
    and spawn.child == task
    and @has_event(:spawn(spawn.child, spawn.inheritance), spawn.at)
    and @policy.passes(spawn.inheritance, context)
    and @is_route(route[..route.size - 1], event.task, context, entry, now - 1)
}

pub spec fn is_cause_of(cause: Cause, violation: Violation) -> Bool {
  Violation { rule, effect, context, at, .. } = violation
  origin = violation.origin else return cause == Cause { rule, effect, context, site: at.site }
  passed_by = origin.spawns()
    .first()
    .map(spawn => SpawnSite { inheritance: spawn.inheritance, site: spawn.at.site })
  cause == Cause { rule, effect, context, site: origin.entered.site, passed_by }
}

// Whether the violation shows where it really happened, and where its context really came from.
pub spec fn History.explains(self, violation: Violation) -> Bool {
  at = violation.at
  @has_place(at) and match violation.rule {
    :forbidden => violation.origin is some(origin)
      and @is_origin(origin, at.task, violation.context, at.number - 1)
    :outside => violation.origin is none
    :omitted => violation.origin is some(origin)
      and origin.has_route([])
      and @has_place(origin.entered)
      and @leaves(at.number, origin.entered.number)
  }
}

// Whether the event `now` is the one that shows the fault.
pub spec fn History.reveals(self, now: Int, fault: Fault) -> Bool {
  at = fault.at
  event = @event(at.number) else return false
  action = event.action
  if not @has_place(at) { return false }

  match fault.problem {
    :open_at_task_end(scope, key) =>
      action == :enter(scope, key) and @is_open(at.number, now - 1) and @ends(now, at.task)
    :run_at_task_end(job) => @run_of(job, now - 1) == at and @ends(now, at.task)
    :open_at_trace_end(_, _) | :run_at_trace_end(_) => false
    _ if at.number != now => false
    :not_running => action is not :start and not @is_running(at.task, now - 1)
    :already_running(task) => match action {
      :start => task == at.task and @is_running(task, now - 1)
      :spawn(child, _) => task == child and (task == at.task or @is_running(task, now - 1))
      else => false
    }
    :unmatched_exit(scope, key) => action == :exit(scope, key)
      and @policy.declares_scope(scope)
      and not any entry in 1..now { @is_open(entry, now - 1) and @matches(entry, now) }
    :unknown_scope(name) => match action {
      :enter(scope, _) | :exit(scope, _) => name == scope and not @policy.declares_scope(name)
      else => false
    }
    :unknown_effect(name) => action == :effect(name) and not @policy.effects.has(name)
    :unknown_inheritance(name) => action is :spawn(_, used) | :submit(_, used)
      and name == used
      and not @policy.declares_inheritance(name)
    :already_submitted(job) =>
      action is :submit(name, _) and name == job and @job(job, now - 1) is not none
    :not_waiting(job) => action == :run(job) and not @is_waiting(job, now - 1)
    :unmatched_done(job) => action == :done(job) and @run_of(job, now - 1)?.task != at.task
  }
}

pub spec fn History.has_revealed(self, fault: Fault, now: Int) -> Bool {
  decreases now

  now >= 1 and (@reveals(now, fault) or @has_revealed(fault, now - 1))
}

pub spec fn History.has_fault(self, fault: Fault) -> Bool {
  if @has_revealed(fault, @events.size) { return true }
  if fault.problem is :run_at_trace_end(job) { return @run_of(job, @events.size) == fault.at }
  fault.problem is :open_at_trace_end(scope, key)
    and @has_event(:enter(scope, key), fault.at)
    and @is_open(fault.at.number, @events.size)
}
