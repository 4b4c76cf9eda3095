// Checks traces for operations that were performed in the wrong context, such as blocking while
// drawing, or sending mail inside a transaction that may be retried.
//
// src/README.md says how the modules fit together, and what their words mean.

pub module

must only panic explicitly

part src/proofs/auditor

import json
import ./src/entries { Entry }
import ./src/events
import ./src/histories { History }
import ./src/holdings { Holdings }
import ./src/jobs { Jobs, Run }
import ./src/judging
import ./src/origins
import ./src/policies
import ./src/reading
import ./src/reports
import ./src/rules { Rulebook, Rules }
import ./src/tracking { OpenScope, Tracker }
import ./src/violations { Groups, times_in }

pub type Policy = policies.Policy
pub type Context = policies.Context
pub type Inheritance = policies.Inheritance
pub type Exemption = policies.Exemption
pub type PolicyError = policies.PolicyError

pub type Event = events.Event
pub type Action = events.Action
pub type Place = events.Place

pub type Report = reports.Report
pub type Group = violations.Group
pub type Cause = violations.Cause
pub type SpawnSite = violations.SpawnSite
pub type Violation = violations.Violation
pub type Rule = violations.Rule
pub type Origin = origins.Origin
pub type Spawn = origins.Spawn
pub type Fault = reports.Fault
pub type Problem = reports.Problem

pub type BadLine = reading.BadLine

// Reads a policy from JSON. Whether its names fit together is checked when an audit begins.
pub fn read_policy(source: [u8]) -> Policy fails json.Error {
  claim never panics

  reading.read_policy(source)
}

// Reads a trace that has one JSON event on each line. Blank lines are skipped.
pub fn read_trace(source: [u8]) -> List<Event> fails BadLine {
  claim never panics

  reading.read_trace(source)
}

// Reads one line of such a trace.
pub fn read_event(source: [u8]) -> Event fails json.Error {
  claim never panics

  reading.read_event(source)
}

// Audits a whole trace. It fails only for a mistake in the policy, since the report has the
// trace's.
pub fn audit(policy: Policy, trace: [Event]) -> Report fails PolicyError {
  claim never panics except [Auditor.count_event, entries.too_many_entries]
  claim terminates

  claim succeeds == policy.is_valid()

  // The report has just the violations and faults that the trace has, and tells the truth of each.
  spec history = History { policy, events: trace }
  claim if succeeds { history.is_report(result) }

  var auditor = Auditor.new(policy)
  for index, event in trace {
    invariant auditor.event_count == index and auditor.follows(history, index)

    auditor.push(event)
  }

  auditor.finish()
}

// Audits a trace an event at a time, so that it needn't all be in memory.
pub type Auditor {
  policy: Policy,
  rulebook: Rulebook,
  tracker: Tracker = Tracker.new(),
  jobs: Jobs = Jobs.new(),
  holdings: Holdings = Holdings.new(),
  groups: Groups = Groups.new(),
  faults: List<Fault> = [],
  event_count: Size = 0,
}
  claim @policy.is_valid(), @tracker.is_before(@event_count + 1), @jobs.is_before(@event_count + 1)
  claim rules.is_rulebook(@rulebook, @policy)

pub fn Auditor.new(take policy: Policy) -> Auditor fails PolicyError {
  claim never panics

  claim succeeds == (old policy).is_valid()
  claim every history: History {
    if succeeds and history.policy == old policy {
      result.event_count == 0 and result.follows(history, 0)
    }
  }

  policy.check()
  Auditor { rulebook: rules.rulebook(policy), policy }
}

// Takes the trace's next event. After a fault it carries on, so that one audit finds all it can.
pub fn Auditor.push(edit self, event: Event) {
  claim never panics except [Auditor.count_event, entries.too_many_entries]
  claim terminates

  // If it agreed with a trace so far, and this is that trace's next event, it still agrees.
  claim @event_count == old @event_count + 1
  claim every history: History {
    if (old self).follows(history, old @event_count) and history.event(@event_count) == event {
      @follows(history, @event_count)
    }
  }

  @count_event()
  at = Place { number: @event_count, task: event.task, site: event.site }
  @start_if_missing(event.action, at)
  match event.action {
    :start => @start(at)
    :spawn(child, inheritance) => {
      @prepare_for_handoff(inheritance, at)
      @spawn(Frozen.of(Spawn { child, inheritance, at }))
    }
    :enter(scope, key) => @enter(scope, key, at)
    :exit(scope, key) => @exit(scope, key, at)
    :effect(name) => @perform(name, at)
    :end => @end(at)
    :submit(job, inheritance) => {
      @prepare_for_handoff(inheritance, at)
      @submit(Spawn { child: job, inheritance, at })
    }
    :run(job) => @run(job, at)
    :done(job) => @finish_job(job, at)
  }
}

// Ends the trace. Tasks may still be running and jobs waiting, but an entry that's still open is a
// fault, and so is a job that's being run.
pub fn Auditor.finish(take self) -> Report {
  claim never panics
  claim terminates

  // Once every event of a trace has been pushed, this is the report that `audit` promises.
  claim every history: History {
    if (old self).follows(history, history.events.size) { history.is_report(result) }
  }

  tasks = @tracker.task_names()
  for done, task in tasks {
    invariant identical(self, Auditor { ..old self, faults: @faults })
    invariant every fault: Fault {
      @faults.has(fault)
        == ((old @faults).has(fault)
          or (fault.problem is :open_at_trace_end(scope, key)
            and tasks[..done].has(fault.at.task)
            and @tracker.open(fault.at.task, scope, fault.at.number)
              == Entry { key, at: fault.at }))
    }

    spec before = @faults
    scopes = @tracker.open_scopes(task)
    for index, open in scopes {
      invariant identical(self, Auditor { ..old self, faults: @faults })
      invariant every fault: Fault {
        @faults.has(fault)
          == (before.has(fault)
            or (fault.problem is :open_at_trace_end(scope, key)
              and scopes[..index].has(OpenScope { scope, entry: Entry { key, at: fault.at } })))
      }

      @add_fault(:open_at_trace_end(open.scope, open.entry.key), open.entry.at)
    }
  }

  @report_unfinished_runs()

  @faults.sort_by_int(fault => fault.at.number)
  Report { groups: @groups.into_list(), faults: @faults }
}

// This panics after 2^56 events.
fn Auditor.count_event(edit self) { @event_count += 1 }

fn Auditor.start_if_missing(edit self, action: Action, at: Place) {
  claim every history: History {
    if (old self).follows(history, at.number - 1) and history.has_event(action, at) {
      @has_reached(history, action, at)
    }
  } by {
    if action is not :start and not (old @tracker).is_running(at.task) {
      tracking.follows_late_start(old @tracker, @tracker, history, at.number - 1, at.task)
    }
  }

  if action is not :start and not @tracker.is_running(at.task) {
    @add_fault(:not_running, at)
    @tracker.start(at.task)
  }
}

// Does the upkeep that keeps a spawn or a submit quick. It changes no answer.
fn Auditor.prepare_for_handoff(edit self, inheritance_name: Str, at: Place) {
  proved require @is_current(at)

  claim @is_readied_from(old self, at)
  claim every history: History {
    every action: Action {
      if (old self).has_reached(history, action, at) { @has_reached(history, action, at) }
    }
  } by {
    tracking.follows_drop(old @tracker, @tracker, history, at.number - 1)
  }

  inheritance = @policy.inheritance(inheritance_name) else return
  @tracker.prepare_for_handoff(at.task, inheritance)
  @holdings.prepare_for_handoff(@tracker, at.task, inheritance)
}

// Does the same for an effect.
fn Auditor.prepare_for_effect(edit self, at: Place) {
  proved require @is_current(at)

  claim @is_readied_from(old self, at)
  claim every history: History {
    every action: Action {
      if (old self).has_reached(history, action, at) { @has_reached(history, action, at) }
    }
  } by {
    tracking.follows_drop(old @tracker, @tracker, history, at.number - 1)
  }

  @tracker.prepare_for_effect(at.task)
  @holdings.prepare_for_effect(@tracker, at.task)
}

fn Auditor.start(edit self, at: Place) {
  claim @event_count == old @event_count
  claim every history: History {
    if (old self).has_reached(history, :start, at) { @follows(history, at.number) }
  } by {
    tracking.follows_reset(old @tracker, @tracker, history, at.number, at.task)
    holdings.follows_end(old @holdings, @holdings, history, at.number, at.task)
    jobs.follows_end(old @jobs, @jobs, history, at.number, at.task)
  }

  @report_if_running(at.task, at)
  @abandon_jobs(at.task)
  @holdings.end(at.task)
  @tracker.start(at.task)
}

fn Auditor.spawn(edit self, spawn: Frozen<Spawn>) {
  proved require @is_current(spawn.at), spawn.run is none
  claim @event_count == old @event_count
  claim every history: History {
    if (old self).has_reached(history, :spawn(spawn.child, spawn.inheritance), spawn.at) {
      @follows(history, spawn.at.number)
    }
  } by {
    breaks_nothing(@groups, history, :spawn(spawn.child, spawn.inheritance), spawn.at)
    jobs.follows_end(old @jobs, @jobs, history, spawn.at.number, spawn.child)
    if @policy.inheritance(spawn.inheritance) is some(inheritance) {
      tracking.follows_spawn(old @tracker, @tracker, history, spawn.value, inheritance)
    } else {
      tracking.follows_reset(old @tracker, @tracker, history, spawn.at.number, spawn.child)
      holdings.follows_end(old @holdings, @holdings, history, spawn.at.number, spawn.child)
    }
  }

  @report_if_running(spawn.child, spawn.at)
  if @policy.inheritance(spawn.inheritance) is some(inheritance) {
    @holdings.spawn(@tracker, @jobs, spawn, inheritance)
    @tracker.spawn(spawn, inheritance)
  } else {
    @add_fault(:unknown_inheritance(spawn.inheritance), spawn.at)
    @holdings.end(spawn.child)
    @tracker.start(spawn.child)
  }

  // This comes last, since a task that spawns its own name passes on what its jobs carry.
  @abandon_jobs(spawn.child)
}

// A new task is about to take this name, which ends any task that has it.
fn Auditor.report_if_running(edit self, task: Str, at: Place) {
  claim identical(self, Auditor { ..old self, faults: @faults })
  claim every history: History {
    every action: Action {
      if (old self).has_reached(history, action, at)
          and action is not :end
          and history.ends(at.number, task) {
        @has_faults_of_beginning(history, at.number)
      }
    }
  }

  if @tracker.is_running(task) {
    @add_fault(:already_running(task), at)
    @report_open_entries(task)
  }
}

fn Auditor.enter(edit self, scope: Str, key: Str, take at: Place) {
  proved require @is_current(at)
  claim @event_count == old @event_count
  claim every history: History {
    if (old self).has_reached(history, :enter(scope, key), old at) {
      @follows(history, (old at).number)
    }
  } by {
    breaks_nothing(@groups, history, :enter(scope, key), old at)
    holdings.still_follows(@holdings, history, (old at).number)
    if @policy.declares_scope(scope) {
      tracking.follows_enter(old @tracker, @tracker, history, scope, Entry { key, at: old at })
    } else {
      tracking.still_follows(old @tracker, history, (old at).number)
    }
  }

  if not @policy.has_scope(scope) { return @add_fault(:unknown_scope(scope), at) }
  @tracker.enter(scope, Entry { key, at })
}

fn Auditor.exit(edit self, scope: Str, key: Str, at: Place) {
  proved require @is_current(at)
  claim @event_count == old @event_count
  claim every history: History {
    if (old self).has_reached(history, :exit(scope, key), at) { @follows(history, at.number) }
  } by {
    holdings.still_follows(@holdings, history, at.number)
    if not @policy.declares_scope(scope) {
      tracking.still_follows(old @tracker, history, at.number)
    }

    if history.moves_no_task(at.number) {
      breaks_nothing(old @groups, history, :exit(scope, key), at)
    }
  }

  if not @policy.has_scope(scope) { return @add_fault(:unknown_scope(scope), at) }
  left = @tracker.leave(at.task, scope, key)
  prove every history: History {
    if (old self).has_reached(history, :exit(scope, key), at) {
      @tracker.follows(history, at.number)
        and if left is some(entry) {
          history.leaves(at.number, entry.at.number)
            and history.has_event(:enter(scope, key), entry.at)
        } else {
          history.moves_no_task(at.number)
        }
    }
  } by {
    tracking.follows_exit(old @tracker, @tracker, history, scope, key, at, left)
  }

  entry = left else return @add_fault(:unmatched_exit(scope, key), at)
  @report_omissions(scope, entry, at)
}

fn Auditor.report_omissions(edit self, scope: Str, left: Entry, at: Place) {
  proved require @tracker.is_running(left.at.task)

  claim identical(self, Auditor { ..old self, groups: @groups })
  claim every history: History {
    if (old self).has_left(history, scope, left, at) {
      has_violations_of(@groups, history, at.number)
    }
  }

  context = @policy.context(scope) else return
  found = judging.judge_exit(context, @tracker, left.at, at)

  prove every history: History {
    if @has_left(history, scope, left, at) { judging.is_verdict(found, history, at.number) }
  }

  @add_violations(found)
}

fn Auditor.perform(edit self, effect: Str, at: Place) {
  proved require @is_current(at)
  claim @event_count == old @event_count
  claim every history: History {
    if (old self).has_reached(history, :effect(effect), at) { @follows(history, at.number) }
  } by {
    if not @policy.effects.has(effect) {
      tracking.still_follows(@tracker, history, at.number)
      holdings.still_follows(@holdings, history, at.number)
      breaks_nothing(@groups, history, :effect(effect), at)
    }
  }

  all = @rulebook.get(effect) else return @add_fault(:unknown_effect(effect), at)

  // An effect that no context names looks up no scope, so upkeep would be wasted on it.
  if all.name_a_context() { @prepare_for_effect(at) }
  @judge_and_credit(all, effect, at)
}

fn Auditor.judge_and_credit(edit self, take all: Frozen<Rules>, effect: Str, at: Place) {
  proved require @is_current(at), @policy.effects.has(effect), all.are_of(@policy, effect)
  claim @event_count == old @event_count, @policy == old @policy
  claim every history: History {
    if (old self).has_reached(history, :effect(effect), at) { @follows(history, at.number) }
  } by {
    tracking.still_follows(old @tracker, history, at.number)
    tracking.follows_alike(old @tracker, @tracker, history, at.number)
  }

  relevant = judging.rules_for(all, @tracker, @holdings, at.task)

  @add_violations(
    judging.judge_effect(
      proof_only(@policy),
      relevant.value,
      @tracker,
      @jobs,
      @holdings,
      effect,
      at,
    )
  )
  for index, context in relevant.requiring {
    invariant @tracker.has_credited(old @tracker, relevant.requiring[..index], effect, at)

    @tracker.credit_effect(context, effect, at)
  }

  spec direct = @tracker
  @holdings.credit_effect(edit @tracker, relevant.requiring, effect, at)
  prove every history: History {
    if (old self).has_reached(history, :effect(effect), at) {
      @tracker.has_credits_of(history, at.number) and @holdings.follows(history, at.number)
    }
  } by {
    holdings.credits_after_effect(
      old @holdings,
      old @tracker,
      direct,
      @tracker,
      history,
      relevant.requiring,
      effect,
      at,
    )
    holdings.follows_effect(old @holdings, @holdings, history, effect, at)
  }
}

fn Auditor.end(edit self, at: Place) {
  claim @event_count == old @event_count
  claim every history: History {
    if (old self).has_reached(history, :end, at) { @follows(history, at.number) }
  } by {
    tracking.follows_reset(old @tracker, @tracker, history, at.number, at.task)
    holdings.follows_end(old @holdings, @holdings, history, at.number, at.task)
    jobs.follows_end(old @jobs, @jobs, history, at.number, at.task)
  }

  @report_open_entries(at.task)
  @abandon_jobs(at.task)
  @holdings.end(at.task)
  @tracker.end(at.task)
}

fn Auditor.submit(edit self, job: Spawn) {
  proved require @is_current(job.at), job.run is none
  claim @event_count == old @event_count, identical(@tracker, old @tracker)
  claim every history: History {
    if (old self).has_reached(history, :submit(job.child, job.inheritance), job.at) {
      @follows(history, job.at.number)
    }
  } by {
    breaks_nothing(@groups, history, :submit(job.child, job.inheritance), job.at)
    tracking.still_follows(@tracker, history, job.at.number)
    if holdings.moves_no_cargo(history, job.at.number) {
      holdings.still_follows(old @holdings, history, job.at.number)
    }
  }

  is_new = @jobs.submit(job)
  if not is_new { @add_fault(:already_submitted(job.child), job.at) }
  inheritance = @policy.inheritance(job.inheritance)
    else return @add_fault(:unknown_inheritance(job.inheritance), job.at)
  if is_new { @holdings.submit(@tracker, @jobs, job, inheritance) }
}

fn Auditor.run(edit self, name: Str, at: Place) {
  proved require @is_current(at)
  claim @event_count == old @event_count, identical(@tracker, old @tracker)
  claim every history: History {
    if (old self).has_reached(history, :run(name), at) { @follows(history, at.number) }
  } by {
    breaks_nothing(@groups, history, :run(name), at)
    tracking.still_follows(@tracker, history, at.number)
    if holdings.moves_no_cargo(history, at.number) {
      holdings.still_follows(old @holdings, history, at.number)
    }
  }

  job = @jobs.run(name, at) else return @add_fault(:not_waiting(name), at)
  @holdings.run(Frozen.of(job), at)
}

fn Auditor.finish_job(edit self, name: Str, at: Place) {
  claim @event_count == old @event_count, identical(@tracker, old @tracker)
  claim every history: History {
    if (old self).has_reached(history, :done(name), at) { @follows(history, at.number) }
  } by {
    breaks_nothing(@groups, history, :done(name), at)
    tracking.still_follows(@tracker, history, at.number)
    if history.run_of(name, at.number - 1) is some(run) and run.task == at.task {
      holdings.follows_done(old @holdings, @holdings, history, name, run, at)
    } else {
      holdings.still_follows(old @holdings, history, at.number)
    }
  }

  run = @jobs.finish(name, at.task) else return @add_fault(:unmatched_done(name), at)
  @holdings.finish(run)
}

fn Auditor.abandon_jobs(edit self, task: Str) {
  claim identical(self, Auditor { ..old self, jobs: @jobs, faults: @faults })
  claim @jobs.has_abandoned(old @jobs, task)
  claim every fault: Fault {
    @faults.has(fault)
      == ((old @faults).has(fault)
        or (fault.problem is :run_at_task_end(job)
          and fault.at.task == task
          and (old @jobs).run_of(job) == fault.at))
  }

  runs = @jobs.abandon(task)
  for index, run in runs {
    invariant every fault: Fault {
      @faults.has(fault)
        == ((old @faults).has(fault)
          or (fault.problem is :run_at_task_end(job)
            and runs[..index].has(Run { job, at: fault.at })))
    }

    @add_fault(:run_at_task_end(run.job), run.at)
  }
}

fn Auditor.report_unfinished_runs(edit self) {
  claim identical(self, Auditor { ..old self, faults: @faults })
  claim every fault: Fault {
    @faults.has(fault)
      == ((old @faults).has(fault)
        or (fault.problem is :run_at_trace_end(job) and @jobs.run_of(job) == fault.at))
  }

  runs = @jobs.runs()
  for index, run in runs {
    invariant every fault: Fault {
      @faults.has(fault)
        == ((old @faults).has(fault)
          or (fault.problem is :run_at_trace_end(job)
            and runs[..index].has(Run { job, at: fault.at })))
    }

    @add_fault(:run_at_trace_end(run.job), run.at)
  }
}

fn Auditor.report_open_entries(edit self, task: Str) {
  claim identical(self, Auditor { ..old self, faults: @faults })
  claim every fault: Fault {
    @faults.has(fault)
      == ((old @faults).has(fault)
        or (fault.problem is :open_at_task_end(scope, key)
          and @tracker.open(task, scope, fault.at.number) == Entry { key, at: fault.at }))
  }

  scopes = @tracker.open_scopes(task)
  for index, open in scopes {
    invariant every fault: Fault {
      @faults.has(fault)
        == ((old @faults).has(fault)
          or (fault.problem is :open_at_task_end(scope, key)
            and scopes[..index].has(OpenScope { scope, entry: Entry { key, at: fault.at } })))
    }

    @add_fault(:open_at_task_end(open.scope, open.entry.key), open.entry.at)
  }
}

fn Auditor.add_violations(edit self, take found: List<Violation>) {
  claim identical(self, Auditor { ..old self, groups: @groups })
  claim every history: History {
    every now: Int {
      if has_violations_of(old @groups, history, now - 1)
          and judging.is_verdict(old found, history, now) {
        has_violations_of(@groups, history, now)
      }
    }
  } by {
    adds_verdict(old @groups, @groups, old found, history, now)
  }

  @groups.add_all(found)
}

fn Auditor.add_fault(edit self, take problem: Problem, take at: Place) {
  @faults.push(Fault { problem, at })
}
