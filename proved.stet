// What a report must never hide or invent. These claims only count and look up a trace's events, so
// they would catch a mistake that the auditor shared with src/histories.stet.

part src/proofs/counting, src/proofs/following

import ./auditor { Action, Event, Exemption, Fault, Place, Policy, Problem, Spawn, audit }
import ./src/histories { History }
import ./src/policies
import ./src/sources
import ./src/violations { Breach, breach_of, times_in }

// How many more times the task has entered the scope with this key than it has left it.
spec fn depth(trace: [Event], task: Str, scope: Str, key: Str) -> Int {
  trace.count(event => event.task == task and event.action == :enter(scope, key))
    - trace.count(event => event.task == task and event.action == :exit(scope, key))
}

// No exit comes before its entry, and every entry is left by the end of its task and of the trace.
pub proof fn a_clean_trace_is_balanced(
  policy: Policy,
  trace: List<Event>,
  task: Text,
  scope: Text,
  key: Text,
  index: Size,
) {
  require audit(policy, trace) returns report and report.is_clean()
  claim depth(trace, task, scope, key) == 0
  claim if trace.get(index) is some(event) {
    open = depth(trace[..index], task, scope, key)
    if event.task == task and event.action is :end { open == 0 } else { open >= 0 }
  }

  history = History { policy, events: trace }
  depth_counts_entries(history, task, scope, key, trace.size)
  prove every entry in 1..=trace.size {
    not is_open_as(history, task, scope, key, entry, trace.size)
  } by {
    rule_out(history, :open_at_trace_end(scope, key), entry, trace.size)
  }

  if trace.get(index) is some(event) {
    depth_counts_entries(history, task, scope, key, index)
    if history.ends(index + 1, task) {
      ends_with_nothing_open(history, task, scope, key, index + 1)
    }
  }
}

spec fn has_declared_name(event: Event, policy: Policy) -> Bool {
  match event.action {
    :spawn(_, name) | :submit(_, name) => policy.inheritances.any(each => each.name == name)
    :enter(name, _) | :exit(name, _) => policy.contexts.any(each => each.name == name)
      or policy.exemptions.any(each => each.name == name)
    :effect(name) => policy.effects.has(name)
    :start | :end | :run(_) | :done(_) => true
  }
}

pub proof fn a_clean_trace_has_declared_names(policy: Policy, trace: List<Event>, index: Size) {
  require audit(policy, trace) returns report and report.is_clean()
  require index < trace.size
  claim has_declared_name(trace[index], policy)

  history = History { policy, events: trace }
  names_are_declared(history, index + 1)
}

// After the event `now`, the task has an exemption that names the effect. Either it has entered
// that more often than it has left it, or it has inherited it.
spec fn is_excused(policy: Policy, trace: [Event], task: Str, effect: Str, now: Size) -> Bool {
  now <= trace.size and any exemption in policy.exemptions {
    exemption.allows.has(effect)
      and ((any key: Text { depth(trace[..now], task, exemption.name, key) > 0 })
        or has_inherited(policy, trace, task, exemption.name, now))
  }
}

// The exemption came by the task's spawn, or else it's running jobs and it came by every one.
spec fn has_inherited(
  policy: Policy,
  trace: [Event],
  task: Str,
  exemption: Str,
  now: Size,
) -> Bool {
  came_by(policy, trace, task, exemption, none, now)
    or ((any run: Int { is_under_way(trace, task, run, now) }) and every run: Int {
      if is_under_way(trace, task, run, now) { came_by(policy, trace, task, exemption, run, now) }
    })
}

// The task began a job at the event `run`, and has neither finished it nor ended.
spec fn is_under_way(trace: [Event], task: Str, run: Int, now: Int) -> Bool {
  1 <= run <= now <= trace.size
    and trace[run - 1].task == task
    and trace[run - 1].action is :run(job)
    and every i in run..now {
      trace[i].task != task or (trace[i].action != :done(job) and trace[i].action is not :end)
    }
}

// Real spawns and jobs lead to the task from an entry into the exemption, each by an inheritance
// that lists it, and the task that made the entry has been inside ever since. The last of them is
// the job that was begun at `run`, or a spawn if that's none.
spec fn came_by(
  policy: Policy,
  trace: [Event],
  task: Str,
  exemption: Str,
  run: Int?,
  now: Size,
) -> Bool {
  any chain: Chain {
    is_chain(policy, trace, exemption, chain.entry, chain.steps, task, now)
      and (chain.steps.last() is some(step) and step.run?.number == run)
      and are_listed(policy, chain.steps, exemption)
      and has_stayed_inside(trace, exemption, chain.entry, now)
  }
}

spec data Chain { entry: Int, steps: List<Spawn> }

// The event `entry` enters the scope, and its task's exits haven't caught up with its entries
// since.
spec fn has_stayed_inside(trace: [Event], scope: Str, entry: Int, now: Size) -> Bool {
  1 <= entry <= now <= trace.size
    and trace[entry - 1].action is :enter(entered, key)
    and entered == scope
    and every moment in entry..=now {
      depth(trace[..moment], trace[entry - 1].task, scope, key) > 0
    }
}

spec fn are_listed(policy: Policy, steps: [Spawn], exemption: Str) -> Bool {
  every step in steps {
    any each in policy.inheritances {
      each.name == step.inheritance and each.exemptions.has(exemption)
    }
  }
}

// A task that has entered a context more often than it has left it can only get away with a
// forbidden effect if it has an exemption that names the effect.
pub proof fn a_clean_trace_has_its_exemptions(
  policy: Policy,
  trace: List<Event>,
  index: Size,
  effect: Text,
  context: Text,
  key: Text,
) {
  require audit(policy, trace) returns report and report.is_clean()
  require index < trace.size,
    trace[index].action == :effect(effect),
    policy.forbids(context, effect)
  require depth(trace[..index], trace[index].task, context, key) > 0
  claim is_excused(policy, trace, trace[index].task, effect, index)

  history = History { policy, events: trace }
  task = trace[index].task
  depth_counts_entries(history, task, context, key, index)
  prove every entry: Int {
    if is_open_as(history, task, context, key, entry, index) {
      history.is_in_force(task, context, entry, index)
    }
  } by {
    own_entry_reaches(history, task, context, entry, index)
  }

  prove not history.has_breach(Breach { number: index + 1, rule: :forbidden, effect, context })
  exempt_is_excused(history, task, effect, context, index)
}

// Once every entry into a context has been left, as after a commit, an effect that needs the
// context takes an exemption, whatever its task has inherited.
pub proof fn a_clean_trace_has_its_contexts(
  policy: Policy,
  trace: List<Event>,
  index: Size,
  effect: Text,
  context: Text,
) {
  require audit(policy, trace) returns report and report.is_clean()
  require index < trace.size,
    trace[index].action == :effect(effect),
    policy.confines(context, effect)
  require every task: Text {
    every key: Text { depth(trace[..index], task, context, key) <= 0 }
  }

  claim is_excused(policy, trace, trace[index].task, effect, index)

  history = History { policy, events: trace }
  prove not history.has_breach(Breach { number: index + 1, rule: :forbidden, effect, context })
  prove not history.has_breach(Breach { number: index + 1, rule: :outside, effect, context })
  prove every entry: Int {
    if history.is_open(entry, index)
        and history.event(entry) is some(event)
        and event.action is :enter(scope, key) {
      depth(trace[..index], event.task, scope, key) > 0
    }
  } by {
    open_entry_has_depth(history, entry, index)
  }

  exempt_is_excused(history, trace[index].task, effect, context, index)
}

// How many more times the task has begun the job than it has finished it.
spec fn runs_left(trace: [Event], task: Str, job: Str) -> Int {
  trace.count(event => event.task == task and event.action == :run(job))
    - trace.count(event => event.task == task and event.action == :done(job))
}

// A task's runs and dones of a job take turns, and are level at its end and at the trace's.
pub proof fn a_clean_trace_finishes_its_jobs(
  policy: Policy,
  trace: List<Event>,
  task: Text,
  job: Text,
  index: Size,
) {
  require audit(policy, trace) returns report and report.is_clean()
  claim runs_left(trace, task, job) == 0
  claim if trace.get(index) is some(event) {
    left = runs_left(trace[..index], task, job)
    if event.task == task and event.action is :end { left == 0 } else { 0 <= left <= 1 }
  }

  history = History { policy, events: trace }
  counts_runs(history, task, job, trace.size)
  if history.run_of(job, trace.size) is some(at) {
    prove history.has_fault(Fault { problem: :run_at_trace_end(job), at })
  }

  if index < trace.size {
    counts_runs(history, task, job, index)
    outlasts_no_task(history, job, index + 1)
  }
}

// A job that was submitted inside a context, and has it for life, keeps its worker there until a
// done of that job. It does so whatever else has been left or finished by then.
pub proof fn a_clean_trace_answers_for_its_jobs(
  policy: Policy,
  trace: List<Event>,
  submit: Size,
  run: Size,
  index: Size,
  job: Text,
  inheritance: Text,
  effect: Text,
  context: Text,
  key: Text,
) {
  require audit(policy, trace) returns report and report.is_clean()
  require submit < run < index < trace.size
  require trace[submit].action == :submit(job, inheritance),
    policy.passes_for_life(inheritance, context),
    depth(trace[..submit], trace[submit].task, context, key) > 0
  require trace[run].action == :run(job), every i in submit..index { trace[i].action != :done(job) }
  require trace[index].task == trace[run].task,
    trace[index].action == :effect(effect),
    policy.forbids(context, effect)
  claim is_excused(policy, trace, trace[index].task, effect, index)

  history = History { policy, events: trace }
  task = trace[index].task
  depth_counts_entries(history, trace[submit].task, context, key, submit)
  stays_unfinished(history, job, submit + 1, index)
  prove history.run_of(job, index)?.number == run + 1
  prove every entry: Int {
    if is_open_as(history, trace[submit].task, context, key, entry, submit) {
      history.is_in_force(task, context, entry, index)
    }
  } by {
    own_entry_reaches(history, trace[submit].task, context, entry, submit)
    job_keeps_inside(history, job, task, context, entry, index)
  }

  prove not history.has_breach(Breach { number: index + 1, rule: :forbidden, effect, context })
  exempt_is_excused(history, task, effect, context, index)
}

data Approval { submit: Size, key: Text }

// The job that was begun at the event `run` was submitted inside the exemption, by an inheritance
// that lists it. By `now` the job isn't done, and its submitter hasn't left.
spec fn is_approved(policy: Policy, trace: [Event], exemption: Str, run: Int, now: Int) -> Bool {
  any approval: Approval { approves(policy, trace, approval, exemption, run, now) }
}

spec fn approves(
  policy: Policy,
  trace: [Event],
  approval: Approval,
  exemption: Str,
  run: Int,
  now: Int,
) -> Bool {
  Approval { submit, key } = approval
  submit + 1 < run <= now <= trace.size
    and trace[submit].action is :submit(job, inheritance)
    and trace[run - 1].action == :run(job)
    and (any each in policy.inheritances {
      each.name == inheritance and each.exemptions.has(exemption)
    })
    and depth(trace[..submit], trace[submit].task, exemption, key) > 0
    and every i in submit..now {
      trace[i].action != :done(job)
        and not (trace[i].task == trace[submit].task and trace[i].action == :exit(exemption, key))
    }
}

// What was approved isn't reported. An approved job excuses its worker, so long as each other job
// that the worker is running has the exemption too.
pub proof fn an_approved_job_is_not_reported(
  policy: Policy,
  trace: List<Event>,
  report: auditor.Report,
  violation: auditor.Violation,
  run: Size,
  index: Size,
  exemption: Exemption,
) {
  require audit(policy, trace) returns found and found == report and report.faults.is_empty()
  require policy.exemptions.has(exemption), 1 <= run <= index < trace.size
  require is_approved(policy, trace, exemption.name, run, index)

  // Another job may also have it at second hand, which only the history's definitions can say.
  require every other: Int {
    if is_under_way(trace, trace[index].task, other, index) {
      is_approved(policy, trace, exemption.name, other, index)
        or History { policy, events: trace }.brings_open_entry(other, exemption.name, index)
    }
  }

  require trace[index].task == trace[run - 1].task,
    trace[index].action is :effect(effect) and exemption.allows.has(effect)
  require any group in report.groups { group.violations.has(violation) },
    violation.at.number == index + 1
  claim exemption.only_for is some(contexts) and not contexts.has(violation.context)

  history = History { policy, events: trace }
  task = trace[index].task
  approved_brings_entry(history, exemption.name, run, index)
  prove every other: Int {
    if history.is_on_job(task, other, index) {
      history.brings_open_entry(other, exemption.name, index)
    }
  } by {
    on_job_is_under_way(history, task, other, index)
    if is_approved(policy, trace, exemption.name, other, index) {
      approved_brings_entry(history, exemption.name, other, index)
    }
  }

  all_jobs_bring_entry(history, task, exemption.name, run, index)
  reported_is_breach(history, report, violation)
}

spec fn has_happened(trace: [Event], action: Action, at: Place) -> Bool {
  1 <= at.number <= trace.size
    and trace[at.number - 1] == Event { task: at.task, action, site: at.site }
}

// Whether the step gave the task something by the event `now`, and the task hasn't let it go.
spec fn is_held(trace: [Event], step: Spawn, task: Str, now: Int) -> Bool {
  run = step.run
    else return has_happened(trace, :spawn(step.child, step.inheritance), step.at)
      and step.child == task
      and step.at.number <= now

  has_happened(trace, :submit(step.child, step.inheritance), step.at)
    and has_happened(trace, :run(step.child), run.value)
    and run.task == task
    and step.at.number < run.number <= now <= trace.size
    and every i in run.number..now {
      trace[i].task != task
        or (trace[i].action != :done(step.child) and trace[i].action is not :end)
    }
}

// Whether the steps lead from an entry's task to this one, and each is declared to pass the scope.
spec fn is_chain(
  policy: Policy,
  trace: [Event],
  scope: Str,
  entry: Int,
  steps: [Spawn],
  task: Str,
  now: Int,
) -> Bool {
  decreases steps.size

  step =
    steps.last() else return 1 <= entry <= min(now, trace.size) and trace[entry - 1].task == task
  is_held(trace, step, task, now)
    and policy.passes(step.inheritance, scope)
    and is_chain(
      policy,
      trace,
      scope,
      entry,
      steps[..steps.size - 1],
      step.at.task,
      step.at.number - 1,
    )
}

// A forbidden effect is only laid to a context that real spawns and jobs passed to its task, and a
// job passes it only from its run to its done.
pub proof fn a_route_is_a_chain(
  policy: Policy,
  trace: List<Event>,
  report: auditor.Report,
  violation: auditor.Violation,
) {
  require audit(policy, trace) returns found and found == report
  require any group in report.groups { group.violations.has(violation) },
    violation.rule is :forbidden

  claim violation.origin is some(origin)
    and is_chain(
      policy,
      trace,
      violation.context,
      origin.entered.number,
      origin.spawns(),
      violation.at.task,
      violation.at.number - 1,
    )

  history = History { policy, events: trace }
  if violation.origin is some(origin) {
    entry = origin.entered.number
    now = violation.at.number - 1
    way_is_chain(
      history,
      violation.at.task,
      violation.context,
      entry,
      not history.is_open(entry, now),
      now,
    )
  }
}
