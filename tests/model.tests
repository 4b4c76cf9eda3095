// Compares the auditor with a slow model, in which each task has its own list of every entry that
// it made or inherited. The model uses the package's data types, and none of its logic.

import auditor { Context, Event, Exemption, Fault, Inheritance, Place, Policy, Rule, Spawn }
import random

data ModelEntry { scope: Text, key: Text, at: Place, is_open: Bool = true, seen: List<Text> = [] }

// `entry` is an index in the model's entries. A task's own entries have no route. A task has a hold
// for every way by which an entry reached it, and those of one entry are in the order of arrival.
data Hold { entry: Int, route: List<Spawn> = [], is_for_life: Bool = false, job: Text? = none }

data ModelJob { step: Spawn, holds: List<Hold> }

data Finding {
  at: Place,
  rule: Rule,
  effect: Text,
  context: Text,
  entered: Place? = none,
  route: List<Spawn> = [],
}

data Model {
  policy: Policy,
  entries: List<ModelEntry> = [],
  holds: Map<Text, List<Hold>> = Map(),
  jobs: List<ModelJob> = [],
  findings: List<Finding> = [],
  faults: List<Fault> = [],
}

fn Model.in_force(self, task: Str, scope: Str) -> List<Hold> {
  @holds[task].filter(hold => {
    entry = @entries[hold.entry]
    entry.scope == scope and (entry.is_open or hold.is_for_life)
  })
}

// A task has an exemption through its jobs only while every one of them carries an open entry.
fn Model.excuses(self, task: Str, exemption: Str) -> List<Hold> {
  holds = @in_force(task, exemption)
  running = @jobs.filter(job => job.step.run?.task == task)
  is_in_every_job = running.all(job => holds.any(hold => hold.job == job.step.child))
  holds.filter(hold => hold.job is none or is_in_every_job)
}

fn Model.declares(self, scope: Str) -> Bool {
  @policy.contexts.any(each => each.name == scope)
    or @policy.exemptions.any(each => each.name == scope)
}

fn Model.push(edit self, event: Event, number: Int) {
  at = Place { number, task: event.task, site: event.site }
  if event.action is not :start and not @holds.has(at.task) {
    @faults.push(Fault { problem: :not_running, at })
    @holds[at.task] = []
  }

  match event.action {
    :start => @begin(at.task, [], at)
    :spawn(child, inheritance) => @spawn(Spawn { child, inheritance, at })
    :enter(scope, _) | :exit(scope, _) if not @declares(scope) =>
      @faults.push(Fault { problem: :unknown_scope(scope), at })
    :effect(name) if not @policy.effects.has(name) =>
      @faults.push(Fault { problem: :unknown_effect(name), at })
    :enter(scope, key) => {
      @holds[at.task].push(Hold { entry: @entries.size })
      @entries.push(ModelEntry { scope, key, at })
    }
    :exit(scope, key) => @exit(scope, key, at)
    :effect(name) => @perform(name, at)
    :end => @end(at.task)
    :submit(job, inheritance) => @submit(Spawn { child: job, inheritance, at })
    :run(job) => @run(job, at)
    :done(job) => @finish(job, at)
  }
}

fn Model.begin(edit self, task: Str, take holds: List<Hold>, at: Place) {
  if @holds.has(task) {
    @faults.push(Fault { problem: :already_running(task), at })
    @end(task)
  }

  @holds[task] = holds
}

// Returns what a child would inherit here, with routes that lack this step.
fn Model.bequest(self, step: Spawn) -> List<Hold> {
  var holds = List<Hold>()
  kind = @policy.inheritances.first_where(each => each.name == step.inheritance) else return holds
  for context in without_repeats(kind.while_open + kind.for_life) {
    for hold in @in_force(step.at.task, context) {
      is_for_life = hold.is_for_life or kind.for_life.has(context)
      holds.push(Hold { entry: hold.entry, route: hold.route, is_for_life })
    }
  }

  // No report shows an exemption's route, and none is held for life.
  for exemption in without_repeats(kind.exemptions) {
    for hold in @excuses(step.at.task, exemption) { holds.push(Hold { entry: hold.entry }) }
  }

  // An heir loses all of these together, so a repeat would never be shown. Keeping them would
  // multiply the holds at each step of an event loop.
  var seen = Set<(Int, Bool)>(), firsts = List<Hold>()
  for hold in holds {
    if seen.add((hold.entry, hold.is_for_life)) { firsts.push(hold) }
  }

  firsts
}

fn Model.check_inheritance(edit self, step: Spawn) {
  if not @policy.inheritances.any(each => each.name == step.inheritance) {
    @faults.push(Fault { problem: :unknown_inheritance(step.inheritance), at: step.at })
  }
}

fn Model.spawn(edit self, spawn: Spawn) {
  holds = @bequest(spawn).map(hold => Hold { ..hold, route: hold.route + [spawn] })
  @begin(spawn.child, holds, spawn.at)
  @check_inheritance(spawn)
}

fn Model.submit(edit self, step: Spawn) {
  if @jobs.any(job => job.step.child == step.child) {
    @faults.push(Fault { problem: :already_submitted(step.child), at: step.at })
  } else {
    @jobs.push(ModelJob { step, holds: @bequest(step) })
  }

  @check_inheritance(step)
}

fn Model.run(edit self, name: Str, at: Place) {
  index = @jobs.find_where(job => job.step.child == name and job.step.run is none)
    else return @faults.push(Fault { problem: :not_waiting(name), at })
  @jobs[index].step.run = Frozen.of(at)
  job = @jobs[index]
  for hold in job.holds {
    @holds[at.task].push(Hold { ..hold, route: hold.route + [job.step], job: name })
  }
}

fn Model.finish(edit self, name: Str, at: Place) {
  index = @jobs.find_where(job => job.step.child == name and job.step.run?.task == at.task)
    else return @faults.push(Fault { problem: :unmatched_done(name), at })
  _ = @jobs.remove(index)
  @holds[at.task].retain(hold => hold.job != name)
}

fn Model.exit(edit self, scope: Str, key: Str, at: Place) {
  index = @entries.find_last_where(each => {
    each.is_open and each.at.task == at.task and each.scope == scope and each.key == key
  }) else return @faults.push(Fault { problem: :unmatched_exit(scope, key), at })

  @entries[index].is_open = false
  entry = @entries[index]
  for context in @policy.contexts.filter(each => each.name == scope) {
    for effect in without_repeats(context.requires).filter(each => not entry.seen.has(each)) {
      @findings.push(Finding { at, rule: :omitted, effect, context: scope, entered: entry.at })
    }
  }
}

fn Model.perform(edit self, effect: Str, at: Place) {
  for context in copy @policy.contexts {
    holds = @in_force(at.task, context.name)
    for hold in holds { @entries[hold.entry].seen.push(effect) }

    is_exempt = @policy.exemptions.any(exemption => {
      exemption.allows.has(effect)
        and (exemption.only_for else [context.name]).has(context.name)
        and not @excuses(at.task, exemption.name).is_empty()
    })

    if is_exempt { continue }

    finding = Finding { at, rule: :outside, effect, context: context.name }
    if holds.min_by(hold => hold.entry) is some(oldest) and context.forbids.has(effect) {
      entered = @entries[oldest.entry].at
      @findings.push(Finding { ..finding, rule: :forbidden, entered, route: oldest.route })
    } else if context.required_for.has(effect)
        and not holds.any(hold => @entries[hold.entry].is_open) {
      @findings.push(finding)
    }
  }
}

fn Model.end(edit self, task: Str) {
  @holds.swap_remove(task)
  for edit entry in @entries {
    if entry.is_open and entry.at.task == task {
      entry.is_open = false
      @faults.push(Fault { problem: :open_at_task_end(entry.scope, entry.key), at: entry.at })
    }
  }

  for job in @jobs {
    if job.step.run?.value is some(at) and at.task == task {
      @faults.push(Fault { problem: :run_at_task_end(job.step.child), at })
    }
  }

  @jobs.retain(job => job.step.run?.task != task)
}

fn without_repeats(names: [Text]) -> List<Text> {
  var distinct = List<Text>()
  for name in names { distinct.push_unique(name) }
  distinct
}

fn run_model(policy: Policy, trace: [Event]) -> Model {
  var model = Model { policy }
  for index, event in trace { model.push(event, index + 1) }
  for entry in model.entries.filter(each => each.is_open) {
    model.faults.push(Fault { problem: :open_at_trace_end(entry.scope, entry.key), at: entry.at })
  }

  for job in model.jobs {
    if job.step.run?.value is some(at) {
      model.faults.push(Fault { problem: :run_at_trace_end(job.step.child), at })
    }
  }

  model
}

const effects: List<Text> = ["block", "mail"]
const contexts: List<Text> = ["lock", "txn"]
const inheritances: List<Text> = ["await", "pool"]
const exemptions: List<Text> = ["pass", "permit"]

fn pick(edit rng: random.Rng, names: [Text]) -> Text { names[rng.below(names.size)] }

// The names come in any order, and may repeat.
fn some_of(edit rng: random.Rng, names: [Text]) -> List<Text> {
  if names.is_empty() { return [] }
  List.filled_by(rng.below(4), _ => pick(edit rng, names))
}

// Now and then the name is undeclared, or is declared as something else.
fn pick_or_mistake(edit rng: random.Rng, names: [Text]) -> Text {
  if rng.below(12) > 0 { return pick(edit rng, names) }
  pick(edit rng, ["", "Lock", "block", "lock", "await", "pass"])
}

fn random_policy(edit rng: random.Rng) -> Policy {
  var policy = Policy { effects, contexts: [] }
  for name in contexts {
    forbids = some_of(edit rng, effects)
    required_for = some_of(edit rng, effects)
    requires = some_of(edit rng, effects)
    policy.contexts.push(Context { name, forbids, required_for, requires })
  }

  lists_exemptions = rng.below(3) > 0
  for name in inheritances {
    while_open = some_of(edit rng, contexts)
    for_life = some_of(edit rng, contexts.filter(each => not while_open.has(each)))
    listed = some_of(edit rng, if lists_exemptions { exemptions } else { [] })
    policy.inheritances.push(Inheritance { name, while_open, for_life, exemptions: listed })
  }

  for name in exemptions {
    only_for: List<Text>? = if rng.below(2) == 0 { some_of(edit rng, contexts) } else { none }
    policy.exemptions.push(Exemption { name, allows: some_of(edit rng, effects), only_for })
  }

  policy
}

// The names are few, so that exits often match and tasks' names are often used again.
fn random_event(edit rng: random.Rng, tasks: [Text]) -> Event {
  task = pick(edit rng, tasks)
  site = pick(edit rng, ["here", "there"])
  key = pick(edit rng, ["", "", "row"])
  scope = pick_or_mistake(edit rng, contexts + contexts + exemptions)
  match rng.below(40) {
    0 => Event.start(task, site)
    1 => Event.end(task, site)
    2..=6 => Event.spawn(task, pick(edit rng, tasks), pick_or_mistake(edit rng, inheritances), site)
    7..=17 => Event.enter(task, scope, site, key)
    18..=30 => Event.exit(task, scope, site, key)
    else => Event.effect(task, pick_or_mistake(edit rng, effects), site)
  }
}

// Makes a trace that has no faults. Its tasks last longer than those of `random_event`, so contexts
// pass down longer lines of them.
fn balanced_trace(edit rng: random.Rng) -> List<Event> {
  var trace: List<Event> = [Event.start("root")], tasks: List<Text> = ["root"]
  var exits = List<Event>()
  for step in 0..rng.below(200) {
    task = pick(edit rng, tasks.last_items(3))
    site = pick(edit rng, ["here", "there"])
    match rng.below(12) {
      0..=1 => {
        tasks.push("task {step}")
        trace.push(Event.spawn(task, "task {step}", pick(edit rng, inheritances), site))
      }
      2..=4 => {
        scope = pick(edit rng, contexts + contexts + exemptions)
        key = pick(edit rng, ["", "row"])
        trace.push(Event.enter(task, scope, site, key))
        exits.push(Event.exit(task, scope, site, key))
      }
      5..=7 if not exits.is_empty() => trace.push(exits.remove(rng.below(exits.size)))
      8 if task != "root" and exits.all(exit => exit.task != task) => {
        tasks.retain(each => each != task)
        trace.push(Event.end(task, site))
      }
      else => trace.push(Event.effect(task, pick(edit rng, effects), site))
    }
  }

  trace + exits
}

// Jobs have the names that tasks do, with which they mustn't be confused.
fn random_job_event(edit rng: random.Rng, tasks: [Text]) -> Event {
  task = pick(edit rng, tasks)
  job = pick(edit rng, tasks)
  site = pick(edit rng, ["here", "there"])
  match rng.below(4) {
    0 => Event.submit(task, job, pick_or_mistake(edit rng, inheritances), site)
    1 => Event.run(task, job, site)
    else => Event.done(task, job, site)
  }
}

// Adds jobs to a balanced trace, which stays balanced. Any running task may submit or run one.
fn with_jobs(edit rng: random.Rng, balanced: [Event]) -> List<Event> {
  var trace = List<Event>(), tasks = List<Text>(), waiting = List<Text>(), dones = List<Event>()
  for event in balanced {
    match event.action {
      :start => tasks.push(event.task)
      :spawn(child, _) => tasks.push(child)
      :end => {
        trace.append(dones.filter(done => done.task == event.task))
        dones.retain(done => done.task != event.task)
        tasks.retain(task => task != event.task)
      }
      else => {}
    }

    trace.push(event)
    for _ in 0..rng.below(3) {
      task = pick(edit rng, tasks.last_items(4))
      site = pick(edit rng, ["here", "there"])
      match rng.below(3) {
        0 => {
          job = "job {trace.size}"
          trace.push(Event.submit(task, job, pick(edit rng, inheritances), site))
          waiting.push(job)
        }
        1 if not waiting.is_empty() => {
          job = waiting.remove(rng.below(waiting.size))
          trace.push(Event.run(task, job, site))
          dones.push(Event.done(task, job, site))
        }
        2 if not dones.is_empty() => trace.push(dones.remove(rng.below(dones.size)))
        else => {}
      }
    }
  }

  trace + dones
}

// Requests and two workers hand jobs to the workers, which keep up to `width` of them under way.
// Most requests begin in the same scopes, so it often happens that all of a worker's jobs, or all
// but one, have an exemption.
fn event_loop_trace(edit rng: random.Rng, width: Int) -> List<Event> {
  workers: List<Text> = ["w", "v"]
  requests = List.filled_by(1 + rng.below(6), index => "request {index}")
  var trace = (workers + requests).map(task => Event.start(task))
  var exits = List<Event>(), dones = List<Event>()
  usual = some_of(edit rng, contexts) + some_of(edit rng, exemptions)
  for task in requests {
    for scope in usual.filter(_ => rng.below(8) > 0) {
      trace.push(Event.enter(task, scope))
      exits.push(Event.exit(task, scope))
    }
  }

  for step in 0..rng.below(120) {
    worker = workers[rng.below(5) / 4]
    task = if rng.below(2) == 0 { worker } else { pick(edit rng, requests) }
    inheritance = inheritances[rng.below(8) / 7]
    match rng.below(12) {
      0..=3 if dones.size < width => {
        trace.append([Event.submit(task, "{step}", inheritance), Event.run(worker, "{step}")])
        dones.push(Event.done(worker, "{step}"))
      }
      0..=4 if not dones.is_empty() => trace.push(dones.remove(rng.below(dones.size)))
      5 => {
        scope = pick(edit rng, contexts + exemptions)
        trace.push(Event.enter(task, scope, key: "{step}"))
        exits.push(Event.exit(task, scope, key: "{step}"))
      }
      6 if not exits.is_empty() => trace.push(exits.remove(rng.below(exits.size)))
      7 => trace.push(Event.spawn(worker, "child", inheritance))
      8 => trace.push(Event.effect("child", pick(edit rng, effects)))
      9 if rng.below(8) == 0 =>
        trace.push(Event.spawn(worker, pick(edit rng, workers), inheritance))
      else => trace.push(Event.effect(worker, pick(edit rng, effects)))
    }
  }

  trace
}

fn finding_of(violation: auditor.Violation) -> Finding {
  Finding {
    at: violation.at,
    rule: violation.rule,
    effect: violation.effect,
    context: violation.context,
    entered: violation.origin?.entered,
    route: if violation.origin is some(origin) { origin.route() } else { [] },
  }
}

fn cause_of(finding: Finding) -> auditor.Cause {
  auditor.Cause {
    rule: finding.rule,
    effect: finding.effect,
    context: finding.context,
    site: (finding.entered else finding.at).site,
    passed_by: finding.route.first().map(spawn => {
      auditor.SpawnSite { inheritance: spawn.inheritance, site: spawn.at.site }
    }),
  }
}

fn expect_agreement(policy: Policy, trace: [Event]) {
  report = auditor.audit(policy, trace)
  model = run_model(policy, trace)
  expect report.faults == model.faults.sorted_by(fault => fault.at.number)
  expect report.groups.map(group => (group.cause, group.violations.map(finding_of)))
    == model.findings.group_by(cause_of).into_list()
}

test "the auditor finds what the model does, and groups it the same way" (seed: u64) {
  var rng = random.new(seed)
  policy = random_policy(edit rng)
  tasks = List.filled_by(2 + rng.below(5), index => "task {index}")
  expect_agreement(policy, List.filled_by(rng.below(400), _ => random_event(edit rng, tasks)))
}

test "a balanced trace has no faults, and has the model's violations" (seed: u64) {
  var rng = random.new(seed)
  policy = random_policy(edit rng)
  trace = balanced_trace(edit rng)
  expect auditor.audit(policy, trace).faults == []
  expect_agreement(policy, trace)
}

test "the auditor finds what the model does in a trace with jobs" (seed: u64) {
  var rng = random.new(seed)
  policy = random_policy(edit rng)
  tasks = List.filled_by(2 + rng.below(5), index => "task {index}")
  trace = List.filled_by(rng.below(400), _ => {
    if rng.below(3) == 0 {
      random_job_event(edit rng, tasks)
    } else {
      random_event(edit rng, tasks)
    }
  })

  expect_agreement(policy, trace)
}

test "a trace with balanced jobs has no faults, and has the model's violations" (seed: u64) {
  var rng = random.new(seed)
  policy = random_policy(edit rng)
  balanced = balanced_trace(edit rng)
  trace = with_jobs(edit rng, balanced)
  expect auditor.audit(policy, trace).faults == []
  expect_agreement(policy, trace)
}

test "the auditor finds what the model does in an event loop" (seed: u64) {
  var rng = random.new(seed)
  var policy = random_policy(edit rng)
  policy.inheritances[0].exemptions.push(pick(edit rng, exemptions))
  width = 2 + rng.below(10)
  expect_agreement(policy, event_loop_trace(edit rng, width))
}

// Adds scopes that no task enters, before and after those that the policy has.
fn pad(edit rng: random.Rng, edit policy: Policy) {
  for index in 0..rng.below(40) {
    context = Context {
      name: "context {index}",
      forbids: some_of(edit rng, effects),
      required_for: if rng.below(20) == 0 { some_of(edit rng, effects) } else { [] },
      requires: some_of(edit rng, effects),
    }

    policy.contexts.insert(rng.below(policy.contexts.size + 1), context)
    policy.exemptions.push(Exemption { name: "pass {index}", allows: some_of(edit rng, effects) })
  }
}

test "the auditor finds what the model does under a large policy" (seed: u64) {
  var rng = random.new(seed)
  var policy = random_policy(edit rng)
  pad(edit rng, edit policy)
  balanced = balanced_trace(edit rng)
  expect_agreement(policy, with_jobs(edit rng, balanced.first_items(40)))
}

// "w" always has `width` jobs under way, and submits most of them itself, so that each carries many
// requests' entries. Requests keep entering and leaving, and an effect follows each change.
fn crowded_trace(edit rng: random.Rng, width: Int) -> List<Event> {
  var trace: List<Event> = [Event.start("w")], exits = List<Event>(), dones = List<Event>()
  for step in 0..width + rng.below(30) {
    request = "request {rng.below(5)}"
    is_new = step < 3 or rng.below(4) == 0
    for scope in contexts + exemptions.first_items(1) {
      if not is_new or rng.below(8) == 0 { continue }
      trace.push(Event.enter(request, scope, key: "{step}"))
      exits.push(Event.exit(request, scope, key: "{step}"))
    }

    submitter = if is_new { request[..] } else { "w" }
    trace.push(Event.submit(submitter, "{step}", inheritances[rng.below(10) / 9]))
    trace.push(Event.run("w", "{step}"))
    dones.push(Event.done("w", "{step}"))
    if dones.size > width { trace.push(dones.remove(rng.below(dones.size))) }
    if not exits.is_empty() and rng.below(2) == 0 {
      trace.push(exits.remove(rng.below(min(exits.size, 4))))
    }

    trace.push(Event.spawn("w", "child", pick(edit rng, inheritances)))
    for task in ["w", "child"] { trace.push(Event.effect(task, pick(edit rng, effects))) }
    trace.push(Event.end("child"))
  }

  trace
}

test "the auditor finds what the model does when many jobs carry the same entries" (seed: u64) {
  set_time_limit(120s)
  var rng = random.new(seed)
  var policy = random_policy(edit rng)
  policy.inheritances[0] = Inheritance { name: "await", while_open: contexts, exemptions }
  width = 5 + rng.below(5)
  expect_agreement(policy, crowded_trace(edit rng, width))
}
