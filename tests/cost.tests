// Checks how an audit's work and memory grow. Work is in steps, which are the same on any machine.

import auditor { Auditor, Context, Event, Exemption, Inheritance, Policy }
import tasks
import ./helpers { passing_policy, policy, steps_to_push }

// Each task enters the context and spawns the next, and the last one is "leaf".
fn nested(context: Str, inheritance: Str, depth: Int) -> Auditor {
  var audit = Auditor.new(policy())
  audit.push(Event.start("0"))
  for task in 0..depth {
    child: Text = if task + 1 == depth { "leaf" } else { "{task + 1}" }
    audit.push(Event.enter("{task}", context))
    audit.push(Event.spawn("{task}", child, inheritance))
  }

  audit
}

test "a required effect takes no longer for a task with many ancestors" {
  events = List.filled(2_000, Event.effect("leaf", "auth"))
  var shallow = nested("request", "await", 1), deep = nested("request", "await", 200)
  expect steps_to_push(edit deep, events) < 2 * steps_to_push(edit shallow, events)
}

test "ancestors that have left a context don't slow a task down" {
  var shallow = nested("lock", "await", 1), deep = nested("lock", "await", 200)
  shallow.push(Event.exit("0", "lock"))
  for task in 0..200 { deep.push(Event.exit("{task}", "lock")) }

  step: List<Event> =
    each([Event.effect("leaf", "block")], [Event.spawn("leaf", "job", "await"), Event.end("job")])
  events = List.filled(2_000, step).flat_map(events => events)
  expect steps_to_push(edit deep, events) < 2 * steps_to_push(edit shallow, events)
}

type Leavers = nobody | everybody | outer_half | inner_half | all_but_the_ends | every_other

fn Leavers.has(self, task: Int, depth: Int) -> Bool {
  match self {
    :nobody => false
    :everybody => true
    :outer_half => task < depth / 2
    :inner_half => task >= depth / 2
    :all_but_the_ends => 0 < task < depth - 1
    :every_other => task % 2 == 0
  }
}

type Job = perform | enter_and_perform | delegate
type Jobs = List<Job> where 1 <= it.size <= 3

fn Job.events(self, context: Str, effect: Str) -> List<Event> {
  match self {
    :perform => [Event.effect("leaf", effect)]
    :enter_and_perform => [
      Event.enter("leaf", context),
      Event.effect("leaf", effect),
      Event.exit("leaf", context),
    ]
    :delegate => [
      Event.spawn("leaf", "job", "await"),
      Event.effect("job", effect),
      Event.end("job"),
    ]
  }
}

// The innermost of many nested tasks repeats some jobs, while its ancestors leave or after they
// have. The unit of cost is an event of the same jobs under one ancestor.
test "ancestors cost only at a spawn, and only while they're inside" (
  leavers: Leavers,
  leave_gradually: Bool,
  jobs: Jobs,
) {
  set_time_limit(120s)
  (context, inheritance, effect) = each(
    ("lock", "await", "block"),
    ("request", "await", "auth"),
    ("txn", "await", "write"),
    ("txn", "pool", "mail"),
    ("txn", "pool", "write"),
  )

  depth = 200
  round = jobs.flat_map(job => job.events(context, effect))
  var shallow = nested(context, inheritance, 1), deep = nested(context, inheritance, depth)
  unit = steps_to_push(edit shallow, round) / round.size

  var exits = List
    .filled_by(depth, task => task)
    .filter(task => leavers.has(task, depth))
    .map(task => Event.exit("{task}", context))
    .reversed()
  var inside = depth, steps = 0, allowed = 0
  for _ in 0..depth {
    while exits.pop() is some(exit) {
      deep.push(exit)
      inside -= 1
      if leave_gradually { break }
    }

    steps += steps_to_push(edit deep, round)
    allowed += unit * (2 * round.size + inside * jobs.count(job => job is :delegate))
  }

  expect steps <= allowed
}

// The policy has this many more of each declaration, and "await" and "pool" pass every
// context.
fn large_policy(size: Int) -> Policy {
  var large = policy()
  for index in 0..size {
    context = "context {index}"
    effect = "effect {index}"
    large.effects.insert(0, effect)
    large.contexts.insert(0, Context { name: context, forbids: [effect], requires: [effect] })
    large.exemptions.insert(0, Exemption { name: "pass {index}", allows: [effect] })
    large.inheritances[0].while_open.push(context)
    large.inheritances[1].for_life.push(context)
    large.inheritances.push(Inheritance { name: "way {index}" })
  }

  large
}

fn steps_under(size: Int, events: [Event], before: [Event] = []) -> Int {
  var audit = Auditor.new(large_policy(size))
  audit.push(Event.start("a"))
  for event in before { audit.push(event) }
  steps_to_push(edit audit, events)
}

test "a spawn doesn't compare each context that it passes for life with the others" {
  events = [Event.spawn("a", "b", "pool")]
  expect steps_under(1_000, events) < 15 * steps_under(100, events)
}

test "ten times the policy makes no kind of event much more than ten times the work" {
  inheritance = each("await", "pool", "detach")
  context = each("lock", "txn", "request")
  before = [
    Event.enter("a", context),
    Event.spawn("a", "b", inheritance),
    Event.enter("b", context),
  ]
  event = each(
    Event.start("c"),
    Event.spawn("b", "c", inheritance),
    Event.enter("b", "may_block"),
    Event.exit("b", context),
    Event.effect("b", "block"),
    Event.effect("b", "write"),
    Event.effect("b", "auth"),
    Event.end("b"),
  )

  expect steps_under(400, [event], before) < 15 * steps_under(40, [event], before)
}

test "a loop that schedules each turn from inside a lock can be audited in little memory" {
  is_clean = tasks.isolated(limits: tasks.Limits { memory: 1 << 20 }, () => {
    var audit = Auditor.new(policy())
    audit.push(Event.start("0"))
    for turn in 0..40_000 {
      audit.push(Event.enter("{turn}", "lock"))
      audit.push(Event.spawn("{turn}", "{turn + 1}", "await"))
      audit.push(Event.exit("{turn}", "lock"))
      audit.push(Event.end("{turn}"))
    }

    audit.finish().is_clean()
  })

  expect is_clean
}

type Step = lock | request | exempt | hand_on | detach | delegate
type Steps = List<Step> where it.size <= 6

// Returns a clean turn of a loop, in which each name and key is new. The task that has the turn
// last spawns the next turn's, and then every entry is left and the other tasks end.
fn turn_events(steps: Steps, turn: Int) -> List<Event> {
  var events = List<Event>(), task = "turn {turn}"
  var unwinding: List<Event> = [Event.end(task)]
  for index, step in steps {
    name = "{turn}.{index}"
    match step {
      :lock | :request | :exempt => {
        scope = if step is :exempt { "may_block" } else { step.name }
        events.append([Event.enter(task, scope, key: name), Event.effect(task, "auth")])
        unwinding.push(Event.exit(task, scope, key: name))
      }
      :hand_on | :detach => {
        events.push(Event.spawn(task, name, if step is :detach { "detach" } else { "await" }))
        unwinding.push(Event.end(name))
        task = name
      }
      :delegate => events.append([Event.spawn(task, name, "await"), Event.end(name)])
    }
  }

  events + [Event.spawn(task, "turn {turn + 1}", "await")] + unwinding.reversed()
}

test "a clean stream keeps nothing of a turn whose entries have all been left" (steps: Steps) {
  set_time_limit(120s)
  is_clean = tasks.isolated(limits: tasks.Limits { memory: 128 << 10 }, () => {
    var audit = Auditor.new(policy())
    audit.push(Event.start("turn 0"))
    for turn in 0..2_000 {
      for event in turn_events(steps, turn) { audit.push(event) }
    }

    audit.finish().is_clean()
  })

  expect is_clean
}

// Each task enters the context and hands a job to the next, and the last one is "leaf".
fn nested_jobs(context: Str, depth: Int) -> Auditor {
  var audit = Auditor.new(policy())
  audit.push(Event.start("0"))
  for task in 0..depth {
    worker: Text = if task + 1 == depth { "leaf" } else { "{task + 1}" }
    audit.push(Event.enter("{task}", context))
    audit.push(Event.submit("{task}", worker, "await"))
    audit.push(Event.start(worker))
    audit.push(Event.run(worker, worker))
  }

  audit
}

test "an effect takes no longer in a job that has many submitters above it" {
  (context, effect) = each(("lock", "block"), ("request", "auth"), ("txn", "write"))
  leavers = each(Leavers.all)
  var shallow = nested_jobs(context, 1), deep = nested_jobs(context, 100)
  for task in 0..100 {
    if leavers.has(task, 100) { deep.push(Event.exit("{task}", context)) }
  }

  events = List.filled(1_000, Event.effect("leaf", effect))
  expect steps_to_push(edit deep, events) < 2 * steps_to_push(edit shallow, events)
}

test "submitters that have left a context don't slow a handoff down" {
  var shallow = nested_jobs("lock", 1), deep = nested_jobs("lock", 100)
  for task in 1..100 { deep.push(Event.exit("{task}", "lock")) }

  step: List<Event> = each(
    [Event.spawn("leaf", "job", "await"), Event.end("job")],
    [Event.submit("leaf", "job", "await"), Event.run("0", "job"), Event.done("0", "job")],
  )

  events = List.filled(1_000, step).flat_map(events => events)
  expect steps_to_push(edit deep, events) < 2 * steps_to_push(edit shallow, events)
}

// Two workers and "feeder" are each in a transaction of their own, and job 0 is waiting.
fn busy_pool(inheritance: Str) -> Auditor {
  var audit = Auditor.new(policy())
  for task in ["0", "1", "feeder"] {
    audit.push(Event.start(task))
    audit.push(Event.enter(task, "txn"))
  }

  audit.push(Event.submit("feeder", "0", inheritance))
  audit
}

// The workers take turns to submit each job from the last, while they also run one of the feeder's.
// Each turn leaves one more job waiting.
fn pool_turns(inheritance: Str, workers: Int, first: Int, count: Int) -> List<Event> {
  List.filled_by(count, index => first + index).flat_map(turn => {
    worker = "{turn % workers}"
    [
      Event.submit("feeder", "spare {turn}", inheritance),
      Event.submit("feeder", "fed", inheritance),
      Event.run(worker, "{turn}"),
      Event.run(worker, "fed"),
      Event.effect(worker, "mail"),
      Event.submit(worker, "{turn + 1}", inheritance),
      Event.done(worker, "{turn}"),
      Event.done(worker, "fed"),
    ]
  })
}

test "a job takes no longer for those that are waiting or done, or that led to it" {
  inheritance = each("await", "pool")
  workers = each(1, 2)
  var audit = busy_pool(inheritance)
  early = steps_to_push(edit audit, pool_turns(inheritance, workers, 0, 50))
  _ = steps_to_push(edit audit, pool_turns(inheritance, workers, 50, 1_000))
  expect steps_to_push(edit audit, pool_turns(inheritance, workers, 1_050, 50)) < 2 * early
}

type Submitter = outside | always_inside | inside_each_job | inside_until_the_next_job

// Returns a turn in which a worker runs a job, and submits the next from it.
fn Submitter.events(self, turn: Int, workers: Int, inheritance: Str) -> List<Event> {
  worker = "{turn % workers}"
  entry = Event.enter(worker, "txn", key: "{turn}")
  submit = Event.submit(worker, "{turn + 1}", inheritance)
  body: List<Event> = match self {
    :outside => [submit]
    :always_inside => if turn == 0 { [entry, submit] } else { [submit] }
    :inside_each_job => [entry, submit, Event.exit(worker, "txn", key: "{turn}")]
    :inside_until_the_next_job if turn == 0 => [entry, submit]
    :inside_until_the_next_job => [
      entry,
      submit,
      Event.exit("{(turn - 1) % workers}", "txn", key: "{turn - 1}"),
    ]
  }

  [Event.run(worker, "{turn}")] + body + [Event.done(worker, "{turn}")]
}

test "a finished job is forgotten if no route needs it" {
  set_time_limit(120s)
  (submitter, inheritance, open_at_end) = each(
    (Submitter.outside, "pool", 0),
    (Submitter.always_inside, "await", 1),
    (Submitter.always_inside, "pool", 1),
    (Submitter.inside_each_job, "await", 0),
    (Submitter.inside_until_the_next_job, "await", 1),
  )

  workers = each(1, 2)
  faults = tasks.isolated(limits: tasks.Limits { memory: 128 << 10 }, () => {
    var audit = Auditor.new(policy())
    for event in [Event.start("0"), Event.start("1"), Event.submit("0", "0", inheritance)] {
      audit.push(event)
    }

    for turn in 0..5_000 {
      for event in submitter.events(turn, workers, inheritance) { audit.push(event) }
    }

    audit.finish().faults.size
  })

  expect faults == open_at_end
}

// The policy has this many more exemptions that allow mail, and no inheritance lists them.
fn steps_to_mail_from_many_jobs(exemptions: Int) -> Int {
  var lenient = policy()
  for index in 0..exemptions {
    lenient.exemptions.push(Exemption { name: "pass {index}", allows: ["mail"] })
  }

  var audit = Auditor.new(lenient)
  for event in [Event.start("w"), Event.start("a"), Event.enter("a", "txn")] { audit.push(event) }

  for job in 0..200 {
    audit.push(Event.submit("a", "{job}", "pool"))
    audit.push(Event.run("w", "{job}"))
  }

  steps_to_push(edit audit, List.filled(20, Event.effect("w", "mail")))
}

test "an exemption that no inheritance lists isn't looked for in a task's jobs" {
  expect steps_to_mail_from_many_jobs(20) < steps_to_mail_from_many_jobs(0) * 11 / 10
}

type Handoff = spawn | job

// Returns the events by which a task hands work to one that isn't running yet.
fn Handoff.events(self, task: Str, heir: Str) -> List<Event> {
  match self {
    :spawn => [Event.spawn(task, heir, "await")]
    :job => [Event.submit(task, heir, "await"), Event.start(heir), Event.run(heir, heir)]
  }
}

fn Handoff.ending(self, heir: Str) -> List<Event> {
  if self is :job { [Event.done(heir, heir), Event.end(heir)] } else { [Event.end(heir)] }
}

// Each of 50 tasks enters the scope and hands work to the next. Once the leavers have left, the
// last one hands on much work that blocks while drawing, so that each effect looks the scope up.
fn steps_to_pass(scope: Str, handoff: Handoff, leavers: Leavers) -> Int {
  depth = 50
  var events: List<Event> = [Event.start("0")]
  for task in 0..depth {
    events.push(Event.enter("{task}", scope))
    events.append(handoff.events("{task}", "{task + 1}"))
  }

  for task in 0..depth {
    if leavers.has(task, depth) { events.push(Event.exit("{task}", scope)) }
  }

  for _ in 0..100 {
    events.append(handoff.events("{depth}", "leaf"))
    events.push(Event.enter("leaf", "drawing"))
    events.append(List.filled(5, Event.effect("leaf", "block")))
    events.push(Event.exit("leaf", "drawing"))
    events.append(handoff.ending("leaf"))
  }

  var audit = Auditor.new(passing_policy(["may_block"]))
  steps_to_push(edit audit, events)
}

test "passing an exemption takes about as long as passing a context" {
  handoff = each(Handoff.all)
  leavers = each(Leavers.all)
  expect steps_to_pass("may_block", handoff, leavers)
    < steps_to_pass("lock", handoff, leavers) * 5 / 4
}

test "a loop that hands on each turn from inside an exemption can be audited in little memory" {
  set_time_limit(120s)
  handoff = each(Handoff.all)
  is_clean = tasks.isolated(limits: tasks.Limits { memory: 128 << 10 }, () => {
    var audit = Auditor.new(passing_policy(["may_block"]))
    audit.push(Event.start("0"))
    for turn in 0..5_000 {
      audit.push(Event.enter("{turn}", "may_block"))
      for event in handoff.events("{turn}", "{turn + 1}") { audit.push(event) }
      audit.push(Event.exit("{turn}", "may_block"))
      for event in (if turn == 0 { Handoff.spawn } else { handoff }).ending("{turn}") {
        audit.push(event)
      }
    }

    for event in handoff.ending("5000") { audit.push(event) }
    audit.finish().is_clean()
  })

  expect is_clean
}
