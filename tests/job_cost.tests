// Checks how an audit's work and memory grow with jobs.

import auditor { Auditor, Event }
import tasks
import ./cost_helpers { Leavers, steps_to_push }
import ./helpers { policy }

// Each task enters the context and hands a job to the next, and the last one is "leaf".
fn nested_jobs(context: Str, depth: Int) -> Auditor {
  var audit = Auditor.new(policy())
  audit.push(Event.start("0"))
  for task in 0..depth {
    worker: Text = if task + 1 == depth { "leaf" } else { "{task + 1}" }
    audit.push(Event.enter("{task}", context))
    audit.push(Event.submit("{task}", worker, "await"))
    audit.push(Event.start(worker))
    audit.push(Event.run(worker, worker))
  }

  audit
}

test "an effect takes no longer in a job that has many submitters above it" {
  (context, effect) = each(("lock", "block"), ("request", "auth"), ("txn", "write"))
  leavers = each(Leavers.all)
  var shallow = nested_jobs(context, 1), deep = nested_jobs(context, 100)
  for task in 0..100 {
    if leavers.has(task, 100) { deep.push(Event.exit("{task}", context)) }
  }

  events = List.filled(1_000, Event.effect("leaf", effect))
  expect steps_to_push(edit deep, events) < 2 * steps_to_push(edit shallow, events)
}

test "submitters that have left a context don't slow a handoff down" {
  var shallow = nested_jobs("lock", 1), deep = nested_jobs("lock", 100)
  for task in 1..100 { deep.push(Event.exit("{task}", "lock")) }

  step: List<Event> = each(
    [Event.spawn("leaf", "child", "await"), Event.end("child")],
    [Event.submit("leaf", "job", "await"), Event.run("0", "job"), Event.done("0", "job")],
  )

  events = List.filled(1_000, step).flat_map(events => events)
  expect steps_to_push(edit deep, events) < 2 * steps_to_push(edit shallow, events)
}

// Two workers and "feeder" are each in a transaction of their own, and job 0 is waiting.
fn busy_pool(inheritance: Str) -> Auditor {
  var audit = Auditor.new(policy())
  for task in ["0", "1", "feeder"] {
    audit.push(Event.start(task))
    audit.push(Event.enter(task, "txn"))
  }

  audit.push(Event.submit("feeder", "0", inheritance))
  audit
}

// The workers take turns to submit each job from the last, while they also run one of the feeder's.
// Each turn leaves one more job waiting.
fn pool_turns(inheritance: Str, workers: Int, first: Int, count: Int) -> List<Event> {
  List.filled_by(count, index => first + index).flat_map(turn => {
    worker = "{turn % workers}"
    [
      Event.submit("feeder", "spare {turn}", inheritance),
      Event.submit("feeder", "fed", inheritance),
      Event.run(worker, "{turn}"),
      Event.run(worker, "fed"),
      Event.effect(worker, "mail"),
      Event.submit(worker, "{turn + 1}", inheritance),
      Event.done(worker, "{turn}"),
      Event.done(worker, "fed"),
    ]
  })
}

test "a job takes no longer for those that are waiting or done, or that led to it" {
  inheritance = each("await", "pool")
  workers = each(1, 2)
  var audit = busy_pool(inheritance)
  early = steps_to_push(edit audit, pool_turns(inheritance, workers, 0, 50))
  _ = steps_to_push(edit audit, pool_turns(inheritance, workers, 50, 1_000))
  expect steps_to_push(edit audit, pool_turns(inheritance, workers, 1_050, 50)) < 2 * early
}

type Submitter = outside | always_inside | inside_each_job | inside_until_the_next_job

// Returns a turn in which a worker runs a job, and submits the next from it.
fn Submitter.events(self, turn: Int, workers: Int, inheritance: Str) -> List<Event> {
  worker = "{turn % workers}"
  entry = Event.enter(worker, "txn", key: "{turn}")
  submit = Event.submit(worker, "{turn + 1}", inheritance)
  body: List<Event> = match self {
    :outside => [submit]
    :always_inside => if turn == 0 { [entry, submit] } else { [submit] }
    :inside_each_job => [entry, submit, Event.exit(worker, "txn", key: "{turn}")]
    :inside_until_the_next_job if turn == 0 => [entry, submit]
    :inside_until_the_next_job => [
      entry,
      submit,
      Event.exit("{(turn - 1) % workers}", "txn", key: "{turn - 1}"),
    ]
  }

  [Event.run(worker, "{turn}")] + body + [Event.done(worker, "{turn}")]
}

test "a finished job is forgotten if no route needs it" {
  set_time_limit(120s)
  (submitter, inheritance, open_at_end) = each(
    (Submitter.outside, "pool", 0),
    (Submitter.always_inside, "await", 1),
    (Submitter.always_inside, "pool", 1),
    (Submitter.inside_each_job, "await", 0),
    (Submitter.inside_until_the_next_job, "await", 1),
  )

  workers = each(1, 2)
  faults = tasks.isolated(limits: tasks.Limits { memory: 128 << 10 }, () => {
    var audit = Auditor.new(policy())
    for event in [Event.start("0"), Event.start("1"), Event.submit("0", "0", inheritance)] {
      audit.push(event)
    }

    for turn in 0..5_000 {
      for event in submitter.events(turn, workers, inheritance) { audit.push(event) }
    }

    audit.finish().faults.size
  })

  expect faults == open_at_end
}
