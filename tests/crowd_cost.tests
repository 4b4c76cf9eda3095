// Checks how an audit's work grows when many requests' entries meet in one task.

import auditor { Auditor, Event }
import random
import tasks
import ./cost_helpers { steps_to_push }
import ./helpers { passing_policy, policy }

// A batcher gathers a job from each request into one, and its worker answers them oldest first.
fn steps_to_answer_in_order(size: Int) -> Int {
  var audit = Auditor.new(policy())
  for request in 0..size {
    audit.push(Event.enter("{request}", "txn"))
    audit.push(Event.submit("{request}", "{request}", "await"))
    audit.push(Event.run("batcher", "{request}"))
  }

  audit.push(Event.submit("batcher", "flush", "await"))
  audit.push(Event.run("w", "flush"))
  answers = List.filled_by(size, request => {
    [Event.effect("w", "write"), Event.exit("{request}", "txn")]
  })

  steps_to_push(edit audit, answers.flat_map(events => events))
}

test "answering a batch in order takes about the same time for each request, whatever its size" {
  expect steps_to_answer_in_order(400) < 15 * steps_to_answer_in_order(40)
}

// What each request is inside, how that's passed on, and an effect that has to look it up.
table Subject | scope: Str | inheritance: Str | effect: Str {
  forbidding  | "lock"     | "await"          | "block"
  needed      | "txn"      | "await"          | "write"
  requiring   | "request"  | "await"          | "auth"
  for_life    | "txn"      | "pool"           | "mail"
  exemption   | "repair"   | "await"          | "write"
}

type Order = oldest_first | newest_first | shuffled | every_other_first

fn Order.arrange(self, edit events: List<Event>) {
  var rng = random.new(1)
  match self {
    :oldest_first => {}
    :newest_first => events.reverse()
    :shuffled => rng.shuffle(edit events)
    :every_other_first => events = events.chunks(2).filter_map(pair => pair.first())
      + events.chunks(2).filter_map(pair => pair.get(1))
  }
}

// Each request is a task with one entry or two, or else they're all entries of one task.
type Requests = tasks | tasks_with_two_entries | keys

data Batch { subject: Subject, order: Order, is_spawned: Bool, requests: Requests }

// "w" gets every request's entries at once, and performs an effect before each is left.
fn Batch.steps_to_answer(self, size: Int) -> Int {
  scope = @subject.scope
  var audit = Auditor.new(passing_policy(["repair"])), exits = List<Event>()
  if @requests is :tasks_with_two_entries {
    for request in 0..size {
      audit.push(Event.enter("{request}", scope))
      exits.push(Event.exit("{request}", scope))
    }
  }

  for request in 0..size {
    task: Text = if @requests is :keys { "server" } else { "{request}" }
    audit.push(Event.enter(task, scope, key: "{request}"))
    audit.push(Event.submit(task, "{request}", @subject.inheritance))
    audit.push(Event.run("batcher", "{request}"))
    exits.push(Event.exit(task, scope, key: "{request}"))
  }

  if @is_spawned {
    audit.push(Event.spawn("batcher", "w", @subject.inheritance))
  } else {
    audit.push(Event.submit("batcher", "flush", @subject.inheritance))
    audit.push(Event.run("w", "flush"))
  }

  @order.arrange(edit exits)
  steps_to_push(edit audit, exits.flat_map(exit => [Event.effect("w", @subject.effect), exit]))
}

test "an effect takes no longer for the entries that came with one handoff, however they're left" (
  batch: Batch,
) {
  set_time_limit(120s)
  expect batch.steps_to_answer(1_000) < 15 * batch.steps_to_answer(100)
}

// Each request has one job under way on "w", which submits the job's next step before finishing it.
// Returns the work of a round of steps, once every job carries every request's entry.
fn steps_for_a_round(width: Int) -> Int {
  var audit = Auditor.new(policy()), steps = 0
  for request in 0..width {
    audit.push(Event.enter("{request}", "txn"))
    audit.push(Event.submit("{request}", "{request}", "await"))
    audit.push(Event.run("w", "{request}"))
  }

  for job in 0..2 * width {
    taken = steps_to_push(edit audit, [
      Event.submit("w", "{job + width}", "await"),
      Event.done("w", "{job}"),
      Event.run("w", "{job + width}"),
    ])

    if job >= width { steps += taken }
  }

  steps
}

test "a step of an event loop takes time for each running job, and not for each pair of them" {
  expect steps_for_a_round(80) / 80 < 15 * steps_for_a_round(8) / 8
}

// Where a loop's jobs come from. In a relay, "v" makes each one afresh from every request's.
type Feed = itself | turnover | relay

data Loop { subject: Subject, feed: Feed, is_shuffled: Bool, has_two_workers: Bool, spawns: Bool }

fn Loop.request(self, name: Str, job: Str, worker: Str) -> List<Event> {
  [
    Event.enter(name, @subject.scope),
    Event.submit(name, job, @subject.inheritance),
    Event.run(worker, job),
  ]
}

// Workers keep `width` jobs under way, and hand on work from each. Returns the work of a step, once
// the jobs have had time to carry every request's entry.
fn Loop.steps_for_each_step(self, width: Int) -> Int {
  var audit = Auditor.new(passing_policy(["repair"])), rng = random.new(1), steps = 0
  var dones = List<Event>()
  for request in 0..width {
    _ = steps_to_push(edit audit, @request("{request}", "first {request}", "w"))
    dones.push(Event.done("w", "first {request}"))
  }

  for step in 0..3 * width {
    done = dones.remove(if @is_shuffled { rng.below(width) } else { 0 })
    worker = if @has_two_workers and step % 2 == 0 { "u" } else { "w" }
    job = "step {step}"
    var events: List<Event> = [Event.effect(done.task, @subject.effect)]
    if @spawns {
      events.append([Event.spawn(done.task, "c", @subject.inheritance), Event.end("c")])
    }

    match @feed {
      :turnover if step % 3 == 0 => {
        events.push(Event.exit("{step / 3}", @subject.scope))
        events.append(@request("{width + step / 3}", job, worker))
      }
      :itself | :turnover =>
        events.append([Event.submit(done.task, job, @subject.inheritance), Event.run(worker, job)])
      :relay => {
        _ = steps_to_push(edit audit, @relay(width, job))
        events.append([Event.submit(done.task, "idle {step}", @subject.inheritance)])
        events.push(Event.run(worker, job))
      }
    }

    taken = steps_to_push(edit audit, events + [done])
    if step >= 2 * width { steps += taken }
    dones.push(Event.done(worker, job))
  }

  steps / width
}

fn Loop.relay(self, width: Int, job: Str) -> List<Event> {
  requests = List.filled_by(width, request => "{request}")
  requests.flat_map(name => [Event.submit(name, name, @subject.inheritance), Event.run("v", name)])
    + [Event.submit("v", job, @subject.inheritance)]
    + requests.map(name => Event.done("v", name))
}

test "a step takes time for each running job and each entry, but not for each entry of each job" (
  shape: Loop,
) {
  set_time_limit(120s)
  expect shape.steps_for_each_step(60) < 6 * shape.steps_for_each_step(15)
}

test "an event loop keeps nothing of its finished steps, even behind a job that outlasts them" {
  set_time_limit(120s)
  faults = tasks.isolated(limits: tasks.Limits { memory: 256 << 10 }, () => {
    var audit = Auditor.new(policy())
    for task in ["w", "a"] { audit.push(Event.start(task)) }
    audit.push(Event.enter("a", "lock"))
    for job in 0..5_000 {
      audit.push(Event.submit(if job < 10 { "a" } else { "w" }, "{job}", "await"))
      audit.push(Event.run("w", "{job}"))
      if job > 10 { audit.push(Event.done("w", "{job - 1}")) }
    }

    audit.finish().faults.size
  })

  // The entry and eleven jobs are still open.
  expect faults == 12
}
