// Checks that an exemption costs about as much as a context to pass on, and nothing if it isn't.

import auditor { Auditor, Event, Exemption }
import tasks
import ./cost_helpers { Leavers, steps_to_push }
import ./helpers { passing_policy, policy }

// The policy has this many more exemptions that allow mail, and no inheritance lists them.
fn steps_to_mail_from_many_jobs(exemptions: Int) -> Int {
  var lenient = policy()
  for index in 0..exemptions {
    lenient.exemptions.push(Exemption { name: "pass {index}", allows: ["mail"] })
  }

  var audit = Auditor.new(lenient)
  for event in [Event.start("w"), Event.start("a"), Event.enter("a", "txn")] { audit.push(event) }

  for job in 0..200 {
    audit.push(Event.submit("a", "{job}", "pool"))
    audit.push(Event.run("w", "{job}"))
  }

  steps_to_push(edit audit, List.filled(20, Event.effect("w", "mail")))
}

test "an exemption that no inheritance lists isn't looked for in a task's jobs" {
  expect steps_to_mail_from_many_jobs(20) < steps_to_mail_from_many_jobs(0) * 11 / 10
}

type Handoff = spawn | job

// Returns the events by which a task hands work to one that isn't running yet.
fn Handoff.events(self, task: Str, heir: Str) -> List<Event> {
  match self {
    :spawn => [Event.spawn(task, heir, "await")]
    :job => [Event.submit(task, heir, "await"), Event.start(heir), Event.run(heir, heir)]
  }
}

fn Handoff.ending(self, heir: Str) -> List<Event> {
  if self is :job { [Event.done(heir, heir), Event.end(heir)] } else { [Event.end(heir)] }
}

// Each of 50 tasks enters the scope and hands work to the next. Once the leavers have left, the
// last one hands on much work that blocks while drawing, so that each effect looks the scope up.
fn steps_to_pass(scope: Str, handoff: Handoff, leavers: Leavers) -> Int {
  depth = 50
  var events: List<Event> = [Event.start("0")]
  for task in 0..depth {
    events.push(Event.enter("{task}", scope))
    events.append(handoff.events("{task}", "{task + 1}"))
  }

  for task in 0..depth {
    if leavers.has(task, depth) { events.push(Event.exit("{task}", scope)) }
  }

  for _ in 0..100 {
    events.append(handoff.events("{depth}", "leaf"))
    events.push(Event.enter("leaf", "drawing"))
    events.append(List.filled(5, Event.effect("leaf", "block")))
    events.push(Event.exit("leaf", "drawing"))
    events.append(handoff.ending("leaf"))
  }

  var audit = Auditor.new(passing_policy(["may_block"]))
  steps_to_push(edit audit, events)
}

test "passing an exemption takes about as long as passing a context" {
  handoff = each(Handoff.all)
  leavers = each(Leavers.all)
  expect steps_to_pass("may_block", handoff, leavers)
    < steps_to_pass("lock", handoff, leavers) * 5 / 4
}

test "a loop that hands on each turn from inside an exemption can be audited in little memory" {
  set_time_limit(120s)
  handoff = each(Handoff.all)
  is_clean = tasks.isolated(limits: tasks.Limits { memory: 128 << 10 }, () => {
    var audit = Auditor.new(passing_policy(["may_block"]))
    audit.push(Event.start("0"))
    for turn in 0..5_000 {
      audit.push(Event.enter("{turn}", "may_block"))
      for event in handoff.events("{turn}", "{turn + 1}") { audit.push(event) }
      audit.push(Event.exit("{turn}", "may_block"))
      for event in (if turn == 0 { Handoff.spawn } else { handoff }).ending("{turn}") {
        audit.push(event)
      }
    }

    for event in handoff.ending("5000") { audit.push(event) }
    audit.finish().is_clean()
  })

  expect is_clean
}
