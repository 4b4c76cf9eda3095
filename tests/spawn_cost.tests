// Checks how an audit's work and memory grow with spawns.

import auditor { Auditor, Event }
import tasks
import ./cost_helpers { Leavers, steps_to_push }
import ./helpers { policy }

// Each task enters the context and spawns the next, and the last one is "leaf".
fn nested(context: Str, inheritance: Str, depth: Int) -> Auditor {
  var audit = Auditor.new(policy())
  audit.push(Event.start("0"))
  for task in 0..depth {
    child: Text = if task + 1 == depth { "leaf" } else { "{task + 1}" }
    audit.push(Event.enter("{task}", context))
    audit.push(Event.spawn("{task}", child, inheritance))
  }

  audit
}

test "a required effect takes no longer for a task with many ancestors" {
  events = List.filled(2_000, Event.effect("leaf", "auth"))
  var shallow = nested("request", "await", 1), deep = nested("request", "await", 200)
  expect steps_to_push(edit deep, events) < 2 * steps_to_push(edit shallow, events)
}

test "ancestors that have left a context don't slow a task down" {
  var shallow = nested("lock", "await", 1), deep = nested("lock", "await", 200)
  shallow.push(Event.exit("0", "lock"))
  for task in 0..200 { deep.push(Event.exit("{task}", "lock")) }

  step: List<Event> = each(
    [Event.effect("leaf", "block")],
    [Event.spawn("leaf", "child", "await"), Event.end("child")],
  )
  events = List.filled(2_000, step).flat_map(events => events)
  expect steps_to_push(edit deep, events) < 2 * steps_to_push(edit shallow, events)
}

type Chore = perform | enter_and_perform | delegate
type Chores = List<Chore> where 1 <= it.size <= 3

fn Chore.events(self, context: Str, effect: Str) -> List<Event> {
  match self {
    :perform => [Event.effect("leaf", effect)]
    :enter_and_perform => [
      Event.enter("leaf", context),
      Event.effect("leaf", effect),
      Event.exit("leaf", context),
    ]
    :delegate => [
      Event.spawn("leaf", "child", "await"),
      Event.effect("child", effect),
      Event.end("child"),
    ]
  }
}

// The innermost of many nested tasks repeats some chores, while its ancestors leave or after they
// have. The unit of cost is an event of the same chores under one ancestor.
test "ancestors cost only at a spawn, and only while they're inside" (
  leavers: Leavers,
  leave_gradually: Bool,
  chores: Chores,
) {
  set_time_limit(120s)
  (context, inheritance, effect) = each(
    ("lock", "await", "block"),
    ("request", "await", "auth"),
    ("txn", "await", "write"),
    ("txn", "pool", "mail"),
    ("txn", "pool", "write"),
  )

  depth = 200
  round = chores.flat_map(chore => chore.events(context, effect))
  var shallow = nested(context, inheritance, 1), deep = nested(context, inheritance, depth)
  unit = steps_to_push(edit shallow, round) / round.size

  var exits = List
    .filled_by(depth, task => task)
    .filter(task => leavers.has(task, depth))
    .map(task => Event.exit("{task}", context))
    .reversed()
  var inside = depth, steps = 0, allowed = 0
  for _ in 0..depth {
    while exits.pop() is some(exit) {
      deep.push(exit)
      inside -= 1
      if leave_gradually { break }
    }

    steps += steps_to_push(edit deep, round)
    allowed += unit * (2 * round.size + inside * chores.count(chore => chore is :delegate))
  }

  expect steps <= allowed
}

test "a loop that schedules each turn from inside a lock can be audited in little memory" {
  is_clean = tasks.isolated(limits: tasks.Limits { memory: 1 << 20 }, () => {
    var audit = Auditor.new(policy())
    audit.push(Event.start("0"))
    for turn in 0..40_000 {
      audit.push(Event.enter("{turn}", "lock"))
      audit.push(Event.spawn("{turn}", "{turn + 1}", "await"))
      audit.push(Event.exit("{turn}", "lock"))
      audit.push(Event.end("{turn}"))
    }

    audit.finish().is_clean()
  })

  expect is_clean
}

type Step = lock | request | exempt | hand_on | detach | delegate
type Steps = List<Step> where it.size <= 6

// Returns a clean turn of a loop, in which each name and key is new. The task that has the turn
// last spawns the next turn's, and then every entry is left and the other tasks end.
fn turn_events(steps: Steps, turn: Int) -> List<Event> {
  var events = List<Event>(), task = "turn {turn}"
  var unwinding: List<Event> = [Event.end(task)]
  for index, step in steps {
    name = "{turn}.{index}"
    match step {
      :lock | :request | :exempt => {
        scope = if step is :exempt { "may_block" } else { step.name }
        events.append([Event.enter(task, scope, key: name), Event.effect(task, "auth")])
        unwinding.push(Event.exit(task, scope, key: name))
      }
      :hand_on | :detach => {
        events.push(Event.spawn(task, name, if step is :detach { "detach" } else { "await" }))
        unwinding.push(Event.end(name))
        task = name
      }
      :delegate => events.append([Event.spawn(task, name, "await"), Event.end(name)])
    }
  }

  events + [Event.spawn(task, "turn {turn + 1}", "await")] + unwinding.reversed()
}

test "a clean stream keeps nothing of a turn whose entries have all been left" (steps: Steps) {
  set_time_limit(120s)
  is_clean = tasks.isolated(limits: tasks.Limits { memory: 128 << 10 }, () => {
    var audit = Auditor.new(policy())
    audit.push(Event.start("turn 0"))
    for turn in 0..2_000 {
      for event in turn_events(steps, turn) { audit.push(event) }
    }

    audit.finish().is_clean()
  })

  expect is_clean
}
