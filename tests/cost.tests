// Checks how an audit's work grows. It counts steps, which are the same on any machine.

import auditor { Auditor, Event }
import runtime
import ./helpers { policy }

fn steps_to_push(edit audit: Auditor, events: [Event]) -> Int {
  before = steps_so_far()
  for event in events { audit.push(event) }
  steps_so_far() - before
}

fn steps_so_far() -> Int {
  runtime.read(:test_steps) else panic("a test counts its steps")
}

// Each task enters the context and spawns the next, and the last one is "leaf".
fn nested(context: Str, inheritance: Str, depth: Int) -> Auditor {
  var audit = Auditor.new(policy())
  audit.push(Event.start("0"))
  for task in 0..depth {
    child: Text = if task + 1 == depth { "leaf" } else { "{task + 1}" }
    audit.push(Event.enter("{task}", context))
    audit.push(Event.spawn("{task}", child, inheritance))
  }

  audit
}

test "a required effect takes no longer for a task with many ancestors" {
  events = List.filled(2_000, Event.effect("leaf", "authorize"))
  var shallow = nested("request", "await", 1), deep = nested("request", "await", 200)
  expect steps_to_push(edit deep, events) < 2 * steps_to_push(edit shallow, events)
}

test "ancestors that have left a context don't slow a task down" {
  var shallow = nested("lock", "await", 1), deep = nested("lock", "await", 200)
  shallow.push(Event.exit("0", "lock"))
  for task in 0..200 { deep.push(Event.exit("{task}", "lock")) }

  step: List<Event> =
    each([Event.effect("leaf", "block")], [Event.spawn("leaf", "job", "await"), Event.end("job")])
  events = List.filled(2_000, step).flat_map(events => events)
  expect steps_to_push(edit deep, events) < 2 * steps_to_push(edit shallow, events)
}
