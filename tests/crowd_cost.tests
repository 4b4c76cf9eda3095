// Checks how an audit's work grows when many requests' entries meet in one task.

import auditor { Auditor, Event }
import ./helpers { policy, steps_to_push }

// A batcher gathers a job from each request into one, and its worker answers them oldest first.
fn steps_to_answer_in_order(size: Int) -> Int {
  var audit = Auditor.new(policy())
  for request in 0..size {
    audit.push(Event.enter("{request}", "transaction"))
    audit.push(Event.submit("{request}", "{request}", "await"))
    audit.push(Event.run("batcher", "{request}"))
  }

  audit.push(Event.submit("batcher", "flush", "await"))
  audit.push(Event.run("w", "flush"))
  answers = List.filled_by(size, request => {
    [Event.effect("w", "write"), Event.exit("{request}", "transaction")]
  })

  steps_to_push(edit audit, answers.flat_map(events => events))
}

test "answering a batch in order takes about the same time for each request, whatever its size" {
  expect steps_to_answer_in_order(400) < 15 * steps_to_answer_in_order(40)
}
