// Checks that an effect's work doesn't grow with the parts of a policy that its task isn't in.

import auditor { Auditor, Context, Event, Policy }
import ./helpers { steps_to_push }

fn effect_names(count: Int) -> List<Text> { List.filled_by(count, index => "effect {index}") }

// Each of 100 contexts forbids this many of 100 effects.
fn steps_for_each_effect(forbidden: Int) -> Int {
  effects = effect_names(100)
  contexts = List.filled_by(100, index => Context {
    name: "context {index}",
    forbids: List.filled_by(forbidden, offset => effects[(index + offset) % 100]),
  })

  var audit = Auditor.new(Policy { effects, contexts })
  audit.push(Event.start("a"))
  steps_to_push(edit audit, effects.map(effect => Event.effect("a", effect)))
}

test "an effect takes no longer when contexts that its task isn't in forbid many" {
  expect steps_for_each_effect(50) < 2 * steps_for_each_effect(1)
}
