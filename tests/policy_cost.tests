// Checks that an effect's work doesn't grow with the parts of a policy that its task isn't in.

import auditor { Auditor, Context, Event, Exemption, Policy }
import ./helpers { passing_policy, policy, steps_to_push }

fn effect_names(count: Int) -> List<Text> { List.filled_by(count, index => "effect {index}") }

// Each of 100 contexts forbids this many of 100 effects.
fn steps_for_each_effect(forbidden: Int) -> Int {
  effects = effect_names(100)
  contexts = List.filled_by(100, index => Context {
    name: "context {index}",
    forbids: List.filled_by(forbidden, offset => effects[(index + offset) % 100]),
  })

  var audit = Auditor.new(Policy { effects, contexts })
  audit.push(Event.start("a"))
  steps_to_push(edit audit, effects.map(effect => Event.effect("a", effect)))
}

test "an effect takes no longer when contexts that its task isn't in forbid many" {
  expect steps_for_each_effect(50) < 2 * steps_for_each_effect(1)
}

// Which lists of the added declarations name every effect, or every context.
data Padding { forbids: Bool, requires: Bool, allows: Bool, only_for: Bool, is_visited: Bool }

type Arrival = entry | spawn | job

// Returns the events by which "w" gets into the scopes, or into those that "await" passes.
fn Arrival.events(self, scopes: [Text]) -> List<Event> {
  maker = if self is :entry { "w" } else { "a" }
  entries = scopes.map(scope => Event.enter(maker, scope))
  match self {
    :entry => entries
    :spawn => entries + [Event.spawn("a", "w", "await")]
    :job => entries + [Event.submit("a", "j", "await"), Event.run("w", "j")]
  }
}

// Returns the work of some effects, under a policy with `count` more of each declaration. Their
// task may have been in the added scopes, but has left them.
fn steps_under(padding: Padding, count: Int, before: [Event]) -> Int {
  var padded = passing_policy(["may_block", "flush"])
  padded.effects = effect_names(count) + padded.effects
  contexts = List.filled_by(count, index => "context {index}")
  var visits = List<Event>()
  for name in contexts {
    padded.contexts.push(Context {
      name,
      forbids: if padding.forbids { padded.effects } else { [] },
      requires: if padding.requires { padded.effects } else { [] },
    })

    padded.exemptions.push(Exemption {
      name: "not {name}",
      allows: if padding.allows { padded.effects } else { [] },
      only_for: if padding.only_for { contexts + ["lock"] } else { none },
    })

    for scope in [name, "not {name}"] {
      visits.append([Event.enter("w", scope), Event.exit("w", scope)])
    }
  }

  var audit = Auditor.new(padded)
  for event in before { audit.push(event) }
  if padding.is_visited { _ = steps_to_push(edit audit, visits) }
  steps_to_push(edit audit, policy().effects.map(effect => Event.effect("w", effect)))
}

test "an effect takes no longer for more declarations that its task isn't in" (
  padding: Padding,
  arrival: Arrival,
  is_inside: [Bool; 5],
) {
  set_time_limit(120s)
  names: List<Text> = ["lock", "txn", "request", "may_block", "flush"]
  scopes = List.filled_by(5, index => index).filter(index => is_inside[index]).map(i => names[i])
  before = arrival.events(scopes)
  expect steps_under(padding, 96, before) < steps_under(padding, 24, before) * 5 / 4
}
