// Checks how an audit's work grows with its policy.

import auditor { Auditor, Context, Event, Exemption, Inheritance, Policy }
import ./cost_helpers { steps_to_push }
import ./helpers { passing_policy, policy }

// The policy has this many more of each declaration, and "await" and "pool" pass every context.
fn large_policy(size: Int) -> Policy {
  var large = policy()
  for index in 0..size {
    context = "context {index}"
    effect = "effect {index}"
    large.effects.insert(0, effect)
    large.contexts.insert(0, Context { name: context, forbids: [effect], requires: [effect] })
    large.exemptions.insert(0, Exemption { name: "pass {index}", allows: [effect] })
    large.inheritances[0].while_open.push(context)
    large.inheritances[1].for_life.push(context)
    large.inheritances.push(Inheritance { name: "way {index}" })
  }

  large
}

fn steps_under_large(size: Int, events: [Event], before: [Event] = []) -> Int {
  var audit = Auditor.new(large_policy(size))
  audit.push(Event.start("a"))
  for event in before { audit.push(event) }
  steps_to_push(edit audit, events)
}

test "a spawn doesn't compare each context that it passes for life with the others" {
  events = [Event.spawn("a", "b", "pool")]
  expect steps_under_large(1_000, events) < 15 * steps_under_large(100, events)
}

test "ten times the policy makes no kind of event much more than ten times the work" {
  inheritance = each("await", "pool", "detach")
  context = each("lock", "txn", "request")
  before = [
    Event.enter("a", context),
    Event.spawn("a", "b", inheritance),
    Event.enter("b", context),
  ]
  event = each(
    Event.start("c"),
    Event.spawn("b", "c", inheritance),
    Event.enter("b", "may_block"),
    Event.exit("b", context),
    Event.effect("b", "block"),
    Event.effect("b", "write"),
    Event.effect("b", "auth"),
    Event.end("b"),
  )

  expect steps_under_large(400, [event], before) < 15 * steps_under_large(40, [event], before)
}

fn effect_names(count: Int) -> List<Text> { List.filled_by(count, index => "effect {index}") }

// Each of 100 contexts forbids this many of 100 effects.
fn steps_for_each_effect(forbidden: Int) -> Int {
  effects = effect_names(100)
  contexts = List.filled_by(100, index => Context {
    name: "context {index}",
    forbids: List.filled_by(forbidden, offset => effects[(index + offset) % 100]),
  })

  var audit = Auditor.new(Policy { effects, contexts })
  audit.push(Event.start("a"))
  steps_to_push(edit audit, effects.map(effect => Event.effect("a", effect)))
}

test "an effect takes no longer when contexts that its task isn't in forbid many" {
  expect steps_for_each_effect(50) < 2 * steps_for_each_effect(1)
}

// Which lists of the added declarations name every effect, or every context.
data Padding { forbids: Bool, requires: Bool, allows: Bool, only_for: Bool, is_visited: Bool }

type Approach = entry | spawn | job

// Returns the events by which "w" gets into the scopes, or into those that "await" passes.
fn Approach.events(self, scopes: [Text]) -> List<Event> {
  maker = if self is :entry { "w" } else { "a" }
  entries = scopes.map(scope => Event.enter(maker, scope))
  match self {
    :entry => entries
    :spawn => entries + [Event.spawn("a", "w", "await")]
    :job => entries + [Event.submit("a", "j", "await"), Event.run("w", "j")]
  }
}

// Returns the work of some effects, under a policy with `count` more of each declaration. Their
// task may have been in the added scopes, but has left them.
fn steps_under_padded(padding: Padding, count: Int, before: [Event]) -> Int {
  var padded = passing_policy(["may_block", "flush"])
  padded.effects = effect_names(count) + padded.effects
  contexts = List.filled_by(count, index => "context {index}")
  var visits = List<Event>()
  for name in contexts {
    padded.contexts.push(Context {
      name,
      forbids: if padding.forbids { padded.effects } else { [] },
      requires: if padding.requires { padded.effects } else { [] },
    })

    padded.exemptions.push(Exemption {
      name: "not {name}",
      allows: if padding.allows { padded.effects } else { [] },
      only_for: if padding.only_for { contexts + ["lock"] } else { none },
    })

    for scope in [name, "not {name}"] {
      visits.append([Event.enter("w", scope), Event.exit("w", scope)])
    }
  }

  var audit = Auditor.new(padded)
  for event in before { audit.push(event) }
  if padding.is_visited { _ = steps_to_push(edit audit, visits) }
  steps_to_push(edit audit, policy().effects.map(effect => Event.effect("w", effect)))
}

test "an effect takes no longer for more declarations that its task isn't in" (
  padding: Padding,
  approach: Approach,
  is_inside: [Bool; 5],
) {
  set_time_limit(120s)
  names: List<Text> = ["lock", "txn", "request", "may_block", "flush"]
  scopes = List.filled_by(5, index => index).filter(index => is_inside[index]).map(i => names[i])
  before = approach.events(scopes)
  expect steps_under_padded(padding, 96, before) < steps_under_padded(padding, 24, before) * 5 / 4
}
