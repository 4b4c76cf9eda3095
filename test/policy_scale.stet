// Audits a million effects under policies of 1,000 contexts and effects, whose lists are long.

import auditor { Auditor, Context, Event, Exemption, Policy }

const count = 1_000_000
const size = 1_000
const time_limit = 10s

data NotClean { shape: Text }
data TooSlow { shape: Text, took: Duration }

// One task performs every effect in turn, after the events of `before`, and before those of
// `after`.
fn check(shape: Str, policy: Policy, before: [Event] = [], after: [Event] = []) {
  started = Clock.monotonic()
  var audit = Auditor.new(policy)
  audit.push(Event.start("a"))
  for event in before { audit.push(event) }
  for index in 0..count { audit.push(Event.effect("a", policy.effects[index % size])) }
  for event in after { audit.push(event) }
  if not audit.finish().is_clean() { fail NotClean { shape } }

  took = Clock.monotonic() - started
  Console.print("{shape}: {took}")
  if took > time_limit { fail TooSlow { shape, took } }
}

fn effect_name(index: Int) -> Text { "effect_{index.zero_pad(4)}" }

// Each context forbids one effect in every `stride`.
fn forbidding(stride: Int) -> Policy {
  contexts = List.filled_by(size, index => Context {
    name: "context_{index.zero_pad(4)}",
    forbids: List.filled_by(size / stride, step => effect_name(index % stride + step * stride)),
  })

  Policy { effects: List.filled_by(size, effect_name), contexts }
}

fn requiring(stride: Int) -> Policy {
  var policy = forbidding(stride)
  for edit context in policy.contexts { swap(edit context.forbids, edit context.requires) }
  policy
}

// Each context has an exemption that allows just what it forbids.
fn allowing(stride: Int) -> Policy {
  policy = forbidding(stride)
  exemptions =
    policy.contexts.map(each => Exemption { name: "not {each.name}", allows: each.forbids })
  Policy { ..policy, exemptions }
}

fn main() {
  check("each context forbids 100 effects", forbidding(10))
  check("each context requires 100 effects", requiring(10))

  dense = forbidding(1)
  visits =
    dense.contexts.flat_map(each => [Event.enter("a", each.name), Event.exit("a", each.name)])
  check("each context forbids every effect, and has been left", dense, before: visits)

  scopes = ["context_0999", "not context_0999"]
  check(
    "each exemption allows 100 effects",
    allowing(10),
    before: scopes.map(scope => Event.enter("a", scope)),
    after: scopes.map(scope => Event.exit("a", scope)),
  )
}
