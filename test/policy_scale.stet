// Audits a million effects under policies of 1,000 contexts and effects, whose lists are long.

import auditor { Auditor, Context, Event, Exemption, Policy }
import ./support/benches { Bench }

const count = 1_000_000
const size = 1_000
const time_limit = 10s

fn effect_name(index: Int) -> Text { "effect_{index.zero_pad(4)}" }

// Each context forbids one effect in every `stride`.
fn forbidding(stride: Int) -> Policy {
  contexts = List.filled_by(size, index => Context {
    name: "context_{index.zero_pad(4)}",
    forbids: List.filled_by(size / stride, step => effect_name(index % stride + step * stride)),
  })

  Policy { effects: List.filled_by(size, effect_name), contexts }
}

fn requiring(stride: Int) -> Policy {
  var policy = forbidding(stride)
  for edit context in policy.contexts { swap(edit context.forbids, edit context.requires) }
  policy
}

// Each context has an exemption that allows just what it forbids.
fn allowing(stride: Int) -> Policy {
  policy = forbidding(stride)
  exemptions =
    policy.contexts.map(each => Exemption { name: "not {each.name}", allows: each.forbids })
  Policy { ..policy, exemptions }
}

// One task performs every effect in turn.
fn every_effect(edit audit: Auditor) {
  effects = List.filled_by(size, effect_name)
  for index in 0..count { audit.push(Event.effect("a", effects[index % size])) }
}

fn main() {
  bench = Bench { policy: forbidding(10), before: [Event.start("a")], time_limit }
  bench.check("each context forbids 100 effects", every_effect)
  Bench { ..bench, policy: requiring(10) }.check("each context requires 100 effects", every_effect)

  dense = forbidding(1)
  visits =
    dense.contexts.flat_map(each => [Event.enter("a", each.name), Event.exit("a", each.name)])
  visited = Bench { ..bench, policy: dense, before: bench.before + visits }
  visited.check("each context forbids every effect, and has been left", every_effect)

  scopes = ["context_0999", "not context_0999"]
  exempt = Bench {
    ..bench,
    policy: allowing(10),
    before: bench.before + scopes.map(scope => Event.enter("a", scope)),
    after: scopes.map(scope => Event.exit("a", scope)),
  }

  exempt.check("each exemption allows 100 effects", every_effect)
}
