// Decides which of a policy's rules an event breaks, from what's in force when it happens.

import ./events { Place }
import ./policies { Context, Policy }
import ./tracking { Tracker }
import ./violations { Violation }

// Returns what a running task violates by performing an effect, in the order of the contexts.
pub fn judge_effect(policy: Policy, tracker: Tracker, effect: Str, at: Place) -> List<Violation> {
  policy.contexts.filter_map(context => {
    violation = try breach(context, tracker, effect, at)
    if is_exempt(policy, tracker, at.task, effect, context.name) { none } else { violation }
  })
}

fn breach(context: Context, tracker: Tracker, effect: Str, at: Place) -> Violation? {
  if not context.forbids.has(effect) { return none }
  origin = try tracker.origin(at.task, context.name)
  Violation { rule: :forbidden, effect, context: context.name, at, origin }
}

fn is_exempt(policy: Policy, tracker: Tracker, task: Str, effect: Str, context: Str) -> Bool {
  policy.exemptions.any(
    each => each.covers(effect, context) and tracker.has_entered(task, each.name)
  )
}
