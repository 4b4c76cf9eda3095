// Decides which of a policy's rules an event breaks, from what's in force when it happens.

import ./events { Place }
import ./origins { Origin }
import ./policies { Context, Policy }
import ./tracking { Tracker }
import ./violations { Rule, Violation }

// Returns what a running task violates by performing an effect, in the order of the contexts.
pub fn judge_effect(policy: Policy, tracker: Tracker, effect: Str, at: Place) -> List<Violation> {
  policy.contexts.filter_map(context => {
    violation = try breach(context, tracker, effect, at)
    if is_exempt(policy, tracker, at.task, effect, context.name) { none } else { violation }
  })
}

fn breach(context: Context, tracker: Tracker, effect: Str, at: Place) -> Violation? {
  is_forbidden = context.forbids.has(effect)
  is_needed = context.required_for.has(effect)
  if not is_forbidden and not is_needed { return none }

  origin = tracker.origin(at.task, context.name)
  is_inside = origin is not none
  if not (if is_inside { is_forbidden } else { is_needed }) { return none }

  rule: Rule = if is_inside { :forbidden } else { :outside }
  Violation { rule, effect, context: context.name, at, origin }
}

fn is_exempt(policy: Policy, tracker: Tracker, task: Str, effect: Str, context: Str) -> Bool {
  policy.exemptions.any(
    each => each.covers(effect, context) and tracker.has_entered(task, each.name)
  )
}

// Returns a violation for each required effect that an entry lacked when it was left.
pub fn judge_exit(
  context: Context,
  tracker: Tracker,
  entered: Place,
  at: Place,
) -> List<Violation> {
  Set.of(context.requires).filter_map(effect => {
    if tracker.is_fulfilled(entered, context.name, effect) { return none }
    Violation { rule: :omitted, effect, context: context.name, at, origin: Origin.own(entered) }
  })
}
