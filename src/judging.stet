// Decides which of a policy's rules an event breaks, from what's in force when it happens.

import ./events { Place }
import ./origins { Origin }
import ./policies { Context, Policy }
import ./tracking { Tracker }
import ./violations { Rule, Violation }

// Returns what a running task violates by performing an effect, in the order of the contexts.
pub fn judge_effect(policy: Policy, tracker: Tracker, effect: Str, at: Place) -> List<Violation> {
  proved require tracker.is_running(at.task)

  // Nothing is reported falsely.
  claim every violation in result {
    violation.effect == effect
      and violation.at == at
      and not is_covered(policy, tracker, at.task, effect, violation.context)
      and any context in policy.contexts {
        context.name == violation.context
          and breaks(violation.rule, context, tracker, at.task, effect)
      }
  }

  // Nothing is missed, unless an exemption covers it.
  claim every context in policy.contexts {
    every rule: Rule {
      if breaks(rule, context, tracker, at.task, effect)
          and not is_covered(policy, tracker, at.task, effect, context.name) {
        any violation in result { violation.context == context.name and violation.rule == rule }
      }
    }
  }

  policy.contexts.filter_map(context => {
    violation = try breach(context, tracker, effect, at)
    if is_exempt(policy, tracker, at.task, effect, context.name) { none } else { violation }
  })
}

fn breach(context: Context, tracker: Tracker, effect: Str, at: Place) -> Violation? {
  proved require tracker.is_running(at.task)

  is_forbidden = context.forbids.has(effect)
  is_needed = context.required_for.has(effect)
  if not is_forbidden and not is_needed { return none }

  origin = tracker.origin(at.task, context.name)
  is_inside = origin is not none
  if not (if is_inside { is_forbidden } else { is_needed }) { return none }

  rule: Rule = if is_inside { :forbidden } else { :outside }
  Violation { rule, effect, context: context.name, at, origin }
}

fn is_exempt(policy: Policy, tracker: Tracker, task: Str, effect: Str, context: Str) -> Bool {
  claim result == is_covered(policy, tracker, task, effect, context)

  policy.exemptions.any(
    each => each.covers(effect, context) and tracker.has_entered(task, each.name)
  )
}

// Returns a violation for each required effect that an entry lacked when it was left.
pub fn judge_exit(
  context: Context,
  tracker: Tracker,
  entered: Place,
  at: Place,
) -> List<Violation> {
  proved require tracker.is_running(entered.task)

  Set.of(context.requires).filter_map(effect => {
    if tracker.is_fulfilled(entered, context.name, effect) { return none }
    Violation { rule: :omitted, effect, context: context.name, at, origin: Origin.own(entered) }
  })
}

// The claims above are written in these terms.

spec fn breaks(rule: Rule, context: Context, tracker: Tracker, task: Str, effect: Str) -> Bool {
  match rule {
    :forbidden => context.forbids.has(effect) and tracker.is_inside(task, context.name)
    :outside => context.required_for.has(effect) and not tracker.is_inside(task, context.name)
    :omitted => false
  }
}

// The task itself has an open entry into an exemption that names the effect and suits the context.
spec fn is_covered(policy: Policy, tracker: Tracker, task: Str, effect: Str, context: Str) -> Bool {
  any exemption in policy.exemptions {
    exemption.allows.has(effect)
      and (if exemption.only_for is some(contexts) { contexts.has(context) } else { true })
      and any number: Int { tracker.open(task, exemption.name, number) is not none }
  }
}
