// Decides which of a policy's rules an event breaks, from what's in force when it happens.

import ./events { Place }
import ./histories { History }
import ./holdings { Holdings }
import ./jobs { Jobs }
import ./origins { Origin }
import ./policies { Context, Policy, is_required }
import ./rules { Clause, Rules, is_clause, is_permit }
import ./tracking { Credit, Tracker }
import ./violations { Breach, Rule, Violation, breach_of }
import ./sources

// Looking up this many contexts and exemptions takes about as long as picking out a task's.
const few_rules = 8

// Returns the effect's rules, perhaps without those of the scopes that the task isn't in.
pub fn rules_for(
  take all: Frozen<Rules>,
  tracker: Tracker,
  holdings: Holdings,
  task: Str,
) -> Frozen<Rules> {
  claim every policy: Policy {
    every effect: Text {
      if (old all).are_of(policy, effect) {
        suffice(result.value, policy, effect, tracker, holdings, task)
      }
    }
  }

  if not are_worth_narrowing(all.value, tracker, holdings, task) { return all }
  Frozen.of(all.within(tracker.scopes(task) + holdings.scopes(task)))
}

// A context is looked for in each of the task's cargoes, but most exemptions aren't.
fn are_worth_narrowing(all: Rules, tracker: Tracker, holdings: Holdings, task: Str) -> Bool {
  if max(all.local_contexts(), all.permits.size) <= few_rules { return false }
  usual = few_rules + tracker.scope_count(task)
  all.local_contexts() > usual or all.permits.size > usual + holdings.cargo_count(task)
}

// Returns what a running task violates by performing an effect, in the order of the contexts.
pub fn judge_effect(
  policy: ProofOnly<Policy>,
  rules: Rules,
  tracker: Tracker,
  jobs: Jobs,
  holdings: Holdings,
  effect: Str,
  at: Place,
) -> List<Violation> {
  proved require policy.is_valid(),
    suffice(rules, policy, effect, tracker, holdings, at.task),
    tracker.is_running(at.task)

  // Nothing is reported falsely.
  claim every violation in result {
    violation.effect == effect
      and violation.at == at
      and not is_covered(policy, tracker, jobs, holdings, at.task, effect, violation.context)
      and any context in policy.contexts {
        context.name == violation.context
          and breaks(violation.rule, context, tracker, holdings, at.task, effect)
      }
  }

  // Nothing is missed, unless an exemption covers it.
  claim every context in policy.contexts {
    every rule: Rule {
      if breaks(rule, context, tracker, holdings, at.task, effect)
          and not is_covered(policy, tracker, jobs, holdings, at.task, effect, context.name) {
        any violation in result { violation.context == context.name and violation.rule == rule }
      }
    }
  }

  // An effect is at most one violation for each context, even if it's both forbidden and outside.
  claim every j in 0..result.size {
    every i in 0..j { result[i].context != result[j].context }
  }

  claim are_distinct(result)
  claim every violation in result {
    violation.origin
      == if violation.rule is :forbidden {
        holdings.origin(tracker, at.task, violation.context)
      } else {
        none
      }
  }

  claim every history: History {
    if history.policy == policy
        and history.has_event(:effect(effect), at)
        and tracker.follows(history, at.number - 1)
        and jobs.has_runs_of(history, at.number - 1)
        and holdings.follows(history, at.number - 1) {
      is_verdict(result, history, at.number)
    }
  } by {
    // The tracker and the history agree on what's exempt.
    prove every exemption in policy.exemptions {
      if not policy.lists(exemption.name) {
        history.has_open_entry(at.task, exemption.name, at.number - 1)
          == history.has_entered(at.task, exemption.name, at.number - 1)
      }
    } by {
      policies.passed_only_if_listed(policy, exemption)
      sources.stays_with_its_task(history, at.task, exemption.name, at.number - 1)
    }

    prove every context: Text {
      is_covered(policy, tracker, jobs, holdings, at.task, effect, context)
        == history.is_exempt(at.task, effect, context, at.number - 1)
    }

    prove every violation in result { history.has_breach(breach_of(violation)) }
    prove every violation in result { history.explains(violation) }

    // Whatever the history calls a breach here is one that the claims above say isn't missed.
    prove every breach: Breach {
      if breach.number == at.number and history.has_breach(breach) {
        breach.effect == effect
          and not is_covered(policy, tracker, jobs, holdings, at.task, effect, breach.context)
          and any context in policy.contexts {
            context.name == breach.context
              and breaks(breach.rule, context, tracker, holdings, at.task, effect)
          }
      }
    }
  }

  var found = List<Violation>()
  for context, clause in rules.clauses {
    invariant every violation in found {
      not _rest.has(violation.context)
        and rules.clauses.get(violation.context) is some(each)
        and violation_of(violation.context, each, tracker, holdings, effect, at) == violation
        and not is_exempt(rules, tracker, jobs, holdings, at.task, violation.context)
    }

    invariant every name, each in rules.clauses {
      if not _rest.has(name)
          and violation_of(name, each, tracker, holdings, effect, at) is some(violation)
          and not is_exempt(rules, tracker, jobs, holdings, at.task, name) {
        found.has(violation)
      }
    }

    invariant every j in 0..found.size {
      every i in 0..j { found[i].context != found[j].context }
    }

    violation = violation_of(context, clause, tracker, holdings, effect, at) else continue
    if not is_exempt(rules, tracker, jobs, holdings, at.task, context) { found.push(violation) }
  }

  prove every context: Text {
    is_exempt(rules, tracker, jobs, holdings, at.task, context)
      == is_covered(policy, tracker, jobs, holdings, at.task, effect, context)
  }

  found
}

fn violation_of(
  context: Str,
  clause: Clause,
  tracker: Tracker,
  holdings: Holdings,
  effect: Str,
  at: Place,
) -> Violation? {
  proved require tracker.is_running(at.task)

  if clause.forbids and holdings.origin(tracker, at.task, context) is some(origin) {
    return Violation { rule: :forbidden, effect, context, at, origin }
  }

  if clause.required_for and not holdings.has_open_entry(tracker, at.task, context) {
    return Violation { rule: :outside, effect, context, at, origin: none }
  }

  none
}

fn is_exempt(
  rules: Rules,
  tracker: Tracker,
  jobs: Jobs,
  holdings: Holdings,
  task: Str,
  context: Str,
) -> Bool {
  proved require tracker.is_running(task)

  claim every policy: Policy {
    every effect: Text {
      if suffice(rules, policy, effect, tracker, holdings, task) {
        result == is_covered(policy, tracker, jobs, holdings, task, effect, context)
      }
    }
  }

  // Looking through the task's jobs takes time, and only a listed exemption can be in one.
  rules.permits.any((name, permit) => {
    permit.lifts(context)
      and if permit.is_listed {
        holdings.has_exemption(tracker, jobs, task, name)
      } else {
        tracker.has_entered(task, name)
      }
  })
}

// Returns a violation for each required effect that an entry lacked when it was left.
pub fn judge_exit(
  context: Context,
  tracker: Tracker,
  entered: Place,
  at: Place,
) -> List<Violation> {
  proved require tracker.is_running(entered.task)

  claim are_distinct(result)
  claim every violation in result {
    violation.rule is :omitted
      and violation.context == context.name
      and violation.at == at
      and violation.origin == Origin.own(entered)
  }

  claim every effect: Text {
    credit = Credit { task: entered.task, context: context.name, number: entered.number, effect }
    (any violation in result { violation.effect == effect })
      == (context.requires.has(effect) and not tracker.is_credited(credit))
  }

  required = Set.of(context.requires).into_list()
  var found = List<Violation>()
  for index, effect in required {
    // An effect that the policy lists twice is still one violation.
    invariant are_distinct(found)
    invariant every name: Text {
      credit = Credit {
        task: entered.task,
        context: context.name,
        number: entered.number,
        effect: name,
      }

      (any violation in found { violation.effect == name })
        == (required[..index].has(name) and not tracker.is_credited(credit))
    }

    if tracker.has_credit(entered, context.name, effect) { continue }
    origin = Origin.own(entered)
    found.push(Violation { rule: :omitted, effect, context: context.name, at, origin })
  }

  found
}

// The claims above are written in these terms.

// The rules say what the policy does of the effect, but may leave out scopes that the task lacks.
pub spec fn suffice(
  rules: Rules,
  policy: Policy,
  effect: Str,
  tracker: Tracker,
  holdings: Holdings,
  task: Str,
) -> Bool {
  rules.are_declared_by(policy)
    and (every context in policy.contexts {
      is_clause(rules.clauses.get(context.name), context, effect)
        or (not rules.clauses.has(context.name)
          and not context.required_for.has(effect)
          and holdings.lacks(tracker, task, context.name))
    })
    and every exemption in policy.exemptions {
      is_permit(rules.permits.get(exemption.name), policy, exemption, effect)
        or (not rules.permits.has(exemption.name) and holdings.lacks(tracker, task, exemption.name))
    }
}

spec fn breaks(
  rule: Rule,
  context: Context,
  tracker: Tracker,
  holdings: Holdings,
  task: Str,
  effect: Str,
) -> Bool {
  is_forbidden =
    context.forbids.has(effect) and holdings.origin(tracker, task, context.name) is not none
  match rule {
    :forbidden => is_forbidden
    :outside => context.required_for.has(effect)
      and not holdings.has_open_entry(tracker, task, context.name)
      and not is_forbidden
    :omitted => false
  }
}

// The task has an open entry, its own or inherited, into an exemption that names the effect and
// suits the context.
spec fn is_covered(
  policy: Policy,
  tracker: Tracker,
  jobs: Jobs,
  holdings: Holdings,
  task: Str,
  effect: Str,
  context: Str,
) -> Bool {
  any exemption in policy.exemptions {
    exemption.allows.has(effect)
      and (if exemption.only_for is some(contexts) { contexts.has(context) } else { true })
      and if policy.lists(exemption.name) {
        holdings.has_exemption(tracker, jobs, task, exemption.name)
      } else {
        any number: Int { tracker.open(task, exemption.name, number) is not none }
      }
  }
}

pub spec fn are_distinct(violations: [Violation]) -> Bool {
  every j in 0..violations.size {
    every i in 0..j { breach_of(violations[i]) != breach_of(violations[j]) }
  }
}

// Whether these are just the violations of the event `now`.
pub spec fn is_verdict(violations: [Violation], history: History, now: Int) -> Bool {
  are_distinct(violations)
    and (every violation in violations {
      violation.at.number == now
        and history.has_breach(breach_of(violation))
        and history.explains(violation)
    })
    and every breach: Breach {
      if breach.number == now and history.has_breach(breach) {
        any violation in violations { breach_of(violation) == breach }
      }
    }
}
