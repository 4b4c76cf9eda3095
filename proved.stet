// What a clean report must never hide. These claims only count a trace's events, so they would
// catch a mistake that the auditor shared with src/histories.stet.

part src/proofs/counting

import ./auditor { Action, Event, Fault, Place, Policy, Problem, audit }
import ./src/histories { History }
import ./src/violations { Breach }

// How many more times the task has entered the scope with this key than it has left it.
spec fn depth(trace: [Event], task: Str, scope: Str, key: Str) -> Int {
  trace.count(event => event.task == task and event.action == :enter(scope, key))
    - trace.count(event => event.task == task and event.action == :exit(scope, key))
}

// No exit comes before its entry, and every entry is left by the end of its task and of the trace.
pub proof fn a_clean_trace_is_balanced(
  policy: Policy,
  trace: List<Event>,
  task: Text,
  scope: Text,
  key: Text,
  index: Size,
) {
  require audit(policy, trace) returns report and report.is_clean()
  claim depth(trace, task, scope, key) == 0
  claim if trace.get(index) is some(event) {
    open = depth(trace[..index], task, scope, key)
    if event.task == task and event.action is :end { open == 0 } else { open >= 0 }
  }

  history = History { policy, events: trace }
  depth_counts_entries(history, task, scope, key, trace.size)
  prove every entry in 1..=trace.size {
    not is_open_as(history, task, scope, key, entry, trace.size)
  } by {
    rule_out(history, :open_at_trace_end(scope, key), entry, trace.size)
  }

  if trace.get(index) is some(event) {
    depth_counts_entries(history, task, scope, key, index)
    if history.ends(index + 1, task) {
      ends_with_nothing_open(history, task, scope, key, index + 1)
    }
  }
}

spec fn has_declared_name(event: Event, policy: Policy) -> Bool {
  match event.action {
    :spawn(_, name) | :submit(_, name) => policy.inheritances.any(each => each.name == name)
    :enter(name, _) | :exit(name, _) => policy.contexts.any(each => each.name == name)
      or policy.exemptions.any(each => each.name == name)
    :effect(name) => policy.effects.has(name)
    :start | :end | :run(_) | :done(_) => true
  }
}

pub proof fn a_clean_trace_has_declared_names(policy: Policy, trace: List<Event>, index: Size) {
  require audit(policy, trace) returns report and report.is_clean()
  require index < trace.size
  claim has_declared_name(trace[index], policy)

  history = History { policy, events: trace }
  names_are_declared(history, index + 1)
}

// The task has entered an exemption that names the effect more often than it has left it.
spec fn is_excused(policy: Policy, trace: [Event], task: Str, effect: Str) -> Bool {
  any exemption in policy.exemptions {
    exemption.allows.has(effect) and any key: Text { depth(trace, task, exemption.name, key) > 0 }
  }
}

// A task that has entered a context more often than it has left it can only get away with a
// forbidden effect if the same is true of an exemption that names the effect.
pub proof fn a_clean_trace_has_its_exemptions(
  policy: Policy,
  trace: List<Event>,
  index: Size,
  effect: Text,
  context: Text,
  key: Text,
) {
  require audit(policy, trace) returns report and report.is_clean()
  require index < trace.size,
    trace[index].action == :effect(effect),
    policy.forbids(context, effect)
  require depth(trace[..index], trace[index].task, context, key) > 0
  claim is_excused(policy, trace[..index], trace[index].task, effect)

  history = History { policy, events: trace }
  task = trace[index].task
  depth_counts_entries(history, task, context, key, index)
  prove every entry: Int {
    if is_open_as(history, task, context, key, entry, index) {
      history.is_in_force(task, context, entry, index)
    }
  } by {
    own_entry_reaches(history, task, context, entry, index)
  }

  prove not history.has_breach(Breach { number: index + 1, rule: :forbidden, effect, context })
  prove every entry: Int {
    if history.is_open(entry, index)
        and history.event(entry) is some(event)
        and event.task == task
        and event.action is :enter(scope, other) {
      depth(trace[..index], task, scope, other) > 0
    }
  } by {
    open_entry_has_depth(history, entry, index)
  }
}

// Once every entry into a context has been left, as after a commit, an effect that needs the
// context takes an exemption, whatever its task has inherited.
pub proof fn a_clean_trace_has_its_contexts(
  policy: Policy,
  trace: List<Event>,
  index: Size,
  effect: Text,
  context: Text,
) {
  require audit(policy, trace) returns report and report.is_clean()
  require index < trace.size,
    trace[index].action == :effect(effect),
    policy.confines(context, effect)
  require every task: Text {
    every key: Text { depth(trace[..index], task, context, key) <= 0 }
  }

  claim is_excused(policy, trace[..index], trace[index].task, effect)

  history = History { policy, events: trace }
  prove not history.has_breach(Breach { number: index + 1, rule: :forbidden, effect, context })
  prove not history.has_breach(Breach { number: index + 1, rule: :outside, effect, context })
  prove every entry: Int {
    if history.is_open(entry, index)
        and history.event(entry) is some(event)
        and event.action is :enter(scope, key) {
      depth(trace[..index], event.task, scope, key) > 0
    }
  } by {
    open_entry_has_depth(history, entry, index)
  }
}
