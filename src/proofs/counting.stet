// Why, in a trace with no faults, entries less exits is the number of entries that are open.

part of proved

spec fn is_faultless(history: History) -> Bool {
  every fault: Fault { not history.has_fault(fault) }
}

spec fn is_open_as(
  history: History,
  task: Str,
  scope: Str,
  key: Str,
  entry: Int,
  now: Int,
) -> Bool {
  history.is_open(entry, now)
    and history.event(entry) is some(event)
    and event.task == task
    and event.action == :enter(scope, key)
}

// How many of the events up to `last` are such open entries.
spec fn open_count(history: History, task: Str, scope: Str, key: Str, last: Int, now: Int) -> Int {
  decreases last
  claim result >= 0
  claim (result > 0) == any entry in 1..=last { is_open_as(history, task, scope, key, entry, now) }

  if last < 1 { return 0 }
  earlier = open_count(history, task, scope, key, last - 1, now)
  if is_open_as(history, task, scope, key, last, now) { earlier + 1 } else { earlier }
}

spec fn fault_at(history: History, problem: Problem, number: Size) -> Fault {
  require history.event(number) is not none

  event = history.events[number - 1]
  Fault { problem, at: Place { number, task: event.task, site: event.site } }
}

proof fn rule_out(history: History, problem: Problem, number: Size, now: Size) {
  require is_faultless(history), 1 <= number <= now <= history.events.size
  claim not history.has_fault(fault_at(history, problem, number))
  claim not history.reveals(now, fault_at(history, problem, number))
}

proof fn names_are_declared(history: History, now: Size) {
  require is_faultless(history), 1 <= now <= history.events.size
  claim has_declared_name(history.events[now - 1], history.policy)

  action = history.events[now - 1].action
  if action is :spawn(_, name) | :submit(_, name) {
    rule_out(history, :unknown_inheritance(name), now, now)
  }

  if action is :enter(name, _) | :exit(name, _) {
    rule_out(history, :unknown_scope(name), now, now)
  }

  if action is :effect(name) { rule_out(history, :unknown_effect(name), now, now) }
}

proof fn ends_with_nothing_open(history: History, task: Text, scope: Text, key: Text, now: Size) {
  require is_faultless(history), history.ends(now, task)
  claim every entry in 1..now { not is_open_as(history, task, scope, key, entry, now - 1) } by {
    rule_out(history, :open_at_task_end(scope, key), entry, now)
  }
}

// `left` is the one such entry that the event closes, or 0 if it closes none.
proof fn closes_one(
  history: History,
  task: Text,
  scope: Text,
  key: Text,
  last: Size,
  now: Size,
  left: Int,
) {
  require last < now, left == 0 or is_open_as(history, task, scope, key, left, now - 1)
  require every entry in 1..now {
    is_open_as(history, task, scope, key, entry, now)
      == (entry != left and is_open_as(history, task, scope, key, entry, now - 1))
  }

  claim open_count(history, task, scope, key, last, now)
    == open_count(history, task, scope, key, last, now - 1) - if 1 <= left <= last { 1 } else { 0 }

  if last > 0 { closes_one(history, task, scope, key, last - 1, now, left) }
}

// The latest such entry up to `last`, or 0.
spec fn latest_open(history: History, task: Str, scope: Str, key: Str, last: Int, now: Int) -> Int {
  decreases last
  claim result == 0 or (1 <= result <= last and is_open_as(history, task, scope, key, result, now))
  claim every entry in 1..=last {
    if is_open_as(history, task, scope, key, entry, now) { entry <= result }
  }

  if last < 1 { return 0 }
  if is_open_as(history, task, scope, key, last, now) { return last }
  latest_open(history, task, scope, key, last - 1, now)
}

proof fn depth_counts_entries(history: History, task: Text, scope: Text, key: Text, now: Size) {
  require is_faultless(history), now <= history.events.size
  claim depth(history.events[..now], task, scope, key)
    == open_count(history, task, scope, key, now, now)

  if now == 0 { return }
  depth_counts_entries(history, task, scope, key, now - 1)
  names_are_declared(history, now)
  if history.ends(now, task) { ends_with_nothing_open(history, task, scope, key, now) }

  event = history.events[now - 1]
  if event.task == task and event.action == :exit(scope, key) {
    rule_out(history, :unmatched_exit(scope, key), now, now)
    left = latest_open(history, task, scope, key, now - 1, now - 1)

    closes_one(history, task, scope, key, now - 1, now, left)
  } else {
    closes_one(history, task, scope, key, now - 1, now, 0)
  }
}

proof fn open_entry_has_depth(history: History, entry: Int, now: Size) {
  require is_faultless(history), now <= history.events.size, history.is_open(entry, now)
  claim history.event(entry) is some(event)
    and event.action is :enter(scope, key)
    and depth(history.events[..now], event.task, scope, key) > 0

  if history.event(entry) is some(event) and event.action is :enter(scope, key) {
    depth_counts_entries(history, event.task, scope, key, now)
  }
}

proof fn own_entry_reaches(history: History, task: Text, scope: Text, entry: Int, now: Size) {
  require history.is_open(entry, now),
    history.event(entry)?.task == task,
    now <= history.events.size
  claim history.reaches(task, scope, entry, now)

  if entry < now { own_entry_reaches(history, task, scope, entry, now - 1) }
}

// In a trace with no faults, only an exit closes an entry.
proof fn stays_open(
  history: History,
  task: Text,
  scope: Text,
  key: Text,
  entry: Int,
  from: Size,
  now: Size,
) {
  require is_faultless(history), from <= now <= history.events.size
  require is_open_as(history, task, scope, key, entry, from)
  require every i in from..now {
    history.events[i].task != task or history.events[i].action != :exit(scope, key)
  }

  claim history.is_open(entry, now)

  if from == now { return }
  stays_open(history, task, scope, key, entry, from, now - 1)
  if history.ends(now, task) { ends_with_nothing_open(history, task, scope, key, now) }
}
