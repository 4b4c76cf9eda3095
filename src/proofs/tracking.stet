// Why a tracker that agrees with a history still does after the next event.

part of tracking

proof fn entries_after_end(before: Tracker, after: Tracker, history: History, now: Int, task: Str) {
  require before.has_entries_of(history, now - 1), after.has_closed_all(before, task)
  require history.ends(now, task)
  claim after.has_entries_of(history, now)
}

proof fn entries_after_enter(
  before: Tracker,
  after: Tracker,
  history: History,
  scope: Str,
  entry: Entry,
) {
  require before.has_entries_of(history, entry.at.number - 1)
  require after.has_changed_one(before, scope, entry.at, entry)
  require history.has_event(:enter(scope, entry.key), entry.at),
    history.policy.declares_scope(scope)
  claim after.has_entries_of(history, entry.at.number)
}

proof fn matching_entries(before: Tracker, history: History, scope: Str, key: Str, at: Place) {
  require before.has_entries_of(history, at.number - 1), history.has_event(:exit(scope, key), at)
  claim every number: Int {
    (history.is_open(number, at.number - 1) and history.matches(number, at.number))
      == (before.open(at.task, scope, number) is some(entry) and entry.key == key)
  }
}

proof fn entries_after_exit(
  before: Tracker,
  after: Tracker,
  history: History,
  now: Int,
  scope: Str,
  left: Entry,
) {
  require before.has_entries_of(history, now - 1),
    after.has_changed_one(before, scope, left.at, none)
  require history.has_event(:enter(scope, left.key), left.at), history.leaves(now, left.at.number)
  claim after.has_entries_of(history, now)

  prove every number: Int {
    history.is_open(number, now) == (history.is_open(number, now - 1) and number != left.at.number)
  }
}

proof fn entries_after_nothing(before: Tracker, after: Tracker, history: History, now: Int) {
  require before.has_entries_of(history, now - 1), after.has_same_entries(before)
  require history.moves_no_task(now)
  claim after.has_entries_of(history, now)
}

pub proof fn still_follows(tracker: Tracker, history: History, now: Int) {
  require tracker.follows(history, now - 1), history.moves_no_task(now)
  claim tracker.follows(history, now)

  heritages_stay(tracker, tracker, history, now)
}

pub proof fn follows_exit(
  before: Tracker,
  after: Tracker,
  history: History,
  scope: Str,
  key: Str,
  at: Place,
  left: Entry?,
) {
  require before.follows(history, at.number - 1), history.has_event(:exit(scope, key), at)
  require after.has_left(before, at.task, scope, key, left), after.has_same_heritages(before)
  claim after.follows(history, at.number)
  claim if left is some(entry) {
    history.leaves(at.number, entry.at.number) and history.has_event(:enter(scope, key), entry.at)
  } else {
    history.moves_no_task(at.number)
  }

  matching_entries(before, history, scope, key, at)
  if left is some(entry) {
    entries_after_exit(before, after, history, at.number, scope, entry)
  } else {
    entries_after_nothing(before, after, history, at.number)
  }

  heritages_stay(before, after, history, at.number)
}

// Once an event has opened no entry, the same loans lend whichever entries are still open.
proof fn only_closes(before: Tracker, after: Tracker, history: History, now: Int) {
  require before.has_entries_of(history, now - 1), after.has_entries_of(history, now)
  require not history.is_open(now, now)
  claim every task: Text {
    every scope: Text {
      every number: Int {
        (after.open(task, scope, number) is not none)
          == (before.open(task, scope, number) is not none and history.is_open(number, now))
      }
    }
  }

  claim every heritage: Heritage {
    every scope: Text {
      every number: Int {
        after.borrows(heritage, scope, number)
          == (before.borrows(heritage, scope, number) and history.is_open(number, now))
      }
    }
  }

  claim every heritage: Heritage {
    every scope: Text {
      if before.is_in_order(heritage, scope) { after.is_in_order(heritage, scope) }
    }
  }

  claim every heritage: Heritage {
    every scope: Text {
      if before.fits_lineage(heritage, scope) { after.fits_lineage(heritage, scope) }
    }
  }
}

proof fn heritages_stay(before: Tracker, after: Tracker, history: History, now: Int) {
  require before.follows(history, now - 1), after.has_entries_of(history, now)
  require after.has_same_heritages(before), history.event(now) is not none
  require not history.is_open(now, now), every task: Text { not history.ends(now, task) }
  claim after.follows(history, now)

  only_closes(before, after, history, now)
  routes_after_event(before, after, history, now)
}

pub proof fn follows_enter(
  before: Tracker,
  after: Tracker,
  history: History,
  scope: Str,
  entry: Entry,
) {
  require before.follows(history, entry.at.number - 1), before.is_before(entry.at.number)
  require after.has_changed_one(before, scope, entry.at, entry), after.has_same_heritages(before)
  require history.has_event(:enter(scope, entry.key), entry.at),
    history.policy.declares_scope(scope)
  claim after.follows(history, entry.at.number)

  entries_after_enter(before, after, history, scope, entry)
  prove every task: Text {
    every name: Text {
      if before.heritage(task, name) is some(heritage) {
        heritage.lineage.spawn.at.number < entry.at.number
      }
    }
  }

  prove every task: Text {
    every name: Text {
      every number: Int {
        if before.heritage(task, name) is some(heritage) {
          after.borrows(heritage, name, number) == before.borrows(heritage, name, number)
        }
      }
    }
  }

  routes_after_event(before, after, history, entry.at.number)
}

pub proof fn follows_reset(before: Tracker, after: Tracker, history: History, now: Int, task: Str) {
  require before.follows(history, now - 1), after.has_reset(before, task), history.ends(now, task)
  require not (history.event(now)?.action is some(:spawn(_, name))
    and history.policy.declares_inheritance(name))
  claim after.follows(history, now)

  entries_after_end(before, after, history, now, task)
  only_closes(before, after, history, now)
  routes_after_event(before, after, history, now)
}

pub proof fn follows_late_start(
  before: Tracker,
  after: Tracker,
  history: History,
  now: Int,
  task: Str,
) {
  require before.follows(history, now), after.has_reset(before, task), not before.is_running(task)
  claim after.follows(history, now)

  follows_alike(before, after, history, now)
}

pub proof fn follows_alike(before: Tracker, after: Tracker, history: History, now: Int) {
  require before.follows(history, now),
    after.has_same_entries(before),
    after.has_same_heritages(before)
  claim after.follows(history, now)

  prove every task: Text {
    every scope: Text {
      every number: Int {
        after.shares(task, scope, number) == before.shares(task, scope, number)
      }
    }
  }
}

pub proof fn follows_drop(before: Tracker, after: Tracker, history: History, now: Int) {
  require before.follows(history, now), after.has_dropped_loans(before)
  claim after.follows(history, now)

  prove every task: Text {
    every scope: Text {
      every number: Int {
        after.shares(task, scope, number) == before.shares(task, scope, number)
      }
    }
  }
}

proof fn outside_has_nothing(tracker: Tracker, task: Str) {
  claim every scope: Text {
    if not tracker.is_inside(task, scope) {
      tracker.kept(task, scope) is none
        and every number: Int { not tracker.shares(task, scope, number) }
    }
  }
}

pub proof fn follows_spawn(
  before: Tracker,
  after: Tracker,
  history: History,
  spawn: Spawn,
  inheritance: Inheritance,
) {
  require before.follows(history, spawn.at.number - 1),
    after.has_spawned(before, spawn, inheritance)
  require history.has_event(:spawn(spawn.child, spawn.inheritance), spawn.at), spawn.run is none
  require inheritance.name == spawn.inheritance, history.policy.defines(inheritance)
  claim after.follows(history, spawn.at.number)

  now = spawn.at.number
  entries_after_end(before, after, history, now, spawn.child)
  only_closes(before, after, history, now)
  outside_has_nothing(before, spawn.at.task)
  prove every scope: Text {
    every number: Int {
      after.shares(spawn.child, scope, number)
        == (inheritance.passes(scope)
          and before.shares(spawn.at.task, scope, number)
          and history.is_open(number, now))
    }
  }

  prove every scope: Text {
    is_oldest_kept(after.kept(spawn.child, scope), history, spawn.child, scope, now)
  }

  prove every scope: Text {
    every number: Int {
      if is_direct(history, spawn.child, scope, number, now) {
        after.route(spawn.child, scope, number) == history.spawns(spawn.child, number, now)
      }
    }
  } by {
    route_grows(before, history, spawn, scope, number)
    prove after.route(spawn.child, scope, number)
      == before.route(spawn.at.task, scope, number) + [spawn]
  }

  routes_after_event(before, after, history, now)
}

// A child's loans are some of its parent's, and perhaps its own spawn.
proof fn loans_stay_in_turn(tracker: Tracker, loans: [Loan], lineage: Frozen<Lineage>, scope: Str) {
  spec spawn = lineage.spawn.value
  spec received = tracker.heritage(spawn.at.task, scope)

  require tracker.is_ordered(),
    tracker.is_before(spawn.at.number),
    lineage.earlier == received?.lineage
  require every loan in loans {
    loan.spawn.value == spawn
      or (received is some(heritage) and any each in heritage.loans { each.spawn == loan.spawn })
  }

  claim tracker.lend_in_turn(loans, scope)
  claim every loan in loans {
    every number: Int {
      if tracker.lends(loan, scope, number) {
        spawns_since(lineage, number).first() == loan.spawn.value
      }
    }
  }
}

pub proof fn earns_as_history(tracker: Tracker, history: History, at: Place) {
  require tracker.follows(history, at.number - 1), tracker.is_before(at.number)
  claim every credit: Credit {
    if tracker.open(credit.task, credit.context, credit.number) is not none {
      tracker.earns(at, credit)
        == history.shares(at.task, credit.context, credit.number, at.number - 1)
    }
  }

  claim every credit: Credit {
    if tracker.earns(at, credit) { credit.number < at.number }
  }

  prove every credit: Credit {
    if tracker.open(credit.task, credit.context, credit.number) is not none {
      tracker.earns(at, credit) == tracker.shares(at.task, credit.context, credit.number)
    }
  }
}

pub proof fn answers_as_history(tracker: Tracker, history: History, task: Str, now: Int) {
  require tracker.follows(history, now)
  claim every scope: Text {
    tracker.is_inside(task, scope) == any entry: Int { is_direct(history, task, scope, entry, now) }
  }

  claim every scope: Text {
    tracker.shares_any(task, scope) == any entry: Int { history.shares(task, scope, entry, now) }
  }

  claim every scope: Text {
    (any number: Int { tracker.open(task, scope, number) is not none })
      == history.has_entered(task, scope, now)
  }
}

proof fn routes_after_event(before: Tracker, after: Tracker, history: History, now: Int) {
  require before.has_routes_of(history, now - 1), history.event(now) is not none
  require after.has_entries_of(history, now), after.is_ordered()
  require every task: Text {
    every scope: Text {
      every number: Int {
        route = after.route(task, scope, number)
        if not history.ends(now, task) {
          route == before.route(task, scope, number)
        } else if is_direct(history, task, scope, number, now) {
          route == history.spawns(task, number, now)
        }
      }
    }
  }

  claim after.has_routes_of(history, now)
}

proof fn route_grows(before: Tracker, history: History, spawn: Spawn, scope: Str, number: Int) {
  spec now = spawn.at.number
  spec route = before.route(spawn.at.task, scope, number)

  require before.has_routes_of(history, now - 1),
    history.has_event(:spawn(spawn.child, spawn.inheritance), spawn.at)
  require is_direct(history, spawn.child, scope, number, now), spawn.run is none

  claim number < now, route + [spawn] == history.spawns(spawn.child, number, now)

  // The entry was in force for the parent, which therefore had a route.
  prove is_direct(history, spawn.at.task, scope, number, now - 1)
}

// The tracker's entries are at the places of the history's.
pub proof fn has_open_places(tracker: Tracker, history: History, scope: Str, now: Int) {
  require tracker.has_entries_of(history, now)
  claim every at: Place {
    tracker.is_open_at(at, scope) == sources.is_open_at(history, at, scope, now)
  }

  claim every entry: Int {
    if history.is_open(entry, now) and history.enters(entry, scope) {
      any at: Place { at.number == entry and tracker.is_open_at(at, scope) }
    }
  }
}

proof fn ways_as_history(
  tracker: Tracker,
  ways: [Way],
  history: History,
  task: Str,
  scope: Str,
  now: Int,
) {
  require tracker.follows(history, now), tracker.are_ways_of(ways, task, scope)
  claim Source.direct(task, now).has_ways(ways, history, scope, now)

  has_open_places(tracker, history, scope, now)
}
