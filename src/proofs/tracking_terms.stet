// The terms in which the tracker's claims are written.

part of tracking

pub spec fn Tracker.is_inside(self, task: Str, scope: Str) -> Bool {
  @kept(task, scope) is not none or @shares_any(task, scope)
}

pub spec fn Tracker.shares_any(self, task: Str, scope: Str) -> Bool {
  any number: Int { @shares(task, scope, number) }
}

// The task has no entry into the scope, and has inherited none.
pub spec fn Tracker.lacks(self, task: Str, scope: Str) -> Bool {
  @heritage(task, scope) is none and every number: Int { @open(task, scope, number) is none }
}

spec fn Tracker.keeps_inside(self, heritage: Heritage, scope: Str) -> Bool {
  heritage.for_life is not none or any number: Int { @borrows(heritage, scope, number) }
}

// What a spawn hands down is in force from the start, and comes from no later event.
spec fn Tracker.is_sound(self, heritage: Heritage, scope: Str, spawn: Spawn) -> Bool {
  @keeps_inside(heritage, scope) and heritage.lineage.spawn.value == spawn
}

// The entry that the task made at the event with this number, if it's still open.
pub spec fn Tracker.open(self, task: Str, scope: Str, number: Int) -> Entry? {
  opaque

  claim if result is some(entry) {
    entry.at.task == task and entry.at.number == number and @is_running(task)
  }

  (try (try @running.get(task)).scopes.get(scope)).open(number)
}

// Every open entry and every heritage comes from an event before the one with this number.
pub spec fn Tracker.is_before(self, number: Int) -> Bool {
  every task: Text {
    every scope: Text {
      (every entry: Int {
        if @open(task, scope, entry) is not none { entry < number }
      })
        and if @heritage(task, scope) is some(heritage) {
          heritage.lineage.spawn.at.number < number
        } else {
          true
        }
    }
  }
}

pub spec fn Tracker.has_same_entries(self, before: Tracker) -> Bool {
  every task: Text {
    every scope: Text {
      every number: Int {
        @open(task, scope, number) == before.open(task, scope, number)
      }
    }
  }
}

spec fn Tracker.has_closed_all(self, before: Tracker, ended: Str) -> Bool {
  every task: Text {
    every scope: Text {
      every number: Int {
        @open(task, scope, number)
          == if task == ended { none } else { before.open(task, scope, number) }
      }
    }
  }
}

spec fn Tracker.has_changed_one(
  self,
  before: Tracker,
  changed: Str,
  at: Place,
  entry: Entry?,
) -> Bool {
  every task: Text {
    every scope: Text {
      every number: Int {
        is_changed = task == at.task and scope == changed and number == at.number
        @open(task, scope, number)
          == if is_changed { entry } else { before.open(task, scope, number) }
      }
    }
  }
}

pub spec fn Tracker.has_tasks_of(self, history: History, now: Int) -> Bool {
  every task: Text { @is_running(task) == history.is_running(task, now) }
}

pub spec fn Tracker.has_entries_of(self, history: History, now: Int) -> Bool {
  (every task: Text {
    every scope: Text {
      every number: Int {
        if @open(task, scope, number) is some(entry) {
          history.is_open(number, now) and history.has_event(:enter(scope, entry.key), entry.at)
        }
      }
    }
  })
    and every number: Int {
      if history.is_open(number, now) {
        history.event(number) is some(event)
          and event.action is :enter(scope, _)
          and @open(event.task, scope, number) is not none
      }
    }
}

// `left` was the task's latest open entry with this scope and key, and only it has been closed.
pub spec fn Tracker.has_left(
  self,
  before: Tracker,
  task: Str,
  scope: Str,
  key: Str,
  left: Entry?,
) -> Bool {
  (every number: Int {
    if before.open(task, scope, number) is some(entry) and entry.key == key {
      left is some(latest) and number <= latest.at.number
    }
  })
    and if left is some(entry) {
      entry.key == key
        and before.open(task, scope, entry.at.number) == entry
        and @has_changed_one(before, scope, entry.at, none)
    } else {
      @has_same_entries(before)
    }
}

spec fn Tracker.heritage(self, task: Str, scope: Str) -> Heritage? {
  opaque

  claim if result is not none { @is_running(task) }

  (try @running.get(task)).inherited.get(scope)
}

spec fn Tracker.lends(self, loan: Loan, scope: Str, number: Int) -> Bool {
  @open(loan.spawn.at.task, scope, number) is not none and number < loan.spawn.at.number
}

spec fn Tracker.borrows(self, heritage: Heritage, scope: Str, number: Int) -> Bool {
  any loan in heritage.loans { @lends(loan, scope, number) }
}

// Whether the entry is an open one into the scope, which the task made or inherited.
spec fn Tracker.shares(self, task: Str, scope: Str, number: Int) -> Bool {
  @open(task, scope, number) is not none
    or (@heritage(task, scope) is some(heritage) and @borrows(heritage, scope, number))
}

// The oldest entry into the scope that the task has for life.
spec fn Tracker.kept(self, task: Str, scope: Str) -> Place? {
  (try (try @heritage(task, scope)).for_life).entered
}

// Whether this is the oldest of the entries that keep the task in the scope.
spec fn Tracker.is_oldest(self, entered: Place, task: Str, scope: Str) -> Bool {
  (every number: Int {
    if @shares(task, scope, number) { entered.number <= number }
  })
    and if @kept(task, scope) is some(kept) {
      entered == kept
    } else {
      @shares(task, scope, entered.number)
        and @open(entered.task, scope, entered.number)?.at == entered
    }
}

// What a task has for life is oldest, then come each loan's entries in turn, and then its own.
pub spec fn Tracker.is_ordered(self) -> Bool {
  every task: Text {
    every scope: Text {
      if @heritage(task, scope) is some(heritage) {
        @is_in_order(heritage, scope) and @fits_lineage(heritage, scope) and every number: Int {
          if @open(task, scope, number) is not none { heritage.lineage.spawn.at.number < number }
        }
      }
    }
  }
}

spec fn Tracker.is_in_order(self, heritage: Heritage, scope: Str) -> Bool {
  @lend_in_turn(heritage.loans, scope)
    and if heritage.for_life is some(origin) {
      origin.entered.number < heritage.lineage.spawn.at.number and every number: Int {
        if @borrows(heritage, scope, number) { origin.entered.number <= number }
      }
    } else {
      true
    }
}

spec fn Tracker.lend_in_turn(self, loans: [Loan], scope: Str) -> Bool {
  every earlier in loans {
    every later in loans {
      every number: Int {
        if earlier.spawn.at.number < later.spawn.at.number and @lends(later, scope, number) {
          earlier.spawn.at.number < number
        }
      }
    }
  }
}

// A child borrows every entry that its parent shares, and may keep the oldest for life.
spec fn Tracker.is_bequest(
  self,
  heritage: Heritage,
  spawn: Spawn,
  scope: Str,
  is_for_life: Bool,
) -> Bool {
  parent = spawn.at.task
  if not @is_ordered() { return true }

  heritage.lineage.spawn.value == spawn
    and heritage.lineage.earlier == @heritage(parent, scope)?.lineage
    and @is_in_order(heritage, scope)
    and @fits_lineage(heritage, scope)
    and (every number: Int {
      @borrows(heritage, scope, number) == @shares(parent, scope, number)
    })
    and (heritage.for_life is not none) == (is_for_life or @kept(parent, scope) is not none)
    and if heritage.for_life is some(origin) {
      @is_oldest(origin.entered, parent, scope)
    } else {
      true
    }
}

pub spec fn Tracker.has_same_heritages(self, before: Tracker) -> Bool {
  every task: Text {
    every scope: Text {
      identical(@heritage(task, scope), before.heritage(task, scope))
    }
  }
}

// Nothing has changed, except that tasks may have forgotten loans or heritages that had ended.
pub spec fn Tracker.has_dropped_loans(self, before: Tracker) -> Bool {
  @has_same_entries(before)
    and @has_same_credits(before)
    and (every task: Text { @is_running(task) == before.is_running(task) })
    and every task: Text {
      every scope: Text {
        if before.heritage(task, scope) is some(whole) {
          if @heritage(task, scope) is some(rest) {
            before.is_rest_of(rest, whole, scope)
          } else {
            not before.keeps_inside(whole, scope)
          }
        } else {
          @heritage(task, scope) is none
        }
      }
    }
}

spec fn Tracker.is_rest_of(self, rest: Heritage, whole: Heritage, scope: Str) -> Bool {
  identical(rest.lineage, whole.lineage)
    and identical(rest.for_life, whole.for_life)
    and (every loan in rest.loans { whole.loans.has(loan) })
    and every loan in whole.loans {
      every number: Int {
        if @lends(loan, scope, number) { rest.loans.has(loan) }
      }
    }
}

// The task has no open entries, and nothing about any other task has changed.
spec fn Tracker.has_replaced(self, before: Tracker, replaced: Str) -> Bool {
  @has_closed_all(before, replaced)
    and @has_dropped_credits(before, replaced)
    and every task: Text {
      every scope: Text {
        task == replaced or identical(@heritage(task, scope), before.heritage(task, scope))
      }
    }
}

pub spec fn Tracker.has_reset(self, before: Tracker, task: Str) -> Bool {
  @has_replaced(before, task) and every scope: Text { @heritage(task, scope) is none }
}

pub spec fn Tracker.has_spawned(
  self,
  before: Tracker,
  spawn: Spawn,
  inheritance: Inheritance,
) -> Bool {
  @has_replaced(before, spawn.child) and every scope: Text {
    if @heritage(spawn.child, scope) is some(heritage) {
      inheritance.passes(scope)
        and before.is_bequest(heritage, spawn, scope, inheritance.for_life.has(scope))
    } else {
      not (inheritance.passes(scope) and before.is_inside(spawn.at.task, scope))
    }
  }
}

spec fn Tracker.has_shares_of(self, history: History, now: Int) -> Bool {
  every task: Text {
    every scope: Text {
      every number: Int {
        @shares(task, scope, number) == history.shares(task, scope, number, now)
      }
    }
  }
}

spec fn Tracker.has_kept_of(self, history: History, now: Int) -> Bool {
  every task: Text {
    every scope: Text {
      is_oldest_kept(@kept(task, scope), history, task, scope, now)
    }
  }
}

spec fn is_oldest_kept(kept: Place?, history: History, task: Str, scope: Str, now: Int) -> Bool {
  (every number: Int {
    if history.keeps(task, scope, number, now) { kept is some(oldest) and oldest.number <= number }
  })
    and if kept is some(at) {
      history.has_place(at) and history.keeps(task, scope, at.number, now)
    } else {
      true
    }
}

// Whether the tracker has each task in just the scopes that the history does.
pub spec fn Tracker.follows(self, history: History, now: Int) -> Bool {
  opaque

  claim if result { @has_entries_of(history, now) }

  @has_entries_of(history, now)
    and @is_ordered()
    and @has_shares_of(history, now)
    and @has_kept_of(history, now)
    and @has_routes_of(history, now)
}

// That a task's entry with this number, if it has one, has had an effect.
pub data Credit { task: Text, context: Text, number: Int, effect: Text }

pub spec fn Tracker.is_credited(self, credit: Credit) -> Bool {
  opaque

  claim if result { @is_running(credit.task) }

  @running.get(credit.task) is some(state)
    and state.credited_before.get((credit.context, credit.effect)) is some(limit)
    and credit.number < limit
}

pub spec fn Tracker.has_same_credits(self, before: Tracker) -> Bool {
  every credit: Credit { @is_credited(credit) == before.is_credited(credit) }
}

spec fn Tracker.has_dropped_credits(self, before: Tracker, task: Str) -> Bool {
  every credit: Credit {
    @is_credited(credit) == (credit.task != task and before.is_credited(credit))
  }
}

// Whether an effect at this place counts for the credit's entry.
pub spec fn Tracker.earns(self, at: Place, credit: Credit) -> Bool {
  (credit.task == at.task and credit.number < at.number)
    or (@is_running(credit.task)
      and @heritage(at.task, credit.context) is some(heritage)
      and any loan in heritage.loans { stands_for(loan, credit) })
}

spec fn stands_for(loan: Loan, credit: Credit) -> Bool {
  credit.task == loan.spawn.at.task and credit.number < loan.spawn.at.number
}

// An open entry has the credit just if it's due. Any other has none that isn't due.
pub spec fn Tracker.has_settled(self, credit: Credit, is_due: Bool) -> Bool {
  if @open(credit.task, credit.context, credit.number) is not none {
    @is_credited(credit) == is_due
  } else {
    is_due or not @is_credited(credit)
  }
}

spec fn Tracker.lists_loans_as_credited(self, task: Str, context: Str, effect: Str) -> Bool {
  @running.get(task) is some(state) and state.credited_loans.has((context, effect))
}

// What `credited_loans` lists really has been credited to each entry that the task borrows.
spec fn Tracker.has_credited_loans(self) -> Bool {
  every task: Text {
    every credit: Credit {
      if @lists_loans_as_credited(task, credit.context, credit.effect)
          and @open(credit.task, credit.context, credit.number) is not none
          and @heritage(task, credit.context) is some(heritage)
          and any loan in heritage.loans { stands_for(loan, credit) } {
        @is_credited(credit)
      }
    }
  }
}

pub spec fn Tracker.has_same_scopes(self, before: Tracker) -> Bool {
  @has_same_entries(before)
    and @has_same_heritages(before)
    and every task: Text { @is_running(task) == before.is_running(task) }
}

// It has credited an effect in these contexts, and changed nothing else.
pub spec fn Tracker.has_credited(
  self,
  before: Tracker,
  contexts: [Text],
  effect: Str,
  at: Place,
) -> Bool {
  @has_same_scopes(before) and every credit: Credit {
    is_earned =
      credit.effect == effect and contexts.has(credit.context) and before.earns(at, credit)
    @has_settled(credit, before.is_credited(credit) or is_earned)
  }
}

// An open entry is credited with a required effect just if it has had it, and no later entry is.
pub spec fn Tracker.has_credits_of(self, history: History, now: Int) -> Bool {
  every credit: Credit {
    (if @is_credited(credit) { credit.number < now } else { true })
      and if @open(credit.task, credit.context, credit.number) is not none
          and is_required(history.policy.contexts, credit.context, credit.effect) {
            @is_credited(credit)
              == history.has_had(credit.context, credit.number, credit.effect, now)
          } else {
            true
          }
  }
}

// The spawns that passed the scope to the task since the entry with this number.
spec fn Tracker.route(self, task: Str, scope: Str, number: Int) -> [Spawn] {
  spawns_since(@heritage(task, scope)?.lineage, number)
}

// What's kept for life came by the heritage's lineage, and a lent entry's route begins with its
// loan.
spec fn Tracker.fits_lineage(self, heritage: Heritage, scope: Str) -> Bool {
  (every loan in heritage.loans {
    every number: Int {
      if @lends(loan, scope, number) {
        spawns_since(heritage.lineage, number).first() == loan.spawn.value
      }
    }
  })
    and if heritage.for_life is some(origin) {
      origin.has_route(spawns_since(heritage.lineage, origin.entered.number))
    } else {
      true
    }
}

spec fn Tracker.has_routes_of(self, history: History, now: Int) -> Bool {
  opaque

  every task: Text {
    every scope: Text {
      every number: Int {
        if is_direct(history, task, scope, number, now) {
          @route(task, scope, number) == history.spawns(task, number, now)
        }
      }
    }
  }
}

pub spec fn is_direct(history: History, task: Str, scope: Str, entry: Int, now: Int) -> Bool {
  history.shares(task, scope, entry, now) or history.keeps(task, scope, entry, now)
}

// Whether an entry into the scope was made at just this place, and is still open.
pub spec fn Tracker.is_open_at(self, at: Place, scope: Str) -> Bool {
  @open(at.task, scope, at.number)?.at == at
}

// These ways lend just the open entries that the task made or inherited, each by its route.
spec fn Tracker.are_ways_of(self, ways: [Way], task: Str, scope: Str) -> Bool {
  every at: Place {
    if @is_open_at(at, scope) {
      is_borrowed = @heritage(task, scope) is some(heritage) and any loan in heritage.loans {
        loan.spawn.at.task == at.task and @lends(loan, scope, at.number)
      }

      (any way in ways { way.lends(at.task, at.number) }) == (at.task == task or is_borrowed)
        and every way in ways {
          if way.lends(at.task, at.number) {
            way.origin(at).has_route(@route(task, scope, at.number))
          }
        }
    }
  }
}
