// Keeps a task's rankings and indexes up to date, so that its next event is quick.

part of holdings

// If more of a task's cargoes than this have several ways of a scope, they're worth indexing.
const few_cargoes = 4

// Readies the task's loads for a handoff, so that it needn't look at ways that have ended, or at
// the same entry's in many cargoes.
pub fn Holdings.prepare(edit self, tracker: Tracker, task: Str, inheritance: Inheritance) {
  claim every history: History {
    every now: Int {
      if tracker.has_entries_of(history, now) and (old self).follows(history, now) {
        @follows(history, now)
      }
    }
  }

  is_crowded = @is_crowded(task)
  indexed = if is_crowded {
    @scopes(task).filter(scope => inheritance.has_scope(scope))
  } else {
    []
  }

  if not is_crowded {
    @refresh(tracker, task, passing: inheritance)
  } else if indexed.any(scope => inheritance.exemptions.has(scope)) {
    @refresh(tracker, task, passing: none)  // Each job will be asked whether it has the exemption.
  }

  prove every history: History {
    every now: Int {
      if tracker.has_entries_of(history, now) and (old self).follows(history, now) {
        @follows(history, now)
      }
    }
  } by {
    follows_refresh(old self, self, tracker, history, now)
  }

  for scope in indexed { @update_lenders(tracker, task, scope) }
}

fn Holdings.is_crowded(self, task: Str) -> Bool {
  holder = @holders.get(task) else return false
  if holder.by_arrival.size <= few_cargoes { return false }

  var count = 0
  for _, cargo in holder.by_arrival {
    if cargo.any((_, load) => load.ways.size > 1) { count += 1 }
    if count > few_cargoes { return true }
  }

  false
}

fn Holdings.update_lenders(edit self, tracker: Tracker, task: Str, scope: Str) {
  claim every history: History {
    every now: Int {
      if tracker.has_entries_of(history, now) and (old self).follows(history, now) {
        @follows(history, now)
      }
    }
  } by {
    view = View { history, task, scope, now }
    is_in_view(old self, view)
    prove if (old self).lenders(task, scope) is some(index) { index.fits(view) }
    prove if @lenders(task, scope) is some(index) { index.fits(view) }
  }

  arrivals = @arrivals(task)
  edit holder = @holders.get(task) else return
  holder.lenders
    .get_or_insert_by(scope, () => Lenders.new())
    .update(holder.by_arrival, arrivals, tracker, scope)
  prove @has_same_cargoes(old self) and @has_same_effects(old self)
  prove every other: Text {
    every name: Text {
      (other == task and name == scope)
        or identical(@lenders(other, name), (old self).lenders(other, name))
    }
  }
}

// Refreshes the task's loads, but only drops the ended ways of any that are about to be passed on.
pub fn Holdings.refresh(edit self, tracker: Tracker, task: Str, passing: read Inheritance?) {
  claim @has_refreshed(old self, tracker)

  edit holder = @holders.get(task) else return
  spec before = holder.by_arrival
  for _, edit cargo in holder.by_arrival { refresh_cargo(edit cargo, tracker, passing) }
  prove every arrival: Int {
    is_rest_of(holder.by_arrival.get(arrival), before.get(arrival), tracker)
  }

  prove every other: Text {
    every arrival: Int {
      if other == task {
        is_rest_of(@cargo(other, arrival), (old self).cargo(other, arrival), tracker)
      } else {
        identical(@cargo(other, arrival), (old self).cargo(other, arrival))
      }
    }
  }
}

fn refresh_cargo(edit cargo: Cargo, tracker: Tracker, passing: read Inheritance?) {
  claim is_rest_of(cargo, old cargo, tracker)

  for scope, edit load in cargo {
    if passing is some(inheritance) and inheritance.has_scope(scope) {
      load.drop_ended_ways(tracker, scope)
    } else {
      load.refresh(tracker, scope)
    }
  }
}
