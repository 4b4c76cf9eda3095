// Keeps up two indexes, which save time and change no answer. A load's ranking finds its oldest
// open entry for an effect. A crowded task's lenders find each entry's first way for a handoff.

part of holdings

// If more of a task's cargoes than this have several ways of a scope, they're worth indexing.
const few_cargoes = 4

// Spares an effect from looking at every way of the task's loads.
pub fn Holdings.prepare_for_effect(edit self, tracker: Tracker, task: Str) {
  claim @follows_like(old self, tracker) by { follows_tidying(old self, self, tracker) }

  @rank_loads(tracker, task)
}

// Spares a spawn or a submit from looking at ways that have ended, or at the same entry's in many
// cargoes.
pub fn Holdings.prepare_for_handoff(
  edit self,
  tracker: Tracker,
  task: Str,
  inheritance: Inheritance,
) {
  claim @follows_like(old self, tracker)

  if @is_crowded(task) {
    @index_passed_scopes(tracker, task, inheritance)
  } else {
    spec before = self
    @trim_passed_loads(tracker, task, inheritance)
    proof follows_tidying(before, self, tracker)
  }
}

fn Holdings.is_crowded(self, task: Str) -> Bool {
  holder = @holders.get(task) else return false
  if holder.by_arrival.size <= few_cargoes { return false }

  var count = 0
  for _, cargo in holder.by_arrival {
    if cargo.any((_, load) => load.ways.size > 1) { count += 1 }
    if count > few_cargoes { return true }
  }

  false
}

fn Holdings.index_passed_scopes(edit self, tracker: Tracker, task: Str, inheritance: Inheritance) {
  claim @follows_like(old self, tracker)

  passed = @scopes(task).filter(scope => inheritance.has_scope(scope))

  // Each job will be asked whether it has the exemption, just as it is for an effect.
  if passed.any(scope => inheritance.exemptions.has(scope)) { @prepare_for_effect(tracker, task) }
  for scope in passed { @update_lenders(tracker, task, scope) }
}

fn Holdings.update_lenders(edit self, tracker: Tracker, task: Str, scope: Str) {
  claim every history: History {
    every now: Int {
      if tracker.has_entries_of(history, now) and (old self).follows(history, now) {
        @follows(history, now)
      }
    }
  } by {
    view = View { history, task, scope, now }
    is_in_view(old self, view)
    prove if (old self).lenders(task, scope) is some(index) { index.fits(view) }
    prove if @lenders(task, scope) is some(index) { index.fits(view) }
  }

  arrivals = @arrivals(task)
  edit holder = @holders.get(task) else return
  holder.lenders
    .get_or_insert_by(scope, () => Lenders.new())
    .update(holder.by_arrival, arrivals, tracker, scope)
  prove @has_same_cargoes(old self) and @has_same_effects(old self)
  prove every other: Text {
    every name: Text {
      (other == task and name == scope)
        or identical(@lenders(other, name), (old self).lenders(other, name))
    }
  }
}

fn Holdings.rank_loads(edit self, tracker: Tracker, task: Str) {
  claim @has_tidied(old self, tracker)

  edit holder = @holders.get(task) else return
  spec before = holder.by_arrival
  for _, edit cargo in holder.by_arrival { rank_cargo(edit cargo, tracker) }
  prove every arrival: Int {
    is_rest_of(holder.by_arrival.get(arrival), before.get(arrival), tracker)
  }

  prove @has_tidied_cargoes_of(old self, task, tracker)
}

fn rank_cargo(edit cargo: Cargo, tracker: Tracker) {
  claim is_rest_of(cargo, old cargo, tracker)

  for scope, edit load in cargo { load.rank(tracker, scope) }
}

fn Holdings.trim_passed_loads(edit self, tracker: Tracker, task: Str, inheritance: Inheritance) {
  claim @has_tidied(old self, tracker)

  edit holder = @holders.get(task) else return
  spec before = holder.by_arrival
  for _, edit cargo in holder.by_arrival { trim_cargo(edit cargo, tracker, inheritance) }
  prove every arrival: Int {
    is_rest_of(holder.by_arrival.get(arrival), before.get(arrival), tracker)
  }

  prove @has_tidied_cargoes_of(old self, task, tracker)
}

// The handoff will read every way of a load that it passes on, so it can afford to drop those that
// have ended. Any other load is only ranked, which frees its ways once they have all ended.
fn trim_cargo(edit cargo: Cargo, tracker: Tracker, inheritance: Inheritance) {
  claim is_rest_of(cargo, old cargo, tracker)

  for scope, edit load in cargo {
    if inheritance.has_scope(scope) {
      load.drop_ended_ways(tracker, scope)
    } else {
      load.rank(tracker, scope)
    }
  }
}
