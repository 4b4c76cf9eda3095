// Reconstructs which tasks are running, and which scopes each of them is in by its own entries and
// by spawns alone. What has passed through a job is in holdings.stet.
//
// A scope is a context or an exemption. The tracker treats them alike, since an exemption is passed
// on just as a context is while open.

part proofs/tracking_terms, proofs/tracking

import ./entries { Entries, Entry }
import ./events { Place }
import ./histories { History }
import ./origins { Lineage, Origin, Spawn, Way, spawns_since }
import ./policies { Inheritance, is_required }
import ./sources { Source }

// A task keeps room in this many scopes that it has left, since it's likely to enter them again.
const kept_scopes = 4

type Task {
  scopes: Map<Text, Entries> = Map(),      // Its own entries.
  inherited: Map<Text, Heritage> = Map(),  // By scope. Nothing is added after its spawn.

  // For a context and an effect, the task's open entries with a lower number have had that effect.
  credited_before: Map<(Text, Text), Int> = Map(),

  // The contexts and effects that it has already credited to every entry that it inherited.
  credited_loans: Set<(Text, Text)> = Set(),
}

// What a task got of one scope from its ancestors.
type Heritage {
  lineage: Frozen<Lineage>,
  for_life: Origin?,  // If there is one, it's older than any entry that's open for this task.
  loans: List<Loan>,  // Oldest first.
}
  claim every loan in @loans { loan.spawn.at.number <= @lineage.spawn.at.number }
  claim every j in 0..@loans.size {
    every i in 0..j { @loans[i].spawn.at.number < @loans[j].spawn.at.number }
  }

// A loan is an ancestor's spawn, and stands for the entries that the ancestor had open at the time.
// It's in force while one of those is still open.
type Loan = Frozen<Lineage>

pub type Tracker { running: Map<Text, Task> = Map() }
  // Each task has only the entries that it made.
  claim every task, state in @running {
    every _, entries in state.scopes {
      every number: Int {
        if entries.open(number) is some(entry) { entry.at.task == task }
      }
    }
  }

  claim @has_credited_loans()

  claim every pub method except [enter, spawn] {
    every number: Int {
      if (old self).is_before(number) { @is_before(number) }
    }
  }

  claim every pub method except [start, spawn, end] {
    every task: Text { @is_running(task) == (old self).is_running(task) }
  }

  claim every pub method except [start, spawn, end, prepare_for_handoff, prepare_for_effect] {
    @has_same_heritages(old self)
  }

  claim every pub method except [start, spawn, end, credit_effect, credit_before] {
    @has_same_credits(old self)
  }

pub data OpenScope { scope: Text, entry: Entry }

pub fn Tracker.new() -> Tracker {
  claim every task: Text { not result.is_running(task) }
  claim result.is_before(0)

  Tracker {}
}

pub fn Tracker.is_running(self, task: Str) -> Bool { @running.has(task) }

// Begins a task that's in no scope, in place of any that had its name.
pub fn Tracker.start(edit self, task: Str) {
  claim every other: Text {
    @is_running(other) == (other == task or (old self).is_running(other))
  }

  claim @has_reset(old self, task)
  claim every scope: Text { not @is_inside(task, scope) }

  @running[task] = Task {}
}

// Begins the child of a running task, in place of any task that had the child's name.
pub fn Tracker.spawn(edit self, spawn: Frozen<Spawn>, inheritance: Inheritance) {
  proved require @is_running(spawn.at.task), @is_before(spawn.at.number)

  claim every scope: Text {
    if @is_inside(spawn.child, scope) {
      inheritance.passes(scope) and (old self).is_inside(spawn.at.task, scope)
    }
  }

  claim every scope: Text {
    if (old self).is_before(spawn.at.number)
        and not (old self).is_running(spawn.child)
        and inheritance.passes(scope)
        and (old self).is_inside(spawn.at.task, scope) {
      @is_inside(spawn.child, scope)
    }
  }

  claim every other: Text {
    every scope: Text {
      if other != spawn.child and @is_inside(other, scope) { (old self).is_inside(other, scope) }
    }
  }

  claim if (old self).is_before(spawn.at.number) { @is_before(spawn.at.number + 1) }

  claim @has_spawned(old self, spawn.value, inheritance)
  claim every task: Text {
    @is_running(task) == (task == spawn.child or (old self).is_running(task))
  }

  var inherited = Map<Text, Heritage>()
  passed = inheritance.scopes()
  for index, scope in passed {
    invariant every name, heritage in inherited {
      inheritance.passes(name)
        and @is_inside(spawn.at.task, name)
        and @is_sound(heritage, name, spawn.value)
    }

    invariant every name, heritage in inherited {
      @is_bequest(heritage, spawn.value, name, inheritance.for_life.has(name))
    }

    invariant every name in passed[..index] {
      if @is_inside(spawn.at.task, name) { inherited.has(name) }
    }

    if @bequest(spawn, scope, inheritance) is some(heritage) { inherited[scope] = heritage }
  }

  spec given = inherited
  @running[spawn.child] = Task { inherited }
  prove every scope: Text { identical(@heritage(spawn.child, scope), given.get(scope)) }

  prove @has_replaced(old self, spawn.child)
}

// Returns what the parent hands down of a scope, or none if it isn't in it.
fn Tracker.bequest(self, spawn: Frozen<Spawn>, scope: Str, inheritance: Inheritance) -> Heritage? {
  proved require @is_running(spawn.at.task), @is_before(spawn.at.number)

  claim (result is not none) == @is_inside(spawn.at.task, scope)
  claim if result is some(heritage) { @is_sound(heritage, scope, spawn.value) }
  claim if result is some(heritage) {
    @is_bequest(heritage, spawn.value, scope, inheritance.for_life.has(scope))
  }

  parent = spawn.at.task
  origin = try @origin(parent, scope)
  received: read Heritage? = @running[parent].inherited.get(scope)
  lineage = Frozen.of(Lineage { spawn, earlier: received?.lineage })

  var loans = List<Loan>()
  if received is some(heritage) { loans = heritage.loans }
  if @oldest_entry(parent, scope) is not none { loans.push(lineage) }

  prove every number: Int {
    (any loan in loans { @lends(loan, scope, number) }) == @shares(parent, scope, number)
  }

  proof if @is_ordered() { loans_stay_in_turn(self, loans, lineage, scope) }

  // What the parent has for life, its child has for life too, since the child does part of its
  // work.
  lasts = inheritance.for_life.has(scope)
    or (received is some(heritage) and heritage.for_life is not none)
  Heritage { lineage, for_life: if lasts { origin.passed_down(lineage) } else { none }, loans }
}

// Forgets the task's ended loans of the scopes that it's about to pass on. Otherwise each of its
// children would get a copy of them.
pub fn Tracker.prepare_for_handoff(edit self, task: Str, inheritance: Inheritance) {
  proved require @is_running(task)

  claim @has_dropped_loans(old self)

  for scope in @running[task].inherited.keys() {
    invariant @has_dropped_loans(old self)

    if inheritance.has_scope(scope) { @drop_every_ended_loan(task, scope) }
  }
}

// This looks at every loan, which a handoff can afford, since it's about to copy them all.
fn Tracker.drop_every_ended_loan(edit self, task: Str, scope: Str) {
  proved require @is_running(task)

  claim @has_dropped_loans(old self)

  heritage = @running[task].inherited.get(scope) else return
  loans = heritage.loans.filter(loan => @lent(loan, scope) is not none)
  if loans.is_empty() and heritage.for_life is none {
    // No route can pass through its lineage now, which would otherwise grow with each descendant.
    @running[task].inherited.swap_remove(scope)
  } else {
    @running[task].inherited[scope].loans = loans
  }

  prove @has_same_entries(old self) and @has_same_credits(old self)
  prove @has_dropped_loans(old self)
}

// Lets `origin` find the task's oldest loan that's in force at once.
pub fn Tracker.prepare_for_effect(edit self, task: Str) {
  proved require @is_running(task)

  claim @has_dropped_loans(old self)

  for scope in @running[task].inherited.keys() {
    // Dropping the ended loans of one scope after another still drops no others.
    invariant @has_dropped_loans(old self)

    @drop_leading_ended_loans(task, scope)
  }
}

// This stops at the first loan that's in force. If an effect looked at the rest, as a handoff does,
// it would take time for each of its task's ancestors.
fn Tracker.drop_leading_ended_loans(edit self, task: Str, scope: Str) {
  proved require @is_running(task)

  claim @has_dropped_loans(old self)

  heritage = @running[task].inherited.get(scope) else return
  ended = heritage.loans.find_where(loan => @lent(loan, scope) is not none) else heritage.loans.size
  if ended == 0 { return }
  @running[task].inherited[scope].loans.remove_range(0, ended)
  prove @has_same_entries(old self) and @has_same_credits(old self)
  prove @has_dropped_loans(old self)
}

pub fn Tracker.end(edit self, task: Str) {
  claim every other: Text {
    @is_running(other) == (other != task and (old self).is_running(other))
  }

  claim @has_reset(old self, task)

  @running.swap_remove(task)
}

pub fn Tracker.enter(edit self, scope: Str, take entry: Entry) {
  proved require @is_running(entry.at.task), @is_before(entry.at.number)

  spec at = (old entry).at

  claim @is_inside(at.task, scope)
  claim @has_changed_one(old self, scope, at, old entry)

  // An entry reaches no task that's already running, not even a child that inherited the scope.
  claim every task: Text {
    every other: Text {
      if (old self).is_before(at.number) and (task != at.task or other != scope) {
        @is_inside(task, other) == (old self).is_inside(task, other)
      }
    }
  }

  claim if (old self).is_before(at.number) { @is_before(at.number + 1) }

  @running[entry.at.task].scopes.get_or_insert_by(scope, () => Entries.new()).enter(entry)
  prove @has_changed_one(old self, scope, at, old entry)
  prove @has_same_heritages(old self) and @has_same_credits(old self)
}

// Closes the task's latest entry with this scope and key and returns it, if there is one.
pub fn Tracker.leave(edit self, task: Str, scope: Str, key: Str) -> Entry? {
  proved require @is_running(task)

  claim @has_left(old self, task, scope, key, result)

  // Any other entry stays open, and keeps the task inside.
  claim every number: Int {
    if (old self).open(task, scope, number) is not none and result?.at.number != number {
      @open(task, scope, number) == (old self).open(task, scope, number) and @is_inside(task, scope)
    }
  }

  edit entries = try @running[task].scopes.get(scope)
  left = entries.leave(key)
  if entries.oldest() is none and @running[task].scopes.size > kept_scopes {
    @running[task].scopes.swap_remove(scope)
  }

  // Closing an entry takes no credit away from those that stay open.
  prove @has_left(old self, task, scope, key, left)
  prove @has_same_heritages(old self) and @has_same_credits(old self)
  left
}

// Credits an effect to every open entry into the context that the effect's task has or inherited.
pub fn Tracker.credit_effect(edit self, context: Str, effect: Str, at: Place) {
  proved require @is_running(at.task)

  claim @has_same_entries(old self)
  claim every credit: Credit {
    is_earned =
      credit.context == context and credit.effect == effect and (old self).earns(at, credit)
    @has_settled(credit, (old self).is_credited(credit) or is_earned)
  }

  @credit_before(at, context, effect)

  heritage = @running[at.task].inherited.get(context) else return
  if @running[at.task].credited_loans.has((context, effect)) { return }

  loans = copy heritage.loans
  for index, loan in loans {
    invariant @has_same_scopes(old self)
    invariant every credit: Credit {
      is_earned = (credit.task == at.task and credit.number < at.number)
        or (@is_running(credit.task) and any i in 0..index { stands_for(loans[i], credit) })
      @is_credited(credit)
        == ((old self).is_credited(credit)
          or (credit.context == context and credit.effect == effect and is_earned))
    }

    @credit_before(loan.spawn.at, context, effect)
  }

  @running[at.task].credited_loans.add((context, effect))
}

// Credits an effect to the entries that a task had made by this place, if it's still running.
pub fn Tracker.credit_before(edit self, at: Place, context: Str, effect: Str) {
  claim @has_same_scopes(old self)
  claim every credit: Credit {
    is_earned = credit.task == at.task and credit.number < at.number and @is_running(at.task)
    @is_credited(credit)
      == ((old self).is_credited(credit)
        or (credit.context == context and credit.effect == effect and is_earned))
  }

  edit state = @running.get(at.task) else return
  edit limit = state.credited_before.get_or_insert((context, effect), at.number)
  limit = max(limit, at.number)
}

// Whether an entry that's open, or was left just now, has been credited with the effect.
pub fn Tracker.has_credit(self, entered: Place, context: Str, effect: Str) -> Bool {
  proved require @is_running(entered.task)
  claim result
    == @is_credited(Credit { task: entered.task, context, number: entered.number, effect })

  limit = @running[entered.task].credited_before.get((context, effect)) else return false
  entered.number < limit
}

// Whether the task itself has entered the scope, and is still in it.
pub fn Tracker.has_entered(self, task: Str, scope: Str) -> Bool {
  claim result == any number: Int { @open(task, scope, number) is not none }

  @oldest_entry(task, scope) is not none
}

// Whether a running task made or inherited an entry into the scope that's still open.
pub fn Tracker.has_open_entry(self, task: Str, scope: Str) -> Bool {
  proved require @is_running(task)

  claim result == @shares_any(task, scope)

  if @has_entered(task, scope) { return true }
  heritage = @running[task].inherited.get(scope) else return false
  heritage.loans.any(loan => @lent(loan, scope) is not none)
}

// Returns the oldest entry that keeps a running task in the scope, or none if it's outside.
pub fn Tracker.origin(self, task: Str, scope: Str) -> Origin? {
  proved require @is_running(task)

  claim (result is not none) == @is_inside(task, scope)
  claim if result is some(origin) and @is_ordered() { @is_oldest(origin.entered, task, scope) }

  claim if result is some(origin) and @is_ordered() {
    origin.has_route(@route(task, scope, origin.entered.number))
  }

  claim every history: History {
    every now: Int {
      if @follows(history, now) {
        Source.direct(task, now).has_oldest(result, history, scope, :in_force, now)
      }
    }
  }

  if @running[task].inherited.get(scope) is some(heritage) {
    if heritage.for_life is some(origin) { return origin }
    for index, loan in heritage.loans {
      invariant every i in 0..index { @lent(heritage.loans[i], scope) is none }

      entry = @lent(loan, scope) else continue
      return Origin.own(entry.at).passed_down(loan).passed_down(heritage.lineage)
    }
  }

  Origin.own((try @oldest_entry(task, scope)).at)
}

// Returns the oldest of a loan's entries that's still open. If the lender has ended and another
// task has its name, that task's entries are all too late to count.
fn Tracker.lent(self, loan: Loan, scope: Str) -> read Entry? {
  claim if result is some(oldest) {
    @lends(loan, scope, oldest.at.number)
      and @open(loan.spawn.at.task, scope, oldest.at.number) == oldest
  }

  claim every number: Int {
    if @lends(loan, scope, number) { result is some(oldest) and oldest.at.number <= number }
  }

  @oldest_before(loan.spawn.at, scope)
}

// Returns the oldest open entry into the scope that a task had made by this place.
pub fn Tracker.oldest_before(self, at: Place, scope: Str) -> read Entry? {
  claim if result is some(oldest) {
    @open(at.task, scope, oldest.at.number) == oldest and oldest.at.number < at.number
  }

  claim every number: Int {
    if @open(at.task, scope, number) is not none and number < at.number {
      result is some(oldest) and oldest.at.number <= number
    }
  }

  entry = try @oldest_entry(at.task, scope)
  if entry.at.number < at.number { entry } else { none }
}

// Returns the number of the latest open entry into the scope that a task had made by this place.
pub fn Tracker.latest_before(self, at: Place, scope: Str) -> Int? {
  claim if result is some(latest) {
    @open(at.task, scope, latest) is not none and latest < at.number
  }

  claim every number: Int {
    if @open(at.task, scope, number) is not none and number < at.number {
      result is some(latest) and number <= latest
    }
  }

  (try (try @running.get(at.task)).scopes.get(scope)).latest_before(at.number)
}

// Returns the task's oldest open entry of its own with a number from `from` up to, but not, `to`.
pub fn Tracker.oldest_between(self, task: Str, scope: Str, from: Int, to: Int) -> read Entry? {
  claim if result is some(oldest) {
    @open(task, scope, oldest.at.number) == oldest and from <= oldest.at.number < to
  }

  claim every number in from..to {
    if @open(task, scope, number) is not none {
      result is some(oldest) and oldest.at.number <= number
    }
  }

  (try (try @running.get(task)).scopes.get(scope)).oldest_between(from, to)
}

// Returns the ways of the open entries that the task at this place made or inherited.
pub fn Tracker.ways(self, scope: Str, at: Place) -> List<Way> {
  proved require @is_running(at.task), @is_before(at.number)

  claim every way in result { way.lender.number <= at.number }
  claim if @is_ordered() { @are_ways_of(result, at.task, scope) }
  claim every history: History {
    now = at.number - 1
    if @follows(history, now) {
      Source.direct(at.task, now).has_ways(result, history, scope, now)
    }
  } by {
    ways_as_history(self, result, history, at.task, scope, at.number - 1)
  }

  var ways = List<Way>()
  if @running[at.task].inherited.get(scope) is some(heritage) {
    ways = heritage.loans.map(loan => Way.down(loan, heritage.lineage))
  }

  prove every task: Text {
    every number: Int {
      (any way in ways { way.lends(task, number) })
        == (@heritage(at.task, scope) is some(heritage) and any loan in heritage.loans {
          task == loan.spawn.at.task and number < loan.spawn.at.number
        })
    }
  }

  prove every way in ways { way.lender.number <= at.number }
  if @has_entered(at.task, scope) { ways.push(Way.own(at)) }
  ways
}

// Returns the oldest entry into the scope that a running task has inherited for life.
pub fn Tracker.for_life(self, task: Str, scope: Str) -> Origin? {
  proved require @is_running(task)

  claim result == (if @heritage(task, scope) is some(heritage) { heritage.for_life } else { none })
  claim every history: History {
    every now: Int {
      if @follows(history, now) {
        Source.direct(task, now).has_oldest(result, history, scope, :for_life, now)
      }
    }
  }

  (try @running[task].inherited.get(scope)).for_life
}

fn Tracker.oldest_entry(self, task: Str, scope: Str) -> read Entry? {
  claim if result is some(oldest) { @open(task, scope, oldest.at.number) == oldest }
  claim every number: Int {
    if @open(task, scope, number) is not none {
      result is some(oldest) and oldest.at.number <= number
    }
  }

  (try (try @running.get(task)).scopes.get(scope)).oldest()
}

// Returns every scope that the task made or inherited an entry into, and perhaps some that it's
// left.
pub fn Tracker.scopes(self, task: Str) -> List<Text> {
  claim every scope: Text { result.has(scope) or @lacks(task, scope) }

  state = @running.get(task) else return []
  state.scopes.keys() + state.inherited.keys()
}

// How many `scopes` would return.
pub fn Tracker.scope_count(self, task: Str) -> Int {
  state = @running.get(task) else return 0
  state.scopes.size + state.inherited.size
}

pub fn Tracker.task_names(self) -> List<Text> { @running.keys() }

// Returns the entries that the task made and hasn't left. One that isn't running has none.
pub fn Tracker.open_scopes(self, task: Str) -> List<OpenScope> {
  claim every each: OpenScope {
    result.has(each) == (@open(task, each.scope, each.entry.at.number) == each.entry)
  }

  var open = List<OpenScope>()
  state = @running.get(task) else return open
  for scope, entries in state.scopes {
    invariant every each: OpenScope {
      open.has(each)
        == (not _rest.has(each.scope)
          and @open(task, each.scope, each.entry.at.number) == each.entry)
    }

    spec before = open
    listed = entries.list()
    for index, entry in listed {
      invariant every each: OpenScope {
        open.has(each)
          == (before.has(each) or (each.scope == scope and listed[..index].has(each.entry)))
      }

      open.push(OpenScope { scope, entry })
    }
  }

  open
}
