// Reconstructs which tasks are running, and which scopes each of them is in.

import ./entries { Entries, Entry }
import ./events { Place }
import ./origins { Lineage, Origin, Spawn }
import ./policies { Inheritance }

type Task {
  scopes: Map<Text, Entries> = Map(),      // Its own entries.
  inherited: Map<Text, Heritage> = Map(),  // By context. It's fixed when the task is spawned.

  // For a context and an effect, the task's open entries with a lower number have had that effect.
  fulfilled_before: Map<(Text, Text), Int> = Map(),
}

// What a task got of one context from its ancestors.
type Heritage {
  lineage: Frozen<Lineage>,
  for_life: Origin?,  // If there is one, it's older than any entry that's open for this task.
  loans: List<Loan>,  // Oldest first.
}

// A loan is an ancestor's spawn, and stands for the entries that the ancestor had open at the time.
// It's in force while one of those is still open.
type Loan = Frozen<Lineage>

pub type Tracker { running: Map<Text, Task> = Map() }
  // Each task has only the entries that it made.
  claim every task, state in @running {
    every _, entries in state.scopes {
      every number: Int {
        if entries.open(number) is some(entry) { entry.at.task == task }
      }
    }
  }

  // Only an entry or a spawn puts a task in a context.
  claim every pub method except [enter, spawn] {
    every task: Text {
      every context: Text {
        if @is_inside(task, context) { (old self).is_inside(task, context) }
      }
    }
  }

  claim every pub method except [enter, spawn] {
    every number: Int {
      if (old self).is_before(number) { @is_before(number) }
    }
  }

pub data OpenScope { scope: Text, entry: Entry }

pub fn Tracker.new() -> Tracker {
  claim every task: Text { not result.is_running(task) }
  claim result.is_before(0)

  Tracker {}
}

pub fn Tracker.is_running(self, task: Str) -> Bool { @running.has(task) }

// Begins a task that's in no scope, in place of any that had its name.
pub fn Tracker.start(edit self, task: Str) {
  claim @is_running(task)
  claim every context: Text { not @is_inside(task, context) }

  @running[task] = Task {}
}

// Begins the child of a running task, in place of any task that had the child's name.
pub fn Tracker.spawn(edit self, spawn: Spawn, inheritance: Inheritance) {
  proved require @is_running(spawn.at.task)

  claim every context: Text {
    if @is_inside(spawn.child, context) {
      inheritance.passes(context) and (old self).is_inside(spawn.at.task, context)
    }
  }

  claim every context: Text {
    if (old self).is_before(spawn.at.number)
        and not (old self).is_running(spawn.child)
        and inheritance.passes(context)
        and (old self).is_inside(spawn.at.task, context) {
      @is_inside(spawn.child, context)
    }
  }

  claim every other: Text {
    every context: Text {
      if other != spawn.child and @is_inside(other, context) {
        (old self).is_inside(other, context)
      }
    }
  }

  claim if (old self).is_before(spawn.at.number) { @is_before(spawn.at.number + 1) }

  var inherited = Map<Text, Heritage>()
  passed = inheritance.while_open + inheritance.for_life
  for index, context in passed {
    invariant every name, heritage in inherited {
      inheritance.passes(name)
        and @is_inside(spawn.at.task, name)
        and @is_sound(heritage, name, spawn)
    }

    invariant every name in passed[..index] {
      if @is_inside(spawn.at.task, name) { inherited.has(name) }
    }

    is_for_life = inheritance.for_life.has(context)
    if @bequest(spawn, context, is_for_life) is some(heritage) { inherited[context] = heritage }
  }

  @running[spawn.child] = Task { inherited }
}

// Returns what the parent hands down of a context, or none if it isn't in it.
fn Tracker.bequest(self, spawn: Spawn, context: Str, is_for_life: Bool) -> Heritage? {
  proved require @is_running(spawn.at.task)

  claim (result is not none) == @is_inside(spawn.at.task, context)
  claim if result is some(heritage) { @is_sound(heritage, context, spawn) }

  parent = spawn.at.task
  origin = try @origin(parent, context)
  received = @running[parent].inherited.get(context)
  lineage = Frozen.of(Lineage { spawn, earlier: received?.lineage })

  var loans = List<Loan>()
  if received is some(heritage) {
    loans = heritage.loans.filter(loan => @lent(loan, context) is not none)
  }

  if @oldest_entry(parent, context) is not none { loans.push(lineage) }

  // What the parent has for life, its child has for life too, since the child does part of its
  // work.
  lasts = is_for_life or (received is some(heritage) and heritage.for_life is not none)
  Heritage { lineage, for_life: if lasts { origin.passed_down(lineage) } else { none }, loans }
}

pub fn Tracker.end(edit self, task: Str) { @running.swap_remove(task) }

pub fn Tracker.enter(edit self, scope: Str, take entry: Entry) {
  proved require @is_running(entry.at.task), @is_before(entry.at.number)

  spec at = (old entry).at

  claim @is_inside(at.task, scope)

  // An entry reaches no task that's already running, not even a child that inherited the context.
  claim every task: Text {
    every context: Text {
      if (old self).is_before(at.number) and (task != at.task or context != scope) {
        @is_inside(task, context) == (old self).is_inside(task, context)
      }
    }
  }

  claim if (old self).is_before(at.number) { @is_before(at.number + 1) }

  @running[entry.at.task].scopes.get_or_insert_by(scope, () => Entries.new()).enter(entry)
}

// Closes the task's latest entry with this scope and key and returns it, if there is one.
pub fn Tracker.leave(edit self, task: Str, scope: Str, key: Str) -> Entry? {
  proved require @is_running(task)

  claim if result is some(left) {
    left.key == key and (old self).open(task, scope, left.at.number) == left
  }

  claim every number: Int {
    if (old self).open(task, scope, number) is some(entry) and entry.key == key {
      result is some(left) and number <= left.at.number
    }
  }

  // Any other entry stays open, and keeps the task inside.
  claim every number: Int {
    if (old self).open(task, scope, number) is not none and result?.at.number != number {
      @open(task, scope, number) == (old self).open(task, scope, number) and @is_inside(task, scope)
    }
  }

  edit entries = try @running[task].scopes.get(scope)
  entries.leave(key)
}

// Credits an effect to every open entry into the context that the effect's task has or inherited.
pub fn Tracker.fulfill(edit self, context: Str, effect: Str, at: Place) {
  proved require @is_running(at.task)

  @running[at.task].fulfill_before(at.number, context, effect)

  heritage = @running[at.task].inherited.get(context) else return
  for loan in copy heritage.loans {
    edit lender = @running.get(loan.spawn.at.task) else continue
    lender.fulfill_before(loan.spawn.at.number, context, effect)
  }
}

fn Task.fulfill_before(edit self, number: Int, context: Str, effect: Str) {
  edit limit = @fulfilled_before.get_or_insert((context, effect), number)
  limit = max(limit, number)
}

// Whether an entry that's open, or was left just now, has been credited with the effect.
pub fn Tracker.is_fulfilled(self, entered: Place, context: Str, effect: Str) -> Bool {
  proved require @is_running(entered.task)

  limit = @running[entered.task].fulfilled_before.get((context, effect)) else return false
  entered.number < limit
}

// Whether the task itself has entered the scope, and is still in it.
pub fn Tracker.has_entered(self, task: Str, scope: Str) -> Bool {
  claim result == any number: Int { @open(task, scope, number) is not none }

  @oldest_entry(task, scope) is not none
}

// Returns the oldest entry that keeps a running task in the context, or none if it's outside.
pub fn Tracker.origin(self, task: Str, context: Str) -> Origin? {
  proved require @is_running(task)

  claim (result is not none) == @is_inside(task, context)

  if @running[task].inherited.get(context) is some(heritage) {
    if heritage.for_life is some(origin) { return origin }
    for loan in heritage.loans {
      entry = @lent(loan, context) else continue
      return Origin.own(entry.at).passed_down(loan).passed_down(heritage.lineage)
    }
  }

  Origin.own((try @oldest_entry(task, context)).at)
}

// Returns the oldest of a loan's entries that's still open. If the lender has ended and another
// task has its name, that task's entries are all too late to count.
fn Tracker.lent(self, loan: Loan, context: Str) -> read Entry? {
  entry = try @oldest_entry(loan.spawn.at.task, context)
  if entry.at.number < loan.spawn.at.number { entry } else { none }
}

fn Tracker.oldest_entry(self, task: Str, scope: Str) -> read Entry? {
  (try (try @running.get(task)).scopes.get(scope)).oldest()
}

pub fn Tracker.task_names(self) -> List<Text> { @running.keys() }

// Returns the entries that the task made and hasn't left. One that isn't running has none.
pub fn Tracker.open_scopes(self, task: Str) -> List<OpenScope> {
  var open = List<OpenScope>()
  state = @running.get(task) else return open
  for scope, entries in state.scopes {
    for entry in entries.list() { open.push(OpenScope { scope, entry }) }
  }

  open
}

// The claims above are written in these terms.

pub spec fn Tracker.is_inside(self, task: Str, context: Str) -> Bool {
  state = @running.get(task) else return false
  if @has_entered(task, context) { return true }
  state.inherited.get(context) is some(heritage) and @keeps_inside(heritage, context)
}

spec fn Tracker.keeps_inside(self, heritage: Heritage, context: Str) -> Bool {
  heritage.for_life is not none or any loan in heritage.loans { @lent(loan, context) is not none }
}

// What a spawn hands down is in force from the start, and comes from no later event.
spec fn Tracker.is_sound(self, heritage: Heritage, context: Str, spawn: Spawn) -> Bool {
  if not @is_before(spawn.at.number) { return true }
  @keeps_inside(heritage, context)
    and every loan in heritage.loans { loan.spawn.at.number <= spawn.at.number }
}

// The entry that the task made at the event with this number, if it's still open.
pub spec fn Tracker.open(self, task: Str, scope: Str, number: Int) -> Entry? {
  (try (try @running.get(task)).scopes.get(scope)).open(number)
}

// Every open entry and every loan comes from an event before the one with this number.
pub spec fn Tracker.is_before(self, number: Int) -> Bool {
  every _, state in @running {
    (every _, entries in state.scopes {
      every later: Int {
        if later >= number { entries.open(later) is none }
      }
    })
      and every _, heritage in state.inherited {
        every loan in heritage.loans { loan.spawn.at.number < number }
      }
  }
}
