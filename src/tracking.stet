// Reconstructs which tasks are running, and which scopes each of them is in.

import ./entries { Entries, Entry }
import ./events { Place }

type Task { scopes: Map<Text, Entries> = Map() }

pub type Tracker { running: Map<Text, Task> = Map() }

pub data OpenScope { scope: Text, entry: Entry }

// Why a task is in a context.
pub data Origin { entered: Place }

pub fn Tracker.new() -> Tracker { Tracker {} }

pub fn Tracker.is_running(self, task: Str) -> Bool { @running.has(task) }

// Begins a task that's in no scope, in place of any that had its name.
pub fn Tracker.start(edit self, task: Str) { @running[task] = Task {} }

pub fn Tracker.end(edit self, task: Str) { @running.swap_remove(task) }

// The entry's task has to be running.
pub fn Tracker.enter(edit self, scope: Str, take entry: Entry) {
  @running[entry.at.task].scopes.get_or_insert_by(scope, () => Entries.new()).enter(entry)
}

// Closes the task's latest entry with this scope and key and returns it, if there is one.
pub fn Tracker.leave(edit self, task: Str, scope: Str, key: Str) -> Entry? {
  edit entries = try @running[task].scopes.get(scope)
  entries.leave(key)
}

// Returns the oldest entry that keeps a running task in the context, or none if it's outside.
pub fn Tracker.origin(self, task: Str, context: Str) -> Origin? {
  entries = try @running[task].scopes.get(context)
  Origin { entered: (try entries.oldest()).at }
}

pub fn Tracker.task_names(self) -> List<Text> { @running.keys() }

// Returns the entries that the task made and hasn't left. One that isn't running has none.
pub fn Tracker.open_scopes(self, task: Str) -> List<OpenScope> {
  var open = List<OpenScope>()
  state = @running.get(task) else return open
  for scope, entries in state.scopes {
    for entry in entries.list() { open.push(OpenScope { scope, entry }) }
  }

  open
}
