// Why a tracker that agrees with a history still does after the next event.

part of tracking

proof fn entries_after_end(before: Tracker, after: Tracker, history: History, now: Int, task: Str) {
  require before.has_entries_of(history, now - 1), after.has_closed_all(before, task)
  require history.ends(now, task)
  claim after.has_entries_of(history, now)
}

proof fn entries_after_enter(
  before: Tracker,
  after: Tracker,
  history: History,
  scope: Str,
  entry: Entry,
) {
  require before.has_entries_of(history, entry.at.number - 1)
  require after.has_changed_one(before, scope, entry.at, entry)
  require history.has_event(:enter(scope, entry.key), entry.at),
    history.policy.declares_scope(scope)
  claim after.has_entries_of(history, entry.at.number)
}

proof fn matching_entries(before: Tracker, history: History, scope: Str, key: Str, at: Place) {
  require before.has_entries_of(history, at.number - 1), history.has_event(:exit(scope, key), at)
  claim every number: Int {
    (history.is_open(number, at.number - 1) and history.matches(number, at.number))
      == (before.open(at.task, scope, number) is some(entry) and entry.key == key)
  }
}

proof fn entries_after_exit(
  before: Tracker,
  after: Tracker,
  history: History,
  now: Int,
  scope: Str,
  left: Entry,
) {
  require before.has_entries_of(history, now - 1),
    after.has_changed_one(before, scope, left.at, none)
  require history.has_event(:enter(scope, left.key), left.at), history.leaves(now, left.at.number)
  claim after.has_entries_of(history, now)

  prove every number: Int {
    history.is_open(number, now) == (history.is_open(number, now - 1) and number != left.at.number)
  }
}

proof fn entries_after_nothing(before: Tracker, after: Tracker, history: History, now: Int) {
  require before.has_entries_of(history, now - 1), after.has_same_entries(before)
  require history.moves_no_task(now)
  claim after.has_entries_of(history, now)

  prove every number: Int {
    history.is_open(number, now) == history.is_open(number, now - 1)
  }
}

pub proof fn still_follows(tracker: Tracker, history: History, now: Int) {
  require tracker.follows(history, now - 1), history.moves_no_task(now)
  claim tracker.follows(history, now)

  entries_after_nothing(tracker, tracker, history, now)
}

pub proof fn follows_exit(
  before: Tracker,
  after: Tracker,
  history: History,
  scope: Str,
  key: Str,
  at: Place,
  left: Entry?,
) {
  require before.follows(history, at.number - 1), history.has_event(:exit(scope, key), at)
  require after.has_left(before, at.task, scope, key, left)
  claim after.follows(history, at.number)
  claim if left is some(entry) {
    history.leaves(at.number, entry.at.number) and history.has_event(:enter(scope, key), entry.at)
  } else {
    history.moves_no_task(at.number)
  }

  matching_entries(before, history, scope, key, at)
  if left is some(entry) {
    entries_after_exit(before, after, history, at.number, scope, entry)
  } else {
    entries_after_nothing(before, after, history, at.number)
  }
}
