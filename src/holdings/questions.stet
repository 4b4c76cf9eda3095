// Says which scopes a task is in, from what the tracker has and what jobs have brought.

part of holdings

// Returns the oldest entry that keeps a running task in the context, or none if it's outside. Its
// route is the first that's in force, and one that has no job comes before any that has.
pub fn Holdings.origin(self, tracker: Tracker, task: Str, context: Str) -> Origin? {
  proved require tracker.is_running(task)

  claim if @lacks(tracker, task, context) { result is none }
  claim every history: History {
    every now: Int {
      if @can_answer(tracker, history, context, now) {
        if result is some(origin) {
          history.is_origin(origin, task, context, now)
        } else {
          not history.is_inside(task, context, now)
        }
      }
    }
  } by {
    oldest_is_origin(self, result, history, task, context, @arrivals(task), now)
  }

  var oldest = tracker.origin(task, context)
  arrivals = @arrivals(task)
  for index, arrival in arrivals {
    invariant every history: History {
      every now: Int {
        if @can_answer(tracker, history, context, now) {
          up_to(task, true, arrivals, index, now)
            .has_oldest(oldest, history, context, :in_force, now)
        }
      }
    }

    spec before = oldest
    found = if @load(task, arrival, context) is some(load) {
      load.origin(tracker, context)
    } else {
      none
    }

    spec brought = found
    oldest = older(oldest, found)
    prove every history: History {
      every now: Int {
        if @can_answer(tracker, history, context, now) {
          up_to(task, true, arrivals, index + 1, now)
            .has_oldest(oldest, history, context, :in_force, now)
        }
      }
    } by {
      next_arrival(self, history, task, true, context, arrivals, index, now)
      if @load(task, arrival, context) is none {
        loads.none_has_nothing(:brought(arrival), history, context, now)
      }

      sources.older_is_oldest(
        up_to(task, true, arrivals, index + 1, now),
        up_to(task, true, arrivals, index, now),
        :brought(arrival),
        before,
        brought,
        history,
        context,
        :in_force,
        now,
      )
    }
  }

  oldest
}

// Whether a running task has an open entry into the context, its own or inherited.
pub fn Holdings.has_open_entry(self, tracker: Tracker, task: Str, context: Str) -> Bool {
  proved require tracker.is_running(task)

  claim if @lacks(tracker, task, context) { not result }
  claim every history: History {
    every now: Int {
      if @can_answer(tracker, history, context, now) {
        result == history.has_open_entry(task, context, now)
      }
    }
  } by {
    open_entry_as_history(self, tracker, history, task, context, @arrivals(task), now)
  }

  tracker.has_open_entry(task, context)
    or @arrivals(task).any(arrival => @brings_open_entry(tracker, task, arrival, context))
}

// Whether a running task has an open entry into the exemption, in any way that counts.
pub fn Holdings.has_exemption(
  self,
  tracker: Tracker,
  jobs: Jobs,
  task: Str,
  exemption: Str,
) -> Bool {
  proved require tracker.is_running(task)

  claim if @lacks(tracker, task, exemption) { not result }
  claim every history: History {
    every now: Int {
      if tracker.follows(history, now)
          and jobs.has_runs_of(history, now)
          and @follows(history, now)
          and history.policy.declares_exemption(exemption) {
        result == history.has_open_entry(task, exemption, now)
      }
    }
  } by {
    arrivals = @exemption_arrivals(tracker, jobs, task, exemption)
    open_entry_as_history(self, tracker, history, task, exemption, arrivals, now)
  }

  tracker.has_open_entry(task, exemption)
    or @exemption_arrivals(tracker, jobs, task, exemption)
      .any(arrival => @brings_open_entry(tracker, task, arrival, exemption))
}

// Returns the arrivals by which the exemption can have come to the task, earliest first. A trace
// can't say which job an effect belongs to, so it comes by all of the task's jobs or by none.
fn Holdings.exemption_arrivals(
  self,
  tracker: Tracker,
  jobs: Jobs,
  task: Str,
  exemption: Str,
) -> List<Int> {
  claim every history: History {
    every now: Int {
      if tracker.has_entries_of(history, now)
          and jobs.has_runs_of(history, now)
          and @follows(history, now)
          and history.policy.declares_exemption(exemption) {
        @counts(result, history, task, exemption, now)
      }
    }
  } by {
    prove every arrival: Int {
      if history.holds(task, arrival, now) {
        history.is_on_job(task, arrival, now) == (history.beginning(task, now) < arrival)
      }
    } by {
      sources.jobs_follow_beginning(history, task, arrival, now)
    }
  }

  var arrivals = @arrivals(task)
  if @has_job_without(tracker, jobs, task, exemption) {
    arrivals.retain(arrival => not jobs.has_run(task, arrival))
  }

  prove every arrival: Int {
    arrivals.has(arrival)
      == (@cargo(task, arrival) is not none
        and not (@has_job_without(tracker, jobs, task, exemption) and jobs.has_run(task, arrival)))
  }

  arrivals
}

// Whether the task is running a job that carries no open entry into the scope.
fn Holdings.has_job_without(self, tracker: Tracker, jobs: Jobs, task: Str, scope: Str) -> Bool {
  claim every history: History {
    every now: Int {
      if tracker.has_entries_of(history, now)
          and jobs.has_runs_of(history, now)
          and @follows(history, now) {
        result == history.has_job_without(task, scope, now)
      }
    }
  } by {
    prove every run: Int {
      @brings_open_entry(tracker, task, run, scope)
        == (history.holds(task, run, now) and history.brings_open_entry(run, scope, now))
    }
  }

  running = jobs.of_task(task) else return false
  running.any((run, _) => not @brings_open_entry(tracker, task, run, scope))
}

fn Holdings.brings_open_entry(self, tracker: Tracker, task: Str, arrival: Int, scope: Str) -> Bool {
  claim if result { load_in(@cargo(task, arrival), scope) is not none }
  claim every history: History {
    every now: Int {
      if tracker.has_entries_of(history, now) and @follows(history, now) {
        result
          == (history.holds(task, arrival, now) and history.brings_open_entry(arrival, scope, now))
      }
    }
  } by {
    if history.holds(task, arrival, now) {
      if @load(task, arrival, scope) is some(load) {
        sources.has_any_open(
          :brought(arrival),
          load.oldest_open(tracker, scope),
          history,
          scope,
          now,
        )
      } else {
        loads.none_has_nothing(:brought(arrival), history, scope, now)
      }
    }
  }

  @load(task, arrival, scope) is some(load) and load.oldest_open(tracker, scope) is not none
}
