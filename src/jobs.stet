// Keeps track of which jobs are waiting, and which task is running each of the others.

import ./events { Place }
import ./histories { History }
import ./origins { Spawn }

pub type Jobs {
  unfinished: Map<Text, Spawn> = Map(),   // A job is waiting until it has a run.
  by_task: Map<Text, Set<Text>> = Map(),  // The names of the jobs that each task is running.
}
  claim every task: Text {
    every name: Text {
      (@by_task.get(task) is some(names) and names.has(name)) == @is_running(task, name)
    }
  }

pub data Run { job: Text, at: Place }

pub fn Jobs.new() -> Jobs {
  claim every name: Text { result.job(name) is none }

  Jobs {}
}

// Returns false, and changes nothing, if an unfinished job has its name.
pub fn Jobs.submit(edit self, job: Spawn) -> Bool {
  proved require job.run is none

  claim result == ((old self).job(job.child) is none)
  claim every name: Text {
    @job(name) == if result and name == job.child { some(job) } else { (old self).job(name) }
  }

  if @unfinished.has(job.child) { return false }
  @unfinished[job.child] = job
  true
}

// Begins the job and returns it, or returns none if it isn't waiting.
pub fn Jobs.run(edit self, name: Str, at: Place) -> Spawn? {
  claim result
    == if (old self).job(name) is some(job) and job.run is none {
      some(Spawn { ..job, run: Frozen.of(at) })
    } else {
      none
    }

  claim every other: Text {
    @job(other) == if result is not none and other == name { result } else { (old self).job(other) }
  }

  edit job = try @unfinished.get(name)
  if job.run is not none { return none }
  job.run = Frozen.of(at)
  @by_task.get_or_insert_by(at.task, () => Set()).add(name)
  job
}

// Forgets the job and returns the place of its run, or returns none if the task isn't running it.
pub fn Jobs.finish(edit self, name: Str, task: Str) -> Place? {
  claim result == if (old self).is_running(task, name) { (old self).run_of(name) } else { none }
  claim every other: Text {
    @job(other) == if result is not none and other == name { none } else { (old self).job(other) }
  }

  edit names = try @by_task.get(task)
  if not names.swap_remove(name) { return none }
  (try @unfinished.swap_remove(name)).run?.value
}

// Forgets the jobs that a task was running when it ended, and returns their runs.
pub fn Jobs.abandon(edit self, task: Str) -> List<Run> {
  claim @has_abandoned(old self, task)
  claim every run: Run {
    result.has(run) == (run.at.task == task and (old self).run_of(run.job) == run.at)
  }

  var runs = List<Run>()
  names = @by_task.swap_remove(task) else return runs
  for name in names {
    invariant every other: Text {
      @unfinished.get(other)
        == if names.has(other) and not _rest.has(other) { none } else { (old self).job(other) }
    }

    invariant every run: Run {
      runs.has(run)
        == (names.has(run.job) and not _rest.has(run.job) and (old self).run_of(run.job) == run.at)
    }

    if @unfinished.swap_remove(name)?.run?.value is some(at) { runs.push(Run { job: name, at }) }
  }

  runs
}

// Returns the run of every job that some task is running.
pub fn Jobs.runs(self) -> List<Run> {
  claim every run: Run { result.has(run) == (@run_of(run.job) == run.at) }

  @unfinished.filter_map((name, job) => job.run.map(at => Run { job: name, at: at.value }))
}

// The claims above are written in these terms.

pub spec fn Jobs.job(self, name: Str) -> Spawn? { @unfinished.get(name) }

pub spec fn Jobs.run_of(self, name: Str) -> Place? { (try @job(name)).run?.value }

pub spec fn Jobs.is_running(self, task: Str, name: Str) -> Bool {
  @run_of(name) is some(run) and run.task == task
}

pub spec fn Jobs.has_abandoned(self, before: Jobs, task: Str) -> Bool {
  every name: Text {
    @job(name) == if before.is_running(task, name) { none } else { before.job(name) }
  }
}

pub spec fn Jobs.follows(self, history: History, now: Int) -> Bool {
  every name: Text { @job(name) == history.job(name, now) }
}

pub proof fn follows_end(before: Jobs, after: Jobs, history: History, now: Int, task: Str) {
  require before.follows(history, now - 1),
    after.has_abandoned(before, task),
    history.ends(now, task)
  claim after.follows(history, now)
}
