// Keeps track of which jobs are waiting, and which task is running each of the others.

import ./events { Place }
import ./histories { History }
import ./origins { Spawn }

pub type Jobs {
  unfinished: Map<Text, Spawn> = Map(),  // A job is waiting until it has a run.

  // The names of the jobs that each task is running, by the numbers of their runs.
  by_task: Map<Text, Map<Int, Text>> = Map(),
}
  claim every task: Text {
    every number: Int {
      if @name_of(task, number) is some(name) {
        @run_of(name) is some(run) and run.task == task and run.number == number
      }
    }
  }

  claim every name: Text {
    if @run_of(name) is some(run) { @name_of(run.task, run.number) == name }
  }

pub data Run { job: Text, at: Place }

pub fn Jobs.new() -> Jobs {
  claim every name: Text { result.job(name) is none }

  Jobs {}
}

// Returns false, and changes nothing, if an unfinished job has its name.
pub fn Jobs.submit(edit self, job: Spawn) -> Bool {
  proved require job.run is none

  claim identical(@by_task, old @by_task)
  claim result == ((old self).job(job.child) is none)
  claim every name: Text {
    @job(name) == if result and name == job.child { some(job) } else { (old self).job(name) }
  }

  if @unfinished.has(job.child) { return false }
  @unfinished[job.child] = job
  true
}

// Begins the job and returns it, or returns none if it isn't waiting.
pub fn Jobs.run(edit self, name: Str, at: Place) -> Spawn? {
  proved require @is_before(at.number)

  claim result
    == if (old self).job(name) is some(job) and job.run is none {
      some(Spawn { ..job, run: Frozen.of(at) })
    } else {
      none
    }

  claim every other: Text {
    @job(other) == if result is not none and other == name { result } else { (old self).job(other) }
  }

  edit job = try @unfinished.get(name)
  if job.run is not none { return none }
  job.run = Frozen.of(at)
  @by_task.get_or_insert_by(at.task, () => Map())[at.number] = name
  job
}

// Forgets the job and returns the place of its run, or returns none if the task isn't running it.
pub fn Jobs.finish(edit self, name: Str, task: Str) -> Place? {
  claim result == if (old self).is_running(task, name) { (old self).run_of(name) } else { none }
  claim every other: Text {
    @job(other) == if result is not none and other == name { none } else { (old self).job(other) }
  }

  run = try (try @unfinished.get(name)).run
  if run.task != task { return none }
  (try @by_task.get(task)).swap_remove(run.number)
  (try @unfinished.swap_remove(name)).run?.value
}

// Forgets the jobs that a task was running when it ended, and returns their runs.
pub fn Jobs.abandon(edit self, task: Str) -> List<Run> {
  claim @has_abandoned(old self, task)
  claim every run: Run {
    result.has(run) == (run.at.task == task and (old self).run_of(run.job) == run.at)
  }

  var runs = List<Run>()
  names = @by_task.swap_remove(task) else return runs
  for _, name in names {
    invariant every other: Text {
      is_forgotten =
        (old self).run_of(other) is some(run) and run.task == task and not _rest.has(run.number)
      @unfinished.get(other) == if is_forgotten { none } else { (old self).job(other) }
    }

    invariant every run: Run {
      runs.has(run)
        == (run.at.task == task
          and not _rest.has(run.at.number)
          and (old self).run_of(run.job) == run.at)
    }

    if @unfinished.swap_remove(name)?.run?.value is some(at) { runs.push(Run { job: name, at }) }
  }

  runs
}

// Returns the run of every job that some task is running.
pub fn Jobs.runs(self) -> List<Run> {
  claim every run: Run { result.has(run) == (@run_of(run.job) == run.at) }

  @unfinished.filter_map((name, job) => job.run.map(at => Run { job: name, at: at.value }))
}

// Returns the names of the jobs that the task is running, by the numbers of their runs.
pub fn Jobs.of_task(self, task: Str) -> read Map<Int, Text>? { @by_task.get(task) }

// Whether the task is running a job that it began at the event with this number.
pub fn Jobs.has_run(self, task: Str, number: Int) -> Bool {
  @by_task.get(task) is some(names) and names.has(number)
}

// The claims above are written in these terms.

pub spec fn Jobs.job(self, name: Str) -> Spawn? { @unfinished.get(name) }

pub spec fn Jobs.run_of(self, name: Str) -> Place? { (try @job(name)).run?.value }

pub spec fn Jobs.is_running(self, task: Str, name: Str) -> Bool {
  @run_of(name) is some(run) and run.task == task
}

spec fn Jobs.name_of(self, task: Str, number: Int) -> Text? { (try @by_task.get(task)).get(number) }

// Every run comes from an event before the one with this number.
pub spec fn Jobs.is_before(self, number: Int) -> Bool {
  every name: Text {
    if @run_of(name) is some(run) { run.number < number }
  }
}

pub spec fn Jobs.has_abandoned(self, before: Jobs, task: Str) -> Bool {
  every name: Text {
    @job(name) == if before.is_running(task, name) { none } else { before.job(name) }
  }
}

pub spec fn Jobs.follows(self, history: History, now: Int) -> Bool {
  claim if result { @has_runs_of(history, now) } by { runs_as_history(self, history, now) }

  every name: Text { @job(name) == history.job(name, now) }
}

pub spec fn Jobs.has_runs_of(self, history: History, now: Int) -> Bool {
  every task: Text {
    every number: Int {
      @has_run(task, number) == history.is_on_job(task, number, now)
    }
  }
}

proof fn runs_as_history(jobs: Jobs, history: History, now: Int) {
  require every name: Text { jobs.job(name) == history.job(name, now) }
  claim jobs.has_runs_of(history, now)

  prove every task: Text {
    every number: Int {
      jobs.has_run(task, number) == history.is_on_job(task, number, now)
    }
  } by {
    on_job_has_run(history, task, number, now)
  }
}

proof fn on_job_has_run(history: History, task: Str, number: Int, now: Int) {
  decreases now
  claim history.is_on_job(task, number, now)
    == (history.event(number)?.action is some(:run(name))
      and history.run_of(name, now) is some(run)
      and run.task == task
      and run.number == number)

  if now > 0 { on_job_has_run(history, task, number, now - 1) }
}

pub proof fn follows_end(before: Jobs, after: Jobs, history: History, now: Int, task: Str) {
  require before.follows(history, now - 1),
    after.has_abandoned(before, task),
    history.ends(now, task)
  claim after.follows(history, now)
}
