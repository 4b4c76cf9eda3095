// Keeps track of which jobs are waiting, and which task is running each of the others.

import ./events { Place }
import ./origins { Spawn }

pub type Jobs {
  unfinished: Map<Text, Spawn> = Map(),   // A job is waiting until it has a run.
  by_task: Map<Text, Set<Text>> = Map(),  // The names of the jobs that each task is running.
}

pub data Run { job: Text, at: Place }

pub fn Jobs.new() -> Jobs { Jobs {} }

// Returns false, and changes nothing, if an unfinished job has its name.
pub fn Jobs.submit(edit self, job: Spawn) -> Bool {
  if @unfinished.has(job.child) { return false }
  @unfinished[job.child] = job
  true
}

// Begins the job and returns it, or returns none if it isn't waiting.
pub fn Jobs.run(edit self, name: Str, at: Place) -> Spawn? {
  edit job = try @unfinished.get(name)
  if job.run is not none { return none }
  job.run = at
  @by_task.get_or_insert_by(at.task, () => Set()).add(name)
  job
}

// Forgets the job and returns the place of its run, or returns none if the task isn't running it.
pub fn Jobs.finish(edit self, name: Str, task: Str) -> Place? {
  edit names = try @by_task.get(task)
  if not names.swap_remove(name) { return none }
  (try @unfinished.swap_remove(name)).run
}

// Forgets the jobs that a task was running when it ended, and returns their runs.
pub fn Jobs.abandon(edit self, task: Str) -> List<Run> {
  var runs = List<Run>()
  names = @by_task.swap_remove(task) else return runs
  for name in names {
    if @unfinished.swap_remove(name)?.run is some(at) { runs.push(Run { job: name, at }) }
  }

  runs
}

// Returns the run of every job that some task is running.
pub fn Jobs.runs(self) -> List<Run> {
  @unfinished.filter_map((name, job) => job.run.map(at => Run { job: name, at }))
}
