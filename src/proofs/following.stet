// Why the history's jobs and ways are what the trace's submits, runs and dones say.

part of proved

proof fn outlasts_no_task(history: History, job: Text, now: Size) {
  require is_faultless(history)
  claim if history.run_of(job, now - 1) is some(run) { not history.ends(now, run.task) }

  if history.run_of(job, now - 1) is some(run) and now <= history.events.size {
    rule_out(history, :run_at_task_end(job), run.number, now)
  }
}

proof fn counts_runs(history: History, task: Text, job: Text, now: Size) {
  require is_faultless(history), now <= history.events.size
  claim runs_left(history.events[..now], task, job)
    == if history.run_of(job, now)?.task == task { 1 } else { 0 }

  if now == 0 { return }
  counts_runs(history, task, job, now - 1)
  outlasts_no_task(history, job, now)
  rule_out(history, :not_waiting(job), now, now)
  rule_out(history, :unmatched_done(job), now, now)
}

// In a trace with no faults, only a done ends a job, and any run before then is that job's.
proof fn stays_unfinished(history: History, name: Text, submit: Size, now: Size) {
  require is_faultless(history), 1 <= submit <= now <= history.events.size
  require history.events[submit - 1].action is :submit(submitted, _) and submitted == name
  require every i in submit..now { history.events[i].action != :done(name) }
  claim history.job(name, now)?.at.number == submit
  claim every i in submit..now {
    if history.events[i].action == :run(name) { history.run_of(name, now)?.number == i + 1 }
  }

  rule_out(history, :already_submitted(name), now, now)
  if now == submit { return }
  stays_unfinished(history, name, submit, now - 1)
  outlasts_no_task(history, name, now)
  rule_out(history, :not_waiting(name), now, now)
}

proof fn holds_its_job(history: History, name: Text, now: Size) {
  claim if history.run_of(name, now) is some(run) {
    history.holds(run.task, run.number, now) and history.step(run.number) == history.job(name, now)
  }

  if now > 0 { holds_its_job(history, name, now - 1) }
}

proof fn job_keeps_inside(
  history: History,
  name: Text,
  task: Text,
  context: Text,
  entry: Int,
  now: Size,
) {
  require history.job(name, now) is some(job)
    and job.run?.task == task
    and history.policy.passes(job.inheritance, context)
    and (history.is_open(entry, now) or history.policy.passes_for_life(job.inheritance, context))
    and history.shares(job.at.task, context, entry, job.at.number - 1)
  require not history.policy.declares_exemption(context)
  claim history.is_in_force(task, context, entry, now)

  for_life = not history.is_open(entry, now)
  holds_its_job(history, name, now)
  sources.has_job_way(history, task, context, entry, for_life, now, now)
  if history.job(name, now) is some(job) and job.run is some(run) {
    prove history.handed(job.at.number, context, entry, for_life) is not none
  }
}

proof fn on_job_is_under_way(history: History, task: Text, run: Int, now: Size) {
  require is_faultless(history), now <= history.events.size
  claim history.is_on_job(task, run, now) == is_under_way(history.events, task, run, now)

  if is_under_way(history.events, task, run, now) and history.events[run - 1].action is :run(job) {
    stays_under_way(history, task, job, run, now)
  }
}

proof fn stays_under_way(history: History, task: Text, job: Text, run: Size, now: Size) {
  require is_faultless(history), is_under_way(history.events, task, run, now)
  require history.events[run - 1].action == :run(job)
  claim history.run_of(job, now) is some(at) and at.task == task and at.number == run

  rule_out(history, :not_waiting(job), run, run)
  if run == now { return }
  stays_under_way(history, task, job, run, now - 1)
  outlasts_no_task(history, job, now)
}

proof fn approved_brings_entry(history: History, exemption: Text, run: Size, now: Size) {
  require is_faultless(history), 1 <= run <= now <= history.events.size
  require is_approved(history.policy, history.events, exemption, run, now)
  claim history.holds(history.events[run - 1].task, run, now)
  claim history.brings_open_entry(run, exemption, now)

  prove every approval: Approval {
    if approves(history.policy, history.events, approval, exemption, run, now) {
      history.holds(history.events[run - 1].task, run, now)
        and history.brings_open_entry(run, exemption, now)
    }
  } by {
    approval_brings_entry(history, approval, exemption, run, now)
  }
}

proof fn approval_brings_entry(
  history: History,
  approval: Approval,
  exemption: Text,
  run: Size,
  now: Size,
) {
  require is_faultless(history)
  require approves(history.policy, history.events, approval, exemption, run, now)
  claim history.holds(history.events[run - 1].task, run, now)
  claim history.brings_open_entry(run, exemption, now)

  Approval { submit, key } = approval
  submitter = history.events[submit].task
  :submit(job, _) = history.events[submit].action else return
  depth_counts_entries(history, submitter, exemption, key, submit)
  stays_unfinished(history, job, submit + 1, now)
  holds_its_job(history, job, now)

  entry = latest_open(history, submitter, exemption, key, submit, submit)
  own_entry_reaches(history, submitter, exemption, entry, submit)
  stays_open(history, submitter, exemption, key, entry, submit, now)
  prove history.handed(submit + 1, exemption, entry, false) is not none
  prove history.brought(run, exemption, entry, false) is not none
}

proof fn all_jobs_bring_entry(history: History, task: Text, scope: Text, run: Size, now: Size) {
  require history.holds(task, run, now), history.brings_open_entry(run, scope, now)
  require every other: Int {
    if history.is_on_job(task, other, now) { history.brings_open_entry(other, scope, now) }
  }

  claim history.has_open_entry(task, scope, now)

  prove every entry: Int {
    if history.is_open(entry, now) and history.brought(run, scope, entry, false) is not none {
      history.is_open_for(task, scope, entry, now)
    }
  } by {
    sources.has_job_way(history, task, scope, entry, false, now, now)
  }
}

spec fn leads(
  history: History,
  steps: [Spawn]?,
  task: Str,
  scope: Str,
  entry: Int,
  now: Int,
) -> Bool {
  way = steps else return true
  is_chain(history.policy, history.events, scope, entry, way, task, now)
}

proof fn way_is_chain(
  history: History,
  task: Str,
  scope: Str,
  entry: Int,
  for_life: Bool,
  now: Int,
) {
  decreases (now, 2)
  claim leads(history, history.way(task, scope, entry, for_life, now), task, scope, entry, now)

  if history.reaches(task, scope, entry, now) { spawns_are_chain(history, task, scope, entry, now) }

  last = history.last_counted(task, scope, now)
  job_way_is_chain(history, task, scope, entry, for_life, last, now)
}

proof fn spawns_are_chain(history: History, task: Str, scope: Str, entry: Int, now: Int) {
  decreases now
  require history.reaches(task, scope, entry, now)
  claim leads(history, history.spawns(task, entry, now), task, scope, entry, now)
  claim every step in history.spawns(task, entry, now) { step.run is none }

  if now <= entry { return }
  if not history.ends(now, task) {
    spawns_are_chain(history, task, scope, entry, now - 1)
  } else if history.step(now) is some(step) {
    spawns_are_chain(history, step.at.task, scope, entry, now - 1)
  }
}

proof fn job_way_is_chain(
  history: History,
  task: Str,
  scope: Str,
  entry: Int,
  for_life: Bool,
  last: Int,
  now: Int,
) {
  decreases (last, 1)
  claim leads(
    history,
    history.job_way(task, scope, entry, for_life, last, now),
    task,
    scope,
    entry,
    now,
  )

  if last < 1 { return }
  job_way_is_chain(history, task, scope, entry, for_life, last - 1, now)
  if history.holds(task, last, now)
      and history.step(last) is some(step)
      and history.handed(step.at.number, scope, entry, for_life) is some(way) {
    step_is_held(history, task, last, now)
    handed_is_chain(history, step.at, scope, entry, for_life)
  }
}

proof fn handed_is_chain(history: History, at: Place, scope: Str, entry: Int, for_life: Bool) {
  decreases (at.number, 0)
  require history.has_place(at)
  claim leads(
    history,
    history.handed(at.number, scope, entry, for_life),
    at.task,
    scope,
    entry,
    at.number - 1,
  )

  before = at.number - 1

  // What's handed on is one of these four ways.
  way_is_chain(history, at.task, scope, entry, false, before)
  way_is_chain(history, at.task, scope, entry, true, before)  // A submit may hand on this one.
  last = history.last_counted(at.task, scope, before)
  job_way_is_chain(history, at.task, scope, entry, false, last, before)
  job_way_is_chain(history, at.task, scope, entry, true, last, before)
}

proof fn step_is_held(history: History, task: Str, arrival: Int, now: Int) {
  decreases now
  require history.holds(task, arrival, now)
  claim history.step(arrival) is some(step)
    and is_held(history.events, step, task, now)
    and (step.run is none or (step.run?.number == arrival and history.job(step.child, now) == step))

  if arrival < now { step_is_held(history, task, arrival, now - 1) }
}

proof fn exempt_is_excused(history: History, task: Text, effect: Text, context: Text, now: Size) {
  require is_faultless(history), history.policy.is_valid(), now <= history.events.size
  claim if history.is_exempt(task, effect, context, now) {
    is_excused(history.policy, history.events, task, effect, now)
  }

  prove every exemption in history.policy.exemptions {
    every entry: Int {
      if history.is_open_for(task, exemption.name, entry, now) {
        (any key: Text { depth(history.events[..now], task, exemption.name, key) > 0 })
          or has_inherited(history.policy, history.events, task, exemption.name, now)
      }
    }
  } by {
    open_entry_excuses(history, task, exemption, entry, now)
  }
}

proof fn open_entry_excuses(
  history: History,
  task: Text,
  exemption: Exemption,
  entry: Int,
  now: Size,
) {
  require is_faultless(history), history.policy.is_valid(), now <= history.events.size
  require history.policy.exemptions.has(exemption),
    history.is_open_for(task, exemption.name, entry, now)
  claim (any key: Text { depth(history.events[..now], task, exemption.name, key) > 0 })
    or has_inherited(history.policy, history.events, task, exemption.name, now)

  open_entry_has_depth(history, entry, now)
  if history.reaches(task, exemption.name, entry, now) {
    steps = history.spawns(task, entry, now)
    spawns_are_chain(history, task, exemption.name, entry, now)
    if not steps.is_empty() { comes_by(history, task, exemption, entry, steps, none, now) }
    return
  }

  last = history.last_counted(task, exemption.name, now)
  sources.has_job_way(history, task, exemption.name, entry, false, last, now)
  prove every arrival: Int {
    if arrival <= last
        and history.holds(task, arrival, now)
        and history.brought(arrival, exemption.name, entry, false) is not none {
      has_inherited(history.policy, history.events, task, exemption.name, now)
    }
  } by {
    arrival_is_inherited(history, task, exemption, arrival, now)
  }
}

proof fn arrival_is_inherited(
  history: History,
  task: Text,
  exemption: Exemption,
  arrival: Int,
  now: Size,
) {
  require is_faultless(history), history.policy.is_valid(), now <= history.events.size
  require history.policy.exemptions.has(exemption), history.holds(task, arrival, now)
  require history.brings_open_entry(arrival, exemption.name, now),
    arrival <= history.last_counted(task, exemption.name, now)
  claim has_inherited(history.policy, history.events, task, exemption.name, now)

  arrival_comes_by(history, task, exemption, arrival, now)
  if not history.is_on_job(task, arrival, now) { return }
  sources.jobs_follow_beginning(history, task, arrival, now)
  on_job_is_under_way(history, task, arrival, now)

  // One job counts only if they all do, so each of the others has a chain of its own.
  prove every run: Int {
    if is_under_way(history.events, task, run, now) {
      came_by(history.policy, history.events, task, exemption.name, run, now)
    }
  } by {
    // A job that's under way is one that the history has the task on, so it brought the exemption.
    on_job_is_under_way(history, task, run, now)
    arrival_comes_by(history, task, exemption, run, now)
  }
}

proof fn arrival_comes_by(
  history: History,
  task: Text,
  exemption: Exemption,
  arrival: Int,
  now: Size,
) {
  require is_faultless(history), history.policy.is_valid(), now <= history.events.size
  require history.policy.exemptions.has(exemption), history.holds(task, arrival, now)
  require history.brings_open_entry(arrival, exemption.name, now)

  spec run = if history.is_on_job(task, arrival, now) { some(arrival) } else { none }

  claim came_by(history.policy, history.events, task, exemption.name, run, now)

  step_is_held(history, task, arrival, now)
  step = history.step(arrival) else return
  prove every entry: Int {
    if history.is_open(entry, now)
        and history.brought(arrival, exemption.name, entry, false) is not none {
      came_by(history.policy, history.events, task, exemption.name, run, now)
    }
  } by {
    handed_is_chain(history, step.at, exemption.name, entry, false)
    if history.handed(step.at.number, exemption.name, entry, false) is some(steps) {
      comes_by(history, task, exemption, entry, steps + [step], run, now)
    }
  }
}

proof fn comes_by(
  history: History,
  task: Text,
  exemption: Exemption,
  entry: Int,
  steps: [Spawn],
  run: Int?,
  now: Size,
) {
  require is_faultless(history), history.policy.is_valid(), now <= history.events.size
  require history.policy.exemptions.has(exemption)
  require history.is_open(entry, now), history.enters(entry, exemption.name)
  require is_chain(history.policy, history.events, exemption.name, entry, steps, task, now)
  require steps.last() is some(step) and step.run?.number == run
  claim came_by(history.policy, history.events, task, exemption.name, run, now)

  chain_is_listed(history, exemption, entry, steps, task, now)
  open_entry_stays_inside(history, exemption.name, entry, now)
}

proof fn open_entry_stays_inside(history: History, scope: Text, entry: Int, now: Size) {
  require is_faultless(history), now <= history.events.size
  require history.is_open(entry, now), history.enters(entry, scope)
  claim has_stayed_inside(history.events, scope, entry, now)

  open_entry_has_depth(history, entry, now)
  if entry < now { open_entry_stays_inside(history, scope, entry, now - 1) }
}

proof fn chain_is_listed(
  history: History,
  exemption: Exemption,
  entry: Int,
  steps: [Spawn],
  task: Str,
  now: Int,
) {
  decreases steps.size
  require history.policy.is_valid(), history.policy.exemptions.has(exemption)
  require is_chain(history.policy, history.events, exemption.name, entry, steps, task, now)
  claim are_listed(history.policy, steps, exemption.name)

  step = steps.last() else return
  chain_is_listed(
    history,
    exemption,
    entry,
    steps[..steps.size - 1],
    step.at.task,
    step.at.number - 1,
  )
}

proof fn reported_is_breach(
  history: History,
  report: auditor.Report,
  violation: auditor.Violation,
) {
  require history.is_report(report), any group in report.groups { group.violations.has(violation) }
  claim history.has_breach(breach_of(violation))
}
