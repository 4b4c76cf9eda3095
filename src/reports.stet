// What an audit finds.

import ./events { Place }
import ./violations { Group }
import ./wording

pub data Report {
  groups: List<Group>,  // In the order of their first violations.
  faults: List<Fault>,  // In the order of the trace.
}

Report is Shown {
  fn text(self) -> Text {
    claim never panics

    wording.report_text(self)
  }
}

pub fn Report.is_clean(self) -> Bool { @groups.is_empty() and @faults.is_empty() }

// Something wrong with the trace itself, which may hide violations or cause false ones.
pub data Fault { problem: Problem, at: Place }

Fault is Shown {
  fn text(self) -> Text { wording.fault_text(self) }
}

pub type Problem =
  | not_running  // The task hasn't begun, or has ended.
  | already_running(task: Text)
  | unmatched_exit(scope: Text, key: Text)
  | open_at_task_end(scope: Text, key: Text)  // For this and the next, the place is the entry's.
  | open_at_trace_end(scope: Text, key: Text)
  | unknown_scope(name: Text)
  | unknown_effect(name: Text)
  | unknown_inheritance(name: Text)
  | already_submitted(job: Text)  // A job with that name is waiting or being run.
  | not_waiting(job: Text)
  | unmatched_done(job: Text)
  | run_at_task_end(job: Text)  // For this and the next, the place is the run's.
  | run_at_trace_end(job: Text)
