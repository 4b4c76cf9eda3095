// The events that make up a trace.

import ./wording

// Something that a task did. The site says where in the traced program, as in "cart.py:41".
pub data Event { task: Text, action: Action, site: Text = "" }

pub type Action =
  | start  // The task begins, with no parent.
  | spawn(child: Text, inheritance: Text)  // The task begins a child.
  | enter(scope: Text, key: Text)  // The key tells entries apart, as the name of a lock does.
  | exit(scope: Text, key: Text)  // Leaves the task's latest open entry with that scope and key.
  | effect(name: Text)
  | end
  | submit(job: Text, inheritance: Text)  // The task hands over a job, which waits.
  | run(job: Text)                        // The task begins a waiting job.
  | done(job: Text)                       // The task finishes a job that it's running.

pub fn Event.start(task: Str, site: Str = "") -> Event { Event { task, action: :start, site } }

pub fn Event.spawn(task: Str, child: Str, inheritance: Str, site: Str = "") -> Event {
  Event { task, action: :spawn(child, inheritance), site }
}

pub fn Event.enter(task: Str, scope: Str, site: Str = "", key: Str = "") -> Event {
  Event { task, action: :enter(scope, key), site }
}

pub fn Event.exit(task: Str, scope: Str, site: Str = "", key: Str = "") -> Event {
  Event { task, action: :exit(scope, key), site }
}

pub fn Event.effect(task: Str, name: Str, site: Str = "") -> Event {
  Event { task, action: :effect(name), site }
}

pub fn Event.end(task: Str, site: Str = "") -> Event { Event { task, action: :end, site } }

pub fn Event.submit(task: Str, job: Str, inheritance: Str, site: Str = "") -> Event {
  Event { task, action: :submit(job, inheritance), site }
}

pub fn Event.run(task: Str, job: Str, site: Str = "") -> Event {
  Event { task, action: :run(job), site }
}

pub fn Event.done(task: Str, job: Str, site: Str = "") -> Event {
  Event { task, action: :done(job), site }
}

// Where an event was, both in the trace and in the program. The first event has the number 1.
pub data Place { number: Int, task: Text, site: Text }

Place is Shown {
  fn text(self) -> Text { wording.place_text(self) }
}
