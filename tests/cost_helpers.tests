// What the tests of cost share.

import auditor { Auditor, Event }
import runtime

// Steps measure work, and are the same on any machine.
pub fn steps_to_push(edit audit: Auditor, events: [Event]) -> Int {
  before = steps_so_far()
  for event in events { audit.push(event) }
  steps_so_far() - before
}

fn steps_so_far() -> Int {
  runtime.read(:test_steps) else panic("a test counts its steps")
}

// Which of a line of nested tasks have left their entries. Task 0 is the outermost.
pub type Leavers = nobody | everybody | outer_half | inner_half | all_but_the_ends | every_other

pub fn Leavers.has(self, task: Int, depth: Int) -> Bool {
  match self {
    :nobody => false
    :everybody => true
    :outer_half => task < depth / 2
    :inner_half => task >= depth / 2
    :all_but_the_ends => 0 < task < depth - 1
    :every_other => task % 2 == 0
  }
}
