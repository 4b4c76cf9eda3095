// Checks that each event loop takes at most 10 s. Run it while the machine is otherwise idle:
//
//   stet build slow/event_loops.stet -o tmp/event_loops && tmp/event_loops

import ../test/support/crowds

fn main() { crowds.check_event_loops(time_limit: 10s) }
