// Audits large traces in which many requests' entries meet in one task.

import ./support/crowds

fn main() {
  // A loop mostly waits for memory, and takes over twice as long beside the other scripts. So it's
  // slow/event_loops.stet, which runs alone, that holds them to 10 s.
  crowds.check_event_loops(time_limit: 40s)
  crowds.check_batches(time_limit: 10s)
}
