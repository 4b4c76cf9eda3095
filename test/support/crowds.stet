// Large traces in which many requests' entries meet in one task.

import auditor { Auditor, Context, Event, Exemption, Inheritance, Policy }
import random
import ./benches { Bench }

fn policy() -> Policy {
  Policy {
    effects: ["mail", "log"],
    contexts: [Context { name: "txn", forbids: ["mail"] }],
    inheritances: [
      Inheritance { name: "await", while_open: ["txn"], exemptions: ["notice"] },
      Inheritance { name: "pool", for_life: ["txn"] },
    ],
    exemptions: [Exemption { name: "notice", allows: ["mail"] }],
  }
}

fn bench_with(time_limit: Duration) -> Bench {
  Bench { policy: policy(), before: [Event.start("w")], time_limit }
}

// A request begins, enters the scope, and gives "w" a job that has the request's name.
fn begin(edit audit: Auditor, request: Str, scope: Str, inheritance: Str) {
  audit.push(Event.start(request))
  audit.push(Event.enter(request, scope))
  audit.push(Event.submit(request, request, inheritance))
  audit.push(Event.run("w", request))
}

fn end(edit audit: Auditor, request: Str, scope: Str) {
  audit.push(Event.exit(request, scope))
  audit.push(Event.end(request))
}

type Order = oldest_first | newest_first | shuffled
type Handoff = submit | spawn

// "w" gathers 50,000 requests' jobs into one piece of work for a writer, which answers each in
// turn.
fn batch(edit audit: Auditor, order: Order, handoff: Handoff) {
  var requests = List.filled_by(50_000, request => "{request}"), rng = random.new(1)
  for request in requests { begin(edit audit, request, "txn", "await") }
  audit.push(match handoff {
    :submit => Event.submit("w", "flush", "await")
    :spawn => Event.spawn("w", "writer", "await")
  })

  for request in requests { audit.push(Event.done("w", request)) }
  if handoff is :submit {
    audit.push(Event.start("writer"))
    audit.push(Event.run("writer", "flush"))
  }

  match order {
    :oldest_first => {}
    :newest_first => requests.reverse()
    :shuffled => rng.shuffle(edit requests)
  }

  for request in requests {
    audit.push(Event.effect("writer", "log"))
    end(edit audit, request, "txn")
  }

  if handoff is :submit { audit.push(Event.done("writer", "flush")) }
  audit.push(Event.end("writer"))
}

// "w" submits the next step of a job before it finishes that job.
fn step(edit audit: Auditor, job: Str, next: Str, inheritance: Str) {
  audit.push(Event.effect("w", "log"))
  audit.push(Event.submit("w", next, inheritance))
  audit.push(Event.done("w", job))
  audit.push(Event.run("w", next))
}

// Each of 1,000 requests has one job under way, for 10,000 steps in all.
fn event_loop(edit audit: Auditor, scope: Str, inheritance: Str) {
  width = 1_000
  steps = 10_000
  for request in 0..width { begin(edit audit, "{request}", scope, inheritance) }
  for job in 0..steps { step(edit audit, "{job}", "{job + width}", inheritance) }
  for job in steps..steps + width { audit.push(Event.done("w", "{job}")) }
  for request in 0..width { end(edit audit, "{request}", scope) }
}

// 2,000 requests take three steps each. The second thousand begin as the first end.
fn short_requests(edit audit: Auditor) {
  width = 1_000
  for request in 0..width { begin(edit audit, "{request}", "txn", "await") }
  for first in [0, width] {
    for (from, to) in [("", ".1"), (".1", ".2"), (".2", ".3")] {
      for request in first..first + width {
        step(edit audit, "{request}{from}", "{request}{to}", "await")
      }
    }

    for request in first..first + width {
      audit.push(Event.effect("w", "log"))
      audit.push(Event.done("w", "{request}.3"))
      end(edit audit, "{request}", "txn")
      if first == 0 { begin(edit audit, "{request + width}", "txn", "await") }
    }
  }
}

// Checks each event loop against this limit.
pub fn check_event_loops(time_limit: Duration) {
  bench = bench_with(time_limit)
  for (scope, inheritance) in [("txn", "await"), ("txn", "pool"), ("notice", "await")] {
    shape = "an event loop that passes {scope} through {inheritance}"
    bench.check(shape, (edit audit) => event_loop(edit audit, scope, inheritance))
  }

  bench.check("an event loop of short requests", short_requests)
}

// Checks each order and each handoff against this limit.
pub fn check_batches(time_limit: Duration) {
  bench = bench_with(time_limit)
  for order in Order.all {
    for handoff in Handoff.all {
      bench.check("two batches by a {handoff}, {order}", (edit audit) => {
        for _ in 0..2 { batch(edit audit, order, handoff) }
      })
    }
  }
}
