// Audits large traces in which many requests' entries meet in one task.

import auditor { Auditor, Context, Event, Inheritance, Policy }
import random

const time_limit = 10s

fn policy() -> Policy {
  Policy {
    effects: ["mail", "log"],
    contexts: [Context { name: "txn", forbids: ["mail"] }],
    inheritances: [Inheritance { name: "await", while_open: ["txn"] }],
  }
}

data NotClean { shape: Text }
data TooSlow { shape: Text, took: Duration }

fn check(shape: Str, produce: fn(edit Auditor)) {
  started = Clock.monotonic()
  var audit = Auditor.new(policy())
  audit.push(Event.start("w"))
  produce(edit audit)
  if not audit.finish().is_clean() { fail NotClean { shape } }

  took = Clock.monotonic() - started
  Console.print("{shape}: {took}")
  if took > time_limit { fail TooSlow { shape, took } }
}

// A request begins, enters the scope, and gives "w" a job that has the request's name.
fn begin(edit audit: Auditor, request: Str, scope: Str, inheritance: Str) {
  audit.push(Event.start(request))
  audit.push(Event.enter(request, scope))
  audit.push(Event.submit(request, request, inheritance))
  audit.push(Event.run("w", request))
}

fn end(edit audit: Auditor, request: Str, scope: Str) {
  audit.push(Event.exit(request, scope))
  audit.push(Event.end(request))
}

type Order = oldest_first | newest_first | shuffled
type Handoff = submit | spawn

// "w" gathers 50,000 requests' jobs into one piece of work for a writer, which answers each in
// turn.
fn batch(edit audit: Auditor, order: Order, handoff: Handoff) {
  var requests = List.filled_by(50_000, request => "{request}"), rng = random.new(1)
  for request in requests { begin(edit audit, request, "txn", "await") }
  audit.push(match handoff {
    :submit => Event.submit("w", "flush", "await")
    :spawn => Event.spawn("w", "writer", "await")
  })

  for request in requests { audit.push(Event.done("w", request)) }
  if handoff is :submit {
    audit.push(Event.start("writer"))
    audit.push(Event.run("writer", "flush"))
  }

  match order {
    :oldest_first => {}
    :newest_first => requests.reverse()
    :shuffled => rng.shuffle(edit requests)
  }

  for request in requests {
    audit.push(Event.effect("writer", "log"))
    end(edit audit, request, "txn")
  }

  if handoff is :submit { audit.push(Event.done("writer", "flush")) }
  audit.push(Event.end("writer"))
}

fn main() {
  for order in Order.all {
    for handoff in Handoff.all {
      check("two batches by a {handoff}, {order}", (edit audit) => {
        for _ in 0..2 { batch(edit audit, order, handoff) }
      })
    }
  }
}
