# auditor
Some operations are harmless alone, and dangerous inside a lock, a transaction or a frame that's
being drawn. Mail that's sent from a transaction, for example, is sent twice if the transaction is
retried. This Stet package finds such operations in a trace of your program.

You write a *policy*, which says what *effects* each *context* forbids or needs, and how contexts
pass to other tasks. You also record a *trace* of what your tasks did, since the package doesn't
trace a program itself. The audit groups the violations by cause, and shows where each context began
and how it was inherited.

## Audit a trace
Make a program with `stet new shop tool empty`. In its folder, add this package with
`stet add PATH_TO_THIS_FOLDER local/auditor`, and then write these three files.

**policy.json** says that a transaction forbids mail, and that background work stays in the
transaction that began it:

```json
{
  "effects": ["mail"],
  "contexts": [{"name": "transaction", "forbids": ["mail"]}],
  "inheritances": [{"name": "background", "for_life": ["transaction"]}]
}
```
**trace.jsonl** has one event on each line:

```jsonl
{"task": "shop", "type": "start"}
{"task": "shop", "type": "enter", "scope": "transaction", "site": "orders.py:12"}
{"task": "shop", "type": "spawn", "child": "receipt", "inheritance": "background", "site": "orders.py:15"}
{"task": "shop", "type": "exit", "scope": "transaction"}
{"task": "receipt", "type": "effect", "effect": "mail", "site": "mail.py:8"}
```
**src/main.stet** reads them, and prints the report:

```stet
import io
import local/auditor

fn main() -> u8 {
  policy = auditor.read_policy(io.read("policy.json"))
  trace = auditor.read_trace(io.read("trace.jsonl"))
  report = auditor.audit(policy, trace)
  Console.print("{report}")
  if report.is_clean() { 0 } else { 1 }
}
```
Run `stet needs --fix` to let the program read those files. `stet run src/main.stet` then prints
this, and exits with 1:

```text
mail inside transaction (1 violation)
  entered by shop at orders.py:12 (event 2)
  passed to receipt through background by shop at orders.py:15 (event 3)
  performed by receipt at mail.py:8 (event 5)
```
To see a larger example, run `stet run demo/main.stet` in this package's folder. It audits
demo/trace.jsonl under demo/policy.json, finds three mistakes, and exits with 1.

## The policy
A `Policy` lists its `effects` by name, and its `contexts`, `inheritances` and `exemptions`. An
audit fails with a `PolicyError` if a name is undeclared or declared twice, or if an inheritance
passes a context in both ways. `auditor.read_policy` reads one from JSON, or you can build it in
Stet from records that have the same fields. A *scope* is a context or an exemption.

| Declaration | Field | Meaning |
|-|-|-|
| `Context` | `forbids` | These effects mustn't happen inside it. |
| | `required_for` | These effects need an open entry into it. |
| | `requires` | These effects have to happen in each entry, before it's left. |
| `Inheritance` | `while_open` | A child is in these contexts until the entries that it inherited are left. |
| | `for_life` | A child is in these contexts until it ends, and so are descendants that inherit them. |
| | `exemptions` | A child has these exemptions until the entries that it inherited are left. |
| `Exemption` | `allows` | The task that's inside it may perform these effects. |
| | `only_for` | If it's given, only these contexts' rules are lifted. |

A child inherits what its parent is in at the moment of the spawn, whether the parent entered it or
inherited it. `while_open` and `for_life` take only contexts, and `exemptions` only exemptions.

An inherited exemption excuses just what one that the task entered would, in the task's own contexts
too, but the task can't leave it. **It ends when its maker leaves the entry, or ends,** even for an
heir that has a context for life. So to cover work that's handed on, stay inside the exemption until
that work is done.

Only an open entry satisfies `required_for`: one that the task made or inherited, in either way and
through any number of spawns, and that its maker has neither left nor closed by ending. Any one is
enough. So after a commit, a child that has the transaction for life still may not send mail, and
may no longer write. A child that needs a lasting permission enters that context itself.

**An exemption also covers contexts that are entered inside it.** One that allows blocking around a
whole job also hides a block inside a lock that the job takes. To prevent that, list just the
contexts that you mean in `only_for`. An empty `only_for` lifts no rule.

`exemption.covers(effect, context)` says whether an exemption's `allows` and `only_for` take in that
effect in that context. It looks only at the declaration, and not at whether any task has it.

## The trace
Events are in the order in which they happened. Each has a task, and may have a `site`, which says
where in the traced program it was. `auditor.read_trace` reads a JSON object from each line.

| Event | In JSON, beside `"task"` and `"site"` | Meaning |
|-|-|-|
| `Event.start(task)` | `"type": "start"` | A task begins, with no parent. |
| `Event.spawn(task, child, inheritance)` | `"type": "spawn"`, `"child"`, `"inheritance"` | It begins a child. |
| `Event.enter(task, scope)` | `"type": "enter"`, `"scope"` | It enters a context or an exemption. |
| `Event.exit(task, scope)` | `"type": "exit"`, `"scope"` | It leaves its latest open entry into that scope. |
| `Event.effect(task, name)` | `"type": "effect"`, `"effect"` | It performs an effect. |
| `Event.end(task)` | `"type": "end"` | It ends, and its name can be used again. |
| `Event.submit(task, job, inheritance)` | `"type": "submit"`, `"job"`, `"inheritance"` | It hands over a job, which waits. |
| `Event.run(task, job)` | `"type": "run"`, `"job"` | It begins a waiting job, which may be its own. |
| `Event.done(task, job)` | `"type": "done"`, `"job"` | It finishes the job, whose name can be used again. |

A line's other fields are skipped. A NaN or a repeated name refuses the line, even in a skipped
field, except that a name isn't checked if it's 100 or more levels deep in that field.

Scopes may nest or overlap. To leave two entries into one scope in any order, as with two locks,
give each `enter` and its `exit` a `key`.

For a trace that's too large to hold, make an `Auditor.new(policy)`, `push` each event, and call
`finish()` for the report. `auditor.read_event` reads a single line. To get a report partway
through, finish a copy of the `Auditor`.

## Pools, queues and event loops
When work is handed to a task that's already running, trace it as a *job*. This program does that
under the same policy, and builds the policy and the trace in Stet:

```stet
import local/auditor { Context, Event, Inheritance, Policy }

fn main() {
  policy = Policy {
    effects: ["mail"],
    contexts: [Context { name: "transaction", forbids: ["mail"] }],
    inheritances: [Inheritance { name: "background", for_life: ["transaction"] }],
  }

  trace = [
    Event.start("worker"),
    Event.start("shop"),
    Event.enter("shop", "transaction", site: "orders.py:12"),
    Event.submit("shop", "receipt", "background", site: "orders.py:15"),
    Event.exit("shop", "transaction"),
    Event.run("worker", "receipt", site: "pool.py:9"),
    Event.effect("worker", "mail", site: "mail.py:8"),
    Event.done("worker", "receipt"),
    Event.effect("worker", "mail", site: "digest.py:3"),  // This is allowed, since the job is done.
  ]

  Console.print("{auditor.audit(policy, trace)}")
}
```
```text
mail inside transaction (1 violation)
  entered by shop at orders.py:12 (event 3)
  passed to job receipt through background by shop at orders.py:15 (event 4), run by worker at pool.py:9 (event 6)
  performed by worker at mail.py:8 (event 7)
```
A job carries just what a child spawned at its submit would inherit, for as long as that child would
have it. From run to done, the worker has those contexts and exemptions as well as its own, and they
count as inherited. Children that it spawns and jobs that it submits meanwhile can inherit them, and
don't lose them at that done.

So to let a pool make a blocking call that was approved under a lock, list the exemption beside the
lock, as in `Inheritance { name: "await", while_open: ["lock"], exemptions: ["flush"] }`.

A job and a task may have the same name.

### Several jobs at once
A task may run several jobs at once, and finish them in any order. A trace can't say which of them
an effect belongs to, so the task is in every job's contexts, and these are limits of the package:
- **A task has an exemption through its jobs only while every one of them carries an open entry into
  it.** The entries needn't be the same, and a job that carries nothing counts. Otherwise the
  exemption excuses nothing, and the task's spawns and submits don't pass it on. So an approved job
  may be reported while its worker also runs one that isn't. An exemption that the task entered, or
  inherited at its own spawn, counts whatever it's running.
- **One job can meet another's requirements.** Its effect counts toward every job's `requires`, and
  its entry satisfies every job's `required_for`. So a request that was never authorized can be
  called clean.
- **Whatever the task hands on can take every job's contexts.** If a timer's job submits its next
  tick beside a job that has a context for life, every later tick can be in that context.

To trace an event loop exactly, make each step a job that's done before the next is run. A step that
waits submits the rest of its work as a new job, which carries just that request's contexts and
exemptions:

```stet
Event.run("loop", "a.1"),
Event.submit("loop", "a.2", "await"),  // Request a waits here.
Event.done("loop", "a.1"),
Event.run("loop", "b.1"),
Event.effect("loop", "mail"),  // This is judged by what request b carries, and nothing of a's.
Event.done("loop", "b.1"),
Event.run("loop", "a.2"),
Event.effect("loop", "mail"),
Event.done("loop", "a.2"),
```

## The report
A `Report` prints as text, as does a `Group`, a `Fault` or a `Place`. `is_clean()` is true only if
both of its lists are empty.
- **`groups`** has the violations. Those in a group have one `cause`: the same rule, effect and
  context, the same site of entry, and the same kind and site of spawn or submit out of the task
  that entered. An effect outside a context that it needs is grouped by its own site. Each violation
  has its place (`at`), and an `origin` with the entry (`entered`) and each step since (`route()`).
- **`faults`** has what's wrong with the trace itself: an exit with no entry, an entry that's never
  left, an undeclared name, a task that isn't running or is begun twice, a submit, run or done out
  of turn, or a run that's never done. A job that's still waiting isn't a fault. The audit carries
  on after a fault, but may then miss violations or report false ones.

**A clean report doesn't show that the trace is whole.** A task may still be running when a trace
ends, so one that's cut off between two lines can be clean, unless an entry or a run was left open.
An empty trace is clean too. If a tracer loses a pool's runs and dones, its jobs seem to wait
forever, and their effects are judged without their contexts. That trace can also be clean.

Other packages can't compare reports by `==`, or groups, violations or origins, since an `Origin`
has private fields. Compare their text, or parts such as `faults`, `cause`, `at` and `route()`.

A step is a `Spawn`. For a job, its `child` is the job's name, `at` is the submit, and `run` holds
the place of the run, as in `step.run?.value`. For a spawn, `run` is none.

A forbidden effect shows the oldest entry in force. If that reaches the task in several ways, the
route is the first that's still in force: the task's own or spawned one, and then its jobs' in the
order that it ran them. Heirs keep that order.

A group's text shows only its first violation's route, though the others may have come by different
later steps. A route of up to 11 steps is printed whole. A longer one has its first five steps,
then a line such as `passed on 99990 more times` for those that are left out, and then its last
five. Only the text is shortened, so `route()` gives every step of each violation.

## Size
Most traces are quick. A million events take about a second, plus the time to read them, or two
seconds under a policy of 1,000 contexts, exemptions and effects. A job costs about as much as a
spawn, however many others are waiting or done, and passing an exemption costs about as much as
passing a context. An `Auditor` keeps only the running tasks, the unfinished jobs, the findings, and
the steps that passed a scope to them.

Four shapes of trace are costly, and are limits of the package. The figures are rough.
- **Deep nesting, or a large batch.** A spawn, a submit or a run takes time and memory for each task
  whose open entries it passes on, or for each entry if they came by separate jobs. Nesting 2,000
  deep takes under a second, but 20,000 spawns take 8 s and 2 GB, and 10,000 jobs take 20 s and
  3.5 GB. A batch pays that only once, so 50,000 requests can be gathered into one job and answered,
  in any order, in under a second.
- **Many jobs at once in one task.** An effect, a spawn or a submit takes time for each job that its
  task is running and that carries a scope. So a long trace that has lost its dones is slow. With
  1,000 jobs at once, 10,000 steps take about a second. If the task submits its jobs' next steps
  itself, each comes to carry every request's entry, and they take 3 to 10 s and 400 MB.
- **Many scopes in one event.** A spawn or a submit takes time for each name that its inheritance
  lists. If it lists 1,000, a million events take about 11 s with spawns and 20 s with jobs. An
  effect takes time for each scope that its task is in, and each context that's `required_for` it.
- **An unbroken line.** If each task or job passes a scope on while the one that it inherited is
  still in force, every step of the line may be kept, at about 200 bytes a spawn and 300 a job.

**These costs multiply.** A line of 250,000 jobs under 500 nested tasks keeps its steps for each of
those tasks, and takes 25 s and 4 GB. Each scope is also paid for separately, so an event loop takes
over twice as long if every request passes on both a context and an exemption.

## What's proved
Stet's prover has checked the following for the report of any policy and trace, whether it comes
from `audit`, or from `push` and `finish`. The proofs are about the events as given, so they can't
make up for one that a tracer lost.
- **Violations.** The report has one violation for each rule that an event broke, and no other. That
  takes in nested and overlapping entries, both kinds of inheritance and when they end, jobs,
  exemptions and their inheritance, `required_for` and `requires`. An entry that's never left is a
  fault, and isn't checked for `requires`.
- **Origins.** Each violation has its event's place. A forbidden effect shows the oldest entry that
  was in force, and the spawns and jobs that brought it to the task. If it came by several routes,
  the one shown is the first that was still in force. An omitted effect shows the entry that was
  left.
- **Groups.** Each violation is in the only group that has its cause.
- **Faults.** The report has every fault of the trace, each with its place, and no other.
- **Policies.** An audit fails exactly when its policy uses an undeclared name, declares a name
  twice, or has an inheritance that passes a context both while open and for life.

Those proofs compare the auditor with the definitions in src/histories.stet, which say from the
trace alone what's in force, what's a violation and what's a fault. They can't show that those
definitions are what you meant. So proved.stet also proves these, without mentioning them:
- **A route is real.** A forbidden effect's route is a chain of the trace's spawns and jobs, from
  the entry's task to the effect's, and each is declared to pass the context. Each job on it was
  being run when its worker took the next step or performed the effect.
- **An approved job isn't reported,** in a trace with no faults. Say that a task enters an
  exemption, and from inside it submits a job through an inheritance that lists it. Then nothing
  that the exemption covers is reported of the worker from run to done, so long as the submitter has
  had no exit from that exemption, with the same key, since the submit, and each other job that the
  worker is running has the exemption too. Whether another job has it at second hand is the one
  thing here that's taken from src/histories.stet.
- **A clean trace uses only declared** scopes, effects and inheritances.
- **A clean trace's entries balance.** No task has ever left a scope more often than it has entered
  it with that key, and the two counts are equal at the task's `end` and at the end of the trace.
- **A clean trace's jobs balance.** A task's runs and dones of each job take turns, and are equal in
  number at the task's `end` and at the end of the trace.
- **In a clean trace, a task had an exemption** that allows the effect, whenever it performed:
  - a forbidden effect inside an entry of its own;
  - a forbidden effect while it ran a job that was submitted inside the submitter's own entry,
    through an inheritance that passes the context for life; or
  - an effect that needs a context, when no task had an open entry into that context.

  Either the task was inside its own entry into the exemption, or it inherited one from a task that
  has been inside ever since, by real spawns and jobs whose inheritances each list it. If it
  didn't come by the task's own spawn, it came in that way by every job that the task was running.
  This rule doesn't look at `only_for`, or at what else the tasks along the way were running, which
  "Violations" covers.

**Panics.** Reading JSON, auditing, `route()` and printing a report can't panic, except after 2^56
events, or when one task has 2^48 open entries into one scope. `stet add` reports those limits as 1
unproved guard and 2 calls of `panic`, one of which is a library's and is proved unreachable. An
audit always ends. Running out of memory isn't covered, and the proofs assume the claims of Stet's
own libraries.

## What's only tested
- The order of a report's groups, violations and faults is only tested, and so is the rule that no
  fault is listed twice. The tests compare whole reports with a slow model's, on random policies and
  traces. Those include balanced traces, traces with every kind of fault, and event loops.
- What's read from JSON, and what's refused, is only tested. Random traces are written and read
  back, and each field is tried with values of the wrong type and strings that could be confused.
- A report's text is only tested. Random routes are read back from it, and compared with `route()`.
- Examples test which mistake a `PolicyError` names, `Exemption.covers`, and the functions that make
  an `Event`.
- Time and memory are only tested. The tests of cost in tests/ limit the steps and the memory that
  an audit takes, and the scripts in test/ and slow/ audit large traces. Those for event loops,
  batches and long policies fail if one takes too long.

If you're going to change the package, start with src/README.md.
