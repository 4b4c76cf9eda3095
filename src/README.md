# How the auditor works
This page is for someone who is going to change the code. The top README.md says what it does.

## What to read first
1. **../auditor.stet** has the public functions. `Auditor.push` gives each event to a handler, and
   the handlers show how the other modules fit together.
2. **tracking.stet** knows which scopes each task is in, by its own entries and by spawns. It's all
   that a trace without jobs needs.
3. **jobs.stet** knows which jobs are waiting, and which ones each task is running.
4. **loads.stet** and **holdings.stet** know what jobs carry. The parts in holdings/ pack a handoff,
   answer questions, credit effects and keep up the indexes.
5. **judging.stet** decides what an event violates, by the rules that rules.stet looks up.

The claims compare all of that with **histories.stet**, which defines the right report from the
trace alone. Neither it nor the slow model in ../tests/model.tests may share logic with the code,
since one slip would then change both. The terms and lemmas in proofs/ can wait until a proof fails.
To read a module without its claims, run `stet doc src/tracking.stet --code`.

## The words
A **scope** is a context or an exemption, and the code says `context` only where it can't be an
exemption. A **handoff** is a spawn or a submit, and an **heir** is the child or the job that it
makes. An effect gives a **credit** to each open entry that its task made or inherited, which is
how `requires` is checked.

An heir never gets a copy of an entry. It records which task lent its entries, and when. That stands
for the entries that the **lender** had open at that moment, and the tracker says which of them
still are. So an exit needn't visit any heir.

Spawns alone pass a scope down a single line of tasks, and the tracker follows that line:

| Word | Meaning |
|-|-|
| lineage | The steps that passed a scope on, latest first. Descendants share it. |
| **loan** | One ancestor's spawn, which lends the entries that the ancestor had open. |
| **heritage** | All that a task got of one scope by spawns: its loans, and any entry held for life. |

Jobs make lines meet, so each lender needs a route of its own. The holdings keep whatever has passed
through a job, even if it has since passed through spawns:

| Word | Meaning |
|-|-|
| **way** | A lender's place, and the route from there. It's a loan that has its own route. |
| **load** | The ways of one scope, in order, and any entry held for life. It's like a heritage. |
| **cargo** | A load for each scope. A job carries one, and so may a child of a task that has one. |
| **arrival** | The number of the run or the spawn that brought a cargo. A task keeps its cargoes by it. |

So a task is in a scope by an entry of its own, by its heritage, or by a load in one of its cargoes.
At a spawn, the tracker gives the child a heritage, and the holdings pack the parent's cargoes into
one. At a submit, the holdings also turn the task's own entries and loans into ways. A run delivers
the job's cargo, and its done takes that cargo away. An **origin** is what a violation shows: the
oldest entry in force, with the route of the first way that lends it.

Two indexes save time, and change no answer:

| Word | Meaning |
|-|-|
| **ranking** | A heap of one load's ways, by their oldest open entries. It spares an effect from reading every way. |
| **lenders** | An index of one scope across all of a crowded task's cargoes. It spares a handoff from reading the same entry's way in each of them. |
| **offer** | A way in that index, with its arrival and its position in its load. |

`prepare_for_effect` and `prepare_for_handoff` bring those up to date just before they're needed,
and forget loans and ways whose entries have closed.

## Where contexts and exemptions differ
The tracker and the loads treat them alike. A task has an exemption through its jobs only while all
of them carry it, which is decided in `Holdings.exemption_arrivals`. `has_exemption` and `bequest`
call that, and `index_passed_scopes` ranks the loads that it will look at.

## Checking a change
`stet test` runs the examples, the slow model and the tests of cost, which count steps and so give
the same result on any machine. Before a change lands, run `stet prove --thorough` and
`stet test --thorough --scripts`. The scripts in ../test run side by side, so also run
../slow/event_loops.stet by itself, as its first lines say.
