# Reviews

## 2027-01-09, of 494b65c
One bug, of speed. I found no wrong report and no panic.

### What I tried
All of it went through a separate program that took the package by `stet add`.
- 20,000 random policies and traces, with jobs, inherited exemptions and faults, against a model
  written from README.md and NOTES.md. All 419,901 violations and their routes agreed, as did the
  places of the faults.
- Odd JSON: byte-order marks, CR LF, a cut line, the same trace twice, escaped and repeated names,
  huge numbers, half surrogate pairs, control characters, 100,000 levels of nesting, and wrong,
  null or misspelled `exemptions` and `only_for`.
- Size: lines of 2 million spawns and of 2 million jobs, 10,000 keyed entries in one task, policies
  of 1,000 contexts or exemptions, and event loops. Up to three runs shared the machine's four
  cores, so the times below are rough.

### Bug: an event loop whose jobs submit their own next steps takes minutes
**Input.** 1,000 requests are each inside a transaction, and each has one job under way on the same
event loop. The loop submits each job's next step before it finishes the job. The policy is:

```json
{"effects": ["mail", "log"], "contexts": [{"name": "txn", "forbids": ["mail"]}],
 "inheritances": [{"name": "await", "while_open": ["txn"]}]}
```
This prints the trace, which has 47,001 events:

```python
import json
def event(task, type, **fields): print(json.dumps({"task": task, "type": type, **fields}))

width, steps = 1000, 10000
event("w", "start")
for i in range(width):
    event(f"r{i}", "start")
    event(f"r{i}", "enter", scope="txn")
    event(f"r{i}", "submit", job=i, inheritance="await")
    event("w", "run", job=i)
for j in range(steps):
    event("w", "effect", effect="log")
    event("w", "submit", job=j + width, inheritance="await")
    event("w", "done", job=j)
    event("w", "run", job=j + width)
for j in range(steps, steps + width): event("w", "done", job=j)
for i in range(width):
    event(f"r{i}", "exit", scope="txn")
    event(f"r{i}", "end")
```

**The right answer** is a clean report in about a second. README.md offers jobs for event loops, and
says of this very shape, many jobs at once in one task: "With 1,000 of them, 10,000 submits and
effects take 0.7 s." Here too the task never has more than 1,000 jobs, and no request is nested in
another.

**What it did.** The report was clean, but `audit` took **13 minutes** (784 s) and 370 MB.
- With a `width` of 50, 100 and 200 it took 2 s, 9 s and 28 s, so the time grows with about the
  square of the jobs, where README.md says that it takes time "for each job".
- With a `width` of 1,000, it took 0.3 s if the requests submit the next steps in place of `w`, and
  1.6 s if all the first jobs come from one request.
- At a `width` of 100, passing `txn` for life, or passing an exemption in its place, was as slow.
- The requests needn't be long. 2,000 requests of three steps each, 1,000 at a time, are 32,001
  events and took 307 s.

### Gaps for the owner to decide
README.md or NOTES.md names each of the first five. I ran each one, and it could hurt a user.
1. **One job's exemption hides another job's violation.** a enters `notice` and submits j, b enters
   `txn` and submits k, and w runs both and mails. The report is clean, though the mail may be k's,
   which nobody approved. On a busy event loop, one exempt request can so excuse all the others.
   Likewise, an exemption that a worker enters during one job, and leaves late, covers its next job.
2. **An approved job is reported if its submitter doesn't wait for it.** a enters `txn` and
   `notice`, submits j through `pool`, and leaves both. w runs j and mails, which is reported. The
   ticket says "from run to done". This is the open question in NOTES.md.
3. **An inherited exemption covers the heir's own locks.** a enters `flush` and spawns b, which
   takes an unrelated lock and blocks. That's clean, as the ticket asks. `only_for` can't prevent
   it, since both locks are the context `lock`.
4. **A job that's never run leaves no sign.** If a tracer misses a pool's runs and dones, the jobs
   wait forever, their effects are judged without their contexts, and the report is clean.
5. **The limits under "Size" are real, and they multiply.** 20,000 jobs that have lost their dones
   took 31 s. A line of 250,000 jobs under 500 nested tasks took 45 s and 4 GB, which is 16 KB a job
   where "An unbroken line" says 300 bytes. The same line of spawns took 4 s and 170 MB.
6. **A large policy can take more than "a few seconds".** If an inheritance lists all of 1,000
   contexts, a million events took 9 s with spawns and 14 s with jobs, in just one context.
7. **Two small things in reading.** A trace whose first line is blank but for a byte-order mark is
   refused, with "line 1: must be JSON, but is empty". And a repeated name 150 levels deep in a
   skipped field isn't refused, though README.md says "anywhere".

## 2027-01-09, of a23c1fd
Two more bugs, both of speed. I found no wrong report and no panic. The code hasn't changed since
the review above, so I left its bug and its gaps alone.

### What I tried
I used callers that aren't committed. The bugs' main times are from one that took the package by
`stet add`, with one run at a time.
- Size: jobs that gather many requests into one, entries left in either order, a timer that overlaps
  one job at a time, policies with long lists, and printing 1,000 groups with routes of 100,000
  steps, which took 5 s.
- NOTES.md's rules 12 and 14, on speed. On traces of a million events, with and without jobs, builds
  from before jobs and from before inherited exemptions were within 2% of today's.
- Copying an `Auditor` for a report partway through, and auditing and printing in parallel tasks,
  with routes of 500,000 steps. README.md's two examples print just what it shows.
- More odd input: UTF-16, Latin-1, NULs, bare CRs, two events on a line, a `type` that isn't a
  string, a line with a million fields, direction marks, and policies of the wrong shape.

### Bug: one job that answers a batch of requests in order takes minutes
**Input.** Each request is inside a transaction and submits a job. A batcher gathers those into one
job for a writer, as in a group commit. The writer replies to each request in turn, and that request
then leaves its transaction. The policy is:

```json
{"effects": ["mail", "reply"], "contexts": [{"name": "txn", "forbids": ["mail"]}],
 "inheritances": [{"name": "await", "while_open": ["txn"]}]}
```
This prints the trace, which has 800,008 events:

```python
import json
def event(task, type, **fields): print(json.dumps({"task": task, "type": type, **fields}))

size, batches = 50000, 2
event("batcher", "start")
event("writer", "start")
for _ in range(batches):
    for i in range(size):
        event(i, "start")
        event(i, "enter", scope="txn")
        event(i, "submit", job=i, inheritance="await")
        event("batcher", "run", job=i)
    event("batcher", "submit", job="flush", inheritance="await")
    for i in range(size): event("batcher", "done", job=i)
    event("writer", "run", job="flush")
    for i in range(size):  # This is the loop to reverse.
        event("writer", "effect", effect="reply")
        event(i, "exit", scope="txn")
        event(i, "end")
    event("writer", "done", job="flush")
```

**The right answer** is a clean report in about a second. README.md says that a million events under
a small policy take less than that, and names three shapes that take more. None accounts for this.
No request is nested in another, a route has two steps, and the batcher has just one submit and no
effect while it runs its many jobs. The writer, which performs every effect, runs one job at a time.

**What it did.** The report was clean, but `audit` took **4.6 minutes** (276 s). I stopped an
earlier run at 300 s.
- With the marked loop reversed, so that the newest request is answered first, it took **0.25 s**.
- The time grows with at least the square of the batch. One batch of 5,000, 10,000 and 20,000 took
  0.5 s, 2.1 s and 9.7 s.
- A million events took 28 s in batches of 10,000, and 1.9 s in batches of 1,000.
- It was as slow when the batcher spawned a child in place of submitting a job.

### Bug: a policy of 1,000 contexts and effects can take minutes, not "a few seconds"
**Input.** Each of 1,000 contexts forbids a tenth of 1,000 effects. One task performs a million
effects, and never enters a context. Unlike in gap 6 above, there's no inheritance, spawn or job.
This writes policy.json and prints the trace:

```python
import json
effects = [f"effect_{i:04}" for i in range(1000)]
contexts = [{"name": f"context_{i:04}", "forbids": effects[i % 10::10]} for i in range(1000)]
json.dump({"effects": effects, "contexts": contexts}, open("policy.json", "w"))
print(json.dumps({"task": "a", "type": "start"}))
for i in range(999999):
    print(json.dumps({"task": "a", "type": "effect", "effect": effects[i % 1000]}))
```

**The right answer** is a clean report in a few seconds. README.md says of a million events: "The
time grows with the policy, to a few seconds for 1,000 contexts and effects."

**What it did.** The report was clean, but `audit` took **2 minutes** (123 s).
- It took 3 s if each context forbids one effect, and 12 s if each forbids ten. So README.md's
  figure holds only for the shortest lists, which it doesn't say.
- If each forbids all but one, just 10,000 events took 17 s.
- With only 100 of the contexts, it took 11 s.

### Gaps for the owner to decide
The first three follow from README.md's "All of them then bear on each of its effects", as gap 1
above does. I ran each one.
1. **One job meets another job's requirements.** a and b each enter `request`, which requires
   `auth`, and submit a job. w runs both and performs one `auth`. The report is clean, though one
   request was never authorized. Likewise, a `write` that needs `txn` is clean if any of w's jobs
   has one. So on a busy event loop, `requires` and `required_for` can miss nearly everything.
2. **One overlap can put a timer in a transaction for good.** w runs a job that has `txn` for life,
   and meanwhile runs an unrelated timer job that submits its next tick through `await`. All 1,000
   later ticks were reported for their mail, though the transaction and its job were long over.
3. **Two jobs at once are enough to use gigabytes.** 1,000 requests stay inside an entry, and take
   turns to give w one job. w runs each beside a timer job that submits its next tick. 963,002
   events took 36 s and 5 GB. That's 30 KB a tick, where "An unbroken line" says 300 bytes a job.
4. **A trace that's cut off between two lines can be clean.** a enters `txn`, spawns b for life,
   leaves and ends, and the file stops before b's mail. NOTES.md lets a task outlast the trace, and
   the report doesn't say that b was still running. An empty file is clean too.
5. **Other packages can't compare two reports.** `==` on a `Report` or anything else that holds an
   `Origin` doesn't compile there, so a user's test has to compare texts or single fields.
