# Reviews

## 2027-01-09, of 494b65c
One bug, of speed. I found no wrong report and no panic.

### What I tried
All of it went through a separate program that took the package by `stet add`.
- 20,000 random policies and traces, with jobs, inherited exemptions and faults, against a model
  written from README.md and NOTES.md. All 419,901 violations and their routes agreed, as did the
  places of the faults.
- Odd JSON: byte-order marks, CR LF, a cut line, the same trace twice, escaped and repeated names,
  huge numbers, half surrogate pairs, control characters, 100,000 levels of nesting, and wrong,
  null or misspelled `exemptions` and `only_for`.
- Size: lines of 2 million spawns and of 2 million jobs, 10,000 keyed entries in one task, policies
  of 1,000 contexts or exemptions, and event loops. Up to three runs shared the machine's four
  cores, so the times below are rough.

### Bug: an event loop whose jobs submit their own next steps takes minutes
**Input.** 1,000 requests are each inside a transaction, and each has one job under way on the same
event loop. The loop submits each job's next step before it finishes the job. The policy is:

```json
{"effects": ["mail", "log"], "contexts": [{"name": "txn", "forbids": ["mail"]}],
 "inheritances": [{"name": "await", "while_open": ["txn"]}]}
```
This prints the trace, which has 47,001 events:

```python
import json
def event(task, type, **fields): print(json.dumps({"task": task, "type": type, **fields}))

width, steps = 1000, 10000
event("w", "start")
for i in range(width):
    event(f"r{i}", "start")
    event(f"r{i}", "enter", scope="txn")
    event(f"r{i}", "submit", job=i, inheritance="await")
    event("w", "run", job=i)
for j in range(steps):
    event("w", "effect", effect="log")
    event("w", "submit", job=j + width, inheritance="await")
    event("w", "done", job=j)
    event("w", "run", job=j + width)
for j in range(steps, steps + width): event("w", "done", job=j)
for i in range(width):
    event(f"r{i}", "exit", scope="txn")
    event(f"r{i}", "end")
```

**The right answer** is a clean report in about a second. README.md offers jobs for event loops, and
says of this very shape, many jobs at once in one task: "With 1,000 of them, 10,000 submits and
effects take 0.7 s." Here too the task never has more than 1,000 jobs, and no request is nested in
another.

**What it did.** The report was clean, but `audit` took **13 minutes** (784 s) and 370 MB.
- With a `width` of 50, 100 and 200 it took 2 s, 9 s and 28 s, so the time grows with about the
  square of the jobs, where README.md says that it takes time "for each job".
- With a `width` of 1,000, it took 0.3 s if the requests submit the next steps in place of `w`, and
  1.6 s if all the first jobs come from one request.
- At a `width` of 100, passing `txn` for life, or passing an exemption in its place, was as slow.
- The requests needn't be long. 2,000 requests of three steps each, 1,000 at a time, are 32,001
  events and took 307 s.

### Gaps for the owner to decide
README.md or NOTES.md names each of the first five. I ran each one, and it could hurt a user.
1. **One job's exemption hides another job's violation.** a enters `notice` and submits j, b enters
   `txn` and submits k, and w runs both and mails. The report is clean, though the mail may be k's,
   which nobody approved. On a busy event loop, one exempt request can so excuse all the others.
   Likewise, an exemption that a worker enters during one job, and leaves late, covers its next job.
2. **An approved job is reported if its submitter doesn't wait for it.** a enters `txn` and
   `notice`, submits j through `pool`, and leaves both. w runs j and mails, which is reported. The
   ticket says "from run to done". This is the open question in NOTES.md.
3. **An inherited exemption covers the heir's own locks.** a enters `flush` and spawns b, which
   takes an unrelated lock and blocks. That's clean, as the ticket asks. `only_for` can't prevent
   it, since both locks are the context `lock`.
4. **A job that's never run leaves no sign.** If a tracer misses a pool's runs and dones, the jobs
   wait forever, their effects are judged without their contexts, and the report is clean.
5. **The limits under "Size" are real, and they multiply.** 20,000 jobs that have lost their dones
   took 31 s. A line of 250,000 jobs under 500 nested tasks took 45 s and 4 GB, which is 16 KB a job
   where "An unbroken line" says 300 bytes. The same line of spawns took 4 s and 170 MB.
6. **A large policy can take more than "a few seconds".** If an inheritance lists all of 1,000
   contexts, a million events took 9 s with spawns and 14 s with jobs, in just one context.
7. **Two small things in reading.** A trace whose first line is blank but for a byte-order mark is
   refused, with "line 1: must be JSON, but is empty". And a repeated name 150 levels deep in a
   skipped field isn't refused, though README.md says "anywhere".
