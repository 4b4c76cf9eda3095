# Notes

## What must always hold
1. An effect that breaks a context's rule is reported, and one that breaks none isn't. So an effect
   that needs a context is reported whenever its task has no open entry into it, its own or
   inherited, unless an exemption covers it.
2. A context or an exemption reaches another task only through a declared inheritance that lists it.
   What a job carries affects only the task that runs it, from run to done, and that task's heirs.
3. An exemption covers only its named effects, within its own scope. Once an entry into it has
   closed, that entry excuses no task, not even one that inherited it. If a task has it only through
   its running jobs, it excuses nothing, and reaches no heir, while any of those jobs lacks it.
4. Leaving one of two nested or overlapping entries into a context keeps the other in force, and
   finishing a job takes away nothing that the task has in another way.
5. A trace is never called clean if its entries and exits don't balance, if its runs and dones
   don't, or if it uses a name that wasn't declared.
6. Each violation is in just one group, with the others of its cause, and shows where its context
   really began. Its `route()` has every spawn and job that really passed it on.
7. A group's text has at most 11 lines about its route, and the steps that it shows and counts add
   up to the whole route.

## Other rules
- An effect is one violation for each context whose rule it breaks, however many entries into that
  context are in force.
- If a context both forbids an effect and is `required_for` it, a task that's in it has just the
  `forbidden` violation, even if it's there for life and has no open entry.
- An effect that several contexts are `required_for` needs all of them.
- An inherited context or exemption stays in force when a task between the entry and the heir ends.
- If a parent leaves an exemption and enters it again, its heirs don't get it back.
- A task can't leave an entry that it inherited. Trying to is an exit with no entry.
- An effect counts toward `requires` for every open entry that its task made or inherited, even if
  it's also a violation. An exemption doesn't excuse an omitted effect.
- There's no limit on how often an exemption is used.
- An event from a task that isn't running is a fault, and begins that task with no parent.
- Starting or spawning a name that's running is a fault, and ends the task that had the name.
- A spawn or a submit with an undeclared inheritance is a fault, listed after the event's others.
  Its child inherits nothing, and its job carries nothing.
- Submitting a name that's waiting or being run, running a job that isn't waiting, and finishing one
  that the task isn't running are faults, and change no job.
- If a task ends in any way, or the trace does, each job that it's running is over, and is a fault
  at the run's place. The job's name is then free.
- A task that spawns its own name passes on what its jobs carry before those jobs are over.
- Each exemption is judged alone. Two jobs with different exemptions give their task neither, even
  if both allow the same effect.
- When all of a task's jobs have an exemption, an heir gets every job's entries into it, and keeps
  the exemption while any one is open.
- A job goes on waiting when its submitter ends.
- Entries that a task makes during a job are its own, and stay open afterward.
- A name that's repeated in one list of a context, an inheritance or an exemption counts once.
- Contexts and exemptions can't share a name.
- Events are numbered from 1, and a blank line in a JSON trace isn't an event. A byte-order mark is
  skipped at the start of the trace, and at the start of any line that has an event.
- In JSON, a task, a child, a job or a key may be a number, so `7` and `"7"` are the same task, and
  `7.0` is another. A policy's unknown fields are refused.
- In JSON, a key or a site that's missing or null is empty. A field of the wrong type is refused.
- In JSON, a name, a task, a job or a key with half a surrogate pair, as in `"caf\udce9"`, is
  refused. A site with one is kept as its JSON, quotes included.
- A report's text replaces control characters.
