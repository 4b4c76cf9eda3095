# Notes

## Open questions
- **What does it mean for a context to "require" an effect?** It could be that the effect has to
  happen before the context is left (a request must check permissions), or that the effect may only
  happen inside the context (a write needs a transaction). Both are offered, as `requires` and
  `required_for`.
- **Does a child stay in a context once its parent has left it?** That's right for a transaction
  that may be retried, and wrong for a lock. So each kind of inheritance says which it is, for each
  context.
- **Can a child inherit an exemption?** "Its own scope" is read narrowly, so it can't. A child that
  needs one enters it itself.
- **How is an exemption "limited"?** By its effects, by its scope and, if it says so, by context.
  There's no limit on how often it's used.

## What must always hold
1. An effect that breaks a context's rule is reported, and one that breaks none isn't.
2. A context affects another task only through a declared kind of inheritance.
3. An exemption covers only its named effects, within its own scope.
4. Leaving one of two nested or overlapping entries into a context keeps the other in force.
5. A trace that's unbalanced, or uses a name that wasn't declared, is never called clean.
6. Each violation is in just one group, with the others of its cause, and shows where its context
   really began and the spawns that really passed it on.
