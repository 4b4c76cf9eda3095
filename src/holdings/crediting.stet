// Counts an effect toward the `requires` of the entries that jobs have brought to its task.

part of holdings

// Credits an effect to the open entries that jobs have brought to its task, in these contexts.
pub fn Holdings.credit_effect(
  edit self,
  edit tracker: Tracker,
  contexts: [Text],
  effect: Str,
  at: Place,
) {
  claim @has_noted(old self, effect, at)
  claim (old self).has_credited(tracker, old tracker, contexts, effect, at.task)

  if not @holders.has(at.task) { return }
  for context in contexts { @credit_effect_in(edit tracker, context, effect, at.task) }
  @holders[at.task].performed_at[effect] = at.number
}

fn Holdings.credit_effect_in(self, edit tracker: Tracker, context: Str, effect: Str, task: Str) {
  proved require @holders.has(task)

  claim tracker.has_same_scopes(old tracker)
  claim every credit: Credit {
    is_earned = credit.context == context and credit.effect == effect and @earns(task, credit)
    tracker.is_credited(credit)
      == ((old tracker).is_credited(credit) or (is_earned and tracker.is_running(credit.task)))
  }

  since = @holders[task].performed_at.get(effect) else 0
  arrivals = @arrivals(task)
  for index, arrival in arrivals {
    invariant tracker.has_same_scopes(old tracker)
    invariant every credit: Credit {
      is_earned = credit.context == context
        and credit.effect == effect
        and any i in 0..index { @earns_by(task, arrivals[i], credit) }
      tracker.is_credited(credit)
        == ((old tracker).is_credited(credit) or (is_earned and tracker.is_running(credit.task)))
    }

    if arrival >= since and @load(task, arrival, context) is some(load) {
      load.credit_effect(edit tracker, context, effect)
    }
  }
}
