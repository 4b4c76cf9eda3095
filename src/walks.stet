// Goes through some ways in order, and finds the open entries that each is the first to lend.

import ./origins { Way }
import ./tracking { Tracker }

// For each lender, the ways so far have lent all of its open entries that have a lower number.
pub type Walk { lent_before: Map<Text, Int> = Map() }

pub fn Walk.new() -> Walk {
  claim every task: Text { result.limit(task) is none }

  Walk {}
}

// Returns the number of the oldest open entry that this way lends, and that no earlier way did.
pub fn Walk.oldest_new_entry(edit self, way: Way, tracker: Tracker, scope: Str) -> Int? {
  spec lender = way.lender.value
  spec from = (old self).limit(lender.task) else Int.min_value()

  claim result == tracker.oldest_between(lender.task, scope, from, lender.number)?.at.number
  claim every task: Text {
    @limit(task)
      == if task == lender.task and result is not none {
        some(lender.number)
      } else {
        (old self).limit(task)
      }
  }

  lent = @lent_before.get(way.lender.task) else Int.min_value()
  entry = try tracker.oldest_between(way.lender.task, scope, lent, way.lender.number)
  @lent_before[way.lender.task] = way.lender.number
  entry.at.number
}

pub spec fn Walk.limit(self, task: Str) -> Int? { @lent_before.get(task) }

// Whether all that it counts as lent is lent by one of these ways.
pub spec fn Walk.is_backed_by(self, ways: [Way]) -> Bool {
  every task: Text {
    if @limit(task) is some(number) {
      any i in 0..ways.size {
        ways[i].lender.task == task and ways[i].lender.number == number
      }
    }
  }
}
