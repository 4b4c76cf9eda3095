// One task's open entries into one scope. They can nest or overlap, and be left in any order.

import sorted { SortedMap }
import ./events { Place }

pub data Entry { key: Text, at: Place }

// A trace that has lost its exits can leave very many entries open, so nothing here searches them.
pub type Entries {
  by_number: SortedMap<Int, Entry> = SortedMap.new(),
  stacks: Map<Text, List<Int>> = Map(),  // The numbers of each key's entries, oldest first.
}
  claim @by_number.is_valid()

  // Each open entry is under its own number, and in its key's stack.
  claim every number: Int {
    if @by_number.value_of(number) is some(entry) {
      entry.at.number == number and @stacks.get(entry.key) is some(stack) and stack.has(number)
    }
  }

  // A stack rises, and has only open entries of its key.
  claim every key, stack in @stacks {
    every i in 0..stack.size {
      (@by_number.value_of(stack[i]) is some(entry) and entry.key == key)
        and every j in 0..i { stack[j] < stack[i] }
    }
  }

// The open entry that the event with this number made, if there is one.
pub spec fn Entries.open(self, number: Int) -> Entry? { @by_number.value_of(number) }

pub fn Entries.new() -> Entries {
  claim every number: Int { result.open(number) is none }

  Entries {}
}

pub fn Entries.enter(edit self, take entry: Entry) {
  require not (@by_number.last() is some(latest) and latest.key >= entry.at.number)

  claim every number: Int {
    @open(number)
      == if number == (old entry).at.number { some(old entry) } else { (old self).open(number) }
  }

  if @by_number.size >= Size.max_items() { too_many_entries() }
  @stacks.get_or_insert(entry.key, []).push(entry.at.number)
  _ = @by_number.put(entry.at.number, entry)
}

// A SortedMap would panic at the same size, but a claim can't name that panic to allow just it.
pub fn too_many_entries() -> never { panic("a task has 2^48 open entries into one scope") }

// Closes the latest entry that has this key and returns it, or returns none if no entry has it.
pub fn Entries.leave(edit self, key: Str) -> Entry? {
  claim if result is some(left) { left.key == key and (old self).open(left.at.number) == left }
  claim every number: Int {
    if (old self).open(number) is some(entry) and entry.key == key {
      result is some(left) and number <= left.at.number
    }
  }

  // Every other entry stays open.
  claim every number: Int {
    @open(number) == if result?.at.number == number { none } else { (old self).open(number) }
  }

  edit stack = try @stacks.get(key)
  number = try stack.pop()
  if stack.is_empty() { @stacks.swap_remove(key) }
  @by_number.remove(number)
}

pub fn Entries.oldest(self) -> read Entry? {
  claim if result is some(oldest) { @open(oldest.at.number) == oldest }
  claim every number: Int {
    if @open(number) is not none { result is some(oldest) and oldest.at.number <= number }
  }

  (try @by_number.first()).value
}

// Returns the oldest open entry whose number is at least `from`, and less than `to`.
pub fn Entries.oldest_between(self, from: Int, to: Int) -> read Entry? {
  claim if result is some(oldest) {
    @open(oldest.at.number) == oldest and from <= oldest.at.number < to
  }

  claim every number in from..to {
    if @open(number) is not none { result is some(oldest) and oldest.at.number <= number }
  }

  // The oldest of all is usually the one, and is much quicker to find.
  oldest = try @oldest()
  if from <= oldest.at.number {
    return if oldest.at.number < to { oldest } else { none }
  }

  var later = @by_number.iter().at_least(from)
  first = try later.next()
  if first.key < to { first.value } else { none }
}

// Returns the number of the latest open entry that's less than `to`.
pub fn Entries.latest_before(self, to: Int) -> Int? {
  claim if result is some(latest) { @open(latest) is not none and latest < to }
  claim every number: Int {
    if @open(number) is not none and number < to { result is some(latest) and number <= latest }
  }

  latest = (try @by_number.last()).key
  if latest < to { return latest }

  var earlier = @by_number.iter().less_than(to).descending()
  (try earlier.next()).key
}

// Returns the open entries, oldest first.
pub fn Entries.list(self) -> List<Entry> {
  claim every entry: Entry { result.has(entry) == (@open(entry.at.number) == entry) }

  @by_number.values()
}
