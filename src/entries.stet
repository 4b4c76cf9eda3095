// One task's open entries into one scope. They can nest or overlap, and be left in any order.

import sorted { SortedMap }
import ./events { Place }

pub data Entry { key: Text, at: Place }

// A trace that has lost its exits can leave very many entries open, so nothing here searches them.
pub type Entries {
  by_number: SortedMap<Int, Entry> = SortedMap.new(),
  stacks: Map<Text, List<Int>> = Map(),  // The numbers of each key's entries, oldest first.
}

pub fn Entries.new() -> Entries { Entries {} }

// The entry has to be later in the trace than any that's open.
pub fn Entries.enter(edit self, take entry: Entry) {
  @stacks.get_or_insert(entry.key, []).push(entry.at.number)
  _ = @by_number.put(entry.at.number, entry)
}

// Closes the latest entry that has this key and returns it, or returns none if no entry has it.
pub fn Entries.leave(edit self, key: Str) -> Entry? {
  edit stack = try @stacks.get(key)
  number = try stack.pop()
  if stack.is_empty() { @stacks.swap_remove(key) }
  @by_number.remove(number)
}

pub fn Entries.oldest(self) -> read Entry? { (try @by_number.first()).value }

// Returns the open entries, oldest first.
pub fn Entries.list(self) -> List<Entry> { @by_number.values() }
