fn entry(key: Str, number: Int) -> Entry {
  Entry { key, at: Place { number, task: "main", site: "" } }
}

test "leaving the inner of two nested entries keeps the outer" {
  var entries = Entries.new()
  entries.enter(entry("", 1))
  entries.enter(entry("", 2))
  expect entries.leave("") == entry("", 2)
  expect entries.oldest() == entry("", 1)
  expect entries.leave("") == entry("", 1)
  expect entries.oldest() is none and entries.leave("") is none
}

test "entries with different keys can overlap" {
  var entries = Entries.new()
  entries.enter(entry("a", 1))
  entries.enter(entry("b", 2))
  expect entries.leave("c") is none
  expect entries.leave("a") == entry("a", 1)
  expect entries.list() == [entry("b", 2)]
}

type Lock = a | b | c
type Step = enter(Lock) | leave(Lock)

test "it agrees with a list that's searched from the end" (steps: List<Step>) {
  var entries = Entries.new(), model = List<Entry>()
  for number, step in steps {
    match step {
      :enter(lock) => {
        entries.enter(entry(lock.name, number))
        model.push(entry(lock.name, number))
      }
      :leave(lock) => {
        found = model.find_last_where(each => each.key == lock.name)
        expect entries.leave(lock.name) == found.map(index => model.remove(index))
      }
    }

    expect entries.list() == model and entries.oldest() == model.first()
  }
}
