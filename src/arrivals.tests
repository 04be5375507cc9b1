fn named(file: Str) -> FileName {
  FileName.parse("{file}.csv") else panic("the test's name is valid")
}

// Returns the files that get their turn at this time.
fn Arrivals.turns(edit self, now: MonotonicTime) -> Text {
  var files = List<Text>()
  for (name, state) in @take_due(now) {
    if not @hold_for_earlier(name, state) { files.push(name.spelled().trim_suffix(".csv")) }
  }

  files.join(" ")
}

test "a file waits until it has stopped changing" {
  start = Clock.monotonic()
  var arrivals = Arrivals.new(2s)
  arrivals.put(named("a.r1"), :landed, start)
  arrivals.put(named("a.r1"), :landed, start + 1s)
  expect arrivals.next_due() == start + 3s
  expect arrivals.turns(start + 2s) == ""
  expect arrivals.turns(start + 3s) == "a.r1"
  expect arrivals.next_due() is none
}

test "revisions that land together go in order, and other batches don't wait for them" {
  start = Clock.monotonic()
  var arrivals = Arrivals.new(2s)
  for file in ["a.r10", "b.r5", "a.r3"] { arrivals.put(named(file), :landed, start) }
  arrivals.put(named("a.r2"), :landed, start + 1s)
  expect arrivals.turns(start + 2s) == "b.r5"
  expect arrivals.turns(start + 3s) == "a.r2 a.r3 a.r10"
}

test "a revision that couldn't be saved keeps its place" {
  start = Clock.monotonic()
  var arrivals = Arrivals.new(2s)
  arrivals.put(named("a.r1"), :failed, start)
  arrivals.put(named("a.r2"), :landed, start)
  expect arrivals.turns(start + 2s) == ""
  expect arrivals.turns(start + retry_delay) == "a.r1 a.r2"
}

test "a stalled or removed file holds nothing up" {
  start = Clock.monotonic()
  var arrivals = Arrivals.new(2s)
  arrivals.put(named("a.r1"), :stalled, start)
  arrivals.put(named("a.r2"), :landed, start + 1s)
  arrivals.put(named("a.r3"), :landed, start)
  arrivals.forget(named("a.r2"))
  expect arrivals.turns(start + 2s) == "a.r3"
}
