// The edges of what a user can pass in, as README.md describes them.

import batcher { Age, Batch, Batcher, Budgets, Limit, Limits, Weight }
import sim
import tasks

test "a limit that's left out is no limit" {
  limits = Limits { max_age: 1s }
  expect limits.max_count == Int.max_value() and limits.max_weight == Int.max_value()
}

test "weights and the age limit start at 0, and the other limits at 1" {
  expect Weight.of(-1) is none and Weight.of(0) == 0
  expect Age.of(-1us) is none and Age.of(0s) == 0s
  expect Limit.of(0) is none and Limit.of(1) == 1
}

fn add_one(max_count: Int, max_weight: Int, max_age: Duration, weight: Int) -> Size {
  tasks.isolated(() => {
    var numbers = Batcher<Int, Int>.new(Limits { max_count, max_weight, max_age })
    numbers.add(0, 0, weight, Moment.epoch()).size
  })
}

test "a number that's out of range panics at the call" {
  sim.allow_panics(4)
  expect add_one(1, 1, 0s, 0) == 1
  expect add_one(0, 1, 0s, 0) fails tasks.StopReport { reason: :panic, .. }
  expect add_one(1, 0, 0s, 0) fails tasks.StopReport { reason: :panic, .. }
  expect add_one(1, 1, -1us, 0) fails tasks.StopReport { reason: :panic, .. }
  expect add_one(1, 1, 0s, -1) fails tasks.StopReport { reason: :panic, .. }
}

fn add_under_budgets(weight: Int, keys: Int) -> Size {
  tasks.isolated(() => {
    var numbers = Batcher<Int, Int>.new(Limits { max_age: 1s }, Budgets { weight, keys })
    numbers.add(0, 0, 1, Moment.epoch()).size
  })
}

test "budgets start at 1" {
  sim.allow_panics(2)
  expect add_under_budgets(1, 1) == 0
  expect add_under_budgets(0, 1) fails tasks.StopReport { reason: :panic, .. }
  expect add_under_budgets(1, 0) fails tasks.StopReport { reason: :panic, .. }
}

fn deadline_with(quiet_time: Duration) -> Moment? {
  tasks.isolated(() => {
    var numbers = Batcher<Int, Int>.new(Limits { max_age: 1s, quiet_time })
    _ = numbers.add(0, 0, 1, Moment.epoch())
    numbers.next_deadline()
  })
}

test "the quiet time starts at 0" {
  sim.allow_panics(1)
  expect deadline_with(0s) == Moment.epoch()
  expect deadline_with(-1us) fails tasks.StopReport { reason: :panic, .. }
}

test "a key whose quiet time would end past the last Moment never goes quiet" {
  last = Moment.epoch() + Duration.from_seconds(Int.max_value())
  var numbers = Batcher<Int, Int>.new(Limits { max_age: 1h, quiet_time: 10s })
  for (key, left) in [(1, 10s), (2, 10s - 1us), (3, 10s), (3, 1s), (4, 1s), (4, 10s)] {
    expect numbers.add(key, 0, 0, last - left) == []
  }

  expect numbers.next_deadline() == last
  expect numbers.poll(last).map(batch => batch.reason) == [:quiet, :age, :age, :age]
}

test "a deadline that would be past the last Moment is that Moment" {
  last = Moment.epoch() + Duration.from_seconds(Int.max_value())
  var numbers = Batcher<Int, Int>.new(Limits { max_age: 10s })
  expect numbers.add(7, 1, 0, last - 1s) == [] and numbers.next_deadline() == last
  expect numbers.poll(last - 1us) == []
  expect numbers.poll(last) == [Batch { key: 7, items: [1], weight: 0, reason: :age }]
}

test "tuples can be keys, and break a tie by their parts in order" {
  var numbers = Batcher<(Text, Int), Int>.new(Limits { max_age: 1s })
  for item, (name, port) in [("b", 1), ("a", 10), ("a", 9), ("b", 1)] {
    expect numbers.add((name, port), item, 0, Moment.epoch()) == []
  }

  expect numbers.flush().map(batch => batch.items) == [[2], [1], [0, 3]]
}
