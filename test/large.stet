// Runs millions of items through a batcher, in the shapes that would show a slow path, and prints
// the time that each shape takes.

import batcher { Batch, Batcher, Budgets, Limits }

// Each item is its position among its key's items, so one that's lost, repeated or late shows.
fn check(batches: [Batch<Int, Int>], edit next_expected: [Int]) {
  for batch in batches {
    for item in batch.items {
      if item != next_expected[batch.key] { panic("an item left out of order") }
      next_expected[batch.key] += 1
    }
  }
}

fn run(
  title: Str,
  key_count: Size,
  rounds: Size,
  limits: Limits,
  tick: Duration,
  budgets: Budgets = Budgets {},
) {
  started = Clock.monotonic()
  var numbers = Batcher<Int, Int>.new(limits, budgets), now = Moment.epoch()
  var next_expected = List.filled(key_count, 0)
  for round in 0..rounds {
    for n in 0..key_count {
      key = n * 7919 % key_count  // 7919 is prime, so this visits every key, out of order.
      now += tick
      check(numbers.add(key, round, 1, now), edit next_expected)
      check(numbers.poll(now), edit next_expected)
    }
  }

  keys_waiting = next_expected.count(count => count < rounds)
  if numbers.key_count() != keys_waiting { panic("the key count is wrong") }

  check(numbers.flush(), edit next_expected)
  if next_expected.any(count => count != rounds) { panic("an item never left") }
  Console.print("{title}: {key_count * rounds} items in {(Clock.monotonic() - started).ms()} ms")
}

// Fills a budget with `waiting` keys, makes a million adds that each go over it, and then flushes
// the keys one by one. A call that looked at every key would make this take hours.
fn run_over_budget(title: Str, waiting: Size, budgets: Budgets) {
  started = Clock.monotonic()
  var numbers = Batcher<Int, Int>.new(Limits { max_age: 1h }, budgets)
  key_count = waiting + 1_000_000
  var next_expected = List.filled(key_count, 0)
  for n in 0..key_count {
    released = numbers.add(n * 7919 % key_count, 0, 1, Moment.epoch())
    if released.is_empty() != (n < waiting) { panic("the budget wasn't kept") }
    check(released, edit next_expected)

    expected = min(n + 1, waiting)
    if numbers.item_count() != expected or numbers.total_weight() != :exactly(expected) {
      panic("a total is wrong")
    }
  }

  for key in 0..key_count {
    expected = 1 - next_expected[key]
    if numbers.item_count_of(key) != expected or numbers.weight_of(key) != expected {
      panic("a key's amount is wrong")
    }

    check(numbers.flush_key(key), edit next_expected)
  }

  if next_expected.any(count => count != 1) { panic("an item never left") }
  Console.print("{title}: {key_count} items in {(Clock.monotonic() - started).ms()} ms")
}

fn main() {
  run("a thousand busy keys", 1000, 5000, Limits { max_count: 500, max_age: 1h }, 1us)
  run("one huge batch", 1, 2_000_000, Limits { max_age: 1h }, 1us)
  run("a batch for each item", 1, 1_000_000, Limits { max_count: 1, max_age: 1h }, 1us)
  run("a million keys, with one deadline", 1_000_000, 2, Limits { max_age: 1h }, 0s)
  run("a million keys that come and go", 1_000_000, 2, Limits { max_age: 100ms }, 1us)
  run("a clock that only runs backwards", 100_000, 10, Limits { max_age: 1h }, -1us)
  run(
    "a thousand busy keys, with a weight budget",
    1000,
    5000,
    Limits { max_age: 1h },
    1us,
    Budgets { weight: 200_000 },
  )

  // In the first two, every item moves its key's deadline. In the last, every batch goes quiet.
  quiet = Limits { max_age: 1h, quiet_time: 2s }
  run(
    "a thousand busy keys, with a quiet time",
    1000,
    5000,
    Limits { ..quiet, max_count: 500 },
    1us,
  )
  run("a million busy keys, with a quiet time", 1_000_000, 3, quiet, 1us)
  run("a million keys that go quiet", 1_000_000, 2, quiet, 10us)

  run_over_budget("a thousand keys, over the weight budget", 1000, Budgets { weight: 1000 })
  run_over_budget("a million keys, over the weight budget", 1_000_000, Budgets {
    weight: 1_000_000,
  })

  run_over_budget("a million keys, over the key budget", 1_000_000, Budgets { keys: 1_000_000 })
}
