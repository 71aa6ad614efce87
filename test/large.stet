// Runs millions of items through a batcher, in the shapes that would show a slow path, and prints
// the time that each shape takes.

import batcher { Batch, Batcher, Limits }

// Each item is its position among its key's items, so one that's lost, repeated or late shows.
fn check(batches: [Batch<Int, Int>], edit next_expected: [Int]) {
  for batch in batches {
    for item in batch.items {
      if item != next_expected[batch.key] { panic("an item left out of order") }
      next_expected[batch.key] += 1
    }
  }
}

fn run(title: Str, key_count: Size, rounds: Size, limits: Limits, tick: Duration) {
  started = Clock.monotonic()
  var numbers = Batcher<Int, Int>.new(limits), now = Moment.epoch()
  var next_expected = List.filled(key_count, 0)
  for round in 0..rounds {
    for n in 0..key_count {
      key = n * 7919 % key_count  // 7919 is prime, so this visits every key, out of order.
      now += tick
      check(numbers.add(key, round, 1, now), edit next_expected)
      check(numbers.poll(now), edit next_expected)
    }
  }

  keys_waiting = next_expected.count(count => count < rounds)
  if numbers.key_count() != keys_waiting { panic("the key count is wrong") }

  check(numbers.flush(), edit next_expected)
  if next_expected.any(count => count != rounds) { panic("an item never left") }
  Console.print("{title}: {key_count * rounds} items in {(Clock.monotonic() - started).ms()} ms")
}

fn main() {
  run("a thousand busy keys", 1000, 5000, Limits { max_count: 500, max_age: 1h }, 1us)
  run("one huge batch", 1, 2_000_000, Limits { max_age: 1h }, 1us)
  run("a batch for each item", 1, 1_000_000, Limits { max_count: 1, max_age: 1h }, 1us)
  run("a million keys, with one deadline", 1_000_000, 2, Limits { max_age: 1h }, 0s)
  run("a million keys that come and go", 1_000_000, 2, Limits { max_age: 100ms }, 1us)
  run("a clock that only runs backwards", 100_000, 10, Limits { max_age: 1h }, -1us)
}
