// The memory that a batcher holds, including the spare room in its tables, which no claim can see.

import batcher { Age, Batcher, Budgets, Limits }
import random
import sim
import ./heap { bytes_held }
import ./helpers { at }

fn add_keys(edit batcher: Batcher<Text, Int>, from: Int, to: Int, weight: Size, now: Moment) {
  for n in from..to { _ = batcher.add("key {n.zero_pad(5)}", n, weight, now) }
}

fn bytes_for_keys(count: Int, budgets: Budgets) -> Int {
  bytes_held(count, budgets: budgets, (edit batcher) => add_keys(edit batcher, 0, count, 1, at(0)))
}

// These are never reached, but they make the batcher keep its index by weight.
const roomy = Budgets { weight: 1_000_000, keys: 1_000_000 }

// The lower bound shows that the measure works, so that a 0 below means something.
test "a waiting key takes a few hundred bytes at most" {
  count = each(1, 100, 5000)
  items_per_key = each(1, 2)
  held = bytes_held(count, (edit batcher) => {
    for _ in 0..items_per_key { add_keys(edit batcher, 0, count, 1, at(0)) }
  })

  expect 50 * count < held < 400 * count
}

fn add_items(edit batcher: Batcher<Text, Int>, count: Int) {
  for n in 0..count { _ = batcher.add("key", n, 0, at(0)) }
}

// An item takes 8 bytes here, and a list that grows may have as much again to spare.
test "a key's memory follows the items that are waiting, and not the limit or an earlier batch" {
  count = each(1, 3, 10, 100, 1000, 9999)
  full_batches = each(0, 1)
  held = bytes_held(
    1,
    (edit batcher) => add_items(edit batcher, full_batches * 10_000 + count),
    max_count: 10_000,
  )

  expect 8 * count < held < 400 + 2 * 8 * count
}

// Moving a batch's items at every add would make filling it quadratic.
test "filling a batch allocates only a little for each item" {
  count = each(100, 10_000)
  var batcher = Batcher<Text, Int>.new(Limits { max_age: 10s })
  expect sim.bytes_allocated(() => add_items(edit batcher, count)) < 100 * count
}

type Exit = count | weight | oversized | poll | flush | flush_key

test "an emptied batcher holds no memory at all, however its batches left" {
  exit = each(Exit.all)
  count = each(1, 5, 5000)
  held = bytes_held(0, budgets: each(Budgets {}, roomy), (edit batcher) => {
    add_keys(edit batcher, 0, count, 1, at(0))
    match exit {
      :count => for _ in 0..2 { add_keys(edit batcher, 0, count, 1, at(0)) }
      :weight => add_keys(edit batcher, 0, count, 99, at(0))
      :oversized => add_keys(edit batcher, 0, count, 101, at(0))
      :poll => _ = batcher.poll(at(10))
      :flush => _ = batcher.flush()
      :flush_key => for n in 0..count { _ = batcher.flush_key("key {n.zero_pad(5)}") }
    }
  })

  expect held == 0
}

test "the first keys of a large burst, once alone, hold no more than four times as many new ones" {
  left = each(1, 2, 10, 100, 1000)
  budgets = each(Budgets {}, roomy)
  held = bytes_held(left, budgets: budgets, (edit batcher) => {
    add_keys(edit batcher, 0, left, 1, at(5))
    add_keys(edit batcher, left, 5000, 1, at(0))
    _ = batcher.poll(at(10))
  })

  expect held <= bytes_for_keys(4 * left, budgets)
}

fn add_burst_and_straggler(edit batcher: Batcher<Text, Int>) {
  add_keys(edit batcher, 0, 20_000, 1, at(0))
  _ = batcher.add("straggler", 0, 1, at(5))
}

test "a burst of keys gives its memory back" {
  peak = bytes_held(20_001, (edit batcher) => add_burst_and_straggler(edit batcher))
  polled = bytes_held(1, (edit batcher) => {
    add_burst_and_straggler(edit batcher)
    expect batcher.poll(at(10)).size == 20_000
  })

  flushed = bytes_held(0, (edit batcher) => {
    add_burst_and_straggler(edit batcher)
    _ = batcher.poll(at(10))
    expect batcher.flush().size == 1
  })

  expect peak > 1_000_000 and polled < 1000 and flushed == 0
}

type BurstSize = Int where 1 <= it <= 1000
type Spacing = Int where 1 <= it <= 100

// Says which of a burst's keys outlast the rest, which about one in `spacing` does.
fn draw_stayers(size: BurstSize, spacing: Spacing, seed: u64) -> List<Bool> {
  var rng = random.new(seed)
  List.filled_by(size, _ => rng.below(spacing) == 0)
}

fn add_burst(edit batcher: Batcher<Text, Int>, stays: [Bool]) {
  for n, is_late in stays {
    add_keys(edit batcher, n, n + 1, 1, at(if is_late { 5 } else { 0 }))
  }
}

// The slack is for the smaller tables, which may each start a new block.
test "whichever keys are left, they hold no more than the burst did, and a flush frees it all" (
  size: BurstSize,
  spacing: Spacing,
  seed: u64,
  is_ranked: Bool,
) {
  stays = draw_stayers(size, spacing, seed)
  budgets = if is_ranked { roomy } else { Budgets {} }
  peak = bytes_held(size, budgets: budgets, (edit batcher) => add_burst(edit batcher, stays))
  held = bytes_held(stays.count(is_late => is_late), budgets: budgets, (edit batcher) => {
    add_burst(edit batcher, stays)
    _ = batcher.poll(at(10))
  })

  flushed = bytes_held(0, budgets: budgets, (edit batcher) => {
    add_burst(edit batcher, stays)
    _ = batcher.poll(at(10))
    _ = batcher.flush()
  })

  expect held <= peak + 16_000 and flushed == 0
}

test "keys that come and go leave nothing behind, though the batcher is never empty" {
  budgets = each(Budgets {}, roomy)
  held = bytes_held(10, budgets: budgets, (edit batcher) => {
    for n in 0..5000 {
      add_keys(edit batcher, n, n + 1, 1, at(n))
      _ = batcher.poll(at(n))
    }
  })

  expect held <= bytes_for_keys(4 * 10, budgets)
}

// Shrinking the tables at every removal would pass the tests above, and make a flush quadratic.
test "giving memory back allocates only a little for each key" {
  var batcher = Batcher<Text, Int>.new(Limits { max_age: 10s })
  add_keys(edit batcher, 0, 1000, 1, at(0))
  expect sim.bytes_allocated(() => { _ = batcher.flush() }) < 1000 * 400
}

test "only a weight budget takes more memory for each key" {
  plain = bytes_for_keys(1000, Budgets {})
  expect bytes_for_keys(1000, Budgets { keys: 1000 }) == plain
  expect plain < bytes_for_keys(1000, Budgets { weight: 1000 }) < 2 * plain
}

test "keys that leave for a budget leave nothing behind" {
  budgets = each(Budgets { weight: 10 }, Budgets { keys: 10 })
  held =
    bytes_held(10, budgets: budgets, (edit batcher) => add_keys(edit batcher, 0, 5000, 1, at(0)))
  expect held <= bytes_for_keys(4 * 10, roomy)
}

test "a batcher that its weight budget has emptied holds no memory" {
  held = bytes_held(0, budgets: Budgets { weight: 10 }, (edit batcher) => {
    for _ in 0..2 { add_keys(edit batcher, 0, 1, 6, at(0)) }
  })

  expect held == 0
}

// The items take the same room either way, so this would show an old deadline that was kept.
test "starting the wait again leaves nothing behind" {
  budgets = each(Budgets {}, roomy)
  expect bytes_for_bursts(5s, budgets) < bytes_for_bursts(none, budgets) + 100 * 100
}

fn bytes_for_bursts(quiet_time: Age?, budgets: Budgets) -> Int {
  bytes_held(100, max_count: 1000, budgets: budgets, quiet_time: quiet_time, (edit batcher) => {
    for n in 0..100 { add_keys(edit batcher, 0, 100, 0, at(0) + n * 1ms) }
  })
}

test "a batcher whose keys have all gone quiet holds no memory" {
  held = bytes_held(0, budgets: each(Budgets {}, roomy), quiet_time: 2s, (edit batcher) => {
    for second in 0..2 { add_keys(edit batcher, 0, 5000, 1, at(second)) }
    _ = batcher.poll(at(3))
  })

  expect held == 0
}
