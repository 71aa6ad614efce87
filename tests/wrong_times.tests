// What README.md says about a time that's wrong.

import batcher { Batch, Batcher, Budgets, Limits }
import ./helpers { at }

const limits = Limits { max_age: 60s }

// Adds an item under each of 100 keys, by a clock that's about an hour fast.
fn after_fast_clock(budgets: Budgets) -> Batcher<Text, Int> {
  var batcher = Batcher<Text, Int>.new(limits, budgets)
  for n in 0..100 { expect batcher.add("key {n}", n, 1, at(3600)) == [] }
  batcher
}

// Polls, and adds an item under one further key, at each second. Returns that key's batches.
fn send_steadily(edit batcher: Batcher<Text, Int>, from: Int, to: Int) -> List<Batch<Text, Int>> {
  var released = List<Batch<Text, Int>>()
  for second in from..to {
    released += batcher.poll(at(second))
    released += batcher.add("further", second, 1, at(second))
  }

  released.filter(each => each.key == "further")
}

fn are_full(batches: [Batch<Text, Int>], count: Int) -> Bool {
  batches.size == count and batches.all(each => each.items.size == 60 and each.reason == :age)
}

test "a wrong time affects no batch that starts later" {
  var batcher = after_fast_clock(each(Budgets {}, Budgets { keys: 100 }, Budgets { weight: 100 }))
  expect are_full(send_steadily(edit batcher, 100, 1100), 16)
}

type Small = Int where 0 <= it <= 4
type Room = Int where 1 <= it <= 6
type Second = Int where -5000 <= it <= 5000

// An item comes after a gap of this many seconds.
data Arrival { key: Small, weight: Small, gap: Small }

// Polls and adds for each arrival, from `start`, and returns what left under the arrivals' keys.
fn replay(
  edit batcher: Batcher<Int, Int>,
  arrivals: [Arrival],
  start: Moment,
) -> List<Batch<Int, Int>> {
  var released = List<Batch<Int, Int>>(), now = start
  for id, arrival in arrivals {
    now += arrival.gap * 1s
    released += batcher.poll(now)
    released += batcher.add(arrival.key, id, arrival.weight, now)
  }

  (released + batcher.flush()).filter(each => each.key >= 0)
}

fn small_limits(age: Small, quiet: Small?) -> Limits {
  Limits { max_age: age * 2s, quiet_time: quiet.map(seconds => seconds * 1s) }
}

test "with no budget, an item with a wrong time doesn't affect other keys" (
  age: Small,
  quiet: Small?,
  wrong: List<(Room, Second)>,
  arrivals: List<Arrival>,
) {
  var fresh = Batcher<Int, Int>.new(small_limits(age, quiet))
  var batcher = Batcher<Int, Int>.new(fresh.limits)
  for (n, second) in wrong { _ = batcher.add(-n, 0, 1, at(second)) }
  expect replay(edit batcher, arrivals, at(0)) == replay(edit fresh, arrivals, at(0))
}

test "each batch from the future makes the key budget one smaller" (
  age: Small,
  quiet: Small?,
  room: Room,
  from_future: Room,
  arrivals: List<Arrival>,
) {
  var smaller = Batcher<Int, Int>.new(small_limits(age, quiet), Budgets { keys: room })
  var batcher = Batcher<Int, Int>.new(smaller.limits, Budgets { keys: room + from_future })
  for n in 1..=from_future { _ = batcher.add(-n, 0, 1, at(1_000_000)) }
  expect replay(edit batcher, arrivals, at(0)) == replay(edit smaller, arrivals, at(0))
}

type Recovery = flush | flush_each_key | wait

test "a wrong time leaves no trace after a flush, or once the age limit has passed since it" (
  age: Small,
  quiet: Small?,
  weight: Room?,
  keys: Room?,
  wrong: List<(Small, Small, Second)>,
  arrivals: List<Arrival>,
) {
  var fresh = Batcher<Int, Int>.new(small_limits(age, quiet), Budgets { weight, keys })
  var batcher = Batcher<Int, Int>.new(fresh.limits, fresh.budgets), start = at(0)
  for (key, item_weight, second) in wrong { _ = batcher.add(key, -1, item_weight, at(second)) }
  match each(Recovery.all) {
    :flush => _ = batcher.flush()
    :flush_each_key => for (key, _, _) in wrong { _ = batcher.flush_key(key) }
    :wait => {
      start = at(wrong.map(item => item.2).max() else 0) + fresh.limits.max_age
      _ = batcher.poll(start)
    }
  }

  expect replay(edit batcher, arrivals, start) == replay(edit fresh, arrivals, start)
}
