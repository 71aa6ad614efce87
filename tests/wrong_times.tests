// What README.md says about a time that's wrong.

import batcher { Batch, Batcher, Budgets, Limits, Reason }
import ./helpers { OneTo6, ZeroTo4, add, at, batch, fill }

const limits = Limits { max_age: 60s }

// Adds an item under each of 100 keys, by a clock that's about an hour fast.
fn after_fast_clock(budgets: Budgets) -> Batcher<Text, Int> {
  var batcher = Batcher<Text, Int>.new(limits, budgets)
  for n in 0..100 { expect batcher.add("key {n}", n, 1, at(3600)) == [] }
  batcher
}

// Polls, and adds an item under one further key, at each second. Returns that key's batches.
fn send_steadily(edit batcher: Batcher<Text, Int>, from: Int, to: Int) -> List<Batch<Text, Int>> {
  var released = List<Batch<Text, Int>>()
  for second in from..to {
    released += batcher.poll(at(second))
    released += batcher.add("further", second, 1, at(second))
  }

  released.filter(each => each.key == "further")
}

fn are_full(batches: [Batch<Text, Int>], count: Int) -> Bool {
  batches.size == count and batches.all(each => each.items.size == 60 and each.reason == :age)
}

test "with no budget, a fast clock affects no batch that starts later" {
  var batcher = after_fast_clock(Budgets {})
  expect are_full(send_steadily(edit batcher, 100, 1100), 16)
}

const filled_budgets = [
  (Budgets { keys: 100 }, Reason.key_budget),
  (Budgets { weight: 100 }, Reason.weight_budget),
]

test "batches from a fast clock that fill a budget end all batching, until the clock catches up" {
  (budgets, reason) = filled_budgets[each(0, 1)]
  var batcher = after_fast_clock(budgets)
  alone = send_steadily(edit batcher, 100, 3600)
  expect alone.size == 3500 and alone.all(each => each.items.size == 1 and each.reason == reason)
  expect batcher.key_count() == 100

  _ = send_steadily(edit batcher, 3600, 3661)
  expect batcher.key_count() == 1
  expect send_steadily(edit batcher, 3661, 3781).map(each => (each.items.size, each.reason))
    == [(60, :age), (60, :age)]
}

test "a flush after a fast clock loses nothing, and batching starts again" {
  var batcher = after_fast_clock(filled_budgets[each(0, 1)].0)
  expect batcher.flush().flat_map(each => each.items).sorted() == List.filled_by(100, n => n)
  expect are_full(send_steadily(edit batcher, 100, 1100), 16)
}

test "a batch from the future holds its place in the key budget until it's flushed" {
  var batcher = Batcher<Text, Text>.new(limits, Budgets { keys: 1 })
  fill(edit batcher, [("a1", 1, 3600)])
  expect add(edit batcher, "b1", 1, 100) == [batch(["b1"], 1, :key_budget)]
  expect add(edit batcher, "b2", 1, 101) == [batch(["b2"], 1, :key_budget)]
  expect batcher.flush() == [batch(["a1"], 1, :flush)]

  fill(edit batcher, [("b3", 1, 102), ("b4", 1, 103)])
  expect batcher.poll(at(162)) == [batch(["b3", "b4"], 2, :age)]
}

test "batches from the future hold their places in the weight budget" {
  var batcher = Batcher<Text, Text>.new(limits, Budgets { weight: 2 })
  fill(edit batcher, [("a1", 1, 3600), ("c1", 1, 3600)])
  expect add(edit batcher, "b1", 1, 100) == [batch(["b1"], 1, :weight_budget)]
  expect add(edit batcher, "b2", 1, 101) == [batch(["b2"], 1, :weight_budget)]
}

test "with no budget, batches from the future just wait" {
  var batcher = Batcher<Text, Text>.new(limits)
  fill(edit batcher, [("a1", 1, 3600), ("c1", 1, 3600), ("b1", 1, 100), ("b2", 1, 101)])
  expect batcher.poll(at(160)) == [batch(["b1", "b2"], 2, :age)]
  expect batcher.next_deadline() == at(3660)
}

test "a wrong time sends off early the batches that it makes look due" {
  var batcher = Batcher<Text, Text>.new(limits)
  fill(edit batcher, [("a1", 1, 100), ("b1", 1, 100), ("c1", 1, 100), ("c2", 1, 0)])
  expect batcher.poll(at(100)) == [batch(["c1", "c2"], 2, :age)]
  expect add(edit batcher, "a2", 1, 3600) == [batch(["a1"], 1, :age)]
  expect batcher.poll(at(3600)) == [batch(["b1"], 1, :age)]
}

type Second = Int where -5000 <= it <= 5000

// An item that comes `gap` seconds after the one before it.
data PacedItem { key: ZeroTo4, weight: ZeroTo4, gap: ZeroTo4 }

// Polls and adds for each item, from `start`, and returns what left under the items' keys.
fn replay(
  edit batcher: Batcher<Int, Int>,
  items: [PacedItem],
  start: Moment,
) -> List<Batch<Int, Int>> {
  var released = List<Batch<Int, Int>>(), now = start
  for id, item in items {
    now += item.gap * 1s
    released += batcher.poll(now)
    released += batcher.add(item.key, id, item.weight, now)
  }

  (released + batcher.flush()).filter(each => each.key >= 0)
}

fn small_limits(age: ZeroTo4, quiet: ZeroTo4?) -> Limits {
  Limits { max_age: age * 2s, quiet_time: quiet.map(seconds => seconds * 1s) }
}

test "with no budget, an item with a wrong time doesn't affect other keys" (
  age: ZeroTo4,
  quiet: ZeroTo4?,
  wrong: List<(OneTo6, Second)>,
  items: List<PacedItem>,
) {
  var fresh = Batcher<Int, Int>.new(small_limits(age, quiet))
  var batcher = Batcher<Int, Int>.new(fresh.limits)
  for (n, second) in wrong { _ = batcher.add(-n, 0, 1, at(second)) }
  expect replay(edit batcher, items, at(0)) == replay(edit fresh, items, at(0))
}

test "each batch from the future makes the key budget one smaller" (
  age: ZeroTo4,
  quiet: ZeroTo4?,
  room: OneTo6,
  from_future: OneTo6,
  items: List<PacedItem>,
) {
  var smaller = Batcher<Int, Int>.new(small_limits(age, quiet), Budgets { keys: room })
  var batcher = Batcher<Int, Int>.new(smaller.limits, Budgets { keys: room + from_future })
  for n in 1..=from_future { _ = batcher.add(-n, 0, 1, at(1_000_000)) }
  expect replay(edit batcher, items, at(0)) == replay(edit smaller, items, at(0))
}

type Recovery = flush | flush_each_key | wait

test "a wrong time leaves no trace after a flush, or once the age limit has passed since it" (
  age: ZeroTo4,
  quiet: ZeroTo4?,
  weight: OneTo6?,
  keys: OneTo6?,
  wrong: List<(ZeroTo4, ZeroTo4, Second)>,
  items: List<PacedItem>,
) {
  var fresh = Batcher<Int, Int>.new(small_limits(age, quiet), Budgets { weight, keys })
  var batcher = Batcher<Int, Int>.new(fresh.limits, fresh.budgets), start = at(0)
  for (key, item_weight, second) in wrong { _ = batcher.add(key, -1, item_weight, at(second)) }
  match each(Recovery.all) {
    :flush => _ = batcher.flush()
    :flush_each_key => for (key, _, _) in wrong { _ = batcher.flush_key(key) }
    :wait => {
      start = at(wrong.map(item => item.2).max() else 0) + fresh.limits.max_age
      _ = batcher.poll(start)
    }
  }

  expect replay(edit batcher, items, start) == replay(edit fresh, items, start)
}
