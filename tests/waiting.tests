// Seeing and bounding what's waiting across all keys.

import batcher { Batcher, Budgets, Limits }
import ./helpers { add, at, batch, fill }

const huge = 1 << 62  // Two of these are one more than the largest Int.

test "the amounts are those of the waiting items, in all and under each key" {
  var batcher = Batcher<Text, Text>.new(Limits { max_weight: 20, max_age: 60s })
  expect batcher.item_count() == 0 and batcher.total_weight() == :exactly(0)

  fill(edit batcher, [("a1", 2, 0), ("b1", 5, 1), ("a2", 0, 2)])
  expect batcher.item_count() == 3 and batcher.total_weight() == :exactly(7)
  expect batcher.item_count_of("a") == 2 and batcher.weight_of("a") == 2
  expect batcher.item_count_of("c") == 0 and batcher.weight_of("c") == 0

  expect add(edit batcher, "a3", 21, 3).size == 2
  expect batcher.item_count() == 1 and batcher.total_weight() == :exactly(5)
  expect batcher.item_count_of("a") == 0 and batcher.weight_of("a") == 0
}

test "the total weight is exact up to the largest Int, and too large from one more" {
  var batcher = Batcher<Text, Text>.new(Limits { max_age: 60s })
  fill(edit batcher, [("a1", huge, 0), ("b1", huge - 1, 1)])
  expect batcher.total_weight() == :exactly(Int.max_value())

  fill(edit batcher, [("c1", 1, 2)])
  expect batcher.total_weight() == :too_large and batcher.weight_of("a") == huge
  expect batcher.poll(at(60)) == [batch(["a1"], huge, :age)]
  expect batcher.total_weight() == :exactly(huge)
}

test "flushing one key releases its batch alone, and only once" {
  var batcher =
    Batcher<Text, Text>.new(Limits { max_age: 60s }, each(Budgets {}, Budgets { keys: 2 }))
  fill(edit batcher, [("a1", 2, 0), ("b1", 3, 1), ("a2", 4, 2)])
  expect batcher.flush_key("a") == [batch(["a1", "a2"], 6, :flush)]
  expect batcher.key_count() == 1 and batcher.next_deadline() == at(61)
  expect batcher.flush_key("a") == []

  fill(edit batcher, [("c1", 1, 3)])
  expect batcher.flush() == [batch(["b1"], 3, :flush), batch(["c1"], 1, :flush)]
  expect batcher.item_count() == 0 and batcher.total_weight() == :exactly(0)
  expect batcher.key_count() == 0 and batcher.next_deadline() is none
}

test "with no budget, the total weight can grow past 64 bits, and is exact again once it fits" {
  var batcher = Batcher<Text, Text>.new(Limits { max_age: 60s })
  for second, item in ["a1", "b1", "c1", "d1", "e1"] { fill(edit batcher, [(item, huge, second)]) }
  expect batcher.item_count() == 5 and batcher.total_weight() == :too_large

  expect batcher.poll(at(62))
    == [batch(["a1"], huge, :age), batch(["b1"], huge, :age), batch(["c1"], huge, :age)]
  expect batcher.total_weight() == :too_large

  expect batcher.flush_key("d") == [batch(["d1"], huge, :flush)]
  expect batcher.total_weight() == :exactly(huge)
}

test "over the key budget, the earliest deadline leaves, even if it's the new item's" {
  var batcher = Batcher<Text, Text>.new(Limits { max_age: 60s }, Budgets { keys: 2 })
  fill(edit batcher, [("b1", 1, 5), ("a1", 9, 6), ("a2", 0, 7)])
  expect add(edit batcher, "c1", 1, 8) == [batch(["b1"], 1, :key_budget)]
  expect add(edit batcher, "d1", 1, 0) == [batch(["d1"], 1, :key_budget)]
  expect batcher.next_deadline() == at(66)
  expect batcher.flush() == [batch(["a1", "a2"], 9, :flush), batch(["c1"], 1, :flush)]
}

test "the key budget breaks a tie by the least key, and is the reason even for an overdue batch" {
  var batcher = Batcher<Text, Text>.new(Limits { max_age: 60s }, Budgets { keys: 2 })
  fill(edit batcher, [("c1", 9, 0), ("b1", 1, 0)])
  expect add(edit batcher, "a1", 1, 100) == [batch(["b1"], 1, :key_budget)]
}

test "an item that leaves at once doesn't count against the key budget" {
  var batcher =
    Batcher<Text, Text>.new(Limits { max_weight: 20, max_age: 60s }, Budgets { keys: 1 })
  fill(edit batcher, [("a1", 1, 0)])
  expect add(edit batcher, "b1", 20, 1) == [batch(["b1"], 20, :weight)]
  expect add(edit batcher, "c1", 21, 1) == [batch(["c1"], 21, :oversized)]
}

test "over the weight budget, the heaviest batch leaves, though it's another key's" {
  var batcher = Batcher<Text, Text>.new(Limits { max_age: 60s }, Budgets { weight: 10 })
  fill(edit batcher, [("a1", 2, 0), ("b1", 5, 1), ("c1", 3, 2)])
  expect batcher.item_count() == 3 and batcher.total_weight() == :exactly(10)

  expect add(edit batcher, "c2", 1, 3) == [batch(["b1"], 5, :weight_budget)]
  expect batcher.item_count() == 3 and batcher.total_weight() == :exactly(6)
  expect batcher.item_count_of("c") == 2 and batcher.weight_of("c") == 4
  expect batcher.item_count_of("b") == 0 and batcher.weight_of("b") == 0
  expect batcher.next_deadline() == at(60)
}

test "the weight budget breaks a tie by the earliest deadline, and then by the least key" {
  var batcher = Batcher<Text, Text>.new(Limits { max_age: 60s }, Budgets { weight: 10 })
  fill(edit batcher, [("b1", 4, 0), ("c1", 4, 1)])
  expect add(edit batcher, "a1", 4, 1) == [batch(["b1"], 4, :weight_budget)]
  expect batcher.next_deadline() == at(61)
  expect add(edit batcher, "d1", 4, 1) == [batch(["a1"], 4, :weight_budget)]
  expect batcher.poll(at(60)) == []
  expect batcher.poll(at(61)) == [batch(["c1"], 4, :age), batch(["d1"], 4, :age)]
}

test "a weightless item that brings a deadline forward changes who wins a tie" {
  var batcher = Batcher<Text, Text>.new(Limits { max_age: 60s }, Budgets { weight: 10 })
  fill(edit batcher, [("a1", 4, 5), ("b1", 4, 6), ("b2", 0, 0)])
  expect add(edit batcher, "c1", 3, 7) == [batch(["b1", "b2"], 4, :weight_budget)]
}

test "an item that's heavier than the weight budget isn't oversized for that" {
  var batcher =
    Batcher<Text, Text>.new(Limits { max_weight: 20, max_age: 60s }, Budgets { weight: 10 })
  fill(edit batcher, [("a1", 2, 0), ("b1", 3, 0)])
  expect add(edit batcher, "a2", 15, 1) == [batch(["a1", "a2"], 17, :weight_budget)]
  expect add(edit batcher, "c1", 21, 2) == [batch(["c1"], 21, :oversized)]
  expect batcher.item_count() == 1 and batcher.total_weight() == :exactly(3)
}

test "the budgets judge only what's still waiting after the limits have" {
  var batcher =
    Batcher<Text, Text>.new(Limits { max_count: 2, max_age: 60s }, Budgets { weight: 10 })
  fill(edit batcher, [("a1", 6, 0), ("b1", 3, 1)])
  expect add(edit batcher, "b2", 2, 2) == [batch(["b1", "b2"], 5, :count)]

  fill(edit batcher, [("c1", 1, 3)])
  expect add(edit batcher, "c2", 5, 63)
    == [batch(["c1"], 1, :age), batch(["a1"], 6, :weight_budget)]
  expect batcher.item_count() == 1 and batcher.total_weight() == :exactly(5)
  expect batcher.next_deadline() == at(123)
}

test "the weight budget is judged before the key budget" {
  var batcher = Batcher<Text, Text>.new(Limits { max_age: 60s }, Budgets { weight: 10, keys: 2 })
  fill(edit batcher, [("a1", 1, 0), ("b1", 8, 1)])
  expect add(edit batcher, "c1", 2, 2) == [batch(["b1"], 8, :weight_budget)]
  expect add(edit batcher, "d1", 7, 3) == [batch(["a1"], 1, :key_budget)]
  expect batcher.item_count() == 2 and batcher.total_weight() == :exactly(9)
}

test "a weight budget of the largest Int is still a bound" {
  var batcher =
    Batcher<Text, Text>.new(Limits { max_age: 60s }, Budgets { weight: Int.max_value() })
  fill(edit batcher, [("a1", huge, 0)])
  expect add(edit batcher, "b1", huge, 1) == [batch(["a1"], huge, :weight_budget)]
}
