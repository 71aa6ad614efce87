// Which batch leaves for each budget, and when.

import batcher { Batcher, Budgets, Limits }
import ./helpers { add, at, batch, fill, huge }

test "over the key budget, the earliest deadline leaves, even if it's the new item's" {
  var batcher = Batcher<Text, Text>.new(Limits { max_age: 60s }, Budgets { keys: 2 })
  fill(edit batcher, [("b1", 1, 5), ("a1", 9, 6), ("a2", 0, 7)])
  expect add(edit batcher, "c1", 1, 8) == [batch(["b1"], 1, :key_budget)]
  expect add(edit batcher, "d1", 1, 0) == [batch(["d1"], 1, :key_budget)]
  expect batcher.next_deadline() == at(66)
  expect batcher.flush() == [batch(["a1", "a2"], 9, :flush), batch(["c1"], 1, :flush)]
}

test "the key budget breaks a tie by the least key, and is the reason even for an overdue batch" {
  var batcher = Batcher<Text, Text>.new(Limits { max_age: 60s }, Budgets { keys: 2 })
  fill(edit batcher, [("c1", 9, 0), ("b1", 1, 0)])
  expect add(edit batcher, "a1", 1, 100) == [batch(["b1"], 1, :key_budget)]
}

test "an item that leaves at once doesn't count against the key budget" {
  var batcher =
    Batcher<Text, Text>.new(Limits { max_weight: 20, max_age: 60s }, Budgets { keys: 1 })
  fill(edit batcher, [("a1", 1, 0)])
  expect add(edit batcher, "b1", 20, 1) == [batch(["b1"], 20, :weight)]
  expect add(edit batcher, "c1", 21, 1) == [batch(["c1"], 21, :oversized)]
}

test "over the weight budget, the heaviest batch leaves, though it's another key's" {
  var batcher = Batcher<Text, Text>.new(Limits { max_age: 60s }, Budgets { weight: 10 })
  fill(edit batcher, [("a1", 2, 0), ("b1", 5, 1), ("c1", 3, 2)])
  expect batcher.item_count() == 3 and batcher.total_weight() == :exactly(10)

  expect add(edit batcher, "c2", 1, 3) == [batch(["b1"], 5, :weight_budget)]
  expect batcher.item_count() == 3 and batcher.total_weight() == :exactly(6)
  expect batcher.item_count_of("c") == 2 and batcher.weight_of("c") == 4
  expect batcher.item_count_of("b") == 0 and batcher.weight_of("b") == 0
  expect batcher.next_deadline() == at(60)
}

test "the weight budget breaks a tie by the earliest deadline, and then by the least key" {
  var batcher = Batcher<Text, Text>.new(Limits { max_age: 60s }, Budgets { weight: 10 })
  fill(edit batcher, [("b1", 4, 0), ("c1", 4, 1)])
  expect add(edit batcher, "a1", 4, 1) == [batch(["b1"], 4, :weight_budget)]
  expect batcher.next_deadline() == at(61)
  expect add(edit batcher, "d1", 4, 1) == [batch(["a1"], 4, :weight_budget)]
  expect batcher.poll(at(60)) == []
  expect batcher.poll(at(61)) == [batch(["c1"], 4, :age), batch(["d1"], 4, :age)]
}

test "a weightless item that brings a deadline forward changes who wins a tie" {
  var batcher = Batcher<Text, Text>.new(Limits { max_age: 60s }, Budgets { weight: 10 })
  fill(edit batcher, [("a1", 4, 5), ("b1", 4, 6), ("b2", 0, 0)])
  expect add(edit batcher, "c1", 3, 7) == [batch(["b1", "b2"], 4, :weight_budget)]
}

test "an item that's heavier than the weight budget isn't oversized for that" {
  var batcher =
    Batcher<Text, Text>.new(Limits { max_weight: 20, max_age: 60s }, Budgets { weight: 10 })
  fill(edit batcher, [("a1", 2, 0), ("b1", 3, 0)])
  expect add(edit batcher, "a2", 15, 1) == [batch(["a1", "a2"], 17, :weight_budget)]
  expect add(edit batcher, "c1", 21, 2) == [batch(["c1"], 21, :oversized)]
  expect batcher.item_count() == 1 and batcher.total_weight() == :exactly(3)
}

test "the budgets judge only what's still waiting after the limits have" {
  var batcher =
    Batcher<Text, Text>.new(Limits { max_count: 2, max_age: 60s }, Budgets { weight: 10 })
  fill(edit batcher, [("a1", 6, 0), ("b1", 3, 1)])
  expect add(edit batcher, "b2", 2, 2) == [batch(["b1", "b2"], 5, :count)]

  fill(edit batcher, [("c1", 1, 3)])
  expect add(edit batcher, "c2", 5, 63)
    == [batch(["c1"], 1, :age), batch(["a1"], 6, :weight_budget)]
  expect batcher.item_count() == 1 and batcher.total_weight() == :exactly(5)
  expect batcher.next_deadline() == at(123)
}

test "the weight budget is judged before the key budget" {
  var batcher = Batcher<Text, Text>.new(Limits { max_age: 60s }, Budgets { weight: 10, keys: 2 })
  fill(edit batcher, [("a1", 1, 0), ("b1", 8, 1)])
  expect add(edit batcher, "c1", 2, 2) == [batch(["b1"], 8, :weight_budget)]
  expect add(edit batcher, "d1", 7, 3) == [batch(["a1"], 1, :key_budget)]
  expect batcher.item_count() == 2 and batcher.total_weight() == :exactly(9)
}

test "a weight budget of the largest Int is still a bound" {
  var batcher =
    Batcher<Text, Text>.new(Limits { max_age: 60s }, Budgets { weight: Int.max_value() })
  fill(edit batcher, [("a1", huge, 0)])
  expect add(edit batcher, "b1", huge, 1) == [batch(["a1"], huge, :weight_budget)]
}
