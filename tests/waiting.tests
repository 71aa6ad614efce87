// Asking what's waiting, and flushing one key.

import batcher { Batcher, Budgets, Limits }
import ./helpers { add, at, batch, fill, huge }

test "the amounts are those of the waiting items, in all and under each key" {
  var batcher = Batcher<Text, Text>.new(Limits { max_weight: 20, max_age: 60s })
  expect batcher.item_count() == 0 and batcher.total_weight() == :exactly(0)

  fill(edit batcher, [("a1", 2, 0), ("b1", 5, 1), ("a2", 0, 2)])
  expect batcher.item_count() == 3 and batcher.total_weight() == :exactly(7)
  expect batcher.item_count_of("a") == 2 and batcher.weight_of("a") == 2
  expect batcher.item_count_of("c") == 0 and batcher.weight_of("c") == 0

  expect add(edit batcher, "a3", 21, 3).size == 2
  expect batcher.item_count() == 1 and batcher.total_weight() == :exactly(5)
  expect batcher.item_count_of("a") == 0 and batcher.weight_of("a") == 0
}

test "the total weight is exact up to the largest Int, and too large from one more" {
  var batcher = Batcher<Text, Text>.new(Limits { max_age: 60s })
  fill(edit batcher, [("a1", huge, 0), ("b1", huge - 1, 1)])
  expect batcher.total_weight() == :exactly(Int.max_value())

  fill(edit batcher, [("c1", 1, 2)])
  expect batcher.total_weight() == :too_large and batcher.weight_of("a") == huge
  expect batcher.poll(at(60)) == [batch(["a1"], huge, :age)]
  expect batcher.total_weight() == :exactly(huge)
}

test "flushing one key releases its batch alone, and only once" {
  var batcher =
    Batcher<Text, Text>.new(Limits { max_age: 60s }, each(Budgets {}, Budgets { keys: 2 }))
  fill(edit batcher, [("a1", 2, 0), ("b1", 3, 1), ("a2", 4, 2)])
  expect batcher.flush_key("a") == [batch(["a1", "a2"], 6, :flush)]
  expect batcher.key_count() == 1 and batcher.next_deadline() == at(61)
  expect batcher.flush_key("a") == []

  fill(edit batcher, [("c1", 1, 3)])
  expect batcher.flush() == [batch(["b1"], 3, :flush), batch(["c1"], 1, :flush)]
  expect batcher.item_count() == 0 and batcher.total_weight() == :exactly(0)
  expect batcher.key_count() == 0 and batcher.next_deadline() is none
}

test "with no budget, the total weight can grow past 64 bits, and is exact again once it fits" {
  var batcher = Batcher<Text, Text>.new(Limits { max_age: 60s })
  for second, item in ["a1", "b1", "c1", "d1", "e1"] { fill(edit batcher, [(item, huge, second)]) }
  expect batcher.item_count() == 5 and batcher.total_weight() == :too_large

  expect batcher.poll(at(62))
    == [batch(["a1"], huge, :age), batch(["b1"], huge, :age), batch(["c1"], huge, :age)]
  expect batcher.total_weight() == :too_large

  expect batcher.flush_key("d") == [batch(["d1"], huge, :flush)]
  expect batcher.total_weight() == :exactly(huge)
}
