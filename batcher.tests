// The limits, deadlines and order of a batcher that has no budget or quiet time.

import ./tests/helpers { add, at, batch, fill }

fn new_batcher() -> Batcher<Text, Text> {
  Batcher.new(Limits { max_count: 3, max_weight: 100, max_age: 10s })
}

test "an empty batcher has no deadline, and releases nothing" {
  var batcher = new_batcher()
  expect batcher.next_deadline() is none
  expect batcher.poll(at(100)) == [] and batcher.flush() == []
}

test "a batch leaves at its first item's deadline, and not a moment before" {
  var batcher = new_batcher()
  fill(edit batcher, [("a1", 1, 0), ("a2", 2, 9)])
  expect batcher.next_deadline() == at(10)
  expect batcher.poll(at(10) - 1us) == []
  expect batcher.poll(at(10)) == [batch(["a1", "a2"], 3, :age)]
  expect batcher.next_deadline() is none
}

test "a late poll releases all that's due, by deadline and then by key" {
  var batcher = new_batcher()
  fill(edit batcher, [("z1", 1, 0), ("c1", 2, 1), ("b1", 3, 1), ("a1", 4, 6)])
  expect batcher.poll(at(15))
    == [batch(["z1"], 1, :age), batch(["b1"], 3, :age), batch(["c1"], 2, :age)]
  expect batcher.next_deadline() == at(16)
}

test "a flush releases everything once, in the same order as a poll" {
  var batcher = new_batcher()
  fill(edit batcher, [("b1", 1, 0), ("a1", 2, 1), ("b2", 3, 2)])
  expect batcher.flush() == [batch(["b1", "b2"], 4, :flush), batch(["a1"], 2, :flush)]
  expect batcher.flush() == [] and batcher.next_deadline() is none
}

test "an item doesn't join an overdue batch, and leaves other keys to the next poll" {
  var batcher = new_batcher()
  fill(edit batcher, [("a1", 1, 0), ("b1", 2, 0)])
  expect add(edit batcher, "a2", 3, 10) == [batch(["a1"], 1, :age)]
  expect batcher.poll(at(10)) == [batch(["b1"], 2, :age)]
  expect batcher.next_deadline() == at(20)
}

test "when the clock runs backwards, items keep their order and the deadline comes forward" {
  var batcher = new_batcher()
  expect add(edit batcher, "a1", 1, 100) == [] and batcher.poll(at(50)) == []
  expect add(edit batcher, "a2", 2, 50) == []
  expect batcher.next_deadline() == at(60)
  expect batcher.poll(at(60)) == [batch(["a1", "a2"], 3, :age)]
  expect batcher.next_deadline() is none
}

test "one time far in the future doesn't disturb later batches" {
  var batcher = new_batcher()
  expect batcher.poll(at(9_000_000_000)) == [] and add(edit batcher, "a1", 1, 0) == []
  expect batcher.next_deadline() == at(10) and batcher.poll(at(9)) == []
}

test "with an age limit of zero, an item is due as soon as it arrives" {
  var batcher = Batcher<Text, Text>.new(Limits { max_age: 0s })
  expect add(edit batcher, "a1", 1, 5) == [] and batcher.next_deadline() == at(5)
  expect batcher.poll(at(5)) == [batch(["a1"], 1, :age)]
}

test "a deadline past the end of time stays in the future" {
  var batcher = Batcher<Text, Text>.new(Limits { max_age: Duration.from_seconds(Int.max_value()) })
  expect add(edit batcher, "a1", 1, 5) == [] and batcher.poll(at(500_000_000_000)) == []
  expect batcher.flush() == [batch(["a1"], 1, :flush)]
}

test "a batch leaves as soon as it reaches the count limit, and takes its deadline with it" {
  var batcher = new_batcher()
  fill(edit batcher, [("a1", 1, 0), ("b1", 2, 1), ("a2", 3, 2), ("b2", 4, 3)])
  expect add(edit batcher, "a3", 5, 4) == [batch(["a1", "a2", "a3"], 9, :count)]
  expect batcher.next_deadline() == at(11)
  expect batcher.flush() == [batch(["b1", "b2"], 6, :flush)]
}

test "with a count limit of one, nothing waits" {
  var batcher = Batcher<Text, Text>.new(Limits { max_count: 1, max_age: 10s })
  expect add(edit batcher, "a1", 1, 0) == [batch(["a1"], 1, :count)]
  expect batcher.next_deadline() is none
}

test "a batch leaves as soon as it reaches the weight limit" {
  var batcher = new_batcher()
  fill(edit batcher, [("a1", 99, 0)])
  expect add(edit batcher, "a2", 1, 1) == [batch(["a1", "a2"], 100, :weight)]
  expect batcher.next_deadline() is none
}

test "an item that doesn't fit starts the next batch, with a deadline of its own" {
  var batcher = new_batcher()
  fill(edit batcher, [("a1", 60, 0)])
  expect add(edit batcher, "a2", 41, 4) == [batch(["a1"], 60, :weight)]
  expect batcher.next_deadline() == at(14)
  expect batcher.flush() == [batch(["a2"], 41, :flush)]
}

test "an item exactly at the weight limit isn't oversized" {
  var batcher = new_batcher()
  fill(edit batcher, [("a1", 1, 0)])
  expect add(edit batcher, "a2", 100, 0) == [batch(["a1"], 1, :weight), batch(["a2"], 100, :weight)]
}

test "an oversized item leaves alone and flagged, after those ahead of it" {
  var batcher = new_batcher()
  fill(edit batcher, [("a1", 0, 0), ("b1", 5, 0)])
  expect add(edit batcher, "a2", 101, 1)
    == [batch(["a1"], 0, :weight), batch(["a2"], 101, :oversized)]
  expect add(edit batcher, "a3", 102, 1) == [batch(["a3"], 102, :oversized)]
  expect batcher.flush() == [batch(["b1"], 5, :flush)]
}

test "the largest weights don't overflow" {
  most = Int.max_value()
  var batcher = Batcher<Text, Text>.new(Limits { max_age: 10s })
  fill(edit batcher, [("a1", most - 1, 0)])
  expect add(edit batcher, "a2", most, 0)
    == [batch(["a1"], most - 1, :weight), batch(["a2"], most, :weight)]
}

test "when two limits apply, age comes before weight, and so does count" {
  var batcher = new_batcher()
  fill(edit batcher, [("a1", 90, 0)])
  expect add(edit batcher, "a2", 50, 10) == [batch(["a1"], 90, :age)]
  fill(edit batcher, [("a3", 25, 10)])
  expect add(edit batcher, "a4", 25, 10) == [batch(["a2", "a3", "a4"], 100, :count)]
}

test "a key is forgotten however its batch leaves" {
  var batcher = new_batcher()
  for key in ["count", "weight", "oversized", "age"] { _ = batcher.add(key, "item", 1, at(0)) }
  _ = batcher.add("flush", "item", 1, at(5))
  expect batcher.key_count() == 5

  for (key, weight) in [("count", 1), ("count", 1), ("weight", 99), ("oversized", 101)] {
    _ = batcher.add(key, "item", weight, at(5))
  }

  expect batcher.key_count() == 2
  expect batcher.poll(at(10)).size == 1 and batcher.key_count() == 1
  expect batcher.flush().size == 1 and batcher.key_count() == 0
}

test "the key count follows thousands of keys as they come and go" {
  var batcher = new_batcher()
  for n in 0..3000 {
    for item in ["x", "y"] { _ = batcher.add("key {n}", item, 1, at(n)) }
    expect batcher.key_count() == n + 1
  }

  for n in 0..3000 {
    expect batcher.poll(at(n + 10))
      == [Batch { key: "key {n}", items: ["x", "y"], weight: 2, reason: :age }]
    expect batcher.key_count() == 2999 - n
  }
}
