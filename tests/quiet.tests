// Releasing a batch once its key goes quiet.

import batcher { Batcher, Budgets, Limits, Reason }
import ./helpers { add, at, batch, fill }

const digest = Limits { max_age: 1h, quiet_time: 30s }

test "each item starts the wait again, and the batch leaves when it ends" {
  var batcher = Batcher<Text, Text>.new(digest)
  fill(edit batcher, [("a1", 1, 0)])
  expect batcher.next_deadline() == at(30)

  fill(edit batcher, [("a2", 1, 20)])
  expect batcher.next_deadline() == at(50)
  expect batcher.poll(at(30)) == [] and batcher.poll(at(49)) == []
  expect batcher.poll(at(50) - 1us) == []
  expect batcher.poll(at(50)) == [batch(["a1", "a2"], 2, :quiet)]
  expect batcher.key_count() == 0 and batcher.next_deadline() is none
}

test "a weightless item starts the wait again too, and so changes the order among keys" {
  var batcher = Batcher<Text, Text>.new(digest)
  fill(edit batcher, [("a1", 1, 0), ("c1", 1, 10), ("b1", 1, 10), ("a2", 0, 15)])
  expect batcher.next_deadline() == at(40)
  expect batcher.poll(at(45))
    == [batch(["b1"], 1, :quiet), batch(["c1"], 1, :quiet), batch(["a1", "a2"], 1, :quiet)]
}

test "an item doesn't join a quiet batch, which leaves as quiet even if the item wouldn't fit" {
  var batcher = Batcher<Text, Text>.new(Limits { ..digest, max_weight: 10 })
  fill(edit batcher, [("a1", 1, 0)])
  expect add(edit batcher, "a2", 6, 30) == [batch(["a1"], 1, :quiet)]
  expect batcher.next_deadline() == at(60)
  expect add(edit batcher, "a3", 6, 70) == [batch(["a2"], 6, :quiet)]
  expect batcher.next_deadline() == at(100)
  expect add(edit batcher, "a4", 11, 100)
    == [batch(["a3"], 6, :quiet), batch(["a4"], 11, :oversized)]
}

test "a full batch still leaves at once, and a flush keeps its reason" {
  var batcher = Batcher<Text, Text>.new(Limits { ..digest, max_count: 3 })
  fill(edit batcher, [("a1", 1, 0), ("a2", 1, 10)])
  expect add(edit batcher, "a3", 1, 20) == [batch(["a1", "a2", "a3"], 3, :count)]
  expect batcher.next_deadline() is none

  fill(edit batcher, [("a4", 1, 25)])
  expect batcher.next_deadline() == at(55)
  expect batcher.flush_key("a") == [batch(["a4"], 1, :flush)]
}

test "the key budget chooses by the deadline that the quiet time gives" {
  var batcher = Batcher<Text, Text>.new(digest, Budgets { keys: 2 })
  fill(edit batcher, [("a1", 1, 0), ("b1", 1, 5), ("a2", 1, 10)])
  expect add(edit batcher, "c1", 1, 12) == [batch(["b1"], 1, :key_budget)]
  expect batcher.next_deadline() == at(40)
}

test "the weight budget breaks a tie by the deadline that the quiet time gives" {
  var batcher = Batcher<Text, Text>.new(digest, Budgets { weight: 10 })
  fill(edit batcher, [("a1", 4, 0), ("b1", 4, 5), ("a2", 0, 10)])
  expect add(edit batcher, "c1", 3, 12) == [batch(["b1"], 4, :weight_budget)]
}

test "an item with an earlier time neither restarts nor shortens the wait" {
  var batcher = Batcher<Text, Text>.new(digest)
  fill(edit batcher, [("a1", 1, 100), ("a2", 1, 90)])
  expect batcher.next_deadline() == at(130) and batcher.poll(at(129)) == []
  expect batcher.poll(at(130)) == [batch(["a1", "a2"], 2, :quiet)]
}

test "with a quiet time of zero, an item is due as soon as it arrives" {
  var batcher = Batcher<Text, Text>.new(Limits { ..digest, quiet_time: 0s })
  fill(edit batcher, [("a1", 1, 5)])
  expect batcher.next_deadline() == at(5)
  expect add(edit batcher, "a2", 1, 5) == [batch(["a1"], 1, :quiet)]
  expect batcher.poll(at(5)) == [batch(["a2"], 1, :quiet)]
}

test "with no quiet time, a batch waits for the age limit" {
  var batcher = Batcher<Text, Text>.new(Limits { max_age: 1h })
  fill(edit batcher, [("a1", 1, 0), ("a2", 1, 20)])
  expect batcher.next_deadline() == at(3600) and batcher.poll(at(3599)) == []
  expect batcher.poll(at(3600)) == [batch(["a1", "a2"], 2, :age)]
}

test "the age limit still cuts a burst that never goes quiet" {
  var batcher = Batcher<Text, Text>.new(Limits { ..digest, max_age: 60s })
  fill(edit batcher, [("a1", 1, 0), ("a2", 1, 20), ("b1", 1, 25), ("a3", 1, 40)])
  expect batcher.poll(at(54)) == [] and batcher.next_deadline() == at(55)
  expect batcher.poll(at(60)) == [batch(["b1"], 1, :quiet), batch(["a1", "a2", "a3"], 3, :age)]

  fill(edit batcher, [("a4", 1, 60), ("a5", 1, 85), ("a6", 1, 110)])
  expect batcher.next_deadline() == at(120)
  expect add(edit batcher, "a7", 1, 120) == [batch(["a4", "a5", "a6"], 3, :age)]
}

test "an item with a much earlier time still brings the age limit forward" {
  var batcher = Batcher<Text, Text>.new(digest)
  fill(edit batcher, [("a1", 1, 10_000), ("a2", 1, 0)])
  expect batcher.next_deadline() == at(3600)
  expect batcher.poll(at(3600)) == [batch(["a1", "a2"], 2, :age)]

  // The next batch is timed by its own items alone.
  fill(edit batcher, [("a3", 1, 3600)])
  expect batcher.next_deadline() == at(3630)
}

test "a batch that has reached the age limit leaves as quiet if its key has gone quiet too" {
  max_age = each(10s, 30s)
  var batcher = Batcher<Text, Text>.new(Limits { ..digest, max_age })
  fill(edit batcher, [("a1", 1, 0), ("b1", 1, 0)])
  expect batcher.next_deadline() == at(0) + max_age
  expect add(edit batcher, "a2", 1, 30) == [batch(["a1"], 1, :quiet)]
  expect batcher.poll(at(30)) == [batch(["b1"], 1, :quiet)]
}

test "at the age limit, a batch gives age only if its key hasn't gone quiet by then" {
  (last, reason) = each((40, Reason.age), (30, Reason.quiet))
  var batcher = Batcher<Text, Text>.new(Limits { ..digest, max_age: 60s })
  fill(edit batcher, [("a1", 1, 0), ("a2", 1, 20), ("a3", 1, last)])
  expect batcher.poll(at(60)) == [batch(["a1", "a2", "a3"], 3, reason)]
}
