// Short runs of calls in which several rules meet, each with its exact answer.

import batcher { Batcher, Budgets, Limits, Reason }
import ./helpers { add, at, batch, fill }

const minute = Limits { max_age: 60s }
const with_quiet_time = Limits { ..minute, quiet_time: 30s }

test "quiet and old batches with one deadline leave by key, in a poll or a flush" {
  var batcher = Batcher<Text, Text>.new(with_quiet_time)
  fill(edit batcher, [("b1", 1, 0), ("b2", 1, 20), ("c1", 1, 30), ("a1", 1, 30), ("b3", 1, 40)])
  expect batcher.next_deadline() == at(60) and batcher.poll(at(59)) == []

  if each(true, false) {
    expect batcher.poll(at(60))
      == [batch(["a1"], 1, :quiet), batch(["b1", "b2", "b3"], 3, :age), batch(["c1"], 1, :quiet)]
  } else {
    expect batcher.flush()
      == [batch(["a1"], 1, :flush), batch(["b1", "b2", "b3"], 3, :flush), batch(["c1"], 1, :flush)]
  }
}

test "times before the epoch work like any others" {
  (limits, deadline, reason) = each((with_quiet_time, -50, Reason.quiet), (minute, -40, Reason.age))
  var batcher = Batcher<Text, Text>.new(limits)
  fill(edit batcher, [("a1", 1, -100), ("a2", 1, -80)])
  expect batcher.next_deadline() == at(deadline) and batcher.poll(at(deadline - 1)) == []
  expect batcher.poll(at(deadline)) == [batch(["a1", "a2"], 2, reason)]
}

test "the longest quiet time never ends, even if it starts before the epoch" {
  longest = Duration.from_seconds(Int.max_value())
  var batcher = Batcher<Text, Text>.new(Limits { ..minute, quiet_time: longest })
  fill(edit batcher, [("a1", 1, -100), ("b1", 1, 0)])
  expect batcher.next_deadline() == at(-40)
  expect batcher.poll(Moment.epoch() + longest) == [batch(["a1"], 1, :age), batch(["b1"], 1, :age)]
}

test "an item can close its key's batch for weight, and then leave for the weight budget" {
  var batcher = Batcher<Text, Text>.new(Limits { ..minute, max_weight: 10 }, Budgets { weight: 7 })
  fill(edit batcher, [("a1", 4, 0)])
  expect add(edit batcher, "a2", 8, 1)
    == [batch(["a1"], 4, :weight), batch(["a2"], 8, :weight_budget)]
  expect batcher.item_count() == 0 and batcher.next_deadline() is none
}

test "an item that replaces its key's quiet batch needs no more of the key budget" {
  var batcher = Batcher<Text, Text>.new(with_quiet_time, Budgets { keys: 2 })
  fill(edit batcher, [("a1", 1, 0), ("b1", 1, 1)])
  expect add(edit batcher, "a2", 1, 40) == [batch(["a1"], 1, :quiet)]
  expect batcher.key_count() == 2 and batcher.next_deadline() == at(31)
  expect batcher.poll(at(40)) == [batch(["b1"], 1, :quiet)]
  expect batcher.next_deadline() == at(70)
}

test "the weight budget follows weights and deadlines as items join" {
  var batcher = Batcher<Text, Text>.new(with_quiet_time, Budgets { weight: 12 })
  fill(edit batcher, [("a1", 3, 0), ("b1", 5, 5), ("a2", 2, 10)])
  expect add(edit batcher, "c1", 3, 12) == [batch(["b1"], 5, :weight_budget)]
  expect add(edit batcher, "c2", 5, 13) == [batch(["c1", "c2"], 8, :weight_budget)]
  expect batcher.item_count() == 2 and batcher.total_weight() == :exactly(5)
  expect batcher.next_deadline() == at(40)
}

test "a copy of a batcher has its own copy of the waiting items" {
  var original = Batcher<Text, Text>.new(minute)
  fill(edit original, [("a1", 1, 0)])
  var duplicate = copy original
  fill(edit duplicate, [("a2", 1, 1)])
  expect original.item_count() == 1 and duplicate.item_count() == 2
  expect original.flush() == [batch(["a1"], 1, :flush)]
  expect duplicate.flush() == [batch(["a1", "a2"], 2, :flush)]
}

test "text keys break a tie by their bytes" {
  var batcher = Batcher<Text, Text>.new(minute)
  for key in ["b", "ab", "a", "B", ""] { expect batcher.add(key, "item", 1, at(0)) == [] }
  expect batcher.poll(at(60)).map(each => (each.key, each.reason))
    == [("", :age), ("B", :age), ("a", :age), ("ab", :age), ("b", :age)]
}
