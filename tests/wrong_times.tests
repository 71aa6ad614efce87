// What README.md says about a time that's wrong.

import batcher { Batch, Batcher, Budgets, Limits }
import ./helpers { at }

const limits = Limits { max_age: 60s }

// Adds an item under each of 100 keys, by a clock that's about an hour fast.
fn after_fast_clock(budgets: Budgets) -> Batcher<Text, Int> {
  var batcher = Batcher<Text, Int>.new(limits, budgets)
  for n in 0..100 { expect batcher.add("key {n}", n, 1, at(3600)) == [] }
  batcher
}

// Polls, and adds an item under one further key, at each second. Returns that key's batches.
fn send_steadily(edit batcher: Batcher<Text, Int>, from: Int, to: Int) -> List<Batch<Text, Int>> {
  var released = List<Batch<Text, Int>>()
  for second in from..to {
    released += batcher.poll(at(second))
    released += batcher.add("further", second, 1, at(second))
  }

  released.filter(each => each.key == "further")
}

fn are_full(batches: [Batch<Text, Int>], count: Int) -> Bool {
  batches.size == count and batches.all(each => each.items.size == 60 and each.reason == :age)
}

test "a wrong time affects no batch that starts later" {
  var batcher = after_fast_clock(each(Budgets {}, Budgets { keys: 100 }, Budgets { weight: 100 }))
  expect are_full(send_steadily(edit batcher, 100, 1100), 16)
}
