import sim

fn at(seconds: Int) -> Moment { Moment.from_seconds(seconds) }

fn new_batcher() -> Batcher<Text, Int> {
  Batcher.new(Limits { max_count: 3, max_weight: 100, max_age: 10s })
}

// In these tests an item is a number, which is also its weight.
fn add(
  edit batcher: Batcher<Text, Int>,
  key: Str,
  item: Int,
  now: Moment,
) -> List<Batch<Text, Int>> {
  batcher.add(key, item, item, now)
}

fn batch(key: Str, items: [Int], reason: Reason) -> Batch<Text, Int> {
  Batch { key, items, weight: items.sum(), reason }
}

test "an empty batcher has no deadline, and releases nothing" {
  var batcher = new_batcher()
  expect batcher.next_deadline() is none
  expect batcher.poll(at(100)) == [] and batcher.flush() == []
}

test "a batch leaves at its first item's deadline, and not a moment before" {
  var batcher = new_batcher()
  expect add(edit batcher, "a", 1, at(0)) == [] and add(edit batcher, "a", 2, at(9)) == []
  expect batcher.next_deadline() == at(10)
  expect batcher.poll(at(10) - 1us) == []
  expect batcher.poll(at(10)) == [batch("a", [1, 2], :age)]
  expect batcher.next_deadline() is none
}

test "a late poll releases all that's due, by deadline and then by key" {
  var batcher = new_batcher()
  for (key, item, second) in [("z", 1, 0), ("c", 2, 1), ("b", 3, 1), ("a", 4, 6)] {
    expect add(edit batcher, key, item, at(second)) == []
  }

  expect batcher.poll(at(15))
    == [batch("z", [1], :age), batch("b", [3], :age), batch("c", [2], :age)]
  expect batcher.next_deadline() == at(16)
}

test "a flush releases everything once, in the same order as a poll" {
  var batcher = new_batcher()
  for (key, item, second) in [("b", 1, 0), ("a", 2, 1), ("b", 3, 2)] {
    expect add(edit batcher, key, item, at(second)) == []
  }

  expect batcher.flush() == [batch("b", [1, 3], :flush), batch("a", [2], :flush)]
  expect batcher.flush() == [] and batcher.next_deadline() is none
}

test "an item doesn't join an overdue batch, and leaves other keys to the next poll" {
  var batcher = new_batcher()
  expect add(edit batcher, "a", 1, at(0)) == [] and add(edit batcher, "b", 2, at(0)) == []
  expect add(edit batcher, "a", 3, at(10)) == [batch("a", [1], :age)]
  expect batcher.poll(at(10)) == [batch("b", [2], :age)]
  expect batcher.next_deadline() == at(20)
}

test "when the clock runs backwards, items keep their order and the deadline comes forward" {
  var batcher = new_batcher()
  expect add(edit batcher, "a", 1, at(100)) == [] and batcher.poll(at(50)) == []
  expect add(edit batcher, "a", 2, at(50)) == []
  expect batcher.next_deadline() == at(60)
  expect batcher.poll(at(60)) == [batch("a", [1, 2], :age)]
  expect batcher.next_deadline() is none
}

test "one time far in the future doesn't disturb later batches" {
  var batcher = new_batcher()
  expect batcher.poll(at(9_000_000_000)) == [] and add(edit batcher, "a", 1, at(0)) == []
  expect batcher.next_deadline() == at(10) and batcher.poll(at(9)) == []
}

test "with an age limit of zero, an item is due as soon as it arrives" {
  var batcher = Batcher<Text, Int>.new(Limits { max_age: 0s })
  expect add(edit batcher, "a", 1, at(5)) == [] and batcher.next_deadline() == at(5)
  expect batcher.poll(at(5)) == [batch("a", [1], :age)]
}

test "a deadline past the end of time stays in the future" {
  var batcher = Batcher<Text, Int>.new(Limits { max_age: Duration.from_seconds(Int.max_value()) })
  expect add(edit batcher, "a", 1, at(5)) == [] and batcher.poll(at(500_000_000_000)) == []
  expect batcher.flush() == [batch("a", [1], :flush)]
}

test "a batch leaves as soon as it reaches the count limit, and takes its deadline with it" {
  var batcher = new_batcher()
  for (key, item, second) in [("a", 1, 0), ("b", 2, 1), ("a", 3, 2), ("b", 4, 3)] {
    expect add(edit batcher, key, item, at(second)) == []
  }

  expect add(edit batcher, "a", 5, at(4)) == [batch("a", [1, 3, 5], :count)]
  expect batcher.next_deadline() == at(11)
  expect batcher.flush() == [batch("b", [2, 4], :flush)]
}

test "with a count limit of one, nothing waits" {
  var batcher = Batcher<Text, Int>.new(Limits { max_count: 1, max_age: 10s })
  expect add(edit batcher, "a", 1, at(0)) == [batch("a", [1], :count)]
  expect batcher.next_deadline() is none
}

test "a batch leaves as soon as it reaches the weight limit" {
  var batcher = new_batcher()
  expect add(edit batcher, "a", 99, at(0)) == []
  expect add(edit batcher, "a", 1, at(1)) == [batch("a", [99, 1], :weight)]
  expect batcher.next_deadline() is none
}

test "an item that doesn't fit starts the next batch, with a deadline of its own" {
  var batcher = new_batcher()
  expect add(edit batcher, "a", 60, at(0)) == []
  expect add(edit batcher, "a", 41, at(4)) == [batch("a", [60], :weight)]
  expect batcher.next_deadline() == at(14)
  expect batcher.flush() == [batch("a", [41], :flush)]
}

test "an item exactly at the weight limit isn't oversized" {
  var batcher = new_batcher()
  expect add(edit batcher, "a", 1, at(0)) == []
  expect add(edit batcher, "a", 100, at(0))
    == [batch("a", [1], :weight), batch("a", [100], :weight)]
}

test "an oversized item leaves alone and flagged, after those ahead of it" {
  var batcher = new_batcher()
  expect add(edit batcher, "a", 0, at(0)) == [] and add(edit batcher, "b", 5, at(0)) == []
  expect add(edit batcher, "a", 101, at(1))
    == [batch("a", [0], :weight), batch("a", [101], :oversized)]
  expect add(edit batcher, "a", 102, at(1)) == [batch("a", [102], :oversized)]
  expect batcher.flush() == [batch("b", [5], :flush)]
}

test "the largest weights don't overflow" {
  most = Int.max_value()
  var batcher = Batcher<Text, Int>.new(Limits { max_age: 10s })
  expect add(edit batcher, "a", most - 1, at(0)) == []
  expect add(edit batcher, "a", most, at(0))
    == [batch("a", [most - 1], :weight), batch("a", [most], :weight)]
}

test "when two limits apply, age comes before weight, and so does count" {
  var batcher = new_batcher()
  expect add(edit batcher, "a", 90, at(0)) == []
  expect add(edit batcher, "a", 50, at(10)) == [batch("a", [90], :age)]
  expect add(edit batcher, "a", 25, at(10)) == []
  expect add(edit batcher, "a", 25, at(10)) == [batch("a", [50, 25, 25], :count)]
}

test "a key is forgotten however its batch leaves" {
  var batcher = new_batcher()
  for key in ["count", "weight", "oversized", "age"] { _ = add(edit batcher, key, 1, at(0)) }
  _ = add(edit batcher, "flush", 1, at(5))
  expect batcher.key_count() == 5

  for (key, item) in [("count", 1), ("count", 1), ("weight", 99), ("oversized", 101)] {
    _ = add(edit batcher, key, item, at(5))
  }

  expect batcher.key_count() == 2
  expect batcher.poll(at(10)).size == 1 and batcher.key_count() == 1
  expect batcher.flush().size == 1 and batcher.key_count() == 0
}

test "the key count follows thousands of keys as they come and go" {
  var batcher = new_batcher()
  for n in 0..3000 {
    for _ in 0..2 { _ = add(edit batcher, "key {n}", 1, at(n)) }
    expect batcher.key_count() == n + 1
  }

  for n in 0..3000 {
    expect batcher.poll(at(n + 10)) == [batch("key {n}", [1, 1], :age)]
    expect batcher.key_count() == 2999 - n
  }
}

// A copy of a Map gets a table as large as the original's, so this shows the room that it keeps.
// It can't see the deadline index's, which tests/memory.tests measures.
fn bytes_to_copy(batcher: Batcher<Text, Int>) -> Int {
  var copies = List<Batcher<Text, Int>>()
  copies.reserve(1)
  sim.bytes_allocated(() => copies.push(batcher))
}

test "a burst of keys gives its memory back" {
  var batcher = new_batcher()
  for n in 0..20_000 { _ = add(edit batcher, "burst {n}", 1, at(0)) }
  _ = add(edit batcher, "straggler", 1, at(5))
  expect bytes_to_copy(batcher) > 1_000_000

  expect batcher.poll(at(10)).size == 20_000
  expect bytes_to_copy(batcher) < 1000

  expect batcher.flush().size == 1
  expect bytes_to_copy(batcher) == bytes_to_copy(new_batcher())
}
