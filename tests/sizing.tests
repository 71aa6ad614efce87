// What README.md says about the size of a budget.

import batcher { Batch, Batcher, Budgets, Limits, Reason, Weight }
import ./helpers { OneTo20, ZeroTo6, add, at, batch, fill }

const limits = Limits { max_age: 60s }

test "with one key more than the budget, the batch that leaves is the one whose key is next" {
  var batcher = Batcher<Text, Text>.new(limits, Budgets { keys: 2 })
  fill(edit batcher, [("a1", 1, 0), ("b1", 1, 1)])
  expect add(edit batcher, "c1", 1, 2) == [batch(["a1"], 1, :key_budget)]
  expect add(edit batcher, "a2", 1, 3) == [batch(["b1"], 1, :key_budget)]
  expect add(edit batcher, "b2", 1, 4) == [batch(["c1"], 1, :key_budget)]
}

test "with room for every key, the same items are batched" {
  var batcher = Batcher<Text, Text>.new(limits, Budgets { keys: 3 })
  fill(edit batcher, [("a1", 1, 0), ("b1", 1, 1), ("c1", 1, 2), ("a2", 1, 3), ("b2", 1, 4)])
  expect batcher.flush()
    == [batch(["a1", "a2"], 2, :flush), batch(["b1", "b2"], 2, :flush), batch(["c1"], 1, :flush)]
}

test "more keys than either budget has room for, in turn, all leave alone" (
  room: OneTo20,
  extra: OneTo20,
) {
  (budgets, reason) = each(
    (Budgets { keys: room }, Reason.key_budget),
    (Budgets { weight: room }, Reason.weight_budget),
  )
  var batcher = Batcher<Int, Int>.new(limits, budgets)
  key_count = room + extra
  for n in 0..3 * key_count {
    released = batcher.add(n % key_count, n, 1, at(0) + n * 1ms)
    if n < room {
      expect released == []
    } else {
      oldest = n - room
      expect released == [Batch { key: oldest % key_count, items: [oldest], weight: 1, reason }]
    }
  }
}

data Arrival { key: Int, weight: Weight, time: Moment }

// Returns the most keys, and the most weight, that arrive within any one `span`.
fn busiest(arrivals: [Arrival], span: Duration) -> Budgets {
  var keys = 1, weight = 1
  for last in arrivals {
    recent = arrivals.filter(each => last.time - span <= each.time <= last.time)
    keys = max(keys, Set.of(recent.map(each => each.key)).size)
    weight = max(weight, recent.sum(each => each.weight))
  }

  Budgets { weight, keys }
}

test "budgets with room for all that arrives within the age limit change no batch" (
  age: ZeroTo6,
  quiet: ZeroTo6?,
  lateness: ZeroTo6,
  steps: List<(ZeroTo6, ZeroTo6, ZeroTo6)>,
) {
  var arrivals = List<Arrival>(), time = at(0)
  for (key, weight, gap) in steps {
    time += gap * 500ms
    arrivals.push(Arrival { key, weight, time })
  }

  drawn = Limits { max_age: age * 1s, quiet_time: quiet.map(seconds => seconds * 1s) }
  late = lateness * 1s
  var bounded = Batcher<Int, Int>.new(drawn, busiest(arrivals, drawn.max_age + late))
  var unbounded = Batcher<Int, Int>.new(drawn)
  for id, arrival in arrivals {
    if unbounded.next_deadline() is some(deadline) and deadline + late <= arrival.time {
      expect bounded.poll(arrival.time) == unbounded.poll(arrival.time)
    }

    expect bounded.add(arrival.key, id, arrival.weight, arrival.time)
      == unbounded.add(arrival.key, id, arrival.weight, arrival.time)
  }

  expect bounded.flush() == unbounded.flush()
}
