// Laws about a whole run of calls. This file is only here for its proofs, and the package's users
// can't import it.

import sorted
import ./batcher {
  Batch, Batcher, Budgets, Limits, Weight, count_in, is_budget, items_of, weight_in,
}

// The item carries what `add` was told about it, so the claims can judge a batch by its items, and
// not by the batcher's own totals and deadlines.
pub data Item { id: Int, key: Text, weight: Weight, arrived: Moment }

// The times may come in any order.
pub type Call = add(Item) | poll(Moment) | flush | flush_key(Text)

// Makes any calls on a new batcher, flushes it, and returns every batch that left.
pub fn run(limits: Limits, budgets: Budgets, calls: [Call]) -> List<Batch<Text, Item>> {
  // Every item leaves exactly once, under its own key, and in arrival order.
  claim every key: Text { items_of(result, key) == arrivals(calls, key) }
  claim every batch in result { keeps_limits(batch, limits) }

  // The other claims only cover calls that return, so these say that every call does. The one panic
  // that's let off is the sorted indexes' own, at 2^48 keys.
  claim terminates
  claim never panics except [sorted.SortedMap.count_one_more]

  var batcher = Batcher<Text, Item>.new(limits, budgets), released = List<Batch<Text, Item>>()
  for done, call in calls {
    invariant batcher.limits == limits and is_accurate(batcher)
    invariant every batch in released { keeps_limits(batch, limits) }
    invariant every key: Text {
      items_of(released, key) + batcher.waiting(key) == arrivals(calls[..done], key)
    }

    released.append(make_call(edit batcher, call))
  }

  released + make_call(edit batcher, :flush)
}

// Makes any calls on a new batcher, and returns it, unflushed, with every batch that left.
pub fn run_partway(
  limits: Limits,
  budgets: Budgets,
  calls: [Call],
) -> (Batcher<Text, Item>, List<Batch<Text, Item>>) {
  claim accounts_for(result.0, calls, result.1)
  claim every batch in result.1 { keeps_limits(batch, limits) }

  // What was added and hasn't come back is within the budgets.
  claim if budgets.weight is some(budget) { weight_added(calls) - weight_in(result.1) <= budget }
  claim if budgets.keys is some(budget) { result.0.key_count() <= budget }

  var batcher = Batcher<Text, Item>.new(limits, budgets), released = List<Batch<Text, Item>>()
  for done, call in calls {
    invariant batcher.limits == limits and batcher.budgets == budgets and is_accurate(batcher)
    invariant every batch in released { keeps_limits(batch, limits) }
    invariant accounts_for(batcher, calls[..done], released)

    released.append(make_call(edit batcher, call))
  }

  (batcher, released)
}

fn make_call(edit batcher: Batcher<Text, Item>, call: Call) -> List<Batch<Text, Item>> {
  proved require is_accurate(batcher)
  claim batcher.limits == old batcher.limits and is_accurate(batcher)
  claim batcher.budgets == old batcher.budgets
  claim batcher.waiting_count() + count_in(result)
    == (old batcher).waiting_count() + count_added([call])
  claim batcher.waiting_weight() + weight_in(result)
    == (old batcher).waiting_weight() + weight_added([call])
  claim every batch in result { keeps_limits(batch, batcher.limits) }
  claim every key: Text {
    items_of(result, key) + batcher.waiting(key)
      == (old batcher).waiting(key) + arrivals([call], key)
  }

  claim if call is :flush {
    every key: Text { batcher.waiting(key).size == 0 }
  }

  // A new item is never sent off in a batch that still has room, whatever reason the batch gives.
  claim if call is :add(item) and batcher.waiting(item.key).size == 0 {
    result.last() is some(last)
      and (last.items.size == batcher.limits.max_count
        or last.items.sum(each => each.weight) >= batcher.limits.max_weight
        or (batcher.budgets.weight is some(budget)
          and batcher.waiting_weight() + last.weight > budget)
        or batcher.budgets.keys == batcher.key_count())
  }

  // A batch leaves for a budget only if keeping it would break that budget, and only in its turn.
  claim every batch in result {
    if is_budget(batch.reason) { broken_budget_is_named(batcher, batch) }
  }

  claim every batch in result {
    if is_budget(batch.reason) {
      every key: Text {
        leaves_before(batch, key, batcher.waiting(key), batcher.limits)
      }
    }
  }

  // A poll leaves no item waiting that has reached the age limit.
  claim if call is :poll(now) {
    every key: Text {
      every item in batcher.waiting(key) { now - item.arrived < batcher.limits.max_age }
    }
  }

  match call {
    :add(item) => batcher.add(item.key, item, item.weight, item.arrived)
    :poll(now) => batcher.poll(now)
    :flush => batcher.flush()
    :flush_key(key) => batcher.flush_key(key)
  }
}

// A caller that adds some items, polls at each deadline that it's given, and never flushes. It
// sends each batch as it leaves, and `send` only takes those that are on time.
pub fn run_punctually(limits: Limits, budgets: Budgets, items: [Item]) -> List<Batch<Text, Item>> {
  // Polling is enough to get every item out, and the batcher doesn't wake its caller forever.
  claim every key: Text {
    items_of(result, key) == items.filter(item => item.key == key)
  }

  claim terminates
  claim never panics except [sorted.SortedMap.count_one_more]

  var batcher = Batcher<Text, Item>.new(limits, budgets), sent = List<Batch<Text, Item>>()
  for done, item in items {
    invariant batcher.limits == limits and is_accurate(batcher)
    invariant every key: Text {
      items_of(sent, key) + batcher.waiting(key) == items[..done].filter(each => each.key == key)
    }

    wake_until(edit batcher, edit sent, item.arrived)
    send(edit sent, make_call(edit batcher, :add(item)), item.arrived, limits)
  }

  wake_until(edit batcher, edit sent, none)
  sent
}

// Polls at each deadline up to `cutoff`, or until nothing is waiting if that's none.
fn wake_until(
  edit batcher: Batcher<Text, Item>,
  edit sent: List<Batch<Text, Item>>,
  cutoff: Moment?,
) {
  proved require is_accurate(batcher)
  claim batcher.limits == old batcher.limits and is_accurate(batcher)
  claim every key: Text { not batcher.is_due(key, cutoff) }
  claim every key: Text {
    items_of(sent, key) + batcher.waiting(key)
      == items_of(old sent, key) + (old batcher).waiting(key)
  }

  while batcher.next_deadline() is some(deadline) and deadline <= (cutoff else deadline) {
    invariant every key: Text {
      items_of(sent, key) + batcher.waiting(key)
        == items_of(old sent, key) + (old batcher).waiting(key)
    }

    decreases batcher.key_count()

    send(edit sent, make_call(edit batcher, :poll(deadline)), deadline, batcher.limits)
  }
}

fn send(
  edit sent: List<Batch<Text, Item>>,
  take batches: List<Batch<Text, Item>>,
  now: Moment,
  limits: Limits,
) {
  // No item has waited longer than the age limit.
  proved require every batch in batches {
    every item in batch.items { now - item.arrived <= limits.max_age }
  }

  sent.append(batches)
}

// However you list the keys that have items waiting, `key_count` is the length of your list.
pub proof fn key_count_is_exact(batcher: Batcher<Text, Item>, keys: [Text]) {
  require keys.all_distinct(key => key)
  require every key: Text { keys.has(key) == (batcher.waiting(key).size > 0) }
  claim batcher.key_count() == keys.size

  pigeonhole(keys, key => key, batcher.waiting_keys())
  pigeonhole(batcher.waiting_keys(), key => key, keys)
}

// The items that some calls add under a key, in order.
spec fn arrivals(calls: [Call], key: Text) -> [Item] {
  calls.flat_map(call => if call is :add(item) and item.key == key { [item] } else { [] })
}

spec fn count_added(calls: [Call]) -> Int { calls.count(call => call is :add(_)) }

spec fn weight_added(calls: [Call]) -> Int {
  calls.sum(call => if call is :add(item) { item.weight } else { 0 })
}

// The batcher's amounts, in all and under each key, are those of the items that the calls added and
// that haven't been released.
spec fn accounts_for(
  batcher: Batcher<Text, Item>,
  calls: [Call],
  released: [Batch<Text, Item>],
) -> Bool {
  batcher.waiting_count() == count_added(calls) - count_in(released)
    and batcher.waiting_weight() == weight_added(calls) - weight_in(released)
    and every key: Text {
      items_of(released, key) + batcher.waiting(key) == arrivals(calls, key)
        and batcher.weight_of(key) == batcher.waiting(key).sum(item => item.weight)
    }
}

spec fn keeps_limits(batch: Batch<Text, Item>, limits: Limits) -> Bool {
  weight = batch.items.sum(item => item.weight)
  1 <= batch.items.size <= limits.max_count
    and batch.weight == weight
    and (batch.reason == :oversized) == (weight > limits.max_weight)
    and (batch.reason != :oversized or batch.items.size == 1)
    and arrived_in_time(batch.items, limits)
}

// If the batch were put back, its reason would be the first budget that's broken, weight first.
spec fn broken_budget_is_named(batcher: Batcher<Text, Item>, batch: Batch<Text, Item>) -> Bool {
  if batcher.budgets.weight is some(budget) and batcher.waiting_weight() + batch.weight > budget {
    batch.reason == :weight_budget
  } else {
    batch.reason == :key_budget
      and batcher.budgets.keys is some(budget)
      and batcher.key_count() + 1 > budget
  }
}

// A budget should choose this batch over some other key's items. The weight budget takes the
// heavier, and otherwise it's the one with the item that's due first, and then the least key.
spec fn leaves_before(batch: Batch<Text, Item>, key: Text, others: [Item], limits: Limits) -> Bool {
  other_weight = others.sum(item => item.weight)
  if batch.reason == :weight_budget and batch.weight != other_weight {
    return batch.weight > other_weight
  }

  every other in others {
    any item in batch.items {
      (item.arrived + limits.max_age, batch.key) < (other.arrived + limits.max_age, key)
    }
  }
}

// No item arrived after one that's ahead of it had reached the age limit.
spec fn arrived_in_time(items: [Item], limits: Limits) -> Bool {
  every later in 0..items.size {
    every earlier in 0..later {
      items[later].arrived - items[earlier].arrived < limits.max_age
    }
  }
}

// Each key's weight is the sum of its items', they all arrived in time, and its deadline is when
// the first of them reaches the age limit.
spec fn is_accurate(batcher: Batcher<Text, Item>) -> Bool {
  every key: Text {
    items = batcher.waiting(key)
    batcher.weight_of(key) == items.sum(item => item.weight)
      and arrived_in_time(items, batcher.limits)
      and if batcher.deadline_of(key) is some(deadline) {
        (every item in items { deadline <= item.arrived + batcher.limits.max_age })
          and any item in items { deadline == item.arrived + batcher.limits.max_age }
      }
  }
}
