// The laws that README.md calls proved, each as a function that makes the calls and claims the law.
// They judge a batch by its items. This file is only here for its proofs, and the package's users
// can't import it.

// A panic would lose every item that's waiting. This covers the package's other modules too. Don't
// put it in one of those, since a caller's release would then reject the guards that rest on
// claims.
must only panic explicitly

import sorted
import ./batcher {
  Batch, Batcher, Budgets, Limits, Weight, count_in, is_budget, items_of, weight_in,
}
import ./timers { Timers }

// The item carries what `add` was told about it, so the claims can judge a batch by its items, and
// not by the batcher's own totals and deadlines.
pub data Item { id: Int, key: Text, weight: Weight, arrived: Moment }

// The times may come in any order.
pub type Call = add(Item) | poll(Moment) | flush | flush_key(Text)

pub type ItemBatcher = Batcher<Text, Item>
pub type Batches = List<Batch<Text, Item>>

// ---- Laws about a whole run of calls ----

// Makes any calls on a new batcher, flushes it, and returns every batch that left.
pub fn run(limits: Limits, budgets: Budgets, calls: [Call]) -> Batches {
  // Every item leaves exactly once, under its own key, and in arrival order.
  claim every key: Text { items_of(result, key) == arrivals(calls, key) }
  claim every batch in result { keeps_limits(batch, limits) }

  // The other claims only cover calls that return, so these say that every call does. The one panic
  // that's let off is the sorted indexes' own, at 2^48 keys.
  claim terminates
  claim never panics except [sorted.SortedMap.count_one_more]

  (unflushed, released) = run_partway(limits, budgets, calls)
  var batcher = unflushed
  released + make_call(edit batcher, :flush)
}

// Makes any calls on a new batcher, and returns it, unflushed, with every batch that left.
pub fn run_partway(limits: Limits, budgets: Budgets, calls: [Call]) -> (ItemBatcher, Batches) {
  claim accounts_for(result.0, calls, result.1)
  claim every batch in result.1 { keeps_limits(batch, limits) }

  // What was added and hasn't come back is within the budgets.
  claim if budgets.weight is some(budget) { weight_added(calls) - weight_in(result.1) <= budget }
  claim if budgets.keys is some(budget) { result.0.key_count() <= budget }

  // This is all that the laws about one call require, so they hold after any run of calls.
  claim is_accurate(result.0)
  claim result.0.limits == limits

  var batcher = ItemBatcher.new(limits, budgets), released = Batches()
  for done, call in calls {
    invariant batcher.limits == limits and batcher.budgets == budgets and is_accurate(batcher)
    invariant every batch in released { keeps_limits(batch, limits) }
    invariant accounts_for(batcher, calls[..done], released)

    released.append(make_call(edit batcher, call))
  }

  (batcher, released)
}

// A caller that adds some items, polls at each deadline that it's given, and never flushes. It
// sends each batch as it leaves, and `send` only takes those that are on time.
pub fn run_punctually(limits: Limits, budgets: Budgets, items: [Item]) -> Batches {
  // Polling is enough to get every item out, and the batcher doesn't wake its caller forever.
  claim every key: Text {
    items_of(result, key) == items.filter(item => item.key == key)
  }

  claim terminates
  claim never panics except [sorted.SortedMap.count_one_more]

  var batcher = ItemBatcher.new(limits, budgets), sent = Batches()
  for done, item in items {
    // The batcher stays fit for the laws about one call, and no item is lost.
    invariant batcher.limits == limits and is_accurate(batcher)
    invariant every key: Text {
      items_of(sent, key) + batcher.waiting(key) == items[..done].filter(each => each.key == key)
    }

    wake_until(edit batcher, edit sent, item.arrived)
    send(edit sent, add_releases_on_time(edit batcher, item), item.arrived, limits)
  }

  wake_until(edit batcher, edit sent, none)
  sent
}

// ---- Laws about one call, on a batcher that any run of calls may have left ----

// A new item waits unless its batch is full or a budget needs the room. This goes by the batch
// itself, and not by the reason that it gives.
pub fn item_waits_if_there_is_room(edit batcher: ItemBatcher, item: Item) -> Batches {
  proved require is_accurate(batcher)
  claim if batcher.waiting(item.key).size == 0 {
    result.last() is some(last)
      and (last.items.size == batcher.limits.max_count
        or last.items.sum(each => each.weight) >= batcher.limits.max_weight
        or (batcher.budgets.weight is some(budget)
          and batcher.waiting_weight() + last.weight > budget)
        or batcher.budgets.keys == batcher.key_count())
  }

  make_call(edit batcher, :add(item))
}

// An item never joins a batch that has gone quiet. That leaves first, whole, and as quiet.
pub fn quiet_batch_leaves_first(edit batcher: ItemBatcher, item: Item) -> Batches {
  proved require is_accurate(batcher)
  claim if has_gone_quiet((old batcher).waiting(item.key), item.arrived, batcher.limits) {
    result.first() is some(first)
      and first.reason == :quiet
      and first.key == item.key
      and first.items == (old batcher).waiting(item.key)
  }

  make_call(edit batcher, :add(item))
}

// An add on a batcher with nothing due releases only batches that are on time.
pub fn add_releases_on_time(edit batcher: ItemBatcher, item: Item) -> Batches {
  proved require is_accurate(batcher)
  claim if every key: Text { not (old batcher).is_due(key, item.arrived) } {
    every batch in result { is_on_time(batch.items, item.arrived, batcher.limits) }
  }

  proof what_is_not_due_is_on_time(batcher, item.arrived)
  make_call(edit batcher, :add(item))
}

// A batch is called quiet only if it is, and one that's called old is old and isn't quiet. Only an
// add gives any reason but those and `:flush`.
pub fn reasons_are_true(edit batcher: ItemBatcher, call: Call) -> Batches {
  proved require is_accurate(batcher)
  claim every batch in result {
    match call {
      :add(item) => is_truthful(batch, item.arrived, batcher.limits)
      :poll(now) => batch.reason is :quiet | :age and is_truthful(batch, now, batcher.limits)
      :flush | :flush_key(_) => batch.reason == :flush
    }
  }

  make_call(edit batcher, call)
}

// A poll leaves no item that has reached the age limit, and no key that has gone quiet.
pub fn poll_leaves_nothing_due(edit batcher: ItemBatcher, now: Moment) -> Batches {
  proved require is_accurate(batcher)
  claim every key: Text {
    items = batcher.waiting(key)
    (every item in items { now - item.arrived < batcher.limits.max_age })
      and not has_gone_quiet(items, now, batcher.limits)
  }

  make_call(edit batcher, :poll(now))
}

// A flush leaves nothing under any key.
pub fn flush_leaves_nothing(edit batcher: ItemBatcher) -> Batches {
  proved require is_accurate(batcher)
  claim every key: Text { batcher.waiting(key).size == 0 }

  make_call(edit batcher, :flush)
}

// A batch leaves for a budget only if keeping it would break that budget, and only in its turn.
pub fn budgets_choose_by_the_rules(edit batcher: ItemBatcher, item: Item) -> Batches {
  proved require is_accurate(batcher)
  claim every batch in result {
    if is_budget(batch.reason) {
      broken_budget_is_named(batcher, batch) and every key: Text {
        leaves_before(batch, key, batcher.waiting(key), batcher.limits)
      }
    }
  }

  released = make_call(edit batcher, :add(item))

  // The deadlines that a budget compared are those that the items give.
  proof deadlines_are_exact(batcher)
  if released.last() is some(last) and last.reason is :weight_budget | :key_budget {
    spec timers = (old batcher).timers_on_leaving(last, item.key, item.arrived) else never
    proof timers_are_exact(timers, last.items, batcher.limits)
  }

  released
}

// A key's deadline is the one that its waiting items give.
pub proof fn deadlines_are_exact(batcher: ItemBatcher) {
  require is_accurate(batcher)
  claim every key: Text {
    batcher.deadline_of(key) == deadline_for(batcher.waiting(key), batcher.limits)
  }
}

// However you list the keys that have items waiting, `key_count` is the length of your list.
pub proof fn key_count_is_exact(batcher: ItemBatcher, keys: [Text]) {
  require keys.all_distinct(key => key)
  require every key: Text { keys.has(key) == (batcher.waiting(key).size > 0) }
  claim batcher.key_count() == keys.size

  pigeonhole(keys, key => key, batcher.waiting_keys())
  pigeonhole(batcher.waiting_keys(), key => key, keys)
}

// ---- The calls that the laws make ----

// Makes one call. Its claims are what the runs above need in order to go from one call to the next.
fn make_call(edit batcher: ItemBatcher, call: Call) -> Batches {
  proved require is_accurate(batcher)
  claim is_accurate(batcher)
  claim batcher.limits == old batcher.limits and batcher.budgets == old batcher.budgets
  claim batcher.waiting_count() + count_in(result)
    == (old batcher).waiting_count() + count_added([call])
  claim batcher.waiting_weight() + weight_in(result)
    == (old batcher).waiting_weight() + weight_added([call])
  claim every batch in result { keeps_limits(batch, batcher.limits) }
  claim every key: Text {
    items_of(result, key) + batcher.waiting(key)
      == (old batcher).waiting(key) + arrivals([call], key)
  }

  match call {
    :add(item) => batcher.add(item.key, item, item.weight, item.arrived)
    :poll(now) => batcher.poll(now)
    :flush => batcher.flush()
    :flush_key(key) => batcher.flush_key(key)
  }
}

// Polls at each deadline up to `cutoff`, or until nothing is waiting if that's none.
fn wake_until(edit batcher: ItemBatcher, edit sent: Batches, cutoff: Moment?) {
  proved require is_accurate(batcher)
  claim batcher.limits == old batcher.limits and is_accurate(batcher)
  claim every key: Text { not batcher.is_due(key, cutoff) }
  claim every key: Text {
    items_of(sent, key) + batcher.waiting(key)
      == items_of(old sent, key) + (old batcher).waiting(key)
  }

  while batcher.next_deadline() is some(deadline) and deadline <= (cutoff else deadline) {
    invariant every key: Text {
      items_of(sent, key) + batcher.waiting(key)
        == items_of(old sent, key) + (old batcher).waiting(key)
    }

    decreases batcher.key_count()

    send(edit sent, make_call(edit batcher, :poll(deadline)), deadline, batcher.limits)
  }
}

fn send(edit sent: Batches, take batches: Batches, now: Moment, limits: Limits) {
  proved require every batch in batches { is_on_time(batch.items, now, limits) }

  sent.append(batches)
}

// ---- The terms that the laws use ----

// The items that some calls add under a key, in order.
spec fn arrivals(calls: [Call], key: Text) -> [Item] {
  calls.flat_map(call => if call is :add(item) and item.key == key { [item] } else { [] })
}

spec fn count_added(calls: [Call]) -> Int { calls.count(call => call is :add(_)) }

spec fn weight_added(calls: [Call]) -> Int {
  calls.sum(call => if call is :add(item) { item.weight } else { 0 })
}

// The batcher's amounts, in all and under each key, are those of the items that the calls added and
// that haven't been released.
spec fn accounts_for(batcher: ItemBatcher, calls: [Call], released: [Batch<Text, Item>]) -> Bool {
  batcher.waiting_count() == count_added(calls) - count_in(released)
    and batcher.waiting_weight() == weight_added(calls) - weight_in(released)
    and every key: Text {
      items_of(released, key) + batcher.waiting(key) == arrivals(calls, key)
        and batcher.weight_of(key) == batcher.waiting(key).sum(item => item.weight)
    }
}

spec fn keeps_limits(batch: Batch<Text, Item>, limits: Limits) -> Bool {
  weight = batch.items.sum(item => item.weight)
  1 <= batch.items.size <= limits.max_count
    and batch.weight == weight
    and (batch.reason == :oversized) == (weight > limits.max_weight)
    and (batch.reason != :oversized or batch.items.size == 1)
    and arrived_in_time(batch.items, limits)
}

// No item has waited longer than the age limit, and the key hasn't been quiet for longer than the
// quiet time.
spec fn is_on_time(items: [Item], now: Moment, limits: Limits) -> Bool {
  (every item in items { now - item.arrived <= limits.max_age })
    and if limits.quiet_time is some(wait) {
      any item in items { now - item.arrived <= wait }
    }
}

// There are items, and every one of them came at least the quiet time ago.
spec fn has_gone_quiet(items: [Item], now: Moment, limits: Limits) -> Bool {
  items.size > 0
    and limits.quiet_time is some(wait)
    and every item in items { now - item.arrived >= wait }
}

// If a batch gives one of the two reasons that depend on the time, that's true of it at `now`.
spec fn is_truthful(batch: Batch<Text, Item>, now: Moment, limits: Limits) -> Bool {
  match batch.reason {
    :quiet => has_gone_quiet(batch.items, now, limits)
    :age => not has_gone_quiet(batch.items, now, limits)
      and any item in batch.items { item.arrived + limits.max_age <= now }
    else => true
  }
}

// If the batch were put back, its reason would be the first budget that's broken, weight first.
spec fn broken_budget_is_named(batcher: ItemBatcher, batch: Batch<Text, Item>) -> Bool {
  if batcher.budgets.weight is some(budget) and batcher.waiting_weight() + batch.weight > budget {
    batch.reason == :weight_budget
  } else {
    batch.reason == :key_budget
      and batcher.budgets.keys is some(budget)
      and batcher.key_count() + 1 > budget
  }
}

// A budget should choose this batch over some other key's items. The weight budget takes the
// heavier, and otherwise it's the one that's due first, and then the least key.
spec fn leaves_before(batch: Batch<Text, Item>, key: Text, others: [Item], limits: Limits) -> Bool {
  other_weight = others.sum(item => item.weight)
  if batch.reason == :weight_budget and batch.weight != other_weight {
    return batch.weight > other_weight
  }

  if deadline_for(others, limits) is some(other_deadline) {
    deadline_for(batch.items, limits) is some(deadline)
      and (deadline, batch.key) < (other_deadline, key)
  }
}

// Some items are due when the earliest reaches the age limit, or sooner if the quiet time has
// passed since the latest.
spec fn deadline_for(items: [Item], limits: Limits) -> Moment? {
  opaque

  claim (result is none) == items.is_empty()

  times = items.map(item => item.arrived)
  earliest = times.min() else return none
  latest = times.max() else return none
  quiet_time = limits.quiet_time else return earliest + limits.max_age
  min(earliest + limits.max_age, latest + quiet_time)
}

// No item arrived after one that's ahead of it had reached the age limit.
spec fn arrived_in_time(items: [Item], limits: Limits) -> Bool {
  every later in 0..items.size {
    every earlier in 0..later {
      items[later].arrived - items[earlier].arrived < limits.max_age
    }
  }
}

// Each key's weight is the sum of its items', they all arrived in time, and its timers are those of
// the earliest and the latest of them.
spec fn is_accurate(batcher: ItemBatcher) -> Bool {
  every key: Text {
    items = batcher.waiting(key)
    batcher.weight_of(key) == items.sum(item => item.weight)
      and arrived_in_time(items, batcher.limits)
      and if batcher.timers_of(key) is some(timers) { are_timers_of(timers, items, batcher.limits) }
  }
}

// With no quiet time, a key goes quiet only after the longest Duration, which is never.
spec fn are_timers_of(timers: Timers, items: [Item], limits: Limits) -> Bool {
  aged = timers.aged_at.since_epoch
  quiet = timers.quiet_at.since_epoch
  (every item in items { aged <= item.arrived - Moment.epoch() + limits.max_age })
    and (any item in items { aged == item.arrived - Moment.epoch() + limits.max_age })
    and if limits.quiet_time is some(wait) {
      (every item in items { quiet >= item.arrived - Moment.epoch() + wait })
        and any item in items { quiet == item.arrived - Moment.epoch() + wait }
    } else {
      quiet == Duration.from_seconds(Int.max_value())
    }
}

// Timers that match some items give those items' deadline.
proof fn timers_are_exact(timers: Timers, items: [Item], limits: Limits) {
  require are_timers_of(timers, items, limits)
  claim deadline_for(items, limits) == timers.deadline()
}

// Items that are waiting, and aren't due yet, could leave on time.
proof fn what_is_not_due_is_on_time(batcher: ItemBatcher, now: Moment) {
  require is_accurate(batcher)
  claim every key: Text {
    if batcher.waiting(key).size > 0 and not batcher.is_due(key, now) {
      is_on_time(batcher.waiting(key), now, batcher.limits)
    }
  }
}
