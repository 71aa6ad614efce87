// Gathers items by key until a count, weight or age limit is reached or the key goes quiet, and
// releases them in batches.
//
// A Batcher never reads a clock or sends anything. You pass in the time, and each call returns the
// batches that it released.

pub module

part add_rules, terms

import ./groups { Group, Groups }
import ./timers { Timers }

// An item's weight, in any unit that you like, such as bytes.
pub type Weight = groups.Weight

// The weight of all that's waiting, which may be past the largest Int.
pub type TotalWeight = exactly(Weight) | too_large

pub type Limit = Int where it >= 1
pub type Age = Duration where it >= 0s

// The limits on each batch. They apply to each key separately. Leave out the count or the weight to
// have no limit on it.
pub data Limits {
  max_count: Limit = Int.max_value(),
  max_weight: Limit = Int.max_value(),
  max_age: Age,

  // If this is set, a batch is also due once this long has passed since the latest time that came
  // with any of its items. The age limit still applies to a key that never goes quiet.
  quiet_time: Age? = none,
}

// Bounds on what's waiting across all keys. One that's left out is no bound at all. To keep within
// them, `add` may release the batch of any key.
pub data Budgets {
  weight: Limit? = none,  // The total weight of the items that are waiting.
  keys: Limit? = none,    // The number of keys that have items waiting.
}

// Why a batch left.
pub type Reason =
  | count          // It reached the count limit.
  | weight         // It reached the weight limit, or the next item would have taken it over.
  | age            // It had reached the age limit, and its key hadn't gone quiet.
  | flush          // The caller asked for it.
  | oversized      // It's a single item that's over the weight limit by itself.
  | weight_budget  // Too much weight was waiting, and it was the heaviest.
  | key_budget     // Too many keys were waiting, and it had the earliest deadline.
  | quiet          // Its key had been quiet for the quiet time.

// Some items of one key, in arrival order, with their total weight.
pub data Batch<K: Owned, T: Owned> { key: K, items: List<T>, weight: Weight, reason: Reason }

pub type Batcher<K: Key + Ordered + Copy + Owned, T: Owned> {
  pub readonly limits: Limits,
  pub readonly budgets: Budgets,
  groups: Groups<K, T>,
}
  // No group is empty, and none waits after it has reached a limit.
  claim all_have_room(@groups, @limits)

  // What's waiting is within each budget.
  claim if @budgets.weight is some(budget) { @groups.is_ranked() and @groups.weight <= budget }
  claim if @budgets.keys is some(budget) { @groups.size() <= budget }

pub fn Batcher.new(limits: Limits, budgets: Budgets = Budgets {}) -> Batcher<K, T> {
  claim result.limits == limits and result.budgets == budgets
  claim every key: K { result.waiting(key).size == 0 }

  Batcher { limits, budgets, groups: Groups.new(is_ranked: budgets.weight is not none) }
}

// Adds an item, and returns the batches that have to leave now, in order. There are at most two:
// one that the item couldn't join, and then one that either ends with the item or leaves for a
// budget. With a budget, that may be ANOTHER KEY'S batch, so send each one by its own `key`.
pub fn Batcher.add(
  edit self,
  key: K,
  take item: T,
  weight: Weight,
  now: Moment,
) -> List<Batch<K, T>> {
  // Nothing is lost, repeated or reordered, and each batch is within the limits.
  claim identical(items_of(result, key) + @waiting(key), (old self).waiting(key) + [old item])
  claim @waiting_count() + count_in(result) == (old self).waiting_count() + 1
  claim @waiting_weight() + weight_in(result) == (old self).waiting_weight() + weight
  claim result.size <= 2 and every batch in result { @limits.allow(batch) }
  claim @limits == old @limits and @budgets == old @budgets

  // Which batches leave. These rules, and those below, are in add_rules.stet.
  claim (old self).due_batch_leaves_first(key, now, result)
  claim @only_budgets_release_other_keys(key, result)
  claim @other_keys_stay_or_leave_whole(old self, key, result)
  claim @budgets_choose_in_turn(old self, key, now, result)

  // Nothing leaves before it has to.
  claim @count_is_justified(result)
  claim (old self).weight_is_justified(weight, result)
  claim (old self).age_and_quiet_are_justified(key, now, result)
  claim @oversized_is_justified(old item, weight, result)
  claim @weight_budget_is_justified(result)
  claim @key_budget_is_justified(result)
  claim every batch in result { batch.reason != :flush }

  var released = List<Batch<K, T>>()
  if @groups.get(key) is some(group)
      and @limits.reason_to_close(group, weight, now) is some(reason) {
    released.push(to_batch(@groups.remove(key), key, reason))
  }

  // No group has room for such an item, so those ahead of it have just left.
  if weight > @limits.max_weight {
    released.push(Batch { key, items: [item], weight, reason: :oversized })
    return released
  }

  @groups.append(key, item, weight, @limits.timers_from(now))
  if @groups.get(key) is some(group) and @limits.reached_by(group) is some(reason) {
    released.push(to_batch(@groups.remove(key), key, reason))
  }

  // One batch is always enough for both budgets. The item brought at most one new key, and the
  // heaviest batch weighs at least as much as the item does.
  if @budgets.batch_to_release(@groups) is some((chosen, reason)) {
    released.push(to_batch(@groups.remove(chosen), chosen, reason))
  }

  released
}

// Returns the number of keys that have items waiting. Nothing is kept for any other key.
pub fn Batcher.key_count(self) -> Size {
  claim result == @waiting_keys().size

  @groups.size()
}

// Returns the number of items that are waiting, under all keys.
pub fn Batcher.item_count(self) -> Int {
  claim result == @waiting_count()

  Int.of(@groups.item_count) else panic("there can't have been 2^63 adds")
}

// Returns the weight of the items that are waiting, under all keys.
pub fn Batcher.total_weight(self) -> TotalWeight {
  claim match result {
    :exactly(weight) => weight == @waiting_weight()
    :too_large => @waiting_weight() > Int.max_value()
  }

  if @groups.weight > Int.max_value() { :too_large } else { :exactly(Int(@groups.weight)) }
}

// Returns the number of items that are waiting under a key.
pub fn Batcher.item_count_of(self, key: K) -> Size {
  claim result == @waiting(key).size

  @groups.get(key)?.items.size else 0
}

// Returns the weight of the items that are waiting under a key, which is 0 if there are none.
pub fn Batcher.weight_of(self, key: K) -> Weight { @groups.get(key)?.weight else 0 }

// Returns the earliest time at which `poll` would release something, or none if nothing is waiting.
// Any call that edits the batcher may change it.
pub fn Batcher.next_deadline(self) -> Moment? {
  claim if result is some(next) {
    any key: K { @deadline_of(key) == next }
  }

  claim every key: K {
    if @deadline_of(key) is some(deadline) { result is some(next) and next <= deadline }
  }

  claim terminates
  claim never panics

  @groups.earliest()?.deadline
}

// Releases every batch whose deadline is at or before `now`, by deadline and then by key.
pub fn Batcher.poll(edit self, now: Moment) -> List<Batch<K, T>> {
  claim result.is_empty() == not ((old self).next_deadline() is some(next) and next <= now)
  claim @released_until(old self, now, result)
  claim @key_count() == (old self).key_count() - result.size

  @release_until(now)
}

// Releases everything, by deadline and then by key. Call it before you drop the batcher, or the
// items that are waiting are dropped too.
pub fn Batcher.flush(edit self) -> List<Batch<K, T>> {
  claim @released_until(old self, none, result)

  @release_until(none)
}

// Releases one key's batch, or nothing if it has none, and leaves the other keys as they are.
pub fn Batcher.flush_key(edit self, key: K) -> List<Batch<K, T>> {
  claim result.size == if (old self).deadline_of(key) is none { 0 } else { 1 }
  claim every batch in result {
    batch.key == key and batch.reason == :flush and (old self).would_release(batch, none)
  }

  claim @deadline_of(key) is none
  claim every other: K { other == key or @is_unchanged(old self, other) }
  claim @limits == old @limits and @budgets == old @budgets

  if @groups.get(key) is none { return [] }
  [to_batch(@groups.remove(key), key, :flush)]
}

// Releases the batches whose deadlines are at or before `cutoff`, or flushes all if it's none.
fn Batcher.release_until(edit self, cutoff: Moment?) -> List<Batch<K, T>> {
  claim @released_until(old self, cutoff, result)
  claim @key_count() == (old self).key_count() - result.size
  claim terminates

  var released = List<Batch<K, T>>()
  while @groups.earliest() is some(first) {
    // Each key has either left whole, because it was due, or hasn't been touched.
    invariant every each: K {
      if @deadline_of(each) is none {
        identical(items_of(released, each), (old self).waiting(each))
          and ((old self).deadline_of(each) is none or (old self).is_due(each, cutoff))
      } else {
        @is_unchanged(old self, each) and items_of(released, each).size == 0
      }
    }

    // What has left is in order, and goes before all that's still waiting.
    invariant (old self).are_in_turn(released)
    invariant every batch in released {
      every each: K {
        @deadline_of(each) is none or (old self).goes_before(batch.key, each)
      }
    }

    // Each total falls by just what has left.
    invariant @waiting_count() + count_in(released) == (old self).waiting_count()
    invariant @waiting_weight() + weight_in(released) == (old self).waiting_weight()
    decreases @groups.size()

    if cutoff is some(time) and first.deadline > time { break }
    key = copy first.key
    group = @groups.remove(key)
    reason = if cutoff is some(now) { due_reason(group, now) } else { :flush }
    released.push(to_batch(group, key, reason))
  }

  released
}

fn to_batch<K: Owned, T: Owned>(take group: Group<T>, take key: K, reason: Reason) -> Batch<K, T> {
  Batch { key, items: take group.items, weight: group.weight, reason }
}

// Returns the timers of an item that arrives at `now`.
fn Limits.timers_from(self, now: Moment) -> Timers { Timers.start(now, @max_age, @quiet_time) }

// Says why a group is leaving, given that its deadline has come.
fn due_reason<T: Owned>(group: Group<T>, now: Moment) -> Reason {
  if group.timers.is_quiet(now) { :quiet } else { :age }
}

// Says why a group has to leave without an item that has just arrived, if it does.
fn Limits.reason_to_close<T: Owned>(self, group: Group<T>, weight: Weight, now: Moment) -> Reason? {
  if group.deadline() <= now { return due_reason(group, now) }

  // This subtracts, since the sum of two weights could overflow.
  if weight > @max_weight - group.weight { :weight } else { none }
}

// Says which limit a group has reached, if any.
fn Limits.reached_by<T: Owned>(self, group: Group<T>) -> Reason? {
  if group.items.size >= @max_count { return :count }
  if group.weight >= @max_weight { :weight } else { none }
}

// Says which key's batch has to leave and why, if what's waiting is over a budget.
fn Budgets.batch_to_release<K: Key + Ordered + Copy + Owned, T: Owned>(
  self,
  waiting: Groups<K, T>,
) -> (K, Reason)? {
  proved require @weight is none or waiting.is_ranked()
  claim if result is some((key, _)) { waiting.get(key) is not none }

  if @weight is some(budget) and waiting.weight > budget {
    return ((waiting.heaviest() else never).key, :weight_budget)
  }

  if @keys is some(budget) and waiting.size() > budget {
    return ((waiting.earliest() else never).key, :key_budget)
  }

  none
}
