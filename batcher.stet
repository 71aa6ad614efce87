// Gathers items by key until a count, weight or age limit is reached, and releases them in batches.
//
// A Batcher never reads a clock or sends anything. You pass in the time, and each call returns the
// batches that it released.

pub module

import ./groups { Group, Groups }

// An item's weight, in any unit that you like, such as bytes.
pub type Weight = groups.Weight

pub type Limit = Int where it >= 1
pub type Age = Duration where it >= 0s

// The limits on each batch. They apply to each key separately. Leave out the count or the weight to
// have no limit on it.
pub data Limits {
  max_count: Limit = Int.max_value(),
  max_weight: Limit = Int.max_value(),
  max_age: Age,
}

// Why a batch left.
pub type Reason =
  | count      // It reached the count limit.
  | weight     // It reached the weight limit, or the next item would have taken it over.
  | age        // Its deadline had come.
  | flush      // The caller asked for it.
  | oversized  // It's a single item that's over the weight limit by itself.

// Some items of one key, in arrival order, with their total weight.
pub data Batch<K: Owned, T: Owned> { key: K, items: List<T>, weight: Weight, reason: Reason }

pub type Batcher<K: Key + Ordered + Copy + Owned, T: Owned> {
  pub readonly limits: Limits,
  groups: Groups<K, T>,
}

pub fn Batcher.new(limits: Limits) -> Batcher<K, T> { Batcher { limits, groups: Groups.new() } }

// Adds an item, and returns the batches of its key that have to leave now, in order. There are at
// most two: one that the item couldn't join, and one that ends with the item.
pub fn Batcher.add(
  edit self,
  key: K,
  take item: T,
  weight: Weight,
  now: Moment,
) -> List<Batch<K, T>> {
  var released = List<Batch<K, T>>()
  if @groups.get(key) is some(group)
      and @limits.reason_to_close(group, weight, now) is some(reason) {
    released.push(@release(key, reason))
  }

  // No group has room for such an item, so those ahead of it have just left.
  if weight > @limits.max_weight {
    released.push(Batch { key, items: [item], weight, reason: :oversized })
    return released
  }

  @groups.append(key, item, weight, now + @limits.max_age)
  if @groups.get(key) is some(group) and @limits.reached_by(group) is some(reason) {
    released.push(@release(key, reason))
  }

  released
}

// Returns the number of keys that have items waiting. Nothing is kept for any other key.
pub fn Batcher.key_count(self) -> Size { @groups.size() }

// Returns the earliest time at which `poll` would release something, or none if nothing is waiting.
// Any call that edits the batcher may change it.
pub fn Batcher.next_deadline(self) -> Moment? { @groups.earliest()?.0 }

// Releases every batch whose deadline is at or before `now`, by deadline and then by key.
pub fn Batcher.poll(edit self, now: Moment) -> List<Batch<K, T>> { @release_until(now, :age) }

// Releases everything, by deadline and then by key. Call it before you drop the batcher, or the
// items that are waiting are dropped too.
pub fn Batcher.flush(edit self) -> List<Batch<K, T>> { @release_until(none, :flush) }

// Releases the batches whose deadlines are at or before `cutoff`, or all of them if it's none.
fn Batcher.release_until(edit self, cutoff: Moment?, reason: Reason) -> List<Batch<K, T>> {
  var released = List<Batch<K, T>>()
  while @groups.earliest() is some((deadline, key)) {
    if cutoff is some(time) and deadline > time { break }
    released.push(@release(key, reason))
  }

  released
}

fn Batcher.release(edit self, take key: K, reason: Reason) -> Batch<K, T> {
  require @groups.get(key) is not none

  group = @groups.remove(key)
  Batch { key, items: take group.items, weight: group.weight, reason }
}

// Says why a group has to leave without an item that has just arrived, if it does.
fn Limits.reason_to_close<T: Owned>(self, group: Group<T>, weight: Weight, now: Moment) -> Reason? {
  if group.deadline <= now { return :age }

  // This subtracts, since the sum of two weights could overflow.
  if weight > @max_weight - group.weight { :weight } else { none }
}

// Says which limit a group has reached, if any.
fn Limits.reached_by<T: Owned>(self, group: Group<T>) -> Reason? {
  if group.items.size >= @max_count { return :count }
  if group.weight >= @max_weight { :weight } else { none }
}
