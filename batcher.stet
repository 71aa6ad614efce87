// Gathers items by key until a count, weight or age limit is reached, and releases them in batches.
//
// A Batcher never reads a clock or sends anything. You pass in the time, and each call returns the
// batches that it released.

pub module

import ./groups { Groups }

pub type Count = Int where it >= 1
pub type Age = Duration where it >= 0s

// The limits on each batch. They apply to each key separately.
pub data Limits {
  max_count: Count = Int.max_value(),  // Leave it out for no limit.
  max_age: Age,
}

// Why a batch left.
pub type Reason =
  | count  // It reached the count limit.
  | age    // Its deadline had come.
  | flush  // The caller asked for it.

// Some items of one key, in arrival order.
pub data Batch<K: Owned, T: Owned> { key: K, items: List<T>, reason: Reason }

pub type Batcher<K: Key + Ordered + Copy + Owned, T: Owned> {
  pub readonly limits: Limits,
  groups: Groups<K, T>,
}

pub fn Batcher.new(limits: Limits) -> Batcher<K, T> { Batcher { limits, groups: Groups.new() } }

// Adds an item, and returns the batches of its key that have to leave now, in order.
pub fn Batcher.add(edit self, key: K, take item: T, now: Moment) -> List<Batch<K, T>> {
  var released = List<Batch<K, T>>()
  if @groups.get(key) is some(group) and group.deadline <= now {
    released.push(@release(key, :age))
  }

  @groups.append(key, item, now + @limits.max_age)
  if @groups.get(key) is some(group) and group.items.size >= @limits.max_count {
    released.push(@release(key, :count))
  }

  released
}

// Returns the earliest time at which `poll` would release something, or none if nothing is waiting.
// Any call that edits the batcher may change it.
pub fn Batcher.next_deadline(self) -> Moment? { @groups.earliest()?.0 }

// Releases every batch whose deadline is at or before `now`, by deadline and then by key.
pub fn Batcher.poll(edit self, now: Moment) -> List<Batch<K, T>> { @release_until(now, :age) }

// Releases everything, by deadline and then by key. Call it before you drop the batcher, or the
// items that are waiting are dropped too.
pub fn Batcher.flush(edit self) -> List<Batch<K, T>> { @release_until(none, :flush) }

// Releases the batches whose deadlines are at or before `cutoff`, or all of them if it's none.
fn Batcher.release_until(edit self, cutoff: Moment?, reason: Reason) -> List<Batch<K, T>> {
  var released = List<Batch<K, T>>()
  while @groups.earliest() is some((deadline, key)) {
    if cutoff is some(time) and deadline > time { break }
    released.push(@release(key, reason))
  }

  released
}

fn Batcher.release(edit self, take key: K, reason: Reason) -> Batch<K, T> {
  require @groups.get(key) is not none

  group = @groups.remove(key)
  Batch { key, items: take group.items, reason }
}
