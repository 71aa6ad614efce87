// The terms that batcher.stet's claims are written in. They're never compiled. Some look like the
// code that they check, and are kept apart from it so that one slip can't change both.

part of batcher

// ---- Items and amounts ----

// The items that are waiting under a key, in order.
pub spec fn Batcher.waiting(self, key: K) -> [T] {
  if @groups.get(key) is some(group) { group.items } else { [] }
}

// The keys that have items waiting, each once.
pub spec fn Batcher.waiting_keys(self) -> [K] {
  claim result.all_distinct(key => key)
  claim every key: K { result.has(key) == (@waiting(key).size > 0) }

  @groups.keys()
}

// The totals of what's waiting, however large they are.
pub spec fn Batcher.waiting_count(self) -> Int { @groups.item_count }

pub spec fn Batcher.waiting_weight(self) -> Int { @groups.weight }

// A key has the same items, weight and timers as it had before.
pub spec fn Batcher.is_unchanged(self, before: Batcher<K, T>, key: K) -> Bool {
  identical(@groups.get(key), before.groups.get(key))
}

// The items that some batches hold for a key, in the order that they left.
pub spec fn items_of<K: Key + Owned, T: Owned>(batches: [Batch<K, T>], key: K) -> [T] {
  batches.flat_map(batch => if batch.key == key { batch.items } else { [] })
}

pub spec fn count_in<K: Owned, T: Owned>(batches: [Batch<K, T>]) -> Int {
  batches.sum(batch => batch.items.size)
}

pub spec fn weight_in<K: Owned, T: Owned>(batches: [Batch<K, T>]) -> Int {
  batches.sum(batch => batch.weight)
}

// ---- Limits ----

// A batch is within the limits, or else it's a single item that's flagged as too heavy.
pub spec fn Limits.allow<K: Owned, T: Owned>(self, batch: Batch<K, T>) -> Bool {
  if batch.reason == :oversized {
    batch.items.size == 1 and batch.weight > @max_weight
  } else {
    1 <= batch.items.size <= @max_count and batch.weight <= @max_weight
  }
}

// A batch has reached neither limit.
pub spec fn Limits.leave_room_in<K: Owned, T: Owned>(self, batch: Batch<K, T>) -> Bool {
  batch.items.size < @max_count and batch.weight < @max_weight
}

// No group is empty, or has reached a limit.
spec fn all_have_room<K: Key + Ordered + Copy + Owned, T: Owned>(
  waiting: Groups<K, T>,
  limits: Limits,
) -> Bool {
  every key: K {
    if waiting.get(key) is some(group) {
      1 <= group.items.size < limits.max_count and group.weight < limits.max_weight
    }
  }
}

// ---- Deadlines ----

internal spec fn Batcher.timers_of(self, key: K) -> Timers? { @groups.get(key)?.timers }

// When a key's batch is due, or none if it has no items waiting.
pub spec fn Batcher.deadline_of(self, key: K) -> Moment? { @groups.get(key)?.deadline() }

// Whether a key has items whose deadline is at or before `cutoff`, or any items if that's none.
pub spec fn Batcher.is_due(self, key: K, cutoff: Moment?) -> Bool {
  @deadline_of(key) is some(deadline) and deadline <= (cutoff else deadline)
}

// The reason that a key's batch gives if it's due at `cutoff`, or is flushed if that's none.
pub spec fn Batcher.reason_at(self, key: K, cutoff: Moment?) -> Reason {
  now = cutoff else return :flush
  if @timers_of(key) is some(timers) and timers.is_quiet(now) { :quiet } else { :age }
}

// Whether a batch is all that's waiting under a key that's due.
pub spec fn Batcher.would_release(self, batch: Batch<K, T>, cutoff: Moment?) -> Bool {
  @is_due(batch.key, cutoff)
    and identical(batch.items, @waiting(batch.key))
    and batch.weight == @weight_of(batch.key)
}

// ---- Order among keys ----

spec fn Batcher.goes_before(self, key: K, other: K) -> Bool {
  @deadline_of(key) is some(deadline)
    and @deadline_of(other) is some(other_deadline)
    and (deadline, key) < (other_deadline, other)
}

// The batches are in order of deadline and then of key, so no key has two.
pub spec fn Batcher.are_in_turn(self, batches: [Batch<K, T>]) -> Bool {
  every i in 1..batches.size { @goes_before(batches[i - 1].key, batches[i].key) }
}

// ---- Budgets ----

pub spec fn is_budget(reason: Reason) -> Bool { reason is :weight_budget | :key_budget }

// ---- What a poll or a flush does ----

// Each key that was due has left in `batches`, and every other key is as it was.
pub spec fn Batcher.released_until(
  self,
  before: Batcher<K, T>,
  cutoff: Moment?,
  batches: [Batch<K, T>],
) -> Bool {
  @limits == before.limits
    and @budgets == before.budgets
    and @waiting_count() + count_in(batches) == before.waiting_count()
    and @waiting_weight() + weight_in(batches) == before.waiting_weight()
    and before.are_in_turn(batches)
    and (every batch in batches {
      before.would_release(batch, cutoff) and batch.reason == before.reason_at(batch.key, cutoff)
    })
    and every key: K {
      if before.is_due(key, cutoff) {
        identical(items_of(batches, key), before.waiting(key)) and @deadline_of(key) is none
      } else {
        items_of(batches, key).size == 0 and @is_unchanged(before, key)
      }
    }
}
