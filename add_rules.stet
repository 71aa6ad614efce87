// The rules that `Batcher.add` claims to follow, when it's given an item under `key` at `now`, and
// returns `batches`. They're never compiled. Its claims show whether `self` is the batcher before
// the call or after it.

part of batcher

// ---- Which batches leave ----

// The item never joins a batch whose deadline has come. That batch leaves first, without it.
spec fn Batcher.due_batch_leaves_first(self, key: K, now: Moment, batches: [Batch<K, T>]) -> Bool {
  if @is_due(key, now) {
    batches.first() is some(first)
      and first.key == key
      and first.reason == @reason_at(key, now)
      and @would_release(first, now)
  }
}

// A batch that leaves for a budget comes last, and empties its key. Any other is the item's key's.
spec fn Batcher.only_budgets_release_other_keys(self, key: K, batches: [Batch<K, T>]) -> Bool {
  every index, batch in batches {
    if is_budget(batch.reason) {
      index == batches.size - 1 and @deadline_of(batch.key) is none
    } else {
      batch.key == key
    }
  }
}

// Another key is touched only if its batch is the last to leave, and then that leaves whole.
spec fn Batcher.other_keys_stay_or_leave_whole(
  self,
  before: Batcher<K, T>,
  key: K,
  batches: [Batch<K, T>],
) -> Bool {
  every other: K {
    other == key
      or if batches.last() is some(last) and last.key == other {
        before.would_release(last, none)
      } else {
        @is_unchanged(before, other)
      }
  }
}

// A budget chooses by the deadlines as they stand once the item has joined.
spec fn Batcher.budgets_choose_in_turn(
  self,
  before: Batcher<K, T>,
  key: K,
  now: Moment,
  batches: [Batch<K, T>],
) -> Bool {
  if batches.last() is some(last) and is_budget(last.reason) {
    before.timers_on_leaving(last, key, now) is some(timers)
      and every other: K { @is_chosen_over(other, last, timers.deadline()) }
  }
}

// The timers of the batch that a budget releases when an item is added under `key`.
internal spec fn Batcher.timers_on_leaving(
  self,
  batch: Batch<K, T>,
  key: K,
  now: Moment,
) -> Timers? {
  if batch.key != key { return @timers_of(batch.key) }
  fresh = @limits.timers_from(now)

  // The key's own batch ends with the new item. If that's its only item, it joined nothing, and any
  // timers that the key had belonged to an earlier batch, which the add has just released.
  is_new_batch = batch.items.size == 1
  if is_new_batch { fresh } else { @timers_of(key)?.joined(fresh) }
}

// A budget prefers a batch with this deadline to whatever is waiting under another key.
spec fn Batcher.is_chosen_over(self, other: K, batch: Batch<K, T>, deadline: Moment) -> Bool {
  other_deadline = @deadline_of(other) else return true
  if batch.reason == :weight_budget and batch.weight != @weight_of(other) {
    batch.weight > @weight_of(other)
  } else {
    (deadline, batch.key) < (other_deadline, other)
  }
}

// ---- When a batch may give each reason ----

spec fn Batcher.count_is_justified(self, batches: [Batch<K, T>]) -> Bool {
  every batch in batches {
    if batch.reason == :count { batch.items.size == @limits.max_count }
  }
}

// The batch is at the weight limit, or it leaves first and whole because an item of this weight
// wouldn't fit. One that's at the count limit too gives that as its reason.
spec fn Batcher.weight_is_justified(self, weight: Weight, batches: [Batch<K, T>]) -> Bool {
  every index, batch in batches {
    if batch.reason == :weight {
      has_no_room =
        index == 0 and @would_release(batch, none) and batch.weight + weight > @limits.max_weight
      batch.items.size < @limits.max_count and (batch.weight == @limits.max_weight or has_no_room)
    }
  }
}

// The batch was due, and leaves first and whole.
spec fn Batcher.age_and_quiet_are_justified(
  self,
  key: K,
  now: Moment,
  batches: [Batch<K, T>],
) -> Bool {
  every index, batch in batches {
    if batch.reason is :age | :quiet {
      index == 0 and @would_release(batch, now) and batch.reason == @reason_at(key, now)
    }
  }
}

// The batch is the new item alone, which is over the weight limit.
spec fn Batcher.oversized_is_justified(
  self,
  item: T,
  weight: Weight,
  batches: [Batch<K, T>],
) -> Bool {
  every batch in batches {
    if batch.reason == :oversized {
      weight > @limits.max_weight and identical(batch.items, [item])
    }
  }
}

// No limit sent the batch off, and putting it back would break the weight budget.
spec fn Batcher.weight_budget_is_justified(self, batches: [Batch<K, T>]) -> Bool {
  every batch in batches {
    if batch.reason == :weight_budget {
      @limits.leave_room_in(batch)
        and @budgets.weight is some(budget)
        and @waiting_weight() + batch.weight > budget
    }
  }
}

// No limit sent the batch off, and putting it back would break the key budget.
spec fn Batcher.key_budget_is_justified(self, batches: [Batch<K, T>]) -> Bool {
  every batch in batches {
    if batch.reason == :key_budget {
      @limits.leave_room_in(batch) and @budgets.keys is some(budget) and @key_count() + 1 > budget
    }
  }
}
