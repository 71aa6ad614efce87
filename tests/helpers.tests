// Helpers for tests whose items are named like "a1", and whose times are whole seconds.

import batcher { Batch, Batcher, Reason, Weight }

pub fn at(second: Int) -> Moment { Moment.from_seconds(second) }

// An item's key is its first letter.
pub fn add(
  edit batcher: Batcher<Text, Text>,
  item: Str,
  weight: Weight,
  second: Int,
) -> List<Batch<Text, Text>> {
  batcher.add(item.first_bytes(1), item, weight, at(second))
}

// Adds items, each with its weight and its second, and expects nothing to leave.
pub fn fill(edit batcher: Batcher<Text, Text>, items: [(Str, Weight, Int)]) {
  for (item, weight, second) in items { expect add(edit batcher, item, weight, second) == [] }
}

pub fn batch(items: List<Text>, weight: Weight, reason: Reason) -> Batch<Text, Text> {
  Batch { key: items[0].first_bytes(1), items, weight, reason }
}
