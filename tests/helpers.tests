// What the tests share. Items are named like "a1", and times are whole seconds.

import batcher { Batch, Batcher, Reason, Weight }

// Ranges for generated inputs. They're small so that keys collide, deadlines tie and limits are met
// exactly.
pub type ZeroTo4 = Int where 0 <= it <= 4
pub type ZeroTo6 = Int where 0 <= it <= 6
pub type ZeroTo12 = Int where 0 <= it <= 12
pub type OneTo6 = Int where 1 <= it <= 6
pub type OneTo8 = Int where 1 <= it <= 8
pub type OneTo20 = Int where 1 <= it <= 20

pub const huge = 1 << 62  // Two of these are one more than the largest Int.

pub fn at(second: Int) -> Moment { Moment.from_seconds(second) }

// An item's key is its first letter.
pub fn add(
  edit batcher: Batcher<Text, Text>,
  item: Str,
  weight: Weight,
  second: Int,
) -> List<Batch<Text, Text>> {
  batcher.add(item.first_bytes(1), item, weight, at(second))
}

// Adds items, each with its weight and its second, and expects nothing to leave.
pub fn fill(edit batcher: Batcher<Text, Text>, items: [(Str, Weight, Int)]) {
  for (item, weight, second) in items { expect add(edit batcher, item, weight, second) == [] }
}

pub fn batch(items: List<Text>, weight: Weight, reason: Reason) -> Batch<Text, Text> {
  Batch { key: items[0].first_bytes(1), items, weight, reason }
}
