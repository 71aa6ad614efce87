// The items that are waiting, grouped by key, with an index of the groups by deadline. This module
// keeps the two in step, and knows nothing about limits.

import sorted { SortedMap }

pub type Weight = Int where it >= 0

// The items that are waiting under one key, in arrival order, with their total weight.
pub data Group<T: Owned> { items: List<T>, weight: Weight, deadline: Moment }

// A group's place in line: its deadline, and then its key to break a tie.
pub type Turn<K> = (Moment, K)

pub type Groups<K: Key + Ordered + Copy + Owned, T: Owned> {
  by_key: Map<K, Group<T>>,
  by_deadline: SortedMap<Turn<K>, ()>,
  peak_size: Size,  // The most keys that by_key has held since it last gave memory back.
}

pub fn Groups.new() -> Groups<K, T> {
  Groups { by_key: Map(), by_deadline: SortedMap.new(), peak_size: 0 }
}

pub fn Groups.size(self) -> Size { @by_key.size }

pub fn Groups.get(self, key: K) -> read Group<T>? { @by_key.get(key) }

// Returns the earliest deadline and its key. Of keys that tie, it returns the least.
pub fn Groups.earliest(self) -> read Turn<K>? { (try @by_deadline.first()).key }

// Adds an item to the end of its key's group, which then has to leave by the item's deadline too.
pub fn Groups.append(edit self, key: K, take item: T, weight: Weight, deadline: Moment) {
  if edit @by_key.get(key) is some(group) {
    group.items.push(item)
    group.weight += weight
    if deadline < group.deadline {
      _ = @by_deadline.remove((group.deadline, key))
      _ = @by_deadline.put((deadline, key), ())
      group.deadline = deadline
    }
  } else {
    @by_key[key] = Group { items: [item], weight, deadline }
    _ = @by_deadline.put((deadline, key), ())
    @peak_size = max(@peak_size, @by_key.size)
  }
}

pub fn Groups.remove(edit self, key: K) -> Group<T> {
  require @get(key) is not none

  group = @by_key.swap_remove(key) else never
  _ = @by_deadline.remove((group.deadline, key))

  // A Map keeps the room that its removed keys had. Giving that back only when three quarters of
  // them have gone keeps the average cost of a removal constant.
  if @by_key.size <= @peak_size / 4 {
    @by_key.shrink_to_fit()
    @by_deadline = copy @by_deadline  // It has no shrink_to_fit, but a copy has no spare room.
    @peak_size = @by_key.size
  }

  group
}
