// The items that are waiting, grouped by key, with their totals and indexes of the groups by
// deadline and by weight. This module keeps them in step. It doesn't decide when a group leaves.

import sorted { SortedMap }
import ./timers { Timers }

pub type Weight = Int where it >= 0

// The items that are waiting under one key, in arrival order, with their total weight.
pub data Group<T: Owned> { items: List<T>, weight: Weight, timers: Timers }

pub fn Group.deadline(self) -> Moment { @timers.deadline() }

// A group's place in line: its deadline, and then its key to break a tie.
pub data Turn<K: Owned> { deadline: Moment, key: K }

Turn is Ordered

// A group's place by weight. That's negated, so that the heaviest is first, and ties go as turns
// do.
pub data Rank<K: Owned> { negated_weight: Int, deadline: Moment, key: K }

Rank is Ordered

pub fn turn<K: Copy + Owned, T: Owned>(key: K, group: Group<T>) -> Turn<K> {
  Turn { deadline: group.deadline(), key }
}

pub fn rank<K: Copy + Owned, T: Owned>(key: K, group: Group<T>) -> Rank<K> {
  Rank { negated_weight: -group.weight, deadline: group.deadline(), key }
}

spec fn is_rank_of<K: Owned, T: Owned>(place: Rank<K>, group: Group<T>) -> Bool {
  group.weight == -place.negated_weight and group.deadline() == place.deadline
}

pub type Groups<K: Key + Ordered + Copy + Owned, T: Owned> {
  by_key: Map<K, Group<T>>,
  by_deadline: SortedMap<Turn<K>, ()>,
  by_weight: SortedMap<Rank<K>, ()>?,  // It's optional, since every append has to update it.
  peak_size: Size,  // The most keys that by_key has held since it last gave memory back.
  pub readonly item_count: i128 = 0,  // It's this wide so that `append` can never overflow it.
  pub readonly weight: i128 = 0,  // Each group's weight fits in an Int, but their total may not.
}
  // The index has each group's turn, and nothing else.
  claim @by_deadline.is_valid()
  claim every key, group in @by_key { @by_deadline.has(turn(key, group)) }
  claim every entry in @by_deadline.entries() {
    @by_key.get(entry.key.key) is some(group) and group.deadline() == entry.key.deadline
  }

  // So does the index by weight, with each group's rank.
  claim if @by_weight is some(ranks) { ranks.is_valid() }
  claim if @by_weight is some(ranks) {
    every key, group in @by_key { ranks.has(rank(key, group)) }
  }
  claim if @by_weight is some(ranks) {
    every entry in ranks.entries() {
      @by_key.get(entry.key.key) is some(group) and is_rank_of(entry.key, group)
    }
  }

  claim @item_count == @by_key.entry_list().sum(entry => entry.value.items.size)
  claim @weight == @by_key.entry_list().sum(entry => entry.value.weight)

  // The room that's kept is in proportion to the keys that are left.
  claim @by_key.size <= @peak_size <= 4 * @by_key.size

pub fn Groups.new(is_ranked: Bool) -> Groups<K, T> {
  claim every key: K { result.get(key) is none }
  claim result.is_ranked() == is_ranked and result.size() == 0
  claim result.item_count == 0 and result.weight == 0

  by_weight: SortedMap<Rank<K>, ()>? = if is_ranked { SortedMap.new() } else { none }
  Groups { by_key: Map(), by_deadline: SortedMap.new(), by_weight, peak_size: 0 }
}

pub fn Groups.size(self) -> Size { @by_key.size }

pub spec fn Groups.keys(self) -> [K] { @by_key.entry_list().map(entry => entry.key) }

pub spec fn Groups.is_ranked(self) -> Bool { @by_weight is not none }

pub fn Groups.get(self, key: K) -> read Group<T>? { @by_key.get(key) }

// Returns the earliest deadline and its key. Of keys that tie, it returns the least.
pub fn Groups.earliest(self) -> read Turn<K>? {
  claim if result is some(first) {
    @get(first.key) is some(group) and group.deadline() == first.deadline
  }

  claim every key: K {
    if @get(key) is some(group) { result is some(first) and first <= turn(key, group) }
  }

  (try @by_deadline.first()).key
}

// Returns the rank of the heaviest group, or none if there are no groups or they aren't ranked.
pub fn Groups.heaviest(self) -> read Rank<K>? {
  claim if result is some(first) {
    @get(first.key) is some(group) and first == rank(first.key, group)
  }

  claim every key: K {
    if @is_ranked() and @get(key) is some(group) {
      result is some(first) and first <= rank(key, group)
    }
  }

  (try (try @by_weight).first()).key
}

// Adds an item to the end of its key's group, which may move the group's deadline either way.
pub fn Groups.append(edit self, key: K, take item: T, weight: Weight, timers: Timers) {
  proved require (@get(key)?.weight else 0) + weight <= Int.max_value()
  claim @get(key) is some(group)
    and if (old self).get(key) is some(before) {
      identical(group.items, before.items + [old item])
        and group.weight == before.weight + weight
        and group.timers == before.timers.joined(timers)
    } else {
      identical(group.items, [old item]) and group.weight == weight and group.timers == timers
    }

  claim every other: K {
    other == key or identical(@get(other), (old self).get(other))
  }

  claim @item_count == old @item_count + 1 and @weight == old @weight + weight
  claim @size() == (old self).size() + if (old self).get(key) is none { 1 } else { 0 }
  claim @is_ranked() == (old self).is_ranked()

  // Each total is at most an Int for each key, which is far from filling an i128.
  proof sum_bounds(@by_key.entry_list(), entry => entry.value.items.size, 0, Int.max_value())
  proof sum_bounds(@by_key.entry_list(), entry => entry.value.weight, 0, Int.max_value())
  @item_count += 1
  @weight += weight
  if edit @by_key.get(key) is some(group) {
    if edit @by_weight is some(ranks) {
      _ = ranks.remove(rank(key, group))

      // A caller that proves this package for tuple keys needs this step, and the one below.
      prove every entry in ranks.entries() { entry.key.key != key }
    }

    group.items.push(item)
    group.weight += weight

    // With no quiet time, only a clock that runs backwards changes the timers.
    joined = group.timers.joined(timers)
    if joined != group.timers {
      if joined.deadline() != group.deadline() {
        _ = @by_deadline.remove(turn(key, group))
        _ = @by_deadline.put(Turn { deadline: joined.deadline(), key }, ())
      }

      group.timers = joined
    }

    if edit @by_weight is some(ranks) {
      _ = ranks.put(rank(key, group), ())

      // This key has only its new rank, and the others have their old ones.
      prove every entry in ranks.entries() {
        if entry.key.key == key {
          is_rank_of(entry.key, group)
        } else {
          (old self).get(entry.key.key) is some(other) and is_rank_of(entry.key, other)
        }
      }
    }
  } else {
    group = Group { items: [item], weight, timers }
    if edit @by_weight is some(ranks) { _ = ranks.put(rank(key, group), ()) }
    @by_key[key] = group
    _ = @by_deadline.put(Turn { deadline: timers.deadline(), key }, ())
    @peak_size = max(@peak_size, @by_key.size)
  }
}

pub fn Groups.remove(edit self, key: K) -> Group<T> {
  proved require @get(key) is not none
  claim (old self).get(key) is some(before) and identical(result, before)
  claim @get(key) is none and @size() == (old self).size() - 1
  claim @item_count == old @item_count - result.items.size
    and @weight == old @weight - result.weight
  claim @is_ranked() == (old self).is_ranked()
  claim every other: K {
    other == key or identical(@get(other), (old self).get(other))
  }

  group = @by_key.swap_remove(key) else never
  @item_count -= group.items.size
  @weight -= group.weight
  _ = @by_deadline.remove(turn(key, group))
  if edit @by_weight is some(ranks) { _ = ranks.remove(rank(key, group)) }

  // A Map keeps the room that its removed keys had. Giving that back only when three quarters of
  // them have gone keeps the average cost of a removal constant.
  if @by_key.size <= @peak_size / 4 {
    @by_key.shrink_to_fit()
    @by_deadline = copy @by_deadline  // It has no shrink_to_fit, but a copy has no spare room.
    @by_weight = copy @by_weight
    @peak_size = @by_key.size
  }

  group
}
