// The items that are waiting, grouped by key, with their totals and indexes of the groups by
// deadline and by weight. This module keeps them in step. It doesn't decide when a group leaves.

import ./indexes { Indexes, Rank, Standing, Turn }
import ./timers { Timers }

pub type Weight = Int where it >= 0

// The items that are waiting under one key, in arrival order, with their total weight.
pub data Group<T: Owned> { items: List<T>, weight: Weight, timers: Timers }

pub fn Group.deadline(self) -> Moment { @timers.deadline() }

fn Group.standing(self) -> Standing { Standing { weight: @weight, deadline: @deadline() } }

fn Group.join(edit self, take item: T, weight: Weight, timers: Timers) {
  proved require @weight + weight <= Int.max_value()

  @items.push(item)
  @weight += weight
  @timers = @timers.joined(timers)
}

spec fn is_rank_of<K: Owned, T: Owned>(place: Rank<K>, group: Group<T>) -> Bool {
  group.weight == -place.negated_weight and group.deadline() == place.deadline
}

pub type Groups<K: Key + Ordered + Copy + Owned, T: Owned> {
  by_key: Map<K, Group<T>>,
  indexes: Indexes<K>,
  peak_size: Size,  // The most keys that by_key has held since it last gave memory back.
  pub readonly item_count: i128 = 0,  // It's this wide so that `append` can never overflow it.
  pub readonly weight: i128 = 0,  // Each group's weight fits in an Int, but their total may not.
}
  // The index by deadline has each group's turn, and nothing else.
  claim every key, group in @by_key { @indexes.by_deadline.has(group.standing().turn(key)) }
  claim every entry in @indexes.by_deadline.entries() {
    @by_key.get(entry.key.key) is some(group) and group.deadline() == entry.key.deadline
  }

  // So does the index by weight, with each group's rank.
  claim if @indexes.by_weight is some(ranks) {
    every key, group in @by_key { ranks.has(group.standing().rank(key)) }
  }
  claim if @indexes.by_weight is some(ranks) {
    every entry in ranks.entries() {
      @by_key.get(entry.key.key) is some(group) and is_rank_of(entry.key, group)
    }
  }

  claim @item_count == @by_key.entry_list().sum(entry => entry.value.items.size)
  claim @weight == @by_key.entry_list().sum(entry => entry.value.weight)

  // The room that's kept is in proportion to the keys that are left.
  claim @by_key.size <= @peak_size <= 4 * @by_key.size

pub fn Groups.new(is_ranked: Bool) -> Groups<K, T> {
  claim every key: K { result.get(key) is none }
  claim result.is_ranked() == is_ranked and result.size() == 0
  claim result.item_count == 0 and result.weight == 0

  Groups { by_key: Map(), indexes: Indexes.new(is_ranked), peak_size: 0 }
}

pub fn Groups.size(self) -> Size { @by_key.size }

pub spec fn Groups.keys(self) -> [K] { @by_key.entry_list().map(entry => entry.key) }

pub spec fn Groups.is_ranked(self) -> Bool { @indexes.by_weight is not none }

pub fn Groups.get(self, key: K) -> read Group<T>? { @by_key.get(key) }

// Returns the earliest deadline and its key. Of keys that tie, it returns the least.
pub fn Groups.earliest(self) -> read Turn<K>? {
  claim if result is some(first) {
    @get(first.key) is some(group) and group.deadline() == first.deadline
  }

  claim every key: K {
    if @get(key) is some(group) {
      result is some(first) and (first.deadline, first.key) <= (group.deadline(), key)
    }
  }

  (try @indexes.by_deadline.first()).key
}

// Returns the rank of the heaviest group, or none if there are no groups or they aren't ranked.
pub fn Groups.heaviest(self) -> read Rank<K>? {
  claim if result is some(first) {
    @get(first.key) is some(group) and first == group.standing().rank(first.key)
  }

  claim every key: K {
    if @is_ranked() and @get(key) is some(group) {
      result is some(first) and first <= group.standing().rank(key)
    }
  }

  (try (try @indexes.by_weight).first()).key
}

// Adds an item to the end of its key's group, which may move the group's deadline either way.
pub fn Groups.append(edit self, key: K, take item: T, weight: Weight, timers: Timers) {
  proved require (@get(key)?.weight else 0) + weight <= Int.max_value()
  claim @get(key) is some(group)
    and if (old self).get(key) is some(before) {
      identical(group.items, before.items + [old item])
        and group.weight == before.weight + weight
        and group.timers == before.timers.joined(timers)
    } else {
      identical(group.items, [old item]) and group.weight == weight and group.timers == timers
    }

  claim every other: K {
    other == key or identical(@get(other), (old self).get(other))
  }

  claim @item_count == old @item_count + 1 and @weight == old @weight + weight
  claim @size() == (old self).size() + if (old self).get(key) is none { 1 } else { 0 }
  claim @is_ranked() == (old self).is_ranked()

  proof totals_have_room(self)
  @item_count += 1
  @weight += weight
  if edit @by_key.get(key) is some(group) {
    before = group.standing()
    group.join(item, weight, timers)
    @indexes.update(key, before, group.standing())
  } else {
    group = Group { items: [item], weight, timers }
    standing = group.standing()

    // The order of these allocations affects how much memory a burst leaves behind.
    @indexes.insert_rank(key, standing)
    @by_key[key] = group
    @indexes.insert_turn(key, standing)
    @peak_size = max(@peak_size, @by_key.size)
  }
}

pub fn Groups.remove(edit self, key: K) -> Group<T> {
  proved require @get(key) is not none
  claim (old self).get(key) is some(before) and identical(result, before)
  claim @get(key) is none and @size() == (old self).size() - 1
  claim @item_count == old @item_count - result.items.size
    and @weight == old @weight - result.weight
  claim @is_ranked() == (old self).is_ranked()
  claim every other: K {
    other == key or identical(@get(other), (old self).get(other))
  }

  group = @by_key.swap_remove(key) else never
  @item_count -= group.items.size
  @weight -= group.weight
  @indexes.remove(key, group.standing())

  // A Map keeps the room that its removed keys had. Giving that back only when three quarters of
  // them have gone keeps the average cost of a removal constant.
  if @by_key.size <= @peak_size / 4 {
    @by_key.shrink_to_fit()
    @indexes.shrink_to_fit()
    @peak_size = @by_key.size
  }

  group
}

// Each total is at most an Int for each key, which is far from filling an i128.
proof fn totals_have_room<K: Key + Ordered + Copy + Owned, T: Owned>(waiting: Groups<K, T>) {
  claim 0 <= waiting.item_count <= waiting.size() * Int.max_value()
  claim 0 <= waiting.weight <= waiting.size() * Int.max_value()

  // Each group's count fits in an Int, and so does its weight.
  sum_bounds(waiting.by_key.entry_list(), entry => entry.value.items.size, 0, Int.max_value())
  sum_bounds(waiting.by_key.entry_list(), entry => entry.value.weight, 0, Int.max_value())
}
