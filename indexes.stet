// Keeps keys in order of deadline and, if it's asked to, in order of weight.

import sorted { SortedMap }

// What settles a key's place in each order.
pub data Standing { weight: Int where it >= 0, deadline: Moment }

// A key's place in line: its deadline, and then the key to break a tie.
pub data Turn<K: Owned> { deadline: Moment, key: K }

Turn is Ordered

// A key's place by weight. That's negated, so that the heaviest is first, and ties go as turns do.
pub data Rank<K: Owned> { negated_weight: Int, deadline: Moment, key: K }

Rank is Ordered

pub fn Standing.turn<K: Copy + Owned>(self, key: K) -> Turn<K> { Turn { deadline: @deadline, key } }

pub fn Standing.rank<K: Copy + Owned>(self, key: K) -> Rank<K> {
  Rank { negated_weight: -@weight, deadline: @deadline, key }
}

pub type Indexes<K: Key + Ordered + Copy + Owned> {
  pub readonly by_deadline: SortedMap<Turn<K>, ()>,
  // It's optional, since every add has to update it.
  pub readonly by_weight: SortedMap<Rank<K>, ()>?,
}
  claim @by_deadline.is_valid()
  claim if @by_weight is some(ranks) { ranks.is_valid() }

pub fn Indexes.new(is_ranked: Bool) -> Indexes<K> {
  by_weight: SortedMap<Rank<K>, ()>? = if is_ranked { SortedMap.new() } else { none }
  Indexes { by_deadline: SortedMap.new(), by_weight }
}

pub fn Indexes.insert_turn(edit self, key: K, standing: Standing) {
  _ = @by_deadline.put(standing.turn(key), ())
}

pub fn Indexes.insert_rank(edit self, key: K, standing: Standing) {
  if edit @by_weight is some(ranks) { _ = ranks.put(standing.rank(key), ()) }
}

pub fn Indexes.remove(edit self, key: K, standing: Standing) {
  _ = @by_deadline.remove(standing.turn(key))
  if edit @by_weight is some(ranks) { _ = ranks.remove(standing.rank(key)) }
}

// Moves a key from one standing to another.
pub fn Indexes.update(edit self, key: K, before: Standing, after: Standing) {
  // With no quiet time, only a clock that runs backwards moves a deadline.
  if after.deadline != before.deadline {
    _ = @by_deadline.remove(before.turn(key))
    _ = @by_deadline.put(after.turn(key), ())
  }

  if edit @by_weight is some(ranks) {
    _ = ranks.remove(before.rank(key))
    _ = ranks.put(after.rank(key), ())
  }
}

// A SortedMap has no shrink_to_fit, but a copy has no spare room.
pub fn Indexes.shrink_to_fit(edit self) {
  @by_deadline = copy @by_deadline
  @by_weight = copy @by_weight
}
