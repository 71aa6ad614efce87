// A strict program that makes every call, to which a script adds a `main`. Its claim has its release
// prove the package's guards for its own types, with the claims that they rest on. It isn't a .stet
// file, since it only builds inside a caller.

must only panic explicitly

import local/batcher { Batcher, Limits }
import sorted

fn use_all<K: Key + Ordered + Copy + Owned, T: Owned>(key: K, take item: T) {
  claim never panics except [sorted.SortedMap.count_one_more, Batcher.item_count]

  var waiting = Batcher<K, T>.new(Limits { max_age: 1s })
  _ = waiting.add(key, item, 1, Moment.epoch())
  Console.print("{waiting.item_count()} {waiting.total_weight()} {waiting.weight_of(key)}")
  _ = waiting.poll(Moment.epoch())
  _ = waiting.flush_key(key)
  _ = waiting.flush()
}
