#!/bin/sh
# A caller that claims not to panic proves this package's guards again for its own types, with the
# claims that they rest on. So its release has to go through for more than Text keys.
set -e
. test/caller_setup

cat > src/main.stet <<'END'
must only panic explicitly

import local/batcher { Batcher, Limits }
import sorted

unique type Reading { value: F64, labels: Map<Text, Int> }

data Route { port: Int, host: Text, is_urgent: Bool }
Route is Ordered

fn use_all<K: Key + Ordered + Copy + Owned, T: Owned>(key: K, take item: T) {
  claim never panics except [sorted.SortedMap.count_one_more, Batcher.item_count]

  var waiting = Batcher<K, T>.new(Limits { max_age: 1s })
  _ = waiting.add(key, item, 1, Moment.epoch())
  Console.print("{waiting.item_count()} {waiting.total_weight()} {waiting.weight_of(key)}")
  _ = waiting.poll(Moment.epoch())
  _ = waiting.flush_key(key)
  _ = waiting.flush()
}

fn main() {
  pair: (Text, Int) = ("a", 1)
  triple: (Text, Text, Int) = ("a", "b", 1)
  bytes: List<u8> = [1]
  use_all(pair, Reading { value: 1.0, labels: Map() })
  use_all(triple, 1)
  use_all(bytes, true)
  use_all(Route { port: 1, host: "a", is_urgent: true }, 2.0)
}
END
line="1 exactly(1) 1"
expect_release_to_print "$line" "$line" "$line" "$line"
