#!/bin/sh
# A program that only asks to panic explicitly, and claims nothing, can be released with keys of its
# own types.
set -e
. test_support/new_caller.sh

cat > src/main.stet <<'END'
must only panic explicitly

import local/batcher { Batcher, Limits }

data Route { host: Text, port: Int }
Route is Ordered

fn add_and_flush<K: Key + Ordered + Copy + Owned>(key: K, item: Str) {
  var waiting = Batcher<K, Text>.new(Limits { max_age: 60s })
  Console.print("added, and {waiting.add(key, item, 1, Moment.epoch()).size} left")
  for batch in waiting.flush() { Console.print("{batch.reason}: {batch.items.join(", ")}") }
}

fn main() {
  pair: (Text, Int) = ("a", 1)
  add_and_flush(pair, "under a pair")
  add_and_flush(Route { host: "a", port: 1 }, "under a record")
}
END
expect_release_to_print "added, and 0 left" "flush: under a pair" \
  "added, and 0 left" "flush: under a record"
