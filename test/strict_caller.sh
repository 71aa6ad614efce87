#!/bin/sh
# The package's proofs have to go through for more than Text keys. Each pair of types takes a while,
# so test/strict_caller_more.sh has the rest.
set -e
. test/caller_setup

write_strict_caller <<'END'
unique type Reading { value: F64, labels: Map<Text, Int> }

fn main() {
  pair: (Text, Int) = ("a", 1)
  bytes: List<u8> = [1]
  use_all(pair, Reading { value: 1.0, labels: Map() })
  use_all(bytes, true)
}
END
expect_release_to_print "1 exactly(1) 1" "1 exactly(1) 1"
