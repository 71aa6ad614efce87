#!/bin/sh
# A strict program that claims never to panic can be released, with a pair or a list as its key.
# Each type takes a while to prove, so test/strict_with_claim_triple_and_record.sh has the rest.
set -e
. test_support/new_caller.sh

cat "$package/test_support/every_call.stet.in" - > src/main.stet <<'END'

unique type Reading { value: F64, labels: Map<Text, Int> }

fn main() {
  pair: (Text, Int) = ("a", 1)
  bytes: List<u8> = [1]
  use_all(pair, Reading { value: 1.0, labels: Map() })
  use_all(bytes, true)
}
END
expect_release_to_print "1 exactly(1) 1" "1 exactly(1) 1"
