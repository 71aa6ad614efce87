#!/bin/sh
# A strict program that claims never to panic can be released, with a triple or a record as its key.
set -e
. test_support/new_caller.sh

cat "$package/test_support/every_call.stet.in" - > src/main.stet <<'END'

data Route { port: Int, host: Text, is_urgent: Bool }
Route is Ordered

fn main() {
  triple: (Text, Text, Int) = ("a", "b", 1)
  use_all(triple, 1)
  use_all(Route { port: 1, host: "a", is_urgent: true }, 2.0)
}
END
expect_release_to_print "1 exactly(1) 1" "1 exactly(1) 1"
