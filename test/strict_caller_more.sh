#!/bin/sh
# This is test/strict_caller.sh, for other types.
set -e
. test/caller_setup

write_strict_caller <<'END'
data Route { port: Int, host: Text, is_urgent: Bool }
Route is Ordered

fn main() {
  triple: (Text, Text, Int) = ("a", "b", 1)
  use_all(triple, 1)
  use_all(Route { port: 1, host: "a", is_urgent: true }, 2.0)
}
END
expect_release_to_print "1 exactly(1) 1" "1 exactly(1) 1"
