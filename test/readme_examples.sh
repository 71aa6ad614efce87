#!/bin/sh
# Each of README.md's programs can be released, and prints what its comments say. A release checks
# more of a package than a caller's `stet build` or `stet prove` does.
set -e
. test/support/new_caller.sh

use_example() {
  awk -v wanted="$1" '/^```/ { is_wanted = $0 == "```stet" && ++seen == wanted; next } is_wanted' \
    "$package/README.md" > src/main.stet
}

use_example 1
expect_release_to_print "ann (count): disk full, disk ok" "bob (age): new login"

use_example 2
expect_release_to_print "35s bob (quiet): new login" \
  "75s ann (quiet): disk full, backup failed, disk ok"

use_example 3
if [ -s src/main.stet ]; then
  echo "README.md has a program that this script doesn't release"
  exit 1
fi
