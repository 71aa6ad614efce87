#!/bin/sh
# README.md's first two programs can be released, and print what it shows. A release checks more of
# a package than a caller's `stet build` or `stet prove` does.
set -e
. test_support/new_caller.sh

expect_readme_program 1
stet run > "$work/printed"
readme_block text 1 | diff - "$work/printed"

expect_readme_program 2

# The third is left to test/readme_claim.sh.
if [ -n "$(readme_block stet 4)" ]; then
  echo "README.md has a program that no script releases"
  exit 1
fi
