#!/bin/sh
# README.md's third program, which claims never to panic, can be released and prints what it shows.
set -e
. test_support/new_caller.sh

expect_readme_program 3
