#!/bin/sh
# Runs the bursts in an optimized build, which holds more after them than a development build does.
set -e
work=$(mktemp -d)
trap 'rm -rf "$work"' EXIT

stet build test_support/bursts.stet -o "$work/bursts"
"$work/bursts"
