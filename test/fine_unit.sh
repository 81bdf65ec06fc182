#!/bin/sh
# A script in Stet isn't optimized, so one that's timed has to be built.
set -e
stet build timed_tests/fine_unit.stet -o tmp/fine_unit
tmp/fine_unit
