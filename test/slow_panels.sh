#!/bin/sh
# A script in Stet isn't optimized, so one that's timed has to be built.
set -e
stet build timed_tests/slow_panels.stet -o tmp/slow_panels
tmp/slow_panels
