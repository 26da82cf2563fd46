#!/bin/sh
# The log of a coordinator of 999 workers is lost. Their 9,990 lines have to load in under ten
# seconds, and to be rejected as quickly if a counter is damaged.
set -eu

stet build bench/wide.stet -o tmp/bench-coordinator
tmp/bench-coordinator coordinator
