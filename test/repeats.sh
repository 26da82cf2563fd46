#!/bin/sh
# Eight processes log 500,000 events, and all of the lines are given twice over. That has to take
# under ten seconds to load.
set -eu

stet build bench/repeats.stet -o tmp/bench-repeats
tmp/bench-repeats 8 500000
