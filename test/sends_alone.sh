#!/bin/sh
# A ring of 1,000 processes logs only its 10,000 sends. Those have to load in under ten seconds.
set -eu

stet build bench/wide.stet -o tmp/bench-ring
tmp/bench-ring ring
