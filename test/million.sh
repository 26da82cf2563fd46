#!/bin/sh
# Eight processes log a million events, and every tenth line is lost. That has to take under ten
# seconds to load and ask about.
set -eu

stet build bench/partial.stet -o tmp/bench-partial
tmp/bench-partial 8 1000000
