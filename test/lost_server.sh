#!/bin/sh
# The log of a server with 999 clients is lost. Their 10,000 lines have to load in under ten seconds.
set -eu

stet build bench/wide.stet -o tmp/bench-server
tmp/bench-server server
