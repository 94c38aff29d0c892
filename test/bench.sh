#!/bin/sh
# Checks the benchmark's answers in a real build, where counting uses threads and vector
# instructions. The endings take seconds, or else many minutes if lines that reach the same position
# are followed apart.
set -e
stet build bench/main.stet -o tmp/bench
tmp/bench well_known day season
timeout 120 tmp/bench endings
