#!/bin/sh
# Checks README.md's rule of thumb on the logbooks in its table. It takes about three minutes and
# 3 GB, so the gate doesn't run it. Run it from the project's top.
set -eu

stet build support/check_memory.stet -o tmp/memory
tmp/memory overlaps 20 365
tmp/memory windows 100 100
tmp/memory sightings 200 50000
