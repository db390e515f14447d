#!/bin/sh
# Checks README.md's rule of thumb for memory. Each logbook needs a process of its own.
set -eu

stet build support/check_memory.stet -o tmp/memory
tmp/memory sightings 3 100000
tmp/memory sightings 50 20000
tmp/memory entries 30 5000
tmp/memory windows 5 20000
tmp/memory windows 40 40
tmp/memory overlaps 15 40
