#!/bin/sh
# Compares the times of one worker and of several. Run it from the project's top, on four idle cores.
set -e
stet build test/contention.stet -o tmp/contention
tmp/contention idle
