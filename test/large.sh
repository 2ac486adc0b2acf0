#!/bin/sh
# The times in large/main.stet are for an optimized build.
set -e
stet build large/main.stet -o tmp/large
tmp/large
