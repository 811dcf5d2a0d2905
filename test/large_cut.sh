#!/bin/sh
# Cutting 479 MB off a file takes well under a millisecond, as README.md says.
set -e

stet build bench/large_cut.stet -o tmp/large_cut
micros=$(timeout 60 tmp/large_cut)
echo "$micros microseconds"
[ "$micros" -lt 700 ]
