#!/bin/sh
# Keeps recording to a 16 GB card after it's full, which has to take seconds and not minutes.
set -e

stet build bench/ring.stet -o tmp/ring
timeout 60 tmp/ring > tmp/ring.txt
echo "24070 files kept, 2930 deleted" | diff - tmp/ring.txt
