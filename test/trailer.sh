#!/bin/sh
# Records 480 MB with a shortening after every frame, which has to take seconds, and reads it back.
set -e

stet build bench/trailer.stet -o tmp/trailer

check() {
  writes=$(timeout 30 tmp/trailer "$@")
  echo "$writes writes"
  [ "$writes" -lt 1500000 ]
}

check 4000

# Here each trailer has a block to itself, which the shortening frees.
check 4056
check 4056 rescue
