#!/bin/sh
# Starts recording during the rescue of a 500 MB file, which mustn't wait for much of the card.
set -e

stet build bench/first_append.stet -o tmp/first_append
reads=$(timeout 60 tmp/first_append)
echo "$reads blocks read"
[ "$reads" -lt 10000 ]
