#!/bin/sh
# Two flushes never let a cut undo a saved shortening, and 20 or 100 do for under 25 of 2,000 seeds.
set -e

stet build bench/undone_trims.stet -o tmp/undone_trims
timeout 120 tmp/undone_trims > tmp/undone_trims.txt
set -- $(cat tmp/undone_trims.txt)
echo "undone for $1, $2 and $3 seeds"
[ "$1" -eq 0 ] && [ "$2" -lt 25 ] && [ "$3" -lt 25 ]
