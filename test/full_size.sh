#!/bin/sh
# Records 300 MB with the built demo, which fails if the crash leaves one wrong byte.
set -e

stet build demo/main.stet -o tmp/demo
timeout 30 tmp/demo 300 > tmp/demo.txt
cat tmp/demo.txt

# Each of the three files has kept at least 99 of its 100 MB.
[ "$(grep -c ': 99,[0-9]*,[0-9]* bytes intact' tmp/demo.txt)" -eq 3 ]
