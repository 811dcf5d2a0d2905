#!/bin/sh
# No ordinary cut loses a whole stage, for any of 5,000 seeds. Run this from the project's top.
set -e

stet build bench/lost_stages.stet -o tmp/lost_stages
timeout 600 tmp/lost_stages > tmp/lost_stages.txt
echo "0 stages lost" | diff - tmp/lost_stages.txt
