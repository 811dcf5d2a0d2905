#!/bin/sh
# Shortens a file on a full 1 GB card, which has to take seconds, and checks every frame that's left.
set -e

stet build bench/shorten.stet -o tmp/shorten
timeout 30 tmp/shorten > tmp/shorten.txt

# Together, that's all of the card's 236,268 data blocks.
diff - tmp/shorten.txt <<END
1000 frames kept
235268 frames in the other file
END
