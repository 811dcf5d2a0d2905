#!/bin/sh
# Rescues a full 1 GB card, which has to take seconds, and checks every frame that comes back.
set -e

stet build bench/rescue.stet -o tmp/rescue
timeout 30 tmp/rescue > tmp/rescue.txt

# That's all of the card's 236,296 data blocks.
diff - tmp/rescue.txt <<END
1800 files rescued, 900 of them lost whole, 0 left behind
958416576 bytes read, 0 free
END
