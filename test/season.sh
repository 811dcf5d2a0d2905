#!/bin/sh
# Records the whole season with the built load, and checks every byte that it salvages.
set -e

stet build bench/season.stet -o tmp/season
timeout 60 tmp/season 80 check > tmp/season.txt

# These are the answers of the untuned package in tests/plain, when it's given the same ids.
diff - tmp/season.txt <<END
2834418104 bytes salvaged, 3476296 in holes
641 files deleted, 942915 reads, 1289765 writes
END
