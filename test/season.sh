#!/bin/sh
# Records the whole season with the built load, and checks every byte that it salvages.
set -e

stet build bench/season.stet -o tmp/season
timeout 60 tmp/season 80 check > tmp/season.txt

# These are the answers of the package as it was before it was tuned, when it's given the same ids.
diff - tmp/season.txt <<END
2834771560 bytes salvaged, 3563640 in holes
641 files deleted, 943027 reads, 1287842 writes
END
