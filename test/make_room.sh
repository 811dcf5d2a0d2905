#!/bin/sh
# Makes room on a 1 GB card straight after a mount, and during a rescue, and checks what's left.
set -e

stet build bench/make_room.stet -o tmp/make_room
timeout 60 tmp/make_room > tmp/make_room.txt
timeout 60 tmp/make_room rescue >> tmp/make_room.txt

# Without a rescue, the 58 MB that no file points to count as well.
diff - tmp/make_room.txt <<END
5 files deleted
10 files deleted
END
