# Notes

## Rules that must always hold
1. Without a crash, what I read is what I wrote.
2. A read never gives me a torn block. What's missing is reported as a hole.
3. A read never gives me another file's data, even that of a deleted file with the same name, and even if `Random` gives the same values at every power-up.
4. No block is ever accepted by two files, and no two files have one name, whenever the power goes.
5. After a crash I can read my files straight away, without waiting for a scan of the card.
6. What was on the card at power-up survives every later crash, unless I delete it or cut it off, however many times I mount in between.
7. A rescued file is, holes apart, the start of what that very file held at some one moment. It never mixes bytes that I gave up with those that replaced them.
8. A rescue never takes away or changes a byte that I could read, and rule 6 holds for a crash during or after it.
9. From a rescue's beginning to its finish, nothing that it would bring back is overwritten.
10. A rescue doesn't bring back a deleted file, unless a crash lost some write of that deletion, or a file from before a format that was saved. Nor does it bring back an end that I gave up by appending, unless a crash lost that append too. What I cut off by shortening a file counts as deleted, and so does any lost end that the file had.
11. Without a crash, a shortened file reads as the bytes that I kept, followed by whatever I append.
12. Shortening one file never changes another.
13. If the card has saved a file's creation, and only appends and flushes follow in that mount, a rescue brings the file back with its end, whatever the crash does, with two exceptions. A file that has lost its name stays gone if it has no readable byte. It also stays gone if the crash brought back the file that had its slot before, by losing a deletion or a shortening that was still pending. The older file then keeps the slot.

They hold within these limits:
- The card's power-up number is right, and `Random` doesn't repeat within one power-up. With a `Random` that never repeats, a wrong number may cost files in a crash, but never gives wrong bytes.
- Nobody hostile chooses the recorded bytes. The CRC has no key, so nine chosen bytes in an ordinary append let a torn block pass. A read then gives what the block held before in their place, which may be another file's. Whoever chooses them has to know those older bytes.
- Rule 13 needs the rescue to begin before anything else is written.
- A crash has lost a write if it tears a later write to the same block. So a rescue can undo a saved deletion if later writes in that power-up tear it out of the file's slot, and also:
  - the file was created in that power-up, or was lost at power-up and then rescued, and they tear it out of its page too, or
  - its page has forgotten it for lack of room. A page remembers about 450 deletions of earlier mounts' files beside 32 files, and none beside 337.
- A shortening is kept only in the file's slots. So a crash can undo a saved one by tearing later writes to them in that power-up. That takes at least three such writes, so two flushes never can. A flush makes one, even an automatic one, another shortening makes two, and a deletion three.

## Other rules that a user would notice
These are the ones that neither SPEC.md nor README.md gives.

### Crashes
- A file whose deletion is undone comes back as itself, perhaps with holes or cut short.
- A file whose shortening is undone is back at an earlier size, perhaps with holes in what was cut off, and has nothing that was appended afterward. That size may be from partway through an append, if a slot that the shortening freed has been reused. If the file has several slots, this can happen even though a later shortening was saved.
- A crash can lose a format. The card is then unformatted, or has what's left of its old files and none of the new ones. An old file may be gone, have holes, or be as it was at some earlier time, even if it had been deleted.
- A crash that undoes part of a rescue may leave a file without all of its end, or under its old name, or lost again under its new name, which the next rescue starts from.
- A crash that saves every pending write can still lose flushed bytes, since an older write may land last. And a later torn write can fill a hole, if it saves just the sectors that the block lacked, but only with the bytes that were written there.
- A mount or a format that's given an earlier one's ids does no harm until a crash loses a write, or a rescue takes one writer's blocks for the other's. A create that's given the id of a file that exists panics.

### Rescues
- Beginning a rescue again changes nothing, mounting again abandons it, and an immediate second rescue changes nothing. The call that finishes one also flushes.
- To a rescue, a restart of the recorder is like a crash. It brings back the full blocks of an append that wasn't flushed, and may bring back the empty file of a create that failed with `card_lost`.
- During a rescue only safe room is free, which is room that has been read and has nothing to bring back. `scan` looks for it, but never finishes the rescue. A block or a slot that a file was given before the rescue began is that file's, even if it hasn't been written yet.
- A lost end that's given up during a rescue, by a deletion, a shortening or an append, becomes free. The append that gives it up can't use that room itself. An empty or refused append gives up nothing, and nor does shortening a file to its present size, which doesn't even flush it.
- Lost files whose own names are free get them first, then the other lost files, and then the nameless ones. Within each group the longer file, with its end and its holes, chooses first.
- A file is left behind if it needs a slot and there's none, or if the page for the name that it would get is full. A nameless file needs the slot that it had, so it's left behind if a lost file has a later record there. Every rescue that finds such a file lists it under the name that it had, or as `lost`, and recording between rescues may overwrite it. A lost file that a nameless one had overwritten in its slot is left behind too, and is then gone.

### Free space and costs
- The first create or deletion after a mount, or the first append that needs a block, reads the whole directory. An append fails with `full` only after the scan has finished, so a recorder that can't wait for that should watch `free_bytes` and delete early.
- A deleted file's block isn't free if a rescue wants it, and waits for the scan if a crash has left a second pointer to it. A block that a shortening frees may wait until the scan, or a rescue that's under way, has read it.
- During a rescue, the slot of a dangling link, which is one that leads to no record, isn't safe until every block has been read. So a create or an append that needs that slot reads the whole card. The call that finishes the rescue saves each page that has such a link with nothing to rescue, and a create saves any that has one to its slot.
- A deletion takes four writes. During a rescue it reads those of the file's blocks that haven't been checked, and may read the slots. One that fails with `card_lost` may leave the file listed, but not to be rescued if its link is lost before its next append is flushed.
- A shortening writes the file's last record twice, and its last block if that has kept bytes which weren't flushed. It also writes each record that lists or comes just before the other bytes from the writer of the first one it cuts off. It may read the blocks that it frees, if they're fewer than the file's records. It flushes no other file.
- A hole that's reported is cut to the range that was asked for. `read` reads all of that range even if it then fails, so use `salvage` to get past many holes.
- A handle whose file isn't in the page that it was created in may cost a look at its slot before it fails with `missing`, since a rescue may have moved the file.
