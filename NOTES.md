# Notes

## Rules that must always hold
1. Without a crash, what I read is what I wrote.
2. A read never gives me a torn block. What's missing is reported as a hole.
3. A read never gives me another file's data, even that of a deleted file with the same name, and even if `Random` gives the same values at every power-up.
4. No block is ever accepted by two files, and no two files have one name, whenever the power goes.
5. After a crash I can read my files straight away, without waiting for a scan of the card.
6. What was on the card at power-up survives every later crash, unless I delete it or cut it off, however many times I mount in between.
7. A rescued file is, holes apart, the start of what that very file held at some one moment. It never mixes bytes that I gave up with those that replaced them.
8. A rescue never takes away or changes a byte that I could read, and rule 6 holds for a crash during or after it.
9. From a rescue's beginning to its finish, nothing that it would bring back is overwritten.
10. A rescue doesn't bring back a deleted file, unless a crash lost some write of that deletion, or a file from before a format that was saved. Nor does it bring back an end that I gave up by appending, unless a crash lost that append too. What I cut off by shortening a file counts as deleted, and so does any lost end that the file had.
11. Without a crash, a shortened file reads as the bytes that I kept, followed by whatever I append.
12. Shortening one file never changes another.
13. If the card has saved a file's creation, and only appends and flushes follow in that mount, a rescue brings the file back with its end, whatever the cut does, with two exceptions. A file that has lost its name stays gone if it has no readable byte. It also stays gone if the cut brought back the file that had its slot before, by losing a deletion or a shortening that was still pending. The older file then keeps the slot.

They hold within these limits:
- The card's power-up number is right, and `Random` doesn't repeat within one power-up. With a `Random` that never repeats, a wrong number may cost files in a crash, but never gives wrong bytes.
- Nobody hostile chooses the recorded bytes. The CRC has no key, so nine chosen bytes in an ordinary append let a torn block pass. A read then gives what the block held before in their place, which may be another file's. Whoever chooses them has to know those older bytes.
- A crash has lost a write if it tears a later write to the same block. So a rescue can undo a saved deletion if later writes in that power-up tear it out of the file's slot, and also:
  - the file was created in that power-up, or was lost at power-up and then rescued, and they tear it out of its page too, or
  - its page has forgotten it for lack of room. A page remembers about 450 deletions of earlier mounts' files beside 32 files, and none beside 337.
- A shortening is kept only in the file's slots. So a crash can undo a saved one by tearing later writes to them in that power-up. That takes at least three such writes, so two flushes never can. A flush makes one, even an automatic one, another shortening makes two, and a deletion three.

## Other rules that a user would notice
- A crash can lose any write since power-up, even a flushed one. A new file may be gone, and a file may end sooner, even partway through one append's data, in which case appends carry on from there. A lost end isn't reported as a hole, since the file's records don't say that it existed. Without a rescue, recording may overwrite what was lost.
- A crash may lose a deletion. The file then comes back as itself, perhaps with holes or cut short. Its bytes never show up in a later file of the same name, and that file's handle never opens it.
- A crash may lose a shortening. The file is then back at an earlier size, perhaps with holes in what was cut off, and has nothing that was appended afterward. That size may be from partway through an append, if a slot that the shortening freed has been reused. If the file has several slots, that can happen even though a later shortening was saved.
- A format is a write like any other. If it's lost, the card is unformatted, or has what's left of its old files and none of the new ones. An old file may then be gone, have holes, or be as it was at some earlier time, even if it had been deleted.
- A hole can turn back into the bytes that were written there, if a later torn write happens to save just the sectors that its block lacked. It's never filled with any others.
- If the card has no writes pending, a power cut loses nothing that was flushed, and less than 256 KiB of a file that wasn't. Saving them all during the cut isn't enough, since an older write may land last.
- A card that the first version of the package formatted (its label says `backptr1`) keeps the slower checksum until it's formatted again, so both versions can use it. That version refuses a newer card as `not_formatted`.
- A card has one directory, and `/` is an ordinary character in a name.
- A name is any text of 1 to 255 bytes, compared exactly. Creating a name that exists fails.
- An id repeats if `Random` repeats under one power-up number. A create panics if it's given the id of a file that exists, since the two would accept each other's blocks. A mount or a format that's given an earlier one's ids does no harm until a crash loses a write, or a rescue takes one mount's blocks for the other's.
- A file takes one slot for every 188 extents, and at least one. Each mount that appends to it starts a new extent, in a new block, and so does the first append after a shortening. So on a full card that append fails unless the shortening freed a block. By default a card has a slot for every 512 KiB and at least 16, and `format(slots: n)` changes that.
- A directory page holds 337 files, and there's one for every 32 slots. A create or an append fails with `too_many_files` if it needs a slot and there's none, and so does a create whose page is full.
- The first create or deletion after a mount, or the first append that needs a block, reads the whole directory. An append fails with `full` only after the scan has finished, so a recorder that can't wait for that should watch `free_bytes` and delete early.
- A read that runs past the end of a file returns fewer bytes. A hole that's reported is cut to the range that was asked for. `read` reads all of that range even if it then fails, so use `salvage` to get past many holes.
- After `card_lost`, every call that could use the card fails until it's mounted again. The call that failed may have been done in part or in full.
- Mounting again without a power cut loses only what hadn't been flushed. It makes nothing safer: a crash can still lose any write since power-up.
- Files change only in the call that finishes a rescue, and an immediate second rescue changes nothing. Beginning one reads and writes nothing, beginning again changes nothing, and mounting again abandons it.
- Beginning a rescue starts the search for free space again, since only safe room counts. Until it finishes, `scan` takes that search forward, but never finishes the rescue.
- During a rescue, a file's lost end becomes free space once the file is deleted, shortened or appended to. The append that gives it up can't use that room itself, and an empty or refused append gives up nothing.
- Lost files whose own names are free get them before any other is given a number. Otherwise the longer file, with its end and its holes, chooses first. If the page for the lowest free number is full, the file is left behind.
- A file whose name is gone chooses after all those that have names. It needs the slot that it had, so a lost file that it had overwritten there is left behind, and is then gone. It's left behind itself, as `lost`, if a lost file has a later record there.
- During a rescue, the slot of a link that leads to no record isn't safe until every block has been read. So a create or an append that needs that slot reads the whole card. The call that finishes the rescue saves each page that has such a link with nothing to rescue, and a create saves any that has one to its slot.
- A file that's left behind is listed under the name that it had, by every rescue that finds it. Between rescues, recording may overwrite it.
- A crash may undo part of a rescue. A file may then be back without all of its end, or under its old name, or be lost again under its new name, which the next rescue starts from.
- To a rescue, a restart of the recorder is like a crash. It brings back the full blocks of an append that wasn't flushed, and may bring back the empty file of a create that failed with `card_lost`.
- The call that finishes a rescue also flushes. A block or a slot that a file was given before the rescue began is that file's, even if it hasn't been written yet.
- When a deletion returns, `free_bytes` includes the file's blocks. One that a crash has left a second pointer to waits for the scan, and one that a rescue wants isn't free. During a rescue, a deletion reads those of the file's blocks that haven't been checked, and may read the slots.
- A deletion takes four writes. One that fails with `card_lost` may leave the file listed, but not to be rescued if its link is lost before its next append is flushed.
- A handle whose file isn't in the page that it was created in may cost a look at its slot before it fails with `missing`, since a rescue may have moved the file.
- Shortening a file to its present size does nothing at all: it doesn't flush the file, or give up its lost end. A larger size fails with `past_end`.
- A shortening writes the file's last record twice, and its last block if that has kept bytes which weren't flushed. It also writes each record that lists or comes just before the other bytes that were appended with the first one it cuts off, in one mount and with no shortening in between. It may read the blocks that it frees, if they're fewer than the file's records. It flushes no other file. A block that it frees may not count in `free_bytes` until the scan, or a rescue that's under way, has read it.
- If a file has been shortened and a crash loses one of its records after the first, a rescue may not bring back what that record listed, since it can't tell that from what was cut off.
