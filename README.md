# backptr
backptr is a file system for a rally car's recorder, which loses power without warning and has a cheap card that ignores flushes and saves its writes in any order. It's a Stet package, and it comes with a simulated card that misbehaves in just those ways.

Every block has a checksum and a back-pointer to its owner, and a pointer is believed only when both ends agree. So nothing depends on write order, and there's nothing to repair after a power cut, or *crash*. A crash can still lose what you wrote lately, and a *rescue* brings back the part of that which reached the card.

## A first recording
Add the package to your program with `stet add PATH rally/backptr`, and write `may use Random` below its entry in package.stet. This program records a file, cuts the power, rescues the file and reads it back.

```stet
import rally/backptr { Volume }
import rally/backptr/card { Card }
import rally/backptr/simulated_card { SimulatedCard }

fn record() {
  var volume = Volume.mount()
  gps = volume.create("gps")
  for _ in 0..1000 { volume.append(gps, "61.4978 N, 23.7610 E\n") }
  volume.flush()
}

fn rescue(edit volume: Volume) {
  volume.begin_rescue()
  loop {
    report = volume.rescue(steps: 100) else continue
    for file in report.rescued { Console.print("{file.name} gained {file.gained} bytes") }
    return
  }
}

fn read_back(edit volume: Volume) {
  gps = volume.find("gps") else return Console.print("gps is missing")
  for piece in volume.salvage(gps) {
    match piece {
      :bytes(bytes) => Console.print("read {bytes.size} bytes")
      :hole(size) => Console.print("skipped a hole of {size} bytes")
    }
  }
}

fn main() {
  var flash = SimulatedCard.new(block_count: 1000, seed: 11)
  with Card = edit flash { _ = Volume.format() }
  flash.settle()  // The card saves all of its pending writes.

  with Card = edit flash { record() }
  flash.cut_power()  // Each pending write is saved, lost or torn.

  with Card = edit flash {
    var volume = Volume.mount()
    read_back(edit volume)
    rescue(edit volume)
    read_back(edit volume)
  }
}
```

It prints this:

```text
gps is missing
gps gained 16944 bytes
read 12168 bytes
skipped a hole of 4056 bytes
read 4776 bytes
```

The crash lost the file's place in the directory, and one of its six blocks. The rescue brought the file back, and the missing block is reported as a *hole*.

## Recording
Format a card once, and mount it after each power-up. `create` and `find` return a `File`, which is a handle that stays good across mounts and never opens a later file of the same name. Append to it, and call `flush` on a timer and before you stop.

| Call | What it does |
|-|-|
| `Volume.format()`, `Volume.mount()` | These start an empty file system, or open one. You may mount again at any time, which loses only what wasn't flushed, but then use only the latest Volume. |
| `create(name)`, `find(name)` | A name is any text of 1 to 255 bytes, and is compared exactly. There's one directory, so `/` is an ordinary character. Creating a name that exists fails. |
| `append(file, data)` | This adds all of the data, or refuses and adds none. |
| `flush()` | This hands the card what's still in memory, which is less than 256 KiB of each file. The card saves it when it likes. |
| `read(file, offset, size)` | This returns the bytes, by default the whole file. It returns fewer if the file ends first, and fails with `:hole` if any are missing. |
| `salvage(file, offset, size)` | This returns the bytes and the holes, in order. |
| `size(file)`, `list()` | These return a file's size, holes included, and the sorted names. |
| `shorten(file, size)` | This keeps the first `size` bytes and frees the rest. It needs no room and no flush. A larger size than the file's fails with `:past_end`. |
| `delete(file)` | This removes the file, and its blocks count as free at once. |
| `scan(steps)`, `free_bytes()` | These look for free space in idle time, and say how much has been found. An append scans for itself if it has to. |

No space is known to be free straight after a mount or `begin_rescue`. So scan a little before you delete to make room, or you may delete more than you need to.

If the card stops answering, a call fails with `:card_lost`, and may have been done in part or in full. Every call that could use the card then fails until you mount again.

## Surviving a power cut
Just mount the card, which reads four blocks, and your files can be read at once. A crash can lose any write since power-up, even a flushed one. So a new file may be gone, a file may have holes, and a deletion or a shortening may be undone. A file may also end sooner, even partway through one append, and that isn't reported as a hole. If the card had no writes pending, the crash loses nothing that was flushed.

### Rescuing
Begin a rescue before you write anything, or recording may overwrite what was lost. You needn't wait for it, since every call works during a rescue. This recorder starts at once, and finishes the rescue in idle time.

```stet
fn record_stage(name: Str, frames: [Text]) {
  var volume = Volume.mount(), is_rescuing = true
  volume.begin_rescue()
  file = volume.create(name)
  for frame in frames {
    volume.append(file, frame)
    volume.flush()

    // There's idle time until the next frame.
    if is_rescuing and volume.rescue(steps: 20) is some(report) {
      is_rescuing = false
      for back in report.rescued { Console.print("{back.name} gained {back.gained} bytes") }
      for left in report.left_behind { Console.print("no room for {left}") }
    }
  }
}
```

`rescue` returns none until the call that finishes, and it fails with `:no_rescue` if none is under way. Files change only in that last call:
- A **lost end** comes back as far as its last surviving block, flushed or not. Appending to a file or shortening it gives up its lost end, so record to a new file.
- A **lost file** comes back with its end, and its old handle opens it. If its name is taken, it gets `~1`, or the lowest number that's free.
- A **nameless file** is a lost file whose name the crash destroyed. It comes back as `lost`, which is numbered like any other name, unless it has no readable byte.

The report's `rescued` has each changed file's `name`, whether it `was_lost` whole, and the readable bytes that it `gained`. Its `left_behind` names the files that there was no room to list. Both are sorted. If another crash undoes a rescue, run it again.

### Trimming to whole frames
A crash or a rescue can end a file partway through a frame. If you append to such a file, let the rescue finish and then trim it, or every later frame will be out of step. Do that after every crash, since a crash can undo the trim.

```stet
fn trim_to_frames(edit volume: Volume, file: File, frame_size: Size) {
  size = volume.size(file)
  volume.shorten(file, size - size % frame_size)
}
```

## What you can rely on
Without a crash, you read what you wrote. After one, you never read a torn block or another file's data, and what was on the card at power-up is still there unless you deleted it or cut it off. A rescue takes away nothing that you could read, and doesn't bring back what you deleted or cut off unless a crash lost a write of that. NOTES.md gives these rules exactly, with their limits.

All of them are tested, through random calls and repeated crashes. None is proved as a whole. The proofs cover single steps, and the strongest say that a byte only comes off the card from an intact block which is stamped as that file's, and that no block can be two files'.

The next sections use a few more words. The directory is made of *pages*, which link to files. A file's *records* list its *extents*, which are stretches of blocks, and each record is in a *slot*. The card's label, its pages and its slots are *cells*, which have four copies each. A block's *stamp* names its file, its offset and its *writer*, which is the mount that wrote it, or that mount's creation or latest shortening of the file.

### What's proved
Most proofs are about one call, for any bytes on the card, and none follows a file from one mount to the next. Those that compare a file before and after a call cover only files that the mount had already loaded. Those about what's read assume that the card doesn't change during the call.

- **Reading.** Each byte that `read` or `salvage` returns is from the file's last block in memory, or from a block with the right checksum, file, offset and writer. A hole is reported just where the file's pointer leads to no such byte. At most one file id accepts a block, at one offset. `mount` reads only the label, and neither it nor `find`, `list`, `size`, `read` or `salvage` scans or writes.
- **Appending.** An append that succeeds makes the file in memory longer by just the data's size, and never skips the automatic flush. A file's last block is written with just the bytes that it had in memory and their offset, and a block that reaches the card whole passes its own check. A flush that succeeds leaves no file counted as unflushed, and flushing a file that has grown writes its last block and its unfinished records.
- **Cells.** A mount's first look at a cell returns its newest intact copy. A save writes one intact, newer copy, only to that cell, and never over the newest one from before this power-up. If the power-up's number is new and only such saves have changed the cell, every mount spares the same copy, and a crash that leaves that copy alone brings back no older one. A label, a page's links and a record that fits the card decode as they were encoded. Nothing else writes to the card but a file's last block.
- **Free space.** Only free slots and blocks are handed out, and the allocator refuses only when it has none. Once a mount has given a place to a file, or read it and found it to be the file's, only that file's shortening or deletion takes it away. Loading a file leaves none of the blocks that it points to free. A block that the scan or a rescue checks goes to the file that reads from it.
- **Shortening.** The file in memory then has just that size, with its name and the same pointer for each kept byte, and no block that it still reads is freed. Every other file is as it was in memory, even if the call fails. A larger size fails, and neither that nor the present size writes anything or changes a file. A shortening writes any kept bytes that were only in memory, the last record, any unfinished ones, and each that's followed up to the new end by just one writer's extents. The next two saves leave alone one of the two versions that are picked for the last record.
- **Rescuing.** `begin_rescue` doesn't use the card, and a call of `rescue` that returns none has written nothing and changed no file. Afterward every file has its name, at least its size, and the same pointer for each byte. What it gains has its own id and one writer. That's the writer of its last byte or, if it's empty or has been shortened since, the one that it names as next. Checking a block doesn't free one that the rescue wants.

### What's only tested
Everything else is only tested, including that a call succeeds when it should, and that the proved steps add up to a whole file surviving. In particular, so is each of these:
- A file's pointers are the ones that were saved, and it reads as the bytes that it kept followed by what was appended. `find`, `list`, `size`, `scan` and `free_bytes` answer rightly, a `:hole` has the right span, and `delete` removes just its file.
- A record or a block goes to the right place with the right ids, a record lists the right blocks, and the right records count as unfinished. The proofs only show that the step which writes it is called. A cell stores the payload that it's given, a page's list of deletions decodes, and a mount gets its power-up's number from the card.
- No block that held data at power-up is overwritten or freed before it's been checked, every file is loaded before anything is allocated, and no space leaks.
- A shortening keeps a rescue from all that was cut off, is remembered, and survives two flushes.
- A rescue brings back what it should and nothing else, and keeps that from being overwritten or freed. That covers nameless files, names, the report, how much is read, and crashes during a rescue.
- The CRC is right, and the simulated card behaves as it says. The proofs take the checksums as given.

tests/crashes.tests and tests/rescue_model.tests run random calls, outages, restarts and crashes beside plain models. tests/same_as_plain.tests compares the package with an untuned copy that has no rescue. The other tests pick their cases by hand or bound what a call costs, and the scripts in test/ and slow/ run the full sizes and the first example above.

Indexes and sums that aren't proved safe are checked at run time. So is that a new or rescued file's id isn't a live file's, that a shortening never frees a file's first slot, and that loading a file never takes a block which another holds.

## What a recorder has to supply
For a card of your own, provide the four operations in card.stet. One of them and `Random` need care.

**`Card.power_up()`** returns a 64-bit number that stays the same while the card has power, even if the recorder restarts, and is never used again for that card. It needn't rise, or look random. You could keep a counter in the recorder's EEPROM, add one whenever the card gets power or is put in, and save it before you mount. If cards move between recorders, put the recorder's serial number in the top bits. Or you could take 64 truly random bits, or the time from a clock that never goes back, and keep that in memory that survives a restart. Don't keep it on the card, where a crash can set it back.

If that number is wrong but `Random` never repeats, a crash can lose files that were saved long ago, or take them back to an earlier state, even from before they were deleted. It never gives wrong bytes.

**`Random`** may give the same values at every power-up, but mustn't repeat under one power-up number. So if the recorder can restart while the card keeps its power, seed it from something like a count of restarts. If it does repeat, two files can get one id. A create may then panic, a handle may open another file, and after a crash a file may read a deleted one's bytes or a lost append's.

## Limits
### Room
A block holds 4,056 bytes. A file takes one slot for every 188 extents, and at least one. A card has a slot for every 512 KiB and at least 16, unless you call `format(slots: n)`. There's a page for every 32 slots, and it holds 337 files. A create or an append fails with `:too_many_files` if it needs a slot and there's none, and so does a create whose page is full.

A file's first append in each mount, and after each shortening, starts a new extent in a new block. So on a full card it fails with `:full`, unless the shortening freed a block.

### What a rescue can't bring back
- An end comes back only if its writer also wrote the file's last byte, created the file that's now empty, or shortened it to its present size. So if you append to an older file, and a crash loses every record of those appends, they stay lost. A file that each mount creates for itself doesn't run that risk.
- If a crash loses a later record of a shortened file, what that listed may stay lost, since it can't be told from what was cut off.
- A file needs its first record or its page's link. It's lost for good, with nothing in the report, if the crash comes before either was saved. The same goes if the crash tears both, as it may once later creates and deletions have rewritten the page.
- A nameless file is lost for good if you create or delete a file before you begin a rescue, or if the crash also undid the deletion or the shortening that had freed its slot.
- A nameless file gets back only what its first writer wrote, which ends with its first mount or its first shortening. That includes what the shortening cut off.

### What a crash can undo
A crash that tears later writes can undo a deletion or a shortening that the card had saved in that power-up, in the rare cases that NOTES.md lists. A shortening is at risk after more than two flushes, and what was appended since goes with it. On a simulated card with every write still pending, that happens for 6 of 2,000 seeds after 20 flushes, and 15 after 100.

### Odds and hostile data
Two things rest on 64-bit odds: that a torn block fails its checksum, and that two ids differ. Telling a nameless file's first writer from its later ones rests on 32 bits, less those of the number of pages. A mistake there could bring back a later writer's bytes, but no other file's. None of this is a defense against someone who forges blocks, or who chooses the bytes that you append.

### Older cards
A card from an earlier version of the package works without being formatted. One that the first version formatted keeps its slower checksum until it is, and that version refuses a newer card.
- Cut the card's power when you upgrade, since what an earlier version wrote in this power-up is taken for saved.
- A rescue doesn't bring back what an earlier version lost or deleted, or a nameless file that one created. Once an earlier version has created or deleted a file, other files that were lost from that page stay lost too.
- Don't go back to an earlier version after a crash has interrupted a rescue, since it may list the rescued file beside its namesake. It reads a shortened file as it should, but its own rescue may bring back what was cut off.

### Time and memory
A mount takes about 4 bytes of memory for each block, and up to 4 KiB for each file that it appends to. A rescue takes about 50 bytes more for each block that it brings back. These times are for one core and a simulated card, and bench/ has the programs.
- Recording 300 MB in 64-byte frames takes about 0.3 s. To see that, run `stet build demo/main.stet -o tmp/demo && tmp/demo 300`. A season of 80 stages and 2.9 GB takes about 2 s.
- A rescue reads the whole card, which takes about 0.2 s for 1 GB. An append during one finds a large stretch of safe room within about 600 blocks, besides the pages and the slots. If a tenth of a 1 GB card is safe in one stretch, that's under 10,000 reads in all, unless hundreds of slots have to be read twice, or the only free ones may be nameless files'.
- Shortening a 500 MB file takes well under a millisecond, and cutting off a trailer takes a few microseconds. But cutting off megabytes takes up to about 3 ms if the file is in 120,000 extents, as it is if you shorten it after every frame.
