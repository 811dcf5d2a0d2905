# backptr
A file system for a rally car's recorder, whose card loses power without warning, ignores flushes and saves its writes in any order. Every block has a checksum and a back-pointer to its owner, and a pointer is believed only when both ends agree. So nothing depends on write order, and there's nothing to repair after a crash. A rescue can then bring back what reached the card, though its pointers didn't.

## Using it
Add it to a Stet program with `stet add PATH rally/backptr`, and write `may use Random` below its entry in package.stet.

    import rally/backptr { Volume }
    import rally/backptr/card { Card }
    import rally/backptr/simulated_card { SimulatedCard }

    fn main() {
      var flash = SimulatedCard.new(block_count: 10_000, seed: 1)
      with Card = edit flash {
        var volume = Volume.format()
        gps = volume.create("stage-1/gps")
        volume.append(gps, "61.4978 N, 23.7610 E\n".repeat(100_000))
        volume.flush()
      }

      flash.cut_power()

      with Card = edit flash {
        var volume = Volume.mount()
        gps = volume.find("stage-1/gps") else return Console.print("the file was lost")
        for piece in volume.salvage(gps) {
          match piece {
            :bytes(bytes) => Console.print("{bytes.size} bytes")
            :hole(size) => Console.print("a hole of {size} bytes")
          }
        }
      }
    }

| Call | What it does |
|-|-|
| `Volume.format()`, `Volume.mount()` | Start an empty file system, or open one. Mounting reads four blocks, even after a crash. Mount after each power-up, and again as often as you need, as after `card_lost` or a restart. Use only the latest Volume. |
| `create(name)`, `find(name)` | Return a `File`, a handle that stays good across mounts and never reaches a namesake. |
| `append(file, data)` | Adds all of the data, or refuses and adds none. A crash or `card_lost` can leave part of it. |
| `flush()` | Hands the card what's still in memory, up to 256 KiB a file. Call it on a timer, and before you stop. |
| `read(file, offset, size)` | Returns bytes, by default the whole file, and fails with `:hole` if a crash lost any. |
| `salvage(file, offset, size)` | Returns the bytes and the holes, in order. |
| `shorten(file, size)` | Keeps the file's first `size` bytes, and frees the rest. It needs no room and no flush. A larger size than the file's fails with `:past_end`. |
| `size(file)`, `list()` | Do what they say. |
| `delete(file)` | Removes the file. Its blocks count in `free_bytes` at once, even straight after a mount or during a rescue. |
| `scan(steps)`, `free_bytes()` | Look for free space in idle time, and say how much has been found. An append scans for itself if it has to. None is known straight after a mount or `begin_rescue`, so scan a little before you delete to make room, or you may delete more than you need to. |
| `begin_rescue()`, `rescue(steps)` | Begin a rescue, and take it forward. The call that finishes it returns a `Report`, and any other returns none. With no rescue under way, `rescue` fails with `:no_rescue`. |

For a card of your own, provide the four operations in card.stet. A mount takes about 4 bytes of memory for each 4 KiB block, and up to 4 KiB for each file that it appends to. A rescue takes about 50 bytes more for each block that it brings back.

## Rescuing what a crash left
A crash can save a file's blocks, and lose the record that lists them or the link that names the file. This recorder begins a rescue at power-up, starts recording at once, and finishes the rescue in idle time.

    fn record_stage(name: Str, frames: [Text]) {
      var volume = Volume.mount(), is_rescuing = true
      volume.begin_rescue()  // Do this first, or recording may overwrite what was lost.
      file = volume.create(name)
      for frame in frames {
        volume.append(file, frame)
        volume.flush()

        // There's idle time until the next frame.
        if is_rescuing and volume.rescue(steps: 20) is some(report) {
          is_rescuing = false
          for back in report.rescued { Console.print("{back.name} gained {back.gained} bytes") }
          for left in report.left_behind { Console.print("no room for {left}") }
        }
      }
    }

Every call works during a rescue. A create or an append reads just enough of the card to find room that has nothing to rescue, and only such room counts in `free_bytes`. It samples the card in leaps, so it finds a large safe stretch within about 600 blocks, besides the directory and the slots. On a 1 GB card with a tenth of it safe in one stretch, that's under 10,000 reads in all, unless hundreds of slots have to be read twice, or the only free ones may be nameless files'. Appending to a file that was cut short gives up its lost end, so record to a new one.

Files change only in the call that finishes the rescue:
- **A lost end** comes back as far as its last surviving block, flushed or not, with holes where blocks are missing.
- **A lost file** comes back with its end, and its old handle opens it. If its name is taken, it gets `~1`, or the lowest number that's free.
- **A nameless file** is one whose first record the crash tore in every copy. It comes back as a lost file called `lost`, which is numbered like any other name, unless it has no readable byte.
- **The report** has `rescued`, with each changed file's `name`, whether it `was_lost` whole, and the readable bytes that it `gained`. `left_behind` names those that needed a slot or directory room. Both are sorted.

A deleted file doesn't come back unless a crash lost some write of its deletion, and nor does one from before a format that was saved. Tearing a later write to the same block counts as losing it, which can undo a saved deletion in the rare cases that NOTES.md lists. A crash can undo a rescue, and you can then run it again. A rescue reads the whole card, which for a full simulated 1 GB takes about 0.2 s (bench/rescue.stet).

**The limit.** An end comes back only if the mount that wrote it also wrote the file's last byte, created the file that's now empty, or shortened the file to its present size. Other blocks may follow from bytes that the file no longer has, and the card can't show that they don't. So if you append to an older file, and a crash loses every record of that mount's appends, they stay lost. A file that each mount creates for itself doesn't run that risk. And if a shortened file has several slots, what a lost one listed may stay lost, since it can't be told from what was cut off.

A file also needs its first record, or its link in the directory. Once the card has saved its creation, no cut among that mount's appends and flushes takes both. It can be lost for good, with nothing in the report, if:
- the cut comes before either was saved, or tears both, as it may if later creates and deletions have rewritten the link's page
- only its link is left, and you create or delete a file in the next mount before you begin a rescue
- only its link is left, and the cut also undoes the deletion or the shortening that had freed its slot.

A nameless file gets back only what the mount that created it wrote, up to its first shortening. That includes what the shortening cut off, since the crash has torn that too.

## Trimming a file to whole frames
A crash can end a file partway through a frame, and so can a rescue. Trim it before you append, or every later frame will be out of step.

    fn trim_to_frames(edit volume: Volume, file: File, frame_size: Size) {
      size = volume.size(file)
      volume.shorten(file, size - size % frame_size)
    }

Let any rescue finish first, since a shortening gives up the file's lost end. What's cut off counts as deleted, so a rescue doesn't bring it back. But a crash can lose a shortening, as it can a deletion. The file is then back at an earlier size, perhaps with holes in what was cut off, so trim it after every crash.

Once the card has saved a shortening, two flushes never let a cut undo it, counting any that the file does by itself. After more, a cut in the same power-up can, if it tears all three copies of the record that the flushes rewrite. On a simulated card that still has every write pending, the ordinary cut does that at most about once in 125 times: for 6 of 2,000 seeds after 20 flushes, and 15 after 100 (bench/undone_trims.stet). What was appended since is then lost too.

The next append starts a new block, as it does after a mount. A shortening takes well under a millisecond for a file that has half of a simulated 1 GB card, however much it cuts off (bench/large_cut.stet). The exception is a file in very many extents, as one is that's been shortened after every frame: with 120,000, a cut of megabytes takes up to about 3 ms. Cutting off a trailer takes two or three writes and a few microseconds, however long the file is, so 480 MB in 4 KB frames are recorded that way in about 0.6 s (bench/trailer.stet).

## What a recorder has to supply
**`Card.power_up()`** is a 64-bit number that stays the same while the card has power, even if the recorder restarts, and is never used again for that card. It needn't rise, or look random.

One way is a counter in the recorder's own EEPROM. Add one whenever the card gets power, including when it's put in, and save that before you mount. Leave it alone on a restart that the card doesn't share. If cards move between recorders, put the recorder's serial number in the top bits. Another way is to take the time from a clock that never goes back, or 64 truly random bits, when the card gets power, and keep that in memory that survives a restart. Don't keep the counter on the card, where a crash can set it back.

**`Random`** may give the same values at every power-up, but mustn't repeat within one. So a recorder that restarts while the card keeps its power mustn't start the same sequence again. It could seed it from a count of its restarts.

| If you get this wrong | You risk |
|-|-|
| The number changes while the card has power, or is used again, but `Random` never repeats | A crash can lose files that were saved long ago, or take them back to an earlier state, even from before they were deleted. It never gives wrong bytes. |
| `Random` repeats within a power-up, or in two that have the same number | Two files can get one id. A create may then panic, or a handle open another file. After a crash, a file may read a deleted one's bytes, or a lost append's. |

## Older cards
A card from an earlier version mounts, reads and takes appends, and is safe to mount again without being formatted. The exception is what an earlier version wrote in this same power-up, which is taken for saved. So cut the card's power when you upgrade the recorder.

A rescue works on such a card, but doesn't bring back what an earlier version lost or deleted. Once an earlier version has created or deleted a file, other files that were lost from that directory page stay lost too. Don't go back to one after a crash has cut a rescue short, since it may list the rescued file beside its namesake.

A file that any earlier version created can't be rescued without its name.

An earlier version reads a shortened file as it should, but if it has a rescue, that may bring back what was cut off.

## The demo
    stet build demo/main.stet -o tmp/demo && tmp/demo 300

It records 300 MB in 64-byte frames to three files, cuts the power, and checks every byte that's left. Recording takes about 0.3 s on one core, and reading back about 0.2 s. A second argument seeds a different crash.

## The season
    stet build bench/season.stet -o tmp/season && tmp/season

This is the load that the package is tuned on: 80 stages on a 1 GB card, with 29 million appends, 2.9 GB written and read back, and a power cut after each stage. It takes about 2 s on one core, much of it waiting for memory. It peaks at 956 MB, of which all but about 5 MB is the card's contents.

bench/ring.stet is a loop recorder, which goes on recording to a full 16 GB card by deleting its oldest files.

## How it works
    label -> directory page <-> record <-> next record ...
                                  ^
                                  +--> data blocks

- **Stamps** (core/stamp.stet). A data block names its file, its offset and its writer, which is a mount, or that mount's creation or latest shortening of the file. A file's first record names its directory, and each later one names the record before it. The checksum is a 64-bit CRC, or XXH64 for the label and on a card that the first version formatted.
- **Appends** (core/tail.stet) copy a frame straight into the block that will be written, and most do nothing else.
- **Identities** (core/store.stet) are a 64-bit hash of the power-up's number and eight bytes from `Random`. A counter on the card could be set back by a crash, and hand out an identity that's still stamped on old blocks.
- **Cells** (core/cells.stet). The label, the pages and the records each have four copies, and the one that counted at power-up isn't rewritten until the next. Each copy names the power-up that wrote it, so every mount keeps the same one. A file's old data blocks are never rewritten.
- **Free space** (core/scan.stet) is never saved. The scan reads the directory, which frees all that no file points to, and then checks the remaining stamps one at a time.
- **A rescue** (core/search.stet) withholds all the free slots and blocks, and frees each once it has read it and found nothing to bring back. Then it writes the files' records and links (core/rescue.stet).
- **A nameless file** is found by its link, which a page keeps during a rescue. A new file's blocks name a writer that's made from its id, its page and its slot's version (core/birth.stet). If the slot is now at an earlier version, the record was torn. If it's at a later one, the file was deleted and its slot reused, so it stays gone.
- **A deletion** marks the file's first record in three copies, so that it isn't taken for lost. The fourth may be the one that's kept, so the page remembers the deletion too. Earlier versions leave no mark, so a page has an *era*, which ends when one of them saves it (core/layout.stet).
- **A shortening** (core/shortening.stet) rewrites the file's last records, and no block that it had at power-up. It draws a new id, which later appends are stamped with in place of the mount's, so they can't be confused with what was cut off. It marks as *closed* each record from which a rescue could reach what was cut off. The last one names the new id, so a rescue takes no other blocks, and goes in two copies, so that one outlasts the next flushes.

## What's proved
No rule in NOTES.md is proved as a whole. Each heading below names the rules that its proofs support. Most proofs are about one call, for any bytes on the card, and they share these gaps:
- None follows a whole file from one mount to the next.
- Those that compare a file before and after a call cover only files that were already *loaded*, which means that an earlier call of this mount had read their directory page.
- Those about what's read assume that the card doesn't change during the call.
- Where a record or a file's last block is said to be written, the proof is that the step which writes it is called. That each goes to the right place, with the right ids, and that a record lists the right blocks, is only tested.
- That a call succeeds when it should is only tested. So are the answers of `find`, `list`, `size` and `scan`, and that `delete` removes just the file that it's given.

**Reads** (rules 2 to 5)
- When `salvage` or `read` succeeds, each byte is from the file's last block in memory, or from a block whose checksum is right and whose stamp has that file, offset and mount. A hole is reported just where the file's pointer leads to no such byte. That the pointers are the ones that were saved is only tested, and so is the span in `read`'s `hole`.
- Whatever bytes a block holds, at most one file id accepts it, at one offset. So two files never read from one block.
- `mount` reads only the label's blocks. Neither it nor `find`, `list`, `size`, `read` or `salvage` scans or writes.

**Appends** (rule 1)
- An append that succeeds makes the file in memory longer by just the data's size. That the file then has its old bytes followed by the data is only tested.
- An append that only copies to memory never starts or fills a block, or skips the automatic flush.
- A block that reaches the card whole passes its own check, with either checksum. A file's last block is written with just the bytes that it had in memory, and stamped with their offset in the file.
- A flush that succeeds leaves no file counted as having unflushed bytes, whatever was deleted before it. Flushing a file that has grown writes its last block and its unfinished records. Which records those are is only tested.

**Metadata** (rule 6)
- A mount's first look at a cell returns the intact copy with the highest version, and marks one to keep: the newest that doesn't name the mount's power-up. That a mount gets that number from the card is only tested.
- A save writes one intact copy that has a higher version and names that power-up, only to that cell, and never over the marked one. That it stores the payload that it was given is only tested.
- If a power-up's number is new, and only such saves have changed a cell since, each mount marks the copy that counted at power-up. If a crash leaves that copy alone, no older one comes to count. These steps are proved one by one. That they add up to a whole file surviving is only tested.
- A label, a page's links or a record that fits the card decodes as it was encoded. That a page's era and deletions do is only tested.
- Nothing writes to the card but a cell's save and a file's last block. That the last block is never one that held data at power-up is only tested.

**Free space** (rules 4 and 6)
- The allocator hands out only slots and blocks that it has as free, and refuses only when there are none. It never confuses two files.
- A file *holds* a slot or a block once it has been given it, or this mount has read it and found that it's the file's. No call takes that away while the file exists, except the file's own shortening.
- Loading a file leaves none of the blocks that it points to free. The scan gives a block that it checks to the file that reads from it, and frees it only if there's none.
- After a mount, a file doesn't hold its older blocks until the scan has checked them. That no call frees them meanwhile, even another file's deletion or shortening, is only tested. So is that every file is loaded before anything is allocated, that no space leaks, and that a deletion's blocks count in `free_bytes` at once.

**Shortening** (rules 11 and 12)
- After a `shorten` that succeeds, the file in memory has just that size, with its name and the same pointer for each byte that's kept. That it reads as those bytes, followed by later appends, is only tested.
- Every other file is just as it was in memory, and keeps the slots and blocks that it holds, even if the call fails. That nothing of theirs on the card is overwritten is only tested.
- A larger size fails. Neither that nor the present size writes anything or changes a file.
- It writes the last record, any that were unfinished, and each that's followed up to the cut by just one writer's extents. It writes the last block if that had kept bytes only in memory. That this keeps a rescue from all that was cut off is only tested.
- The two versions that the last record is given go to other copies than the newest one's, and the next two saves leave one of those alone. That a shortening uses them, and so survives two flushes, is only tested.
- It frees no block that the shorter file reads from. That it frees all the rest is only tested.

**A rescue** (rules 7 to 9)
- `begin_rescue` doesn't use the card. A call of `rescue` that returns none has written nothing, and changed no file in memory.
- After the call that finishes, every file in memory has its name, at least its size, and the same pointer for each of its bytes.
- What a file gains is read only from blocks with its own id, all from one writer. That's the mount which wrote its last byte, unless the file is empty or has been shortened since. Then it's the one that the file names as its next writer, and the blocks start at the file's end or later. That a file remembers its shortening, and names the right writer, is only tested.
- When the search checks a block, it gives it to the file that reads from it, and doesn't free one that it wants to bring back. Which blocks and records it wants is only tested. So is that nothing is allocated before it's checked, and that rescued blocks aren't freed afterward.
- The rest is only tested: what comes back and what doesn't, all that's said of nameless files, the names, the report, how much is read to find room, and crashes during or after a rescue.

## What's only tested
The rules in NOTES.md, for the file system as a whole, are tested against a plain model through random calls, outages in mid-call and repeated power cuts (tests/crashes.tests). That includes files which flush by themselves or are shortened, formats over old files, restarts while the card keeps its power, a `Random` that repeats at each power-up, wrong power-up numbers, mounts that draw the same ids, and cards that settle and so must lose nothing that was flushed. Other crashes are picked by hand (backptr.tests, tests/restarts.tests and tests/no_entropy.tests), and tests/old_cards.tests uses cards from all three earlier versions. tests/rescue_model.tests runs rescues among random calls, shortenings, restarts and crashes, and checks them against what each file has held and what's left on the card. The tests/lost_*.tests, tests/nameless_files.tests and tests/shorten*.tests files pick their cases by hand. tests/saved_*.tests draw cuts after a saved creation or shortening, and tests/making_room.tests, tests/safe_room.tests and tests/frequent_shortening.tests bound what calls read and write. The scripts in test/ and slow/ run the full sizes. The proofs take both checksums as given, and the CRC is tested against one that goes a bit at a time. The package as it was before tuning is kept in tests/plain/, with today's create, deletion and shortening but no rescue, and tests/same_as_plain.tests compares their answers and hands cards from one to the other. Nothing is proved of the simulated card.

Indexes and sums that aren't proved safe are checked at run time. So is that a new or rescued file's id isn't a live file's, that a shortening never frees a file's first slot, and that loading a file never doubts a block which another holds.

Two things rest on 64-bit odds: that a torn block fails its checksum, and that two identities differ when their power-ups or their draws from `Random` do. Telling a nameless file's creator from its later writers rests on 32 bits, less those of the number of pages, and a mistake there could bring back a later writer's bytes, but no other file's. None of these is a defense against someone who forges blocks, or who only chooses the bytes that are appended. NOTES.md says what can happen then.
