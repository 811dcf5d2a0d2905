# Reviews

## 2027-01-07, at 0b8afb1
I found one bug, which is about speed. I found no wrong byte, panic, leaked space or broken rule.

### What I tried
- A model of my own, through the public calls and with real records of 188 extents: 24,000 runs of 25 mounts each. They mixed appends, shortenings, deletions, scans and rescues with outages, restarts and six kinds of power cut, on cards that were often out of blocks or slots. One run disagreed, and there the model was wrong: a later torn write had filled a hole, as NOTES.md allows.
- Names of 0, 255 and 256 bytes, or with a NUL, `/` or `~1`. Offsets and sizes of 2^56. The demo with bad arguments, and with 300 seeds.
- Timings on a 1 GB card, and the gaps below. I didn't try an earlier version's rescue on a shortened file.

### Bug: recording takes minutes if it often shortens a file
- **Input.** A recorder keeps an 8-byte trailer at the end of its file, and cuts it off before it adds more. Format `SimulatedCard.new(1_000_000_000 / 4096, 1)` and create `gps`. Then 120,000 times append 4,008 bytes and call `shorten(gps, size(gps) - 8)`. That records 480 MB.
- **Right answer.** It takes seconds. SPEC.md asks for a few hundred megabytes in seconds, and README.md says that a shortening takes well under a millisecond for a file that has half of this card. With `flush` in place of `shorten`, the loop takes 0.5 s.
- **What it did.** It took 190 s, and wrote 38 million blocks (158 GB) to the card. Twice the data takes four times as long: 11 s for 120 MB, and 42 s for 240 MB. By the end, cutting off 8 bytes takes 2 ms and 639 writes.

README.md's figure is also too low for a single large cut. Shortening a 479 MB file of plain appends to 0 took 2 ms.

### For the owner to decide
README.md or NOTES.md states each of these, so none counts as a bug. The first four are on the ticket's card of 1,000 blocks and 32 slots.

1. **Should a saved trim survive the next crash?** Shorten a saved file from 20,000 bytes to 4,992, and let the card settle. Append 640 bytes and flush, twice, and call the ordinary `cut_power`. For 122 of 2,000 seeds the file was back at 20,000 bytes after a rescue, without what was appended. With 20 flushes it was 48 seeds, and with 100 it was 16. So this isn't rare, and it can cost all that was recorded after the trim.
2. **Should a file that needed no trimming be as safe as one that did?** Trim a saved file of 6,401 bytes to 6,400 and settle. Append 64,000 and flush, and lose only the writes to its record. A rescue brings back all 64,000. If the file had 6,400 bytes already, the same steps bring back none, and the report is empty.
3. **Should cutting off one byte risk a whole record's data?** A file has 20,187 bytes in one full record, and an append of 100,000 starts a second one, which a crash loses. After a flush, a rescue brings back the whole append. After a shortening by one byte, it brings back nothing, and the report is empty.
4. **Should an append be able to use the room that a trim leaves in the last block?** Fill the card with one file and cut off two 64-byte frames. Appending one frame fails with `full`. And a recorder that replaces a trailer after each 64-byte frame fills the 3.5 MB card with 55,296 bytes.
5. **Can an outsider choose what's recorded?** If so, nine chosen bytes let a torn block be read, with whatever the block held before. tests/limits.tests shows it.

### What's called proved
In a scratch copy I planted six slips together, and `stet prove` still passed:
- A shortening frees an unscanned block that another file may be reading.
- A file's last block is written to the wrong address.
- Only a file's first record is ever written.
- A quick append stores its bytes backward.
- A rescue frees all but one of the blocks that it brings back to a file.
- A deletion looks for another id than its handle's.

The committed code has none of these faults. README.md now says that those jobs are only tested.

## 2027-01-07, at c86688d
I found no new bug. The code hasn't changed since the review above, so its bug is still open.

### What I tried
- A model of my own, for what that review doesn't list: 90,000 runs of 25 power-ups each. They had up to four directory pages, names that clash with `~1` or have no room for it, formats over old files with other slot counts, reads that fail, failed writes that land anyway, and a `Random` that repeats at each power-up. In half of them the version before shortening (62da4d9) took turns at the card, with its own rescue. The last 30,000 also checked that nothing deleted or cut off comes back once the card has settled, except where a format or that version may bring it back. None disagreed, and the model caught both of the faults that I planted in a scratch copy. It doesn't check that a rescue brings back all that it could.
- That version's rescue on a shortened file. It brings back what was cut off, as README.md warns.
- Loop recorders on full cards of 16 and 64 GB, with and without a rescue. 300 MB took at most 5 s. Also 1,500 files growing together, 20,000 mounts that append to one file, and a 2 TB card.
- README.md's first example, in a new project, through `stet add`.

### For the owner to decide
The tickets, README.md or NOTES.md allow each of these, so none counts as a bug.

1. **Should `free_bytes` rise when an old file is deleted during a rescue?** NOTES.md tells a recorder to watch `free_bytes` and delete early, and README.md tells it to begin a rescue at power-up. One that does both can delete everything. Save 90 files of 10 MB on a 1 GB card, settle, cut and mount. Then delete the oldest file while `free_bytes()` is under 100 MB. With no rescue, 5 files go. After `begin_rescue()`, all 90 go and `free_bytes()` is still 0, even with `rescue(20)` after each deletion. bench/season.stet makes room with such a loop.
2. **Should one ordinary cut be able to lose a whole stage, beyond rescue?** On a formatted and settled `SimulatedCard.new(3000, seed)`, cut the power, mount and create a file. Append 10,000 frames of 64 bytes, flushing after each as README.md's recorder does, and call `cut_power`. For 21 of 5,000 seeds the file was gone after a rescue, and the report was empty. With seed 29, the card still had 158 data blocks. With 100,000 frames and a flush every 100, it was 7 of 2,000 seeds. The rescue's ticket only asks for a file whose name survives, but README.md leaves that condition out, and says that a lost file comes back.
3. **How long may the first append of a rescue take?** README.md's recorder "starts recording at once". If a crash has lost the link to a 500 MB file, one append of 1,000 bytes reads 123,276 blocks (505 MB), though nearly half of the 1 GB card is blank. With nothing lost, but 45 of 90 files deleted earlier, the first append reads 7,441 blocks, where with no rescue it reads none. The simulated card takes under 0.2 s for either, but a real one would keep the recorder waiting.
