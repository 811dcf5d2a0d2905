// Records to a 16 GB card as a loop recorder does, which deletes its oldest file whenever the card
// is full. The few free blocks are then always far from where the search for them starts.

import backptr { File, Volume }
import ../card { Block, Card, block_size }

const card_size = 16_000_000_000
const channels = 3
const frame_size = 4096
const frames_per_file = 150

// Nothing is read back, so this card needn't keep what it's given.
type ForgetfulCard {}

ForgetfulCard is Card {
  fn block_count(self) -> u32 { card_size / block_size }
  fn power_up(self) -> u64 { 1 }  // Its power is never cut.
  fn read(self, _address: u32, edit block: Block) { block.fill(0xff) }
  fn write(self, _address: u32, _block: Block) {}
}

type Ring { finished: Deque<File> = Deque(), deleted: Size = 0 }

fn Ring.append(edit self, edit volume: Volume, file: File, frame: [u8]) {
  volume.append(file, frame) catch :full {
    volume.delete(@finished.pop_front() else panic("the card holds more than one lap"))
    @deleted += 1
    volume.append(file, frame)
  }
}

fn Ring.record_lap(edit self, edit volume: Volume, lap: Size) {
  frame = [u8(1); frame_size]
  files = List.filled_by(channels, channel => volume.create("lap-{lap}/channel-{channel}"))
  for _ in 0..frames_per_file {
    for file in files { @append(edit volume, file, frame) }
  }

  volume.flush()
  for file in files { @finished.push_back(file) }
}

fn main() {
  var ring = Ring {}
  with Card = ForgetfulCard {} {
    var volume = Volume.format(slots: 60_000)
    for lap in 0..9000 { ring.record_lap(edit volume, lap) }
  }

  Console.print("{ring.finished.size} files kept, {ring.deleted} deleted")
}
