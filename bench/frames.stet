// Frames that each fill a block, and say which file and round they belong to.

pub const frame_size = 4056

pub fn frame(number: Size, round: Size) -> [u8; frame_size] {
  var bytes = [u8(0); frame_size]
  bytes.store_le64(0, u64(number))
  bytes.store_le64(8, u64(round))
  bytes
}
