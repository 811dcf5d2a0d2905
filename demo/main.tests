test "the demo's check notices a wrong byte, wherever a piece starts" {
  var bytes = concat([frame(1, 5), frame(1, 6)])
  expect is_as_recorded(1, 5 * frame_size + 3, bytes[3..100])
  expect not is_as_recorded(2, 5 * frame_size + 3, bytes[3..100])
  bytes[99] ^= 1
  expect not is_as_recorded(1, 5 * frame_size + 3, bytes[3..100])
}
