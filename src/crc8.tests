import crc

const reference = crc.HighCrc.of(0x07, 8)

test "it agrees with std's CRC at every length that a frame can have" {
  bytes = List.filled_by(256, at => u8.wrap(at * 167 + 13))
  for size in 0..=256 {
    expect of(bytes[..size]) == reference.update_raw(0, bytes[..size])
  }
}
