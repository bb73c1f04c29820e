// CRC-8 with the polynomial 0x07. It stands in for std's HighCrc, which isn't proved.
must not panic

import ./rules/wire { divided }

part proofs/crc8

// Under this polynomial, 128 steps of division do the same as one. So the bytes can be folded into
// 16 lanes, with one step between blocks, and that takes a few vector instructions for each block.
const lane_count = 16

const byte_crcs = crc_of_each_byte()

pub fn of(bytes: [u8]) -> u8 {
  claim result == crc_of(bytes)

  if bytes.size < 2 * lane_count { return finish(0, bytes, 0) }
  folded_size = bytes.size - bytes.size % lane_count
  finish(finish(0, fold(bytes[..folded_size]), 0), bytes, folded_size)
}

// Returns 16 bytes that have the same CRC as these.
inline fn fold(bytes: [u8]) -> [u8; lane_count] {
  require bytes.size % lane_count == 0
  claim crc_of(result) == crc_of(bytes)

  var lanes = [u8(0); lane_count], at: Size = 0
  while at < bytes.size {
    // The lanes stand in for all the blocks so far.
    invariant at <= bytes.size and at % lane_count == 0 and crc_of(lanes) == crc_of(bytes[..at])

    block = bytes[at..at + lane_count]
    var folded = [u8(0); lane_count]
    for lane in 0..lane_count { folded[lane] = divide_once(lanes[lane]) ^ block[lane] }
    proof folds(lanes, block, folded)
    proof repeats(crc_of(lanes))
    proof splits(bytes[..at + lane_count], at)
    lanes = folded
    at += lane_count
  }

  lanes
}

// Goes on a byte at a time from `start`, which is the CRC of the bytes before `from`.
inline fn finish(start: u8, bytes: [u8], from: Size) -> u8 {
  require from <= bytes.size
  proved require start == crc_of(bytes[..from])
  claim result == crc_of(bytes)

  var register = start
  for at in from..bytes.size {
    invariant register == crc_of(bytes[..at])

    proof looks_up(register ^ bytes[at])
    register = byte_crcs[register ^ bytes[at]]
  }

  register
}

fn crc_of_each_byte() -> [u8; 256] {
  var crcs = [u8(0); 256]
  for byte, edit register in crcs {
    register = u8(byte)
    for _ in 0..8 { register = divide_once(register) }
  }

  crcs
}

inline fn divide_once(register: u8) -> u8 {
  claim result == wire.divided_once(register)

  (register +% register) ^ (if register >= 0x80 { 0x07 } else { 0 })
}

spec fn crc_of(bytes: [u8]) -> u8 { wire.check_of(:packed, bytes) }
