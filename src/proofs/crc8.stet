// The algebra of the CRC, which follows from division being linear over XOR.
part of crc8

proof fn steps_add_up(remainder: u8, first: Int, then: Int) {
  require first >= 0, then >= 0
  claim divided(divided(remainder, first), then) == divided(remainder, first + then)
}

proof fn is_linear(a: u8, b: u8, steps: Int) {
  decreases steps
  claim divided(a ^ b, steps) == divided(a, steps) ^ divided(b, steps)

  if steps > 0 {
    is_linear(a, b, steps - 1)
    step_is_linear(divided(a, steps - 1), divided(b, steps - 1))
  }
}

proof fn step_is_linear(a: u8, b: u8) {
  claim wire.divided_once(a ^ b) == wire.divided_once(a) ^ wire.divided_once(b)
}

proof fn splits(bytes: [u8], at: Int) {
  require 0 <= at <= bytes.size
  decreases bytes.size
  claim crc_of(bytes) == divided(crc_of(bytes[..at]), 8 * (bytes.size - at)) ^ crc_of(bytes[at..])

  if at < bytes.size {
    last = bytes.size - 1
    splits(bytes[..last], at)
    steps_add_up(crc_of(bytes[..at]), 8 * (last - at), 8)
    head = divided(crc_of(bytes[..at]), 8 * (last - at))
    rest = crc_of(bytes[at..last])
    prove (head ^ rest) ^ bytes[last] == head ^ (rest ^ bytes[last])
    is_linear(head, rest ^ bytes[last], 8)
  }
}

proof fn folds(lanes: [u8], block: [u8], folded: [u8]) {
  require lanes.size == folded.size, block.size == folded.size
  require every lane, byte in folded { byte == wire.divided_once(lanes[lane]) ^ block[lane] }
  decreases folded.size
  claim crc_of(folded) == wire.divided_once(crc_of(lanes)) ^ crc_of(block)

  if folded.size > 0 {
    last = folded.size - 1
    folds(lanes[..last], block[..last], folded[..last])
    folds_one(crc_of(lanes[..last]), lanes[last], crc_of(block[..last]), block[last])
  }
}

proof fn folds_one(a: u8, a_byte: u8, b: u8, b_byte: u8) {
  claim divided((wire.divided_once(a) ^ b) ^ (wire.divided_once(a_byte) ^ b_byte), 8)
    == wire.divided_once(divided(a ^ a_byte, 8)) ^ divided(b ^ b_byte, 8)

  prove (wire.divided_once(a) ^ b) ^ (wire.divided_once(a_byte) ^ b_byte)
    == wire.divided_once(a ^ a_byte) ^ (b ^ b_byte)

  is_linear(wire.divided_once(a ^ a_byte), b ^ b_byte, 8)
}

proof fn looks_up(byte: u8) { claim byte_crcs[byte] == divided(byte, 8) }

proof fn repeats(remainder: u8) {
  claim divided(remainder, 8 * lane_count) == wire.divided_once(remainder)
}
