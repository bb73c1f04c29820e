// The frame formats, and how a frame's bytes become codes. Every format has this shape:
//
//   sync word   2 to 4 bytes, which say what the format is
//   length      1 byte, which is the size of the payload
//   payload     the step (2 bytes), the first element (2 bytes), and a record for each element from
//               that one on, padded to a whole byte. Everything is most significant bit first
//   check byte  worked out from the length and the payload
must not panic

import ./codes { Code, element_count }
import ./crc8
import ./rules/wire

pub type Check = xor | sum | crc8

// A record is `record_bits` wide, and each shift is the number of its bits that follow that code.
// No sync word may be part of another.
pub table Format | sync: [u8] | check: Check | record_bits: Int | phase_shift: Int
    | attenuator_shift: Int {
  bytes  | [0xeb, 0x90]             | :xor  | 16 | 8 | 0
  words  | [0xfa, 0xf3, 0x20]       | :sum  | 16 | 0 | 6
  packed | [0x1a, 0xcf, 0xfc, 0x1d] | :crc8 | 11 | 5 | 0
}

const header_size = 4

// The codes that a run of elements read back at one step of the command log.
pub data Frame { step: u16, first_element: u16, read: List<Code> }
  where first_element + read.size <= element_count

pub type Decoded = good(Frame) | bad_check | malformed

// The body is what follows the sync word, up to and including the check byte.
pub fn decode(format: Format, body: [u8]) -> Decoded {
  require body.size >= 2, body.size == Int(body[0]) + 2
  claim (result is :bad_check) == not wire.check_agrees(format, body)
  claim if wire.check_agrees(format, body) {
    match wire.frame_of(format, wire.payload_of(body)) {
      some(frame) => result == :good(frame)
      none => result is :malformed
    }
  }

  // Every record of a decoded frame lies inside the declared length.
  claim if result is :good(frame) {
    8 * header_size + frame.read.size * format.record_bits <= 8 * body[0]
  }

  check_at = body.size - 1
  if check_byte(format.check, body[..check_at]) != body[check_at] { return :bad_check }

  // Each arm gets its own copy of the loop, in which the widths and shifts are constants.
  payload = body[1..check_at]
  frame = match format {
    :bytes => decode_payload(:bytes, payload)
    :words => decode_payload(:words, payload)
    :packed => decode_payload(:packed, payload)
  }

  :good(frame else return :malformed)
}

fn check_byte(check: Check, bytes: [u8]) -> u8 {
  claim every format: Format {
    format.check != check or result == wire.check_of(format, bytes)
  }

  var total = u8(0)
  match check {
    :xor => for byte in bytes { total ^= byte }
    :sum => for byte in bytes { total = total +% byte }
    :crc8 => total = crc8.of(bytes)
  }

  total
}

// Returns none unless the payload is a header and whole records, for elements that can exist.
inline fn decode_payload(format: Format, payload: [u8]) -> Frame? {
  claim result == wire.frame_of(format, payload)

  step = try payload.be16(0)
  first_element = try payload.be16(2)
  bits = 8 * (payload.size - header_size)
  count = bits / format.record_bits
  if bits % format.record_bits >= 8 or first_element + count > element_count { return none }
  Frame {
    step,
    first_element,
    read: List.filled_by(count, index => code_at(format, payload, index)),
  }
}

// Loads the four bytes that end with the record. Reaching back, into the header if need be, means
// that even the last record takes a single load, and that no load passes the end of the payload.
inline fn code_at(format: Format, payload: [u8], index: Size) -> Code {
  require 8 * header_size + (index + 1) * format.record_bits <= 8 * payload.size
  claim result == wire.code_of(format, payload, index)

  end_bit = 8 * header_size + (index + 1) * format.record_bits
  end = (end_bit + 7) / 8
  record = payload.load_be32(end - 4) >> (8 * end - end_bit)
  proof wire.number_in_load(payload, end - 4, 8 * end - end_bit + format.phase_shift, 6)
  proof wire.number_in_load(payload, end - 4, 8 * end - end_bit + format.attenuator_shift, 5)
  codes.combine(
    u16((record >> format.phase_shift) % (1 << codes.phase_bits)),
    u16((record >> format.attenuator_shift) % (1 << codes.attenuator_bits)),
  )
}
