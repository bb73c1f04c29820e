// What the bytes of a capture mean, as README.md describes them. The claims of the scan and the
// decoder are in these terms, so this shares no table or arithmetic with them. None of it is run.
import ../codes { Code }
import ../formats { Format, Frame }

pub spec fn sync_word(format: Format) -> [u8] {
  match format {
    :bytes => [0xeb, 0x90]
    :words => [0xfa, 0xf3, 0x20]
    :packed => [0x1a, 0xcf, 0xfc, 0x1d]
  }
}

// The format whose sync word is here.
pub spec fn format_at(bytes: [u8], at: Int) -> Format? {
  claim every format: Format {
    (result == format) == appears_at(bytes, sync_word(format), at)
  }

  if appears_at(bytes, sync_word(:bytes), at) { return Format.bytes }
  if appears_at(bytes, sync_word(:words), at) { return Format.words }
  if appears_at(bytes, sync_word(:packed), at) { return Format.packed }
  none
}

pub spec fn has_no_sync_word(bytes: [u8], from: Int, to: Int) -> Bool {
  every at in from..to { format_at(bytes, at) is none }
}

// Whether the bytes hold all of the body whose length byte is at `at`.
pub spec fn has_body_at(bytes: [u8], at: Int) -> Bool {
  0 <= at < bytes.size and at + bytes[at] + 2 <= bytes.size
}

pub spec data RawFrame { format: Format, body: List<u8> }

// A capture's whole frames, and whether it ends inside one more.
pub spec data Split { frames: List<RawFrame>, is_cut_short: Bool }

pub spec fn Split.after(self, earlier: [RawFrame]) -> Split {
  Split { frames: earlier + @frames, is_cut_short: @is_cut_short }
}

pub spec fn split(capture: [u8]) -> Split { split_from(capture, 0) }

// Tries each byte from `at` on for a sync word, and passes over the whole of each frame.
pub spec fn split_from(capture: [u8], at: Int) -> Split {
  decreases max(capture.size - at, 0)

  if at >= capture.size { return Split { frames: [], is_cut_short: false } }
  format = format_at(capture, at) else return split_from(capture, at + 1)
  body = at + sync_word(format).size
  if not has_body_at(capture, body) { return Split { frames: [], is_cut_short: true } }
  end = body + capture[body] + 2
  split_from(capture, end).after([RawFrame { format, body: capture[body..end] }])
}

// Whether any capture that has this piece at a place where a frame could begin goes on with the
// piece's own frames, and then with those that are found by starting again `used` bytes later.
pub spec fn can_resume(piece: [u8], used: Int) -> Bool {
  every capture: List<u8>, at: Size {
    if appears_at(capture, piece, at) {
      split_from(capture, at) == split_from(capture, at + used).after(split(piece).frames)
        and if at + piece.size == capture.size { split_from(capture, at) == split(piece) }
    }
  }
}

// A frame's body is its length byte, its payload and its check byte.
pub spec fn is_body(body: [u8]) -> Bool { body.size >= 2 and body.size == body[0] + 2 }

pub spec fn payload_of(body: [u8]) -> [u8] {
  require is_body(body)

  body[1..body[0] + 1]
}

// This is none for a frame that has to be dropped.
pub spec fn RawFrame.decoded(self) -> Frame? {
  if is_body(@body) and check_agrees(@format, @body) {
    frame_of(@format, payload_of(@body))
  } else {
    none
  }
}

// Whether the check byte is the one for the length and the payload.
pub spec fn check_agrees(format: Format, body: [u8]) -> Bool {
  body.size > 0 and check_of(format, body[..body.size - 1]) == body[body.size - 1]
}

pub spec fn check_of(format: Format, bytes: [u8]) -> u8 {
  last = bytes.last() else return 0
  before = check_of(format, bytes[..bytes.size - 1])
  match format {
    :bytes => before ^ last
    :words => u8((Int(before) + last) % 256)
    :packed => divided(before ^ last, 8)
  }
}

// The remainder after some more steps of long division by x^8 + x^2 + x + 1.
pub spec fn divided(remainder: u8, steps: Int) -> u8 {
  decreases steps

  if steps <= 0 { remainder } else { divided_once(divided(remainder, steps - 1)) }
}

pub spec fn divided_once(remainder: u8) -> u8 {
  if remainder >= 0x80 { (remainder <<% 1) ^ 0x07 } else { remainder <<% 1 }
}

spec fn record_width(format: Format) -> Int {
  match format {
    :bytes | :words => 16
    :packed => 11
  }
}

// How many of a record's bits come before its phase code, and before its attenuator code.
spec fn code_offsets(format: Format) -> (Int, Int) {
  match format {
    :bytes => (2, 11)  // ..pppppp ...aaaaa
    :words => (10, 5)  // .....aaa aapppppp
    :packed => (0, 6)  // ppppppaa aaa
  }
}

// Positions count from the most significant bit of the first byte.
spec fn bit_at(bytes: [u8], position: Int) -> Int {
  claim 0 <= result <= 1

  byte = bytes.get(position / 8) else 0
  if position >= 0 and (byte >> (7 - position % 8)) & 1 == 1 { 1 } else { 0 }
}

// The number in these bits, most significant first.
pub spec fn number_at(bytes: [u8], position: Int, width: Int) -> Int {
  require width >= 0
  decreases width
  claim 0 <= result < 1 << width

  if width == 0 { return 0 }
  2 * number_at(bytes, position, width - 1) + bit_at(bytes, position + width - 1)
}

pub spec fn code_of(format: Format, payload: [u8], index: Int) -> Code {
  record = 32 + index * record_width(format)
  (phase, attenuator) = code_offsets(format)
  Code(number_at(payload, record + phase, 6) + 64 * number_at(payload, record + attenuator, 5))
}

// Whether the payload is a step, an element and `count` records, padded to a whole byte, and goes
// no further than element 65535.
spec fn has_records(format: Format, payload: [u8], count: Int) -> Bool {
  count >= 0
    and payload.size == 4 + (count * record_width(format) + 7) / 8
    and 256 * payload[2] + payload[3] + count <= 65_536
}

// This is none if the payload is malformed.
pub spec fn frame_of(format: Format, payload: [u8]) -> Frame? {
  claim every count: Size {
    (result is some(frame) and frame.read.size == count) == has_records(format, payload, count)
  }

  count = 8 * (payload.size - 4) / record_width(format)
  if not has_records(format, payload, count) { return none }
  Frame {
    step: u16(256 * payload[0] + payload[1]),
    first_element: u16(256 * payload[2] + payload[3]),
    read: range_list(0, count).map(index => code_of(format, payload, index)),
  }
}

// A number that lies within four bytes can be shifted out of a load of them.
pub proof fn number_in_load(bytes: [u8], at: Int, shift: Int, width: Int) {
  require 0 <= at, at + 4 <= bytes.size, 0 <= shift, 0 <= width, shift + width <= 32
  decreases width
  claim number_at(bytes, 8 * at + 32 - shift - width, width)
    == (Int(bytes.load_be32(at)) >> shift) % (1 << width)

  if width > 0 {
    number_in_load(bytes, at, shift + 1, width - 1)
    bit_in_load(bytes, at, shift)
  }
}

proof fn bit_in_load(bytes: [u8], at: Int, shift: Int) {
  require 0 <= at, at + 4 <= bytes.size, 0 <= shift < 32
  claim bit_at(bytes, 8 * at + 31 - shift) == (Int(bytes.load_be32(at)) >> shift) % 2
}
