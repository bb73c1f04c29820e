// A plain element controller for the tests. It writes frames a bit at a time, as README.md
// describes them, and shares no table or arithmetic with the decoder.
import ./codes { Attenuator, Code, Phase }
import ./formats { Format }

pub data Setting { phase: Phase, attenuator: Attenuator }

pub fn code_of(phase: Phase, attenuator: Attenuator) -> Code { phase + 64 * attenuator }
pub fn setting_of(code: Code) -> Setting { Setting { phase: code % 64, attenuator: code / 64 } }

pub const zeros: Code = 0
pub const ones: Code = 0x7ff

// README.md's 22 steps, which walk a single one across the bits, and then a single zero.
pub const walk: List<Code> = List.filled_by(11, bit => Code(u16(1) << bit))
  + List.filled_by(11, bit => Code((u16(1) << bit) ^ ones))

// The same steps, beginning with the codes of step `ahead`.
pub fn walk_from(ahead: Size) -> List<Code> {
  List.filled_by(walk.size, step => walk[(step + ahead) % walk.size])
}

pub fn sync_word(format: Format) -> List<u8> {
  match format {
    :bytes => [0xeb, 0x90]
    :words => [0xfa, 0xf3, 0x20]
    :packed => [0x1a, 0xcf, 0xfc, 0x1d]
  }
}

fn binary(value: u16, width: Int) -> Text { Int(value).to_radix(2, width) }

// Each spare bit, and each bit of padding, is set to `spare`.
pub fn payload(
  format: Format,
  step: u16,
  first: u16,
  settings: [Setting],
  spare: Bool = false,
) -> List<u8> {
  filler = if spare { "1" } else { "0" }
  var bits = binary(step, 16) + binary(first, 16)
  for setting in settings {
    (phase, attenuator) = (binary(setting.phase, 6), binary(setting.attenuator, 5))
    bits.add(match format {
      :bytes => "{filler.repeat(2)}{phase}{filler.repeat(3)}{attenuator}"
      :words => "{filler.repeat(5)}{attenuator}{phase}"
      :packed => "{phase}{attenuator}"
    })
  }

  while bits.size % 8 != 0 { bits.add(filler) }
  bits.bytes.chunks(8).map(digits => u8(digits.parse_digits(2) else panic("they're binary digits")))
}

pub fn plain_check(format: Format, bytes: [u8]) -> u8 {
  var check = 0
  for byte in bytes {
    check = if format is :words { (check + byte) % 256 } else { check ^ Int(byte) }
    if format is :packed {
      for _ in 0..8 {
        check = if check >= 128 { (check * 2) ^ 0x107 } else { check * 2 }
      }
    }
  }

  u8(check)
}

// Puts the length before the contents, and the check byte after them.
pub fn body(format: Format, contents: [u8]) -> List<u8> {
  checked = concat([[u8(contents.size)], contents])
  checked + [plain_check(format, checked)]
}

pub fn frame(format: Format, contents: [u8]) -> List<u8> {
  sync_word(format) + body(format, contents)
}

// The frame in which the elements from `first` on read these codes.
pub fn frame_of(step: Int, first: Int, read: [Code], format: Format = :bytes) -> List<u8> {
  frame(format, payload(format, u16(step), u16(first), read.map(setting_of)))
}

pub fn with_bad_check(take sent: List<u8>) -> List<u8> {
  sent[sent.size - 1] ^= 1
  sent
}

pub fn with_bad_sync_word(take sent: List<u8>) -> List<u8> {
  sent[0] ^= 1
  sent
}
