// A plain element controller for the tests. It writes frames a bit at a time, as README.md
// describes them, and shares no table or arithmetic with the decoder.
import ./codes { Attenuator, Phase }
import ./formats { Format }

pub data Setting { phase: Phase, attenuator: Attenuator }

pub fn sync_word(format: Format) -> List<u8> {
  match format {
    :bytes => [0xeb, 0x90]
    :words => [0xfa, 0xf3, 0x20]
    :packed => [0x1a, 0xcf, 0xfc, 0x1d]
  }
}

fn binary(value: u16, width: Int) -> Text { Int(value).to_radix(2, width) }

// Each spare bit, and each bit of padding, is set to `spare`.
pub fn payload(
  format: Format,
  step: u16,
  first: u16,
  settings: [Setting],
  spare: Bool = false,
) -> List<u8> {
  filler = if spare { "1" } else { "0" }
  var bits = binary(step, 16) + binary(first, 16)
  for setting in settings {
    (phase, attenuator) = (binary(setting.phase, 6), binary(setting.attenuator, 5))
    bits.add(match format {
      :bytes => "{filler.repeat(2)}{phase}{filler.repeat(3)}{attenuator}"
      :words => "{filler.repeat(5)}{attenuator}{phase}"
      :packed => "{phase}{attenuator}"
    })
  }

  while bits.size % 8 != 0 { bits.add(filler) }
  bits.bytes.chunks(8).map(digits => u8(digits.parse_digits(2) else panic("they're binary digits")))
}

pub fn plain_check(format: Format, bytes: [u8]) -> u8 {
  var check = 0
  for byte in bytes {
    check = if format is :words { (check + byte) % 256 } else { check ^ Int(byte) }
    if format is :packed {
      for _ in 0..8 {
        check = if check >= 128 { (check * 2) ^ 0x107 } else { check * 2 }
      }
    }
  }

  u8(check)
}

// Puts the length before the contents, and the check byte after them.
pub fn body(format: Format, contents: [u8]) -> List<u8> {
  checked = concat([[u8(contents.size)], contents])
  checked + [plain_check(format, checked)]
}

pub fn frame(format: Format, contents: [u8]) -> List<u8> {
  sync_word(format) + body(format, contents)
}
