import ./controller { Setting }

test "one frame of each format, worked by hand" {
  // At step 0x102, element 0x304 reads phase 45 and attenuator 19, and the next reads 1 and 16.
  read: List<Code> = [0b10011_101101, 0b10000_000001]
  expected: Decoded = :good(Frame { step: 0x102, first_element: 0x304, read })
  expect decode(:bytes, [8, 1, 2, 3, 4, 45, 19, 1, 16, 0x23]) == expected
  expect decode(:words, [8, 1, 2, 3, 4, 0x04, 0xed, 0x04, 0x01, 0x08]) == expected
  expect decode(:packed, controller.body(:packed, [
    1, 2, 3, 4, 0b101101_10, 0b011_00000, 0b1_10000_00,
  ])) == expected
}

test "the CRC has the catalog's check value for CRC-8/SMBUS" {
  expect check_byte(:crc8, "123456789") == 0xf4
}

test "no sync word is part of another" {
  (a, b) = (each(Format.all), each(Format.all))
  expect a == b or not a.sync.contains(b.sync)
}

fn expect_round_trip(format: Format, step: u16, first: u16, settings: [Setting], spare: Bool) {
  body = controller.body(format, controller.payload(format, step, first, settings, spare))
  read = settings.map(setting => Code(setting.attenuator * 64 + setting.phase))
  expect decode(format, body) == :good(Frame { step, first_element: first, read })
}

test "a frame reads back as it was written, whatever its spare bits hold" (
  format: Format,
  step: u16,
  first: u16,
  settings: List<Setting>,
  spare: Bool,
) {
  fitting = settings.first_items(min(125, 65_536 - first))
  expect_round_trip(format, step, first, fitting, spare)
}

test "the longest frames, ending at the last element" {
  (format, count) = each((Format.bytes, 125), (Format.words, 125), (Format.packed, 182))
  settings =
    List.filled_by(count, i => Setting { phase: u16(i * 37 % 64), attenuator: u16(i * 11 % 32) })
  expect_round_trip(format, 65_535, u16(65_536 - count), settings, each(false, true))
}

test "a flip of any bit of the payload or the check byte drops the frame" {
  format = each(Format.all)
  good = controller.body(format, [0, 1, 0, 2, 0x12, 0x34])
  for bit in 8..8 * good.size {
    var damaged = copy good
    damaged[bit / 8] ^= u8(1) << (bit % 8)
    expect decode(format, damaged) is :bad_check
  }
}

test "a length that cuts the header or a record is malformed" {
  (format, record_bits) = each((Format.bytes, 16), (Format.words, 16), (Format.packed, 11))
  whole_sizes = List.filled_by(256, count => 4 + (count * record_bits + 7) / 8)
  for size in 0..256 {
    decoded = decode(format, controller.body(format, List.filled(size, u8(0x55))))
    match whole_sizes.find(size) {
      some(count) => expect decoded is :good(frame) and frame.read.size == count
      none => expect decoded is :malformed
    }
  }
}

test "a run that passes the last element is malformed" {
  format = each(Format.all)
  setting = Setting { phase: 0, attenuator: 0 }
  payload = controller.payload(format, 0, 65_535, [setting, setting])
  expect decode(format, controller.body(format, payload)) is :malformed
}
