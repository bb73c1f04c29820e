import ./codes { Code }

// With so few elements, generated frames often overlap.
type FirstElement = u16 where it < 4
type Frame { first_element: FirstElement, readings: List<(Code, Code?)>, is_warm_up: Bool }

test "the tally names the same bits as the plain rule" (frames: List<Frame>) {
  readbacks = frames.map(frame => Readback {
    first_element: frame.first_element,
    read: frame.readings.map(reading => reading.0),
    commanded: frame.readings.map(reading => if frame.is_warm_up { none } else { reading.1 }),
    is_warm_up: frame.is_warm_up,
  })

  var tally = Tally.new(), expected = List<StuckBit>()
  for readback in readbacks { tally.add(readback) }
  for element in 0..5 + (frames.map(frame => frame.readings.size).max() else 0) {
    for bit in 0..code_bits {
      if stuck.check_bit(readbacks, element, bit) is some(found) {
        expected.push(StuckBit { element, bit, stuck: found })
      }
    }
  }

  expect find(tally) == expected
}

test "any one bit of the last element can be found stuck either way" {
  bit = each(0..code_bits)
  at_one = each(false, true)
  mask = u16(1) << bit
  var tally = Tally.new()
  for code in [u16(0), 0x7ff, 0x555, 0x2aa] {
    read = if at_one { code | mask } else { code & ~mask }
    tally.add(Readback { first_element: 65_535, read: [read], commanded: [code] })
  }

  expect verdict(tally, 65_535, bit) == Stuck { at_one, showing: 2, frames: 4 }
  for other in 0..code_bits { expect other == bit or verdict(tally, 65_535, other) is none }
}
