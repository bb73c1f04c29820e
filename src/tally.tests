// With so few elements, generated frames often overlap.
type FirstElement = u16 where it < 4
type Frame { first_element: FirstElement, readings: List<(Code, Code?)>, is_warm_up: Bool }

test "the tally names the same bits as the plain rule" (frames: List<Frame>) {
  readbacks = frames.map(frame => Readback {
    first_element: frame.first_element,
    read: frame.readings.map(reading => reading.0),
    commanded: frame.readings.map(reading => if frame.is_warm_up { none } else { reading.1 }),
    is_warm_up: frame.is_warm_up,
  })

  var tally = Tally.new(), expected = List<Finding>()
  for readback in readbacks { tally.add(readback) }
  for element in 0..5 + (frames.map(frame => frame.readings.size).max() else 0) {
    for bit in 0..code_bits {
      if stuck.check_bit(readbacks, element, bit) is some(found) {
        expected.push(Finding { element, bit, stuck: found })
      }
    }
  }

  expect tally.findings() == expected
}

test "any one bit of the last element can be found stuck either way" {
  bit = each(0..code_bits)
  at_one = each(false, true)
  mask = u16(1) << bit
  var tally = Tally.new()
  for code in [u16(0), 0x7ff, 0x555, 0x2aa] {
    read = if at_one { code | mask } else { code & ~mask }
    tally.add(Readback { first_element: 65_535, read: [read], commanded: [code] })
  }

  expect tally.verdict(65_535, bit) == Stuck { at_one, showing: 2, frames: 4 }
  for other in 0..code_bits { expect other == bit or tally.verdict(65_535, other) is none }
}

test "a bit is untested if it never moved in compared frames and isn't stuck" {
  var tally = Tally.new()
  tally.add(Readback { first_element: 4, read: [0, 0, 0x400], commanded: [0, 0, 0x400] })
  tally.add(Readback {
    first_element: 4,
    read: [0x7fe, 0x7fe, 0x7fe],
    commanded: [0x7fe, 0x7ff, 0x7fe],
  })

  tally.add(Readback { first_element: 6, read: [1], commanded: [none] })

  // Bit 0 of element 5 is stuck, and no frame carries 3 or 7.
  expect tally.untested_among([3, 4, 5, 6, 7])
    == [Untested { bit: 0, elements: [4, 6] }, Untested { bit: 10, elements: [6] }]
  expect tally.untested_among([5]).is_empty()
}

test "a bit that's wrong but isn't stuck is faulty, by its compared frames alone" {
  var tally = Tally.new()
  tally.add(Readback { first_element: 4, read: [1, 1, 1, 1], commanded: [0, 0, 0, none] })
  tally.add(Readback { first_element: 4, read: [1, 0, 0, 0], commanded: [1, 1, none, 0] })

  // Bit 0 of element 4 is stuck, and element 7 was never wrong.
  expect tally.diagnose(tolerance: 0).faulty == [
    Faulty { element: 5, bit: 0, cause: :wiring([:inverted]), wrong: 2, compared: 2 },
    Faulty { element: 6, bit: 0, cause: :sometimes_sticks(at_one: true), wrong: 1, compared: 1 },
  ]
}

test "a bit is tolerated in up to 65,535 wrong frames, and never in more" {
  var tally = Tally.new()
  tally.add(Readback { first_element: 9, read: [0x7ff], commanded: [0x7ff] })
  for _ in 0..65_537 {
    tally.add(Readback { first_element: 9, read: [0], commanded: [0] })
  }

  flipped = Readback { first_element: 9, read: [4], commanded: [0] }
  for _ in 0..65_535 { tally.add(flipped) }
  expect tally.diagnose(65_535)
    == Diagnosis { faulty: [], tolerated: [Tolerated { element: 9, bit: 2 }] }
  expect tally.diagnose(65_534).faulty.size == 1

  tally.add(flipped)
  cause = Cause.sometimes_sticks(at_one: true)
  faulty = Faulty { element: 9, bit: 2, cause, wrong: 65_536, compared: 131_074 }
  expect tally.diagnose(65_535) == Diagnosis { faulty: [faulty], tolerated: [] }
}

test "a tolerated bit has read right more often than wrong, for each value that it was commanded" {
  (right_zeros, wrong_zeros) = (each(0..4), each(0..3))
  (right_ones, wrong_ones) = (each(0..4), each(0..3))

  // The other bits are commanded along with bit 3, so no wiring fault fits it but an inversion.
  frames: List<(Int, Code, Code)> = [
    (right_zeros, 0, 0),
    (wrong_zeros, 0, 8),
    (right_ones, 0x7ff, 0x7ff),
    (wrong_ones, 0x7ff, 0x7f7),
  ]

  var tally = Tally.new()
  for (times, code, read) in frames {
    for _ in 0..times {
      tally.add(Readback { first_element: 9, read: [read], commanded: [code] })
    }
  }

  expect tally.diagnose(65_535).tolerated.size
    == Int(wrong_zeros + wrong_ones > 0 and right_zeros > wrong_zeros and right_ones > wrong_ones)
}

test "a warm-up reading doesn't test a bit, or read back its element" {
  var tally = Tally.new()
  tally.add(Readback { first_element: 4, read: [1, 1], commanded: [none, none], is_warm_up: true })
  for code in [u16(0), 0x7fe] {
    tally.add(Readback { first_element: 4, read: [code], commanded: [code] })
  }

  expect tally.has_read(4) and not tally.has_read(5)
  expect tally.untested_among([4, 5]) == [Untested { bit: 0, elements: [4] }]
}
