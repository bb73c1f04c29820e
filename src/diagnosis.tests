import ./codes { Code }

test "a bit that's wrong but isn't stuck is faulty, by its compared frames alone" {
  var tally = Tally.new()
  tally.add(Readback { first_element: 4, read: [1, 1, 1, 1], commanded: [0, 0, 0, none] })
  tally.add(Readback { first_element: 4, read: [1, 0, 0, 0], commanded: [1, 1, none, 0] })

  // Bit 0 of element 4 is stuck, and element 7 was never wrong.
  expect diagnose(tally, tolerance: 0).faulty == [
    Faulty { element: 5, bit: 0, cause: :wiring([:inverted]), wrong: 2, compared: 2 },
    Faulty { element: 6, bit: 0, cause: :sometimes_sticks(at_one: true), wrong: 1, compared: 1 },
  ]
}

test "a bit is tolerated in up to 65,535 wrong frames, and never in more" {
  var tally = Tally.new()
  tally.add(Readback { first_element: 9, read: [0x7ff], commanded: [0x7ff] })
  for _ in 0..65_537 {
    tally.add(Readback { first_element: 9, read: [0], commanded: [0] })
  }

  flipped = Readback { first_element: 9, read: [4], commanded: [0] }
  for _ in 0..65_535 { tally.add(flipped) }
  expect diagnose(tally, 65_535)
    == Diagnosis { faulty: [], tolerated: [Tolerated { element: 9, bit: 2 }] }
  expect diagnose(tally, 65_534).faulty.size == 1

  tally.add(flipped)
  cause = Cause.sometimes_sticks(at_one: true)
  faulty = Faulty { element: 9, bit: 2, cause, wrong: 65_536, compared: 131_074 }
  expect diagnose(tally, 65_535) == Diagnosis { faulty: [faulty], tolerated: [] }
}

test "a tolerated bit has read right more often than wrong, for each value that it was commanded" {
  (right_zeros, wrong_zeros) = (each(0..4), each(0..3))
  (right_ones, wrong_ones) = (each(0..4), each(0..3))

  // The other bits are commanded along with bit 3, so no wiring fault fits it but an inversion.
  frames: List<(Int, Code, Code)> = [
    (right_zeros, 0, 0),
    (wrong_zeros, 0, 8),
    (right_ones, 0x7ff, 0x7ff),
    (wrong_ones, 0x7ff, 0x7f7),
  ]

  var tally = Tally.new()
  for (times, code, read) in frames {
    for _ in 0..times {
      tally.add(Readback { first_element: 9, read: [read], commanded: [code] })
    }
  }

  expect diagnose(tally, 65_535).tolerated.size
    == Int(wrong_zeros + wrong_ones > 0 and right_zeros > wrong_zeros and right_ones > wrong_ones)
}
