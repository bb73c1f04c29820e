test "a bit is untested if it never moved in compared frames and isn't stuck" {
  var tally = Tally.new()
  tally.add(Readback { first_element: 4, read: [0, 0, 0x400], commanded: [0, 0, 0x400] })
  tally.add(Readback {
    first_element: 4,
    read: [0x7fe, 0x7fe, 0x7fe],
    commanded: [0x7fe, 0x7ff, 0x7fe],
  })

  tally.add(Readback { first_element: 6, read: [1], commanded: [none] })

  // Bit 0 of element 5 is stuck, and no frame carries 3 or 7.
  expect tally.untested_among([3, 4, 5, 6, 7])
    == [Untested { bit: 0, elements: [4, 6] }, Untested { bit: 10, elements: [6] }]
  expect tally.untested_among([5]).is_empty()
}

test "a warm-up reading doesn't test a bit, or read back its element" {
  var tally = Tally.new()
  tally.add(Readback { first_element: 4, read: [1, 1], commanded: [none, none], is_warm_up: true })
  for code in [u16(0), 0x7fe] {
    tally.add(Readback { first_element: 4, read: [code], commanded: [code] })
  }

  expect tally.has_read(4) and not tally.has_read(5)
  expect tally.untested_among([4, 5]) == [Untested { bit: 0, elements: [4] }]
}
