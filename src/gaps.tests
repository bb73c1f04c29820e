import ./controller { code_of, frame_of, zeros }
import ./readback { Readback }
import ./survey { survey_of }

test "a bit is untested if it never moved in compared frames and isn't stuck" {
  var tally = Tally.new()
  tally.add(Readback { first_element: 4, read: [0, 0, 0x400], commanded: [0, 0, 0x400] })
  tally.add(Readback {
    first_element: 4,
    read: [0x7fe, 0x7fe, 0x7fe],
    commanded: [0x7fe, 0x7ff, 0x7fe],
  })

  tally.add(Readback { first_element: 6, read: [1], commanded: [none] })

  // Bit 0 of element 5 is stuck, and no frame carries 3 or 7.
  expect untested_among(tally, [3, 4, 5, 6, 7])
    == [Untested { bit: 0, elements: [4, 6] }, Untested { bit: 10, elements: [6] }]
  expect untested_among(tally, [5]).is_empty()
}

test "a warm-up reading doesn't test a bit, or read back its element" {
  var tally = Tally.new()
  tally.add(Readback { first_element: 4, read: [1, 1], commanded: [none, none], is_warm_up: true })
  for code in [u16(0), 0x7fe] {
    tally.add(Readback { first_element: 4, read: [code], commanded: [code] })
  }

  expect tally.has_read(4) and not tally.has_read(5)
  expect untested_among(tally, [4, 5]) == [Untested { bit: 0, elements: [4] }]
}

fn gaps_in(capture: [u8]) -> Gaps {
  (survey, _) = survey_of(capture)
  find(survey.tally, survey.log, survey.warm_up)
}

test "only the elements that the log commands can have untested bits" {
  // The log doesn't have element 8. Element 9's bit 0 only moves at step 2, which it lacks too.
  capture =
    frame_of(0, 8, [zeros, zeros]) + frame_of(0, 8, [zeros, code_of(62, 31)]) + frame_of(2, 9, [1])
  expect gaps_in(capture)
    == Gaps { unread: [], could_hide_short: [9], untested: [Untested { bit: 0, elements: [9] }] }
}

test "an element that was never read back has no untested bits" {
  expect gaps_in([]) == Gaps { unread: [9], could_hide_short: [], untested: [] }
}
