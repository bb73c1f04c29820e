import ../codes { Code }

// Checks bit 0 of element 7, given what each frame read and what it was commanded.
fn verdict(frames: [(Code, Code?)]) -> Stuck? {
  readbacks = frames.map(((read, commanded)) => {
    Readback { first_element: 7, read: [read], commanded: [commanded] }
  })

  check_bit(readbacks, 7, 0)
}

test "a bit that never moves when it's asked to is stuck" {
  expect verdict([(1, 0), (1, 1), (1, 0)]) == Stuck { at_one: true, showing: 2, frames: 3 }
  expect verdict([(0, 0), (0, 1), (0, 0)]) == Stuck { at_one: false, showing: 1, frames: 3 }
  expect verdict([(1, 0)]) == Stuck { at_one: true, showing: 1, frames: 1 }
}

test "a bit that was never asked to move isn't stuck" {
  expect verdict([(1, 1), (1, 1)]) is none
  expect verdict([(0, 0), (0, 0)]) is none
  expect verdict([]) is none
}

test "a bit that moves isn't stuck, even if it's always wrong" {
  expect verdict([(1, 0), (1, 0), (0, 0)]) is none
  expect verdict([(1, 0), (0, 1)]) is none
}

test "a reading with no command can clear a bit, but can't show one" {
  expect verdict([(1, none)]) is none
  expect verdict([(1, 0), (0, none)]) is none
  expect verdict([(1, 0), (1, none)]) == Stuck { at_one: true, showing: 1, frames: 2 }
}

test "only the frames that carry the element count" {
  readbacks = [
    Readback { first_element: 5, read: [0, 0, 4], commanded: [0, 0, 0] },
    Readback { first_element: 5, read: [0, 0], commanded: [0, 0] },
    Readback { first_element: 8, read: [0], commanded: [0] },
  ]

  expect check_bit(readbacks, 7, 2) == Stuck { at_one: true, showing: 1, frames: 1 }
  expect check_bit(readbacks, 7, 1) is none
  expect check_bit(readbacks, 6, 2) is none
}

test "a warm-up reading can clear a bit, but isn't one of a stuck bit's frames" {
  later = Readback { first_element: 7, read: [3], commanded: [0] }
  warm_up = Readback { first_element: 7, read: [1], commanded: [none], is_warm_up: true }
  expect check_bit([warm_up, later], 7, 0) == Stuck { at_one: true, showing: 1, frames: 1 }
  expect check_bit([warm_up, later], 7, 1) is none
  expect check_bit([warm_up], 7, 0) is none
}
