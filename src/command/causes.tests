// The causes that are given for faulty bits.
import server/scenarios { CommandResult }
import ../controller { code_of, frame_of, ones, walk, zeros }
import ../main { with_tool }
import ./helpers { check, log_of, nothing_dropped }

test "a walking one and a walking zero locate an inversion, a swap and both kinds of short"
    with scenarios {
  var capture = List<u8>()
  for step, code in walk {
    inverted = code ^ 0x40
    anded = if code & 0x60 == 0x60 { code } else { code & ~0x60 }
    swapped = if code & 6 is 2 | 4 { code ^ 6 } else { code }
    ored = if code & 0x18 == 0 { code } else { code | 0x18 }
    capture += frame_of(step, 4, [code, inverted, anded, swapped, ored])
  }

  stdout = """
    frames in cap: 22 decoded, {nothing_dropped}
    readings: 76 as commanded, 34 different, 0 with no command
    stuck bits: 0
    faulty bits: 7
    element 5: attenuator bit 0 is inverted (wrong in 22 of 22 compared frames)
    element 6: phase bit 5 is shorted to attenuator bit 0 (wrong in 2 of 22 compared frames)
    element 6: attenuator bit 0 is shorted to phase bit 5 (wrong in 2 of 22 compared frames)
    element 7: phase bit 1 follows phase bit 2 (wrong in 4 of 22 compared frames)
    element 7: phase bit 2 follows phase bit 1 (wrong in 4 of 22 compared frames)
    element 8: phase bit 3 is shorted to phase bit 4 (wrong in 2 of 22 compared frames)
    element 8: phase bit 4 is shorted to phase bit 3 (wrong in 2 of 22 compared frames)

    """
  with_tool(() => {
    expect check(log_of([4, 5, 6, 7, 8], walk), capture) == CommandResult { exit_code: 1, stdout }
  })
}

test "a bit can follow a stuck one, and no wiring fault is tolerated" with scenarios {
  log = log_of([4, 5], [zeros, code_of(2, 2), code_of(4, 4), ones])
  capture = frame_of(0, 4, [zeros, zeros])
    + frame_of(1, 4, [code_of(0, 2), code_of(4, 2)])
    + frame_of(2, 4, [code_of(4, 4), code_of(2, 0)])
    + frame_of(3, 4, [ones, code_of(63, 27)])
  stdout = """
    frames in cap: 4 decoded, {nothing_dropped}
    readings: 4 as commanded, 4 different, 0 with no command
    stuck bits: 1
    element 5: attenuator bit 2 is stuck at 0 (frames that show it: 2 of 4)
    faulty bits: 3
    element 4: phase bit 1 fits 16 wiring faults (wrong in 1 of 4 compared frames)
    element 5: phase bit 1 follows phase bit 2 or follows attenuator bit 2 (wrong in 2 of 4 compared frames)
    element 5: phase bit 2 follows phase bit 1 or follows attenuator bit 1 (wrong in 2 of 4 compared frames)

    """
  with_tool(() => {
    expect check(log, capture, "--tolerate 2") == CommandResult { exit_code: 1, stdout }
  })
}

test "three wiring faults are named, and four are counted" with scenarios {
  log = log_of([4, 5], [code_of(21, 21), code_of(38, 25), code_of(56, 1), code_of(0, 30)])
  capture = frame_of(0, 4, [code_of(21, 20), code_of(19, 21)])
    + frame_of(1, 4, [code_of(38, 24), code_of(38, 25)])
    + frame_of(2, 4, [code_of(56, 0), code_of(56, 1)])
    + frame_of(3, 4, [code_of(0, 31), code_of(0, 30)])
  stdout = """
    frames in cap: 4 decoded, {nothing_dropped}
    readings: 3 as commanded, 5 different, 0 with no command
    stuck bits: 0
    faulty bits: 3
    element 4: attenuator bit 0 is inverted or follows attenuator bit 1 (wrong in 4 of 4 compared frames)
    element 5: phase bit 1 follows phase bit 2 or is shorted to phase bit 0 or is shorted to phase bit 2 (wrong in 1 of 4 compared frames)
    element 5: phase bit 2 fits 4 wiring faults (wrong in 1 of 4 compared frames)

    """
  with_tool(() => {
    expect check(log, capture) == CommandResult { exit_code: 1, stdout }
  })
}
