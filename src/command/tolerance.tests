// `--tolerate`, which lets a healthy bit read wrong now and then on a noisy link.
import server/scenarios { CommandResult, run_command, write_file }
import ../controller { code_of, frame_of, ones, walk, with_bad_check, zeros }
import ../main { with_tool }
import ./helpers { check, log_of, nothing_dropped, plain_bit_name }

// Five bits are wrong now and then in two captures, and a sixth only in a frame that's dropped.
// Element 7 is always right.
fn check_noisy(options: Str) -> CommandResult {
  write_file("log", log_of([4, 5, 6, 7, 8], [zeros, ones]))
  write_file("cap", concat([
    frame_of(0, 4, [code_of(4, 0), zeros, zeros, zeros, zeros]),
    frame_of(1, 4, [ones, code_of(63, 15), ones, ones, ones]),
    frame_of(0, 4, [code_of(4, 0), zeros, code_of(1, 0), zeros, zeros]),
    frame_of(1, 4, [ones, ones, ones, ones, ones]),
    with_bad_check(frame_of(0, 4, [zeros, zeros, zeros, zeros, code_of(2, 0)])),
  ]))

  run_command("{options} log cap -", input: concat([
    frame_of(0, 4, [code_of(4, 0), code_of(32, 0), zeros, zeros, zeros]),
    frame_of(1, 4, [ones, ones, code_of(62, 31), ones, ones]),
    frame_of(0, 4, [zeros, zeros, zeros, zeros, code_of(0, 1)]),
    frame_of(1, 4, [ones, ones, ones, ones, ones]),
  ]))
}

test "no wrong frame is tolerated by default" with scenarios {
  stdout = """
    frames in cap: 4 decoded, 1 with a bad check byte, 0 malformed, 0 cut short
    frames in -: 4 decoded, {nothing_dropped}
    readings: 32 as commanded, 8 different, 0 with no command
    stuck bits: 0
    faulty bits: 5
    element 4: phase bit 2 sometimes sticks at 1 (wrong in 3 of 8 compared frames)
    element 5: phase bit 5 sometimes sticks at 1 (wrong in 1 of 8 compared frames)
    element 5: attenuator bit 4 sometimes sticks at 0 (wrong in 1 of 8 compared frames)
    element 6: phase bit 0 is erratic (wrong in 2 of 8 compared frames)
    element 8: attenuator bit 0 sometimes sticks at 1 (wrong in 1 of 8 compared frames)

    """
  with_tool(() => {
    expect check_noisy("") == CommandResult { exit_code: 1, stdout }
  })
}

test "a bit isn't tolerated if it's wrong too often in all the captures, or mostly wrong at 0"
    with scenarios {
  // Element 4's bit is wrong 3 times, of the 4 that it's commanded 0.
  tolerance = each(2, 3)
  stdout = """
    frames in cap: 4 decoded, 1 with a bad check byte, 0 malformed, 0 cut short
    frames in -: 4 decoded, {nothing_dropped}
    readings: 32 as commanded, 8 different, 0 with no command
    stuck bits: 0
    faulty bits: 1
    element 4: phase bit 2 sometimes sticks at 1 (wrong in 3 of 8 compared frames)
    tolerated bits: 4, in elements: 5-6, 8

    """
  with_tool(() => {
    expect check_noisy("--tolerate {tolerance}") == CommandResult { exit_code: 1, stdout }
  })
}

test "tolerated bits alone exit with 0" with scenarios {
  healthy = frame_of(0, 4, [zeros, zeros]) + frame_of(1, 4, [ones, ones])
  noisy = frame_of(0, 4, [code_of(4, 0), zeros]) + frame_of(1, 4, [ones, code_of(63, 15)])
  stdout = """
    frames in cap: 6 decoded, {nothing_dropped}
    readings: 10 as commanded, 2 different, 0 with no command
    stuck bits: 0
    tolerated bits: 2, in elements: 4-5

    """
  with_tool(() => {
    expect check(log_of([4, 5], [zeros, ones]), healthy + noisy + healthy, "--tolerate 1")
      == CommandResult { stdout }
  })
}

test "an element's noisy bits pass if they add up to just the tolerance" with scenarios {
  healthy = frame_of(0, 5, [zeros]) + frame_of(1, 5, [ones])
  noisy = frame_of(0, 5, [code_of(4, 0)]) + frame_of(1, 5, [code_of(63, 15)])
  stdout = """
    frames in cap: 6 decoded, {nothing_dropped}
    readings: 4 as commanded, 2 different, 0 with no command
    stuck bits: 0
    tolerated bits: 2, in elements: 5

    """
  with_tool(() => {
    expect check(log_of([5], [zeros, ones]), healthy + noisy + healthy, "--tolerate 2")
      == CommandResult { stdout }
  })
}

test "a tolerated bit doesn't change exit code 3" with scenarios {
  capture = frame_of(0, 4, [zeros])
    + frame_of(1, 4, [code_of(63, 15)])
    + frame_of(0, 4, [code_of(1, 0)])
    + frame_of(0, 4, [zeros])
  stdout = """
    frames in cap: 4 decoded, {nothing_dropped}
    readings: 3 as commanded, 1 different, 0 with no command
    attenuator bit 4 is untested in elements: 4
    stuck bits: 0
    tolerated bits: 1, in elements: 4

    """
  with_tool(() => {
    expect check(log_of([4], [zeros, code_of(63, 15)]), capture, "--tolerate 1")
      == CommandResult { exit_code: 3, stdout }
  })
}

test "no tolerance covers a stuck bit, or one that only moved with no command" with scenarios {
  log = log_of([4, 5], [zeros, ones]) + log_of([6], [zeros, code_of(63, 15)])
  capture = frame_of(0, 4, [code_of(4, 0), zeros, zeros])
    + frame_of(1, 4, [ones, code_of(63, 30), code_of(63, 15)])
    + frame_of(2, 4, [zeros, zeros, code_of(9, 9)])
  stdout = """
    frames in cap: 3 decoded, {nothing_dropped}
    readings: 4 as commanded, 2 different, 3 with no command
    phase bit 2 is untested in elements: 4
    attenuator bit 4 is untested in elements: 6
    stuck bits: 1
    element 5: attenuator bit 0 is stuck at 0 (frames that show it: 1 of 3)
    faulty bits: 1
    element 4: phase bit 2 sometimes sticks at 1 (wrong in 1 of 2 compared frames)

    """
  with_tool(() => {
    expect check(log, capture, "--tolerate 65535") == CommandResult { exit_code: 1, stdout }
  })
}

test "one damaged reading doesn't get a stuck bit tolerated" with scenarios {
  // Phase bit 2 is stuck at 1, and was flipped on its way at step 2.
  capture = frame_of(0, 5, [code_of(4, 0)]) + frame_of(1, 5, [ones]) + frame_of(2, 5, [zeros])
  stdout = """
    frames in cap: 3 decoded, {nothing_dropped}
    readings: 2 as commanded, 1 different, 0 with no command
    stuck bits: 0
    faulty bits: 1
    element 5: phase bit 2 sometimes sticks at 1 (wrong in 1 of 3 compared frames)

    """
  with_tool(() => {
    expect check(log_of([5], [zeros, ones, zeros]), capture, "--tolerate 1")
      == CommandResult { exit_code: 1, stdout }
  })
}

test "an element that dies in the last four steps isn't tolerated" with scenarios {
  var capture = List<u8>()
  for step, code in walk {
    capture += frame_of(step, 5, [if step < 18 { code } else { zeros }])
  }

  faulty = List.filled_by(11, bit => {
    evidence = "wrong in {if bit < 7 { 4 } else { 3 }} of 22 compared frames"
    "element 5: {plain_bit_name(bit)} sometimes sticks at 0 ({evidence})"
  })

  stdout = """
    frames in cap: 22 decoded, {nothing_dropped}
    readings: 18 as commanded, 4 different, 0 with no command
    stuck bits: 0
    faulty bits: 11
    {faulty.join("\n")}

    """
  with_tool(() => {
    expect check(log_of([5], walk), capture, "--tolerate 4")
      == CommandResult { exit_code: 1, stdout }
  })
}

test "an element's noisy bits share the tolerance, and its stuck and other faulty bits don't"
    with scenarios {
  log = log_of([4, 5, 6], [zeros, ones, zeros, ones, zeros, ones])
  capture = concat([
    frame_of(0, 4, [code_of(33, 0), code_of(1, 0), zeros]),
    frame_of(1, 4, [code_of(63, 30), code_of(62, 31), code_of(55, 31)]),
    frame_of(2, 4, [code_of(32, 0), zeros, code_of(0, 2)]),
    frame_of(3, 4, [ones, code_of(63, 15), code_of(55, 31)]),
    frame_of(4, 4, [code_of(32, 0), zeros, zeros]),
    frame_of(5, 4, [ones, ones, ones]),
  ])

  stdout = """
    frames in cap: 6 decoded, {nothing_dropped}
    readings: 8 as commanded, 10 different, 0 with no command
    stuck bits: 1
    element 4: phase bit 5 is stuck at 1 (frames that show it: 3 of 6)
    faulty bits: 3
    element 5: phase bit 0 is erratic (wrong in 2 of 6 compared frames)
    element 5: attenuator bit 4 sometimes sticks at 0 (wrong in 1 of 6 compared frames)
    element 6: phase bit 3 sometimes sticks at 0 (wrong in 2 of 6 compared frames)
    tolerated bits: 3, in elements: 4, 6

    """
  with_tool(() => {
    expect check(log, capture, "--tolerate 2") == CommandResult { exit_code: 1, stdout }
  })
}
