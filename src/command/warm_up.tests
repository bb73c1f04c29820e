// `--warm-up`, which leaves a sweep's first steps out of the comparison.
import server/scenarios { CommandResult, run_command, write_file }
import ../codes { Bit, Code }
import ../controller { code_of, frame_of, ones, with_bad_check, zeros }
import ../main { with_tool }
import ./helpers { all_untested, check, log_line, log_of, nothing_dropped }

// Element 5 is commanded to phase 1 at step 0, and reads zeros.
fn check_slow_start(options: Str) -> CommandResult {
  capture = frame_of(0, 5, [zeros]) + frame_of(1, 5, [zeros]) + frame_of(2, 5, [ones])
  check(log_of([5], [code_of(1, 0), zeros, ones]), capture, options)
}

test "a warm-up reading is never wrong" with scenarios {
  stdout = """
    frames in cap: 3 decoded, {nothing_dropped}
    readings: 2 as commanded, 0 different, 0 with no command, 1 in the warm-up
    stuck bits: 0

    """
  with_tool(() => {
    expect check_slow_start("--warm-up 1") == CommandResult { stdout }
  })
}

test "there's no warm-up at 0, or by default" with scenarios {
  stdout = """
    frames in cap: 3 decoded, {nothing_dropped}
    readings: 2 as commanded, 1 different, 0 with no command
    stuck bits: 0
    faulty bits: 1
    element 5: phase bit 0 fits 20 wiring faults (wrong in 1 of 3 compared frames)

    """
  with_tool(() => {
    expect check_slow_start(each("--warm-up 0", "")) == CommandResult { exit_code: 1, stdout }
  })
}

test "the warm-up's count is printed even if it's 0" with scenarios {
  capture = frame_of(3, 5, [zeros]) + frame_of(4, 5, [ones])
  stdout = """
    frames in cap: 2 decoded, {nothing_dropped}
    readings: 2 as commanded, 0 different, 0 with no command, 0 in the warm-up
    stuck bits: 0

    """
  with_tool(() => {
    expect check("0 5 63 31\n3 5 0 0\n4 5 63 31\n", capture, "--warm-up 3")
      == CommandResult { stdout }
  })
}

test "the longest warm-up leaves just the last step" with scenarios {
  with_tool(() => {
    write_file("log", "65534 4 0 0\n65535 4 0 0\n")
    stdout = """
      frames in -: 2 decoded, {nothing_dropped}
      readings: 1 as commanded, 0 different, 0 with no command, 1 in the warm-up
      {all_untested("4")}
      stuck bits: 0

      """
    capture = frame_of(65_535, 4, [zeros]) + frame_of(65_534, 4, [ones])
    expect run_command("--warm-up 65535 log -", input: capture)
      == CommandResult { exit_code: 3, stdout }
  })
}

test "nothing is compared if every step is in the warm-up" with scenarios {
  with_tool(() => {
    stdout = """
      frames in -: 2 decoded, {nothing_dropped}
      readings: 0 as commanded, 0 different, 0 with no command, 4 in the warm-up

      """
    reason = "no decoded reading has a command in the log, apart from any in the warm-up"
    stderr = "stuckbits: nothing was compared, since {reason}\n"
    capture = frame_of(0, 4, [zeros, zeros]) + frame_of(1, 4, [ones, ones], :packed)
    expect run_command("--warm-up 2 log -", input: capture)
      == CommandResult { exit_code: 2, stdout, stderr }
  })
}

test "the log's warm-up steps are still checked, and their elements have to be tested"
    with scenarios {
  with_tool(() => {
    write_file("log", "0 4 0 0\n0 4 1 0\n")
    expect run_command("--warm-up 1 log -") == CommandResult {
      exit_code: 2,
      stderr: "stuckbits: log:2: an earlier line gives this element other codes at the same step\n",
    }

    write_file("log", "0 5 0 0\n0 6 0 0\n1 4 0 0\n2 4 63 31\n")
    stdout = """
      frames in -: 2 decoded, {nothing_dropped}
      readings: 2 as commanded, 0 different, 1 with no command, 0 in the warm-up
      elements commanded but never read back: 6
      {all_untested("5")}
      stuck bits: 0

      """
    capture = frame_of(1, 4, [zeros, zeros]) + frame_of(2, 4, [ones])
    expect run_command("--warm-up 1 log -", input: capture)
      == CommandResult { exit_code: 3, stdout }
  })
}

test "a stuck bit's numbers leave out warm-up frames, wherever they come" with scenarios {
  stdout = """
    frames in a: 2 decoded, {nothing_dropped}
    frames in -: 2 decoded, {nothing_dropped}
    readings: 1 as commanded, 1 different, 0 with no command, 2 in the warm-up
    stuck bits: 1
    element 5: phase bit 2 is stuck at 1 (frames that show it: 1 of 2)

    """
  with_tool(() => {
    write_file("log", "0 5 0 0\n2 5 0 0\n3 5 63 31\n")
    write_file("a", frame_of(2, 5, [code_of(4, 0)]) + frame_of(0, 5, [code_of(12, 3)]))
    input = frame_of(3, 5, [ones]) + frame_of(1, 5, [code_of(4, 9)])
    expect run_command("--warm-up 2 log a -", input: input)
      == CommandResult { exit_code: 1, stdout }
  })
}

test "a bit that only moved in the warm-up isn't named stuck, but is faulty" with scenarios {
  log = "{each("0 5 0 0\n", "")}1 5 0 0\n2 5 63 31\n"
  options = "--warm-up 1 {each("--tolerate 65535", "")}"
  capture = frame_of(0, 5, [zeros]) + frame_of(1, 5, [code_of(4, 0)]) + frame_of(2, 5, [ones])
  stdout = """
    frames in cap: 3 decoded, {nothing_dropped}
    readings: 1 as commanded, 1 different, 0 with no command, 1 in the warm-up
    phase bit 2 is untested in elements: 5
    stuck bits: 0
    faulty bits: 1
    element 5: phase bit 2 sometimes sticks at 1 (wrong in 1 of 2 compared frames)

    """
  with_tool(() => {
    expect check(log, capture, options) == CommandResult { exit_code: 1, stdout }
  })
}

test "a warm-up reading doesn't use up the tolerance" with scenarios {
  capture = frame_of(0, 8, [zeros])
    + frame_of(1, 8, [zeros])
    + [ones, code_of(62, 31), ones].flat_map(read => frame_of(2, 8, [read]))
  stdout = """
    frames in cap: 5 decoded, {nothing_dropped}
    readings: 3 as commanded, 1 different, 0 with no command, 1 in the warm-up
    stuck bits: 0
    tolerated bits: 1, in elements: 8

    """
  with_tool(() => {
    expect check(log_of([8], [ones, zeros, ones]), capture, "--tolerate 1 --warm-up 1")
      == CommandResult { stdout }
  })
}

test "a warm-up reading doesn't rule out a wiring fault" with scenarios {
  log = log_of([7], [ones, code_of(2, 0), code_of(4, 0), code_of(57, 31)])
    + log_of([8], [ones, zeros, ones, ones])
  capture = frame_of(0, 7, [zeros, zeros])
    + frame_of(1, 7, [code_of(4, 0), zeros])
    + frame_of(2, 7, [code_of(2, 0), ones])
    + frame_of(3, 7, [code_of(57, 31), code_of(62, 31)])
  stdout = """
    frames in cap: 4 decoded, {nothing_dropped}
    readings: 3 as commanded, 3 different, 0 with no command, 2 in the warm-up
    stuck bits: 0
    faulty bits: 3
    element 7: phase bit 1 follows phase bit 2 (wrong in 2 of 3 compared frames)
    element 7: phase bit 2 follows phase bit 1 (wrong in 2 of 3 compared frames)
    element 8: phase bit 0 sometimes sticks at 0 (wrong in 1 of 3 compared frames)

    """
  with_tool(() => {
    expect check(log, capture, "--tolerate 1 --warm-up 1") == CommandResult { exit_code: 1, stdout }
  })
}

test "a warm-up reading doesn't help a bit to be seen both ways" with scenarios {
  log = "0 5 63 31\n0 6 63 31\n1 5 0 0\n2 5 63 15\n"
  capture = frame_of(0, 5, [ones, ones])
    + frame_of(1, 5, [zeros, zeros])
    + frame_of(2, 5, [code_of(63, 15), code_of(62, 31)])
  stdout = """
    frames in cap: 3 decoded, {nothing_dropped}
    readings: 2 as commanded, 0 different, 2 with no command, 2 in the warm-up
    phase bit 0 is untested in elements: 6
    phase bit 1 is untested in elements: 6
    phase bit 2 is untested in elements: 6
    phase bit 3 is untested in elements: 6
    phase bit 4 is untested in elements: 6
    phase bit 5 is untested in elements: 6
    attenuator bit 0 is untested in elements: 6
    attenuator bit 1 is untested in elements: 6
    attenuator bit 2 is untested in elements: 6
    attenuator bit 3 is untested in elements: 6
    attenuator bit 4 is untested in elements: 5-6
    stuck bits: 0

    """
  with_tool(() => {
    expect check(log, capture, "--warm-up 1") == CommandResult { exit_code: 3, stdout }
  })
}

test "an element that's only commanded in the warm-up doesn't pass" with scenarios {
  log = "0 4 0 0\n0 5 0 0\n1 4 0 0\n2 4 63 31\n"
  capture =
    frame_of(0, 4, [zeros, zeros]) + frame_of(1, 4, [zeros, zeros]) + frame_of(2, 4, [ones, ones])
  stdout = """
    frames in cap: 3 decoded, {nothing_dropped}
    readings: 2 as commanded, 0 different, 2 with no command, 2 in the warm-up
    {all_untested("5")}
    stuck bits: 0

    """
  with_tool(() => {
    expect check(log, capture, "--warm-up 1") == CommandResult { exit_code: 3, stdout }
  })
}

test "an element that only warm-up frames carry was never read back" with scenarios {
  log = log_of([5, 70], [zeros, ones, zeros, ones])
  capture = with_bad_check(frame_of(0, 5, [zeros]))
    + frame_of(0, 70, [zeros])
    + frame_of(1, 70, [ones])
    + frame_of(2, 5, [zeros])
    + frame_of(3, 5, [ones])
  stdout = """
    frames in cap: 4 decoded, 1 with a bad check byte, 0 malformed, 0 cut short
    readings: 2 as commanded, 0 different, 0 with no command, 2 in the warm-up
    elements commanded but never read back: 70
    stuck bits: 0

    """
  with_tool(() => {
    expect check(log, capture, "--warm-up 2") == CommandResult { exit_code: 3, stdout }
  })
}

type Tolerance = u16 where it < 3

// After the warm-up, each code is healthy but for one bit, which can read and be commanded anyhow.
test "the codes that are read in the warm-up never change the exit code" (
  stale: [Code; 2],
  other_stale: [Code; 2],
  later: [(Bool, Bool); 3],
  bit: Bit,
  tolerance: Tolerance,
) with scenarios {
  var log = "0 4 0 0\n", later_frames = List<u8>()
  for at, (is_asked, is_read) in later {
    rest: Code = if at == 0 { ones ^ (u16(1) << bit) } else { 0 }
    code = rest | (u16(Int(is_asked)) << bit)
    log.add("{log_line(at + 2, 4, code)}\n")
    later_frames += frame_of(at + 2, 4, [rest | (u16(Int(is_read)) << bit)], :words)
  }

  with_tool(() => {
    options = "--warm-up 2 --tolerate {tolerance}"
    exit_code = check(log, later_frames, options).exit_code
    for read in [stale, other_stale] {
      capture = frame_of(0, 4, [read[0]]) + later_frames + frame_of(1, 4, [read[1]], :packed)
      expect check(log, capture, options).exit_code == exit_code
    }
  })
}
