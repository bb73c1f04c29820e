// What the captures can leave unchecked: elements that were never read back, untested bits, and
// shorts that lost frames could hide.
import server/scenarios { CommandResult, run_command, write_file }
import ../controller { code_of, frame_of, ones, walk, with_bad_check, with_bad_sync_word, zeros }
import ../main { with_tool }
import ./helpers { all_untested, check, log_of, nothing_dropped }

test "elements that no frame carries are listed" with scenarios {
  with_tool(() => {
    write_file("wide", "7 65535 0 0\n0 4 0 0\n0 64 0 0\n0 3 0 0\n1 63 0 0\n1 3 0 0\n")
    stdout = """
      frames in -: 1 decoded, {nothing_dropped}
      readings: 1 as commanded, 0 different, 1 with no command
      elements commanded but never read back: 3, 63-64, 65535
      {all_untested("4")}
      stuck bits: 0

      """
    expect run_command("wide -", input: frame_of(0, 4, [zeros, zeros], :words))
      == CommandResult { exit_code: 3, stdout }
  })
}

test "an element that was never read back is enough to exit with 3" with scenarios {
  log = "0 4 0 0\n0 70 0 0\n1 4 63 31\n"
  capture = frame_of(0, 4, [zeros]) + frame_of(1, 4, [ones])
  stdout = """
    frames in cap: 2 decoded, {nothing_dropped}
    readings: 2 as commanded, 0 different, 0 with no command
    elements commanded but never read back: 70
    stuck bits: 0

    """
  with_tool(() => {
    expect check(log, capture) == CommandResult { exit_code: 3, stdout }
  })
}

test "a phase sweep leaves the attenuator untested" with scenarios {
  steps = [code_of(21, 0), code_of(42, 0)]
  var capture = List<u8>()
  for step, code in steps {
    capture += frame_of(step, 4, [code; 4]) + frame_of(step, 12, [code])
  }

  stdout = """
    frames in cap: 4 decoded, {nothing_dropped}
    readings: 10 as commanded, 0 different, 0 with no command
    attenuator bit 0 is untested in elements: 4-7, 12
    attenuator bit 1 is untested in elements: 4-7, 12
    attenuator bit 2 is untested in elements: 4-7, 12
    attenuator bit 3 is untested in elements: 4-7, 12
    attenuator bit 4 is untested in elements: 4-7, 12
    stuck bits: 0

    """
  with_tool(() => {
    expect check(log_of([4, 5, 6, 7, 12], steps), capture) == CommandResult { exit_code: 3, stdout }
  })
}

test "an element that's only read with no command is untested in every bit" with scenarios {
  // The log never commands element 5, so that isn't listed.
  log = "0 4 0 0\n1 4 63 31\n9 6 63 31\n9 7 63 31\n"
  capture = frame_of(0, 4, [zeros; 4]) + frame_of(1, 4, [ones, zeros, code_of(63, 15), ones])
  stdout = """
    frames in cap: 2 decoded, {nothing_dropped}
    readings: 2 as commanded, 0 different, 6 with no command
    {all_untested("6-7")}
    stuck bits: 0

    """
  with_tool(() => {
    expect check(log, capture) == CommandResult { exit_code: 3, stdout }
  })
}

test "an element doesn't pass on readings that had no command" with scenarios {
  capture = frame_of(0, 5, [zeros]) + frame_of(1, 5, [ones]) + frame_of(2, 5, [code_of(9, 9)])
  stdout = """
    frames in cap: 3 decoded, {nothing_dropped}
    readings: 1 as commanded, 0 different, 2 with no command
    {all_untested("5")}
    stuck bits: 0

    """
  with_tool(() => {
    expect check("0 5 0 0\n", capture) == CommandResult { exit_code: 3, stdout }
  })
}

test "no bit is listed as untested when nothing was compared" with scenarios {
  stdout = """
    frames in cap: 1 decoded, {nothing_dropped}
    readings: 0 as commanded, 0 different, 1 with no command

    """
  stderr = "stuckbits: nothing was compared, since no decoded reading has a command in the log\n"
  with_tool(() => {
    expect check("9 4 0 0\n", frame_of(0, 4, [zeros]))
      == CommandResult { exit_code: 2, stdout, stderr }
  })
}

test "a stuck bit exits with 1, and what's unchecked is still listed" with scenarios {
  log = "0 4 32 0\n0 5 32 0\n0 70 0 0\n0 71 0 0\n1 4 63 30\n1 5 63 31\n"
  capture = frame_of(0, 4, [code_of(32, 0); 2]) + frame_of(1, 4, [code_of(63, 30); 2])
  stdout = """
    frames in cap: 2 decoded, {nothing_dropped}
    readings: 3 as commanded, 1 different, 0 with no command
    elements commanded but never read back: 70-71
    phase bit 5 is untested in elements: 4-5
    attenuator bit 0 is untested in elements: 4
    stuck bits: 1
    element 5: attenuator bit 0 is stuck at 0 (frames that show it: 1 of 2)

    """
  with_tool(() => {
    expect check(log, capture) == CommandResult { exit_code: 1, stdout }
  })
}

// Only step 3 asks for phase bit 2, and its frame shows that element 5's is stuck at 0.
fn late_log() -> Text {
  log_of([4, 5], [zeros, code_of(59, 31), zeros, code_of(4, 0)])
}

fn late_frames() -> List<List<u8>> {
  [
    frame_of(0, 4, [zeros, zeros]),
    frame_of(1, 4, [code_of(59, 31), code_of(59, 31)]),
    frame_of(2, 4, [zeros, zeros]),
    frame_of(3, 4, [code_of(4, 0), zeros]),
  ]
}

test "a damaged length that hides a stuck bit leaves it untested" with scenarios {
  // Step 2's frame now reaches over the next one's sync word.
  var frames = late_frames()
  frames[2][2] ^= 4
  stdout = """
    frames in cap: 2 decoded, 1 with a bad check byte, 0 malformed, 0 cut short
    readings: 4 as commanded, 0 different, 0 with no command
    lost frames could hide a short in elements: 4-5
    phase bit 2 is untested in elements: 4-5
    stuck bits: 0

    """
  with_tool(() => {
    expect check(late_log(), frames.join([])) == CommandResult { exit_code: 3, stdout }
  })
}

test "a damaged sync word that hides a stuck bit leaves it untested" with scenarios {
  var frames = late_frames()
  frames[3] = with_bad_sync_word(frames[3])
  stdout = """
    frames in cap: 3 decoded, {nothing_dropped}
    readings: 6 as commanded, 0 different, 0 with no command
    lost frames could hide a short in elements: 4-5
    phase bit 2 is untested in elements: 4-5
    stuck bits: 0

    """
  with_tool(() => {
    expect check(late_log(), frames.join([])) == CommandResult { exit_code: 3, stdout }
  })
}

test "an element is listed if the frames that would show a short were lost" with scenarios {
  (steps_of_6, steps_of_7) = (controller.walk_from(11), controller.walk_from(9))
  var capture = List<u8>()
  for step, code in walk {
    // Element 5's phase bit 1 is the AND of itself and bit 2. Elements 6 and 7 are healthy.
    shorted = if code & 4 == 0 { code & ~2 } else { code }
    frame = frame_of(step, 5, [shorted, steps_of_6[step], steps_of_7[step]])
    capture += if step is 1 | 13 { with_bad_sync_word(frame) } else { frame }
  }

  log = log_of([5], walk) + log_of([6], steps_of_6) + log_of([7], steps_of_7)
  stdout = """
    frames in cap: 20 decoded, {nothing_dropped}
    readings: 60 as commanded, 0 different, 0 with no command
    lost frames could hide a short in elements: 5-6
    stuck bits: 0

    """
  with_tool(() => {
    expect check(log, capture) == CommandResult { exit_code: 3, stdout }
  })
}

test "lost frames that others make up for still pass" with scenarios {
  var frames = List.filled_by(22, step => frame_of(step, 5, [walk[step]]))
  frames[1] = with_bad_sync_word(frames[1])
  frames[12] = with_bad_check(frames[12])
  stdout = """
    frames in cap: 20 decoded, 1 with a bad check byte, 0 malformed, 0 cut short
    readings: 20 as commanded, 0 different, 0 with no command
    stuck bits: 0

    """
  with_tool(() => {
    expect check(log_of([5], walk), frames.join([])) == CommandResult { stdout }
  })
}

test "only later steps can hide a short, and only in elements that were read back" with scenarios {
  log = "0 4 1 0\n1 4 0 0\n1 5 0 0\n1 6 0 0\n2 4 63 31\n2 5 63 31\n2 6 63 15\n"
    + "3 4 63 31\n3 5 1 0\n3 70 1 0\n"
  capture = frame_of(0, 4, [zeros; 3])
    + frame_of(1, 4, [zeros; 3])
    + frame_of(2, 4, [ones, ones, code_of(63, 15)])
  stdout = """
    frames in cap: 3 decoded, {nothing_dropped}
    readings: 6 as commanded, 0 different, 0 with no command, 3 in the warm-up
    elements commanded but never read back: 70
    lost frames could hide a short in elements: 5
    attenuator bit 4 is untested in elements: 6
    stuck bits: 0

    """
  with_tool(() => {
    expect check(log, capture, "--warm-up 1") == CommandResult { exit_code: 3, stdout }
  })
}
