// These tests run the real main on a simulated machine. Those in command/ do too, with a file for
// each subject.
import server/scenarios { CommandResult, run_command, write_file }
import ./command/helpers { nothing_dropped }
import ./controller { code_of, frame_of, ones, zeros }

// Elements 4 and 5 are commanded to all zeros at step 0, and to all ones at step 1.
pub fn with_tool(scene: fn()) {
  log = "0 4 0 0\r\n0 5 0 0\n1 4 63 31\n1 5 63 31"
  scenarios.run(main, autostart: false, files: [("log", log)], scene)
}

test "a healthy array exits with 0" with scenarios {
  with_tool(() => {
    stdout = """
      frames in -: 2 decoded, {nothing_dropped}
      readings: 4 as commanded, 0 different, 0 with no command
      stuck bits: 0

      """
    capture = frame_of(0, 4, [zeros, zeros]) + frame_of(1, 4, [ones, ones], :packed)
    expect run_command("log -", input: capture) == CommandResult { stdout }
  })
}

test "stuck bits are judged over all the captures, and exit with 1" with scenarios {
  with_tool(() => {
    // Phase bit 0 looks stuck in a, but it moves in b, so it's only faulty.
    first = frame_of(0, 4, [zeros, code_of(5, 0)], :words)
    write_file("a", first + frame_of(1, 4, [ones, code_of(63, 15)], :packed))
    write_file("b", frame_of(0, 4, [zeros, code_of(4, 0)]))
    stdout = """
      frames in a: 2 decoded, {nothing_dropped}
      frames in b: 1 decoded, {nothing_dropped}
      readings: 3 as commanded, 3 different, 0 with no command
      stuck bits: 2
      element 5: phase bit 2 is stuck at 1 (frames that show it: 2 of 3)
      element 5: attenuator bit 4 is stuck at 0 (frames that show it: 1 of 3)
      faulty bits: 1
      element 5: phase bit 0 sometimes sticks at 1 (wrong in 1 of 3 compared frames)

      """
    expect run_command("log a b") == CommandResult { exit_code: 1, stdout }
  })
}

test "--help explains exit code 3" with scenarios {
  with_tool(() => {
    help = run_command("--help")
    expect help.exit_code == 0 and help.stdout.contains("Exits with 3 if no bit is stuck")
    text = help.stdout.words().list().join(" ")
    expect text.contains("didn't read both 0 and 1 in frames that were compared")
    expect text.contains("or if lost frames could hide a short")
  })
}

test "--help explains --tolerate, and what a faulty bit exits with" with scenarios {
  with_tool(() => {
    help = run_command("--help").stdout.words().list().join(" ")
    expect help.contains("Exits with 1 if a bit is stuck or faulty")
    expect help.contains("--tolerate N for a noisy link")
    expect help.contains("right more often than wrong, both when commanded 0 and when commanded 1")
    expect help.contains("added together, were wrong more than N times, none of them is tolerated")
  })
}

test "--help explains --warm-up" with scenarios {
  with_tool(() => {
    help = run_command("--help").stdout.words().list().join(" ")
    expect help.contains("--warm-up N leave the steps numbered below N out of the comparison")
  })
}

test "--tolerate and --warm-up only take a number from 0 to 65535" with scenarios {
  option = each("--tolerate", "--warm-up")
  capture = frame_of(0, 4, [zeros, zeros]) + frame_of(1, 4, [ones, ones])
  with_tool(() => {
    stderr = "stuckbits: {option} must be from 0 to 65535 (see --help)\n"
    expect run_command("{option} 65536 log -", input: capture)
      == CommandResult { exit_code: 2, stderr }

    for bad in ["-1", "18446744073709551616", "1.5", "two", ""] {
      ran = run_command("log - {option} {bad}", input: capture)
      expect ran.exit_code == 2 and ran.stdout == "" and ran.stderr.contains(option)
    }

    // warm_up.tests has the longest warm-up.
    for good in ["{option} 0", "--tolerate 65535"] {
      expect run_command("{good} log -", input: capture).exit_code == 0
    }
  })
}

test "a frame is found wherever a piece of the capture ends in it" with scenarios {
  with_tool(() => {
    frame = frame_of(0, 4, [zeros, zeros], :packed)
    for before_end in 0..=frame.size {
      write_file("a", List.filled(piece_size - before_end, u8(0)) + frame)
      expect run_command("log a").stdout.starts_with("frames in a: 1 decoded, {nothing_dropped}\n")
    }
  })
}

test "bad input exits with 2" with scenarios {
  with_tool(() => {
    write_file("bad", "# a comment\n0 0 64 0\n")
    expect run_command("bad -") == CommandResult {
      exit_code: 2,
      stderr: "stuckbits: bad:2: the phase code has to be a number from 0 to 63\n",
    }

    expect run_command(each("x -", "log x"))
      == CommandResult { exit_code: 2, stderr: "stuckbits: \"x\": no such file or folder\n" }
    expect run_command("log").exit_code == 2
  })
}

test "there's no verdict if a later capture can't be read" with scenarios {
  with_tool(() => {
    write_file("cap", frame_of(0, 4, [zeros, zeros]) + frame_of(1, 4, [ones, ones]))
    expect run_command("log cap gone") == CommandResult {
      exit_code: 2,
      stdout: "frames in cap: 2 decoded, {nothing_dropped}\n",
      stderr: "stuckbits: \"gone\": no such file or folder\n",
    }
  })
}
