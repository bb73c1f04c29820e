// These tests run the real main on a simulated machine.
import server/scenarios { CommandResult, run_command, write_file }
import ./codes { Code }
import ./command/helpers { check, nothing_dropped }
import ./controller { code_of, frame_of, ones, walk, with_bad_check, zeros }
import ./formats { Format }

// Elements 4 and 5 are commanded to all zeros at step 0, and to all ones at step 1.
pub fn with_tool(scene: fn()) {
  log = "0 4 0 0\r\n0 5 0 0\n1 4 63 31\n1 5 63 31"
  scenarios.run(main, autostart: false, files: [("log", log)], scene)
}

test "a healthy array exits with 0" with scenarios {
  with_tool(() => {
    stdout = """
      frames in -: 2 decoded, {nothing_dropped}
      readings: 4 as commanded, 0 different, 0 with no command
      stuck bits: 0

      """
    capture = frame_of(0, 4, [zeros, zeros]) + frame_of(1, 4, [ones, ones], :packed)
    expect run_command("log -", input: capture) == CommandResult { stdout }
  })
}

test "stuck bits are judged over all the captures, and exit with 1" with scenarios {
  with_tool(() => {
    // Phase bit 0 looks stuck in a, but it moves in b, so it's only faulty.
    write_file(
      "a",
      frame_of(0, 4, [zeros, code_of(5, 0)], :words)
        + frame_of(1, 4, [ones, code_of(63, 15)], :packed),
    )
    write_file("b", frame_of(0, 4, [zeros, code_of(4, 0)]))
    stdout = """
      frames in a: 2 decoded, {nothing_dropped}
      frames in b: 1 decoded, {nothing_dropped}
      readings: 3 as commanded, 3 different, 0 with no command
      stuck bits: 2
      element 5: phase bit 2 is stuck at 1 (frames that show it: 2 of 3)
      element 5: attenuator bit 4 is stuck at 0 (frames that show it: 1 of 3)
      faulty bits: 1
      element 5: phase bit 0 sometimes sticks at 1 (wrong in 1 of 3 compared frames)

      """
    expect run_command("log a b") == CommandResult { exit_code: 1, stdout }
  })
}

test "a frame doesn't run on into the next capture, and nothing compared is an error"
    with scenarios {
  with_tool(() => {
    frame = frame_of(0, 4, [zeros, code_of(1, 0)])
    write_file("a", frame[..5])
    write_file("b", frame[5..] + frame_of(2, 4, [ones, zeros]))
    stdout = """
      frames in a: 0 decoded, 0 with a bad check byte, 0 malformed, 1 cut short
      frames in b: 1 decoded, {nothing_dropped}
      readings: 0 as commanded, 0 different, 2 with no command

      """
    stderr = "stuckbits: nothing was compared, since no decoded reading has a command in the log\n"
    expect run_command("log a b") == CommandResult { exit_code: 2, stdout, stderr }
  })
}

test "no flipped bit on the link passes an array that has a stuck bit" with scenarios {
  format = each(Format.all)
  with_tool(() => {
    // Phase bit 2 of element 5 is stuck at 1, and only the first frame shows it.
    capture = frame_of(0, 4, [zeros, code_of(4, 0)], format)
      + frame_of(1, 4, [ones, ones], format)
      + frame_of(2, 4, [ones, code_of(4, 0)], format)
    expect run_command("log -", input: capture).exit_code == 1
    for at in 0..8 * capture.size {
      var damaged = copy capture
      damaged[at / 8] ^= u8(1) << (at % 8)
      expect run_command("log -", input: damaged).exit_code != 0
    }
  })
}

test "--help explains exit code 3" with scenarios {
  with_tool(() => {
    help = run_command("--help")
    expect help.exit_code == 0 and help.stdout.contains("Exits with 3 if no bit is stuck")
    text = help.stdout.words().list().join(" ")
    expect text.contains("didn't read both 0 and 1 in frames that were compared")
    expect text.contains("or if lost frames could hide a short")
  })
}

test "--help explains --tolerate, and what a faulty bit exits with" with scenarios {
  with_tool(() => {
    help = run_command("--help").stdout.words().list().join(" ")
    expect help.contains("Exits with 1 if a bit is stuck or faulty")
    expect help.contains("--tolerate N for a noisy link")
    expect help.contains("right more often than wrong, both when commanded 0 and when commanded 1")
    expect help.contains("added together, were wrong more than N times, none of them is tolerated")
  })
}

test "--help explains --warm-up" with scenarios {
  with_tool(() => {
    help = run_command("--help").stdout.words().list().join(" ")
    expect help.contains("--warm-up N leave the steps numbered below N out of the comparison")
  })
}

test "--tolerate and --warm-up only take a number from 0 to 65535" with scenarios {
  option = each("--tolerate", "--warm-up")
  capture = frame_of(0, 4, [zeros, zeros]) + frame_of(1, 4, [ones, ones])
  with_tool(() => {
    stderr = "stuckbits: {option} must be from 0 to 65535 (see --help)\n"
    expect run_command("{option} 65536 log -", input: capture)
      == CommandResult { exit_code: 2, stderr }

    for bad in ["-1", "18446744073709551616", "1.5", "two", ""] {
      ran = run_command("log - {option} {bad}", input: capture)
      expect ran.exit_code == 2 and ran.stdout == "" and ran.stderr.contains(option)
    }

    // warm_up.tests has the longest warm-up.
    for good in ["{option} 0", "--tolerate 65535"] {
      expect run_command("{good} log -", input: capture).exit_code == 0
    }
  })
}

test "a comment ends with its line, in a log whose lines end with CR" with scenarios {
  with_tool(() => {
    write_file("log", "0 4 0 0 # all off\r0 5 0 0\r1 4 63 31 # all on\r1 5 63 31\r")
    stdout = """
      frames in -: 2 decoded, {nothing_dropped}
      readings: 3 as commanded, 1 different, 0 with no command
      stuck bits: 1
      element 5: phase bit 2 is stuck at 1 (frames that show it: 1 of 2)

      """
    capture = frame_of(0, 4, [zeros, code_of(4, 0)]) + frame_of(1, 4, [ones, ones])
    expect run_command("log -", input: capture) == CommandResult { exit_code: 1, stdout }
  })
}

test "a frame is found wherever a piece of the capture ends in it" with scenarios {
  with_tool(() => {
    frame = frame_of(0, 4, [zeros, zeros], :packed)
    for before_end in 0..=frame.size {
      write_file("a", List.filled(piece_size - before_end, u8(0)) + frame)
      expect run_command("log a").stdout.starts_with("frames in a: 1 decoded, {nothing_dropped}\n")
    }
  })
}

test "bad input exits with 2" with scenarios {
  with_tool(() => {
    write_file("bad", "# a comment\n0 0 64 0\n")
    expect run_command("bad -") == CommandResult {
      exit_code: 2,
      stderr: "stuckbits: bad:2: the phase code has to be a number from 0 to 63\n",
    }

    expect run_command(each("x -", "log x"))
      == CommandResult { exit_code: 2, stderr: "stuckbits: \"x\": no such file or folder\n" }
    expect run_command("log").exit_code == 2
  })
}

table Ending | characters: Str {
  lf         | "\n"
  cr_lf      | "\r\n"
  cr         | "\r"
}

type Comment = List<u8> where not it.has('\n') and not it.has('\r')
type WrittenLine { is_indented: Bool, command: Code?, comment: Comment?, ending: Ending }
type WrittenLog { lines: List<WrittenLine>, has_byte_order_mark: Bool } where lines.size <= 8

// Each line's command is for the element with that line's index, at step 0.
fn log_bytes(log: WrittenLog) -> List<u8> {
  var bytes: List<u8> = if log.has_byte_order_mark { [0xef, 0xbb, 0xbf] } else { [] }
  for element, line in log.lines {
    if line.is_indented { bytes.extend(" \t") }
    if line.command is some(code) { bytes.extend("0 {element} {code % 64} {code / 64}") }
    if line.comment is some(comment) { bytes.extend(concat(["#", comment])) }
    bytes.extend(line.ending.characters)
  }

  bytes
}

test "every command in the log's file counts, however its lines are written" (
  log: WrittenLog,
  last_ending: Ending?,
) with scenarios {
  // Every element reads what it's commanded, and a last line makes sure that one is compared.
  read: List<Code> = log.lines.map(line => line.command else 0) + [0]
  last_line = "0 {log.lines.size} 0 0{last_ending?.characters else ""}"

  // Step 1 commands the same elements the other way, so that no bit is untested.
  var inverse = "", commanded = 0
  for element, code in read {
    if log.lines.get(element) is some(line) and line.command is none { continue }
    inverse.add("1 {element} {63 - code % 64} {31 - code / 64}\n")
    commanded += 2
  }

  stdout = """
    frames in -: 2 decoded, {nothing_dropped}
    readings: {commanded} as commanded, 0 different, {2 * read.size - commanded} with no command
    stuck bits: 0

    """

  capture = frame_of(0, 0, read) + frame_of(1, 0, read.map(code => code ^ 0x7ff))
  with_tool(() => {
    write_file("log", concat([log_bytes(log), inverse, last_line]))
    expect run_command("log -", input: capture) == CommandResult { stdout }
  })
}

test "a bad line is refused by its own number, however the lines end" with scenarios {
  lines: List<Text> = ["# a comment", "", "0 4 0 0 # another", "0 5 64 0", "0 6 0 0"]
  log = lines.join(each(Ending.all).characters)
  with_tool(() => {
    write_file("log", log)
    expect run_command("log -") == CommandResult {
      exit_code: 2,
      stderr: "stuckbits: log:4: the phase code has to be a number from 0 to 63\n",
    }
  })
}

// A frame of 62 elements from `first` on, with some spare bits set. Each of `records` is an element
// and its two bytes. The others read zeros, apart from the last but one, which no test commands.
fn wide_frame(step: u8, records: [(Size, u8, u8)] = [], first: u8 = 0) -> List<u8> {
  var payload = concat([[0, step, 0, first], List.filled(121, u8(0x40)), [0xe1, 0x80, 0x80]])
  for (element, phase, attenuator) in records {
    payload[4 + 2 * (element - first)] = phase
    payload[5 + 2 * (element - first)] = attenuator
  }

  controller.frame(:bytes, payload)
}

test "a dropped frame that another capture makes up for exits with 0" with scenarios {
  all_ones = wide_frame(1, [(4, 0x3f, 0x5f), (5, 0x3f, 0x5f)])
  var damaged = all_ones
  damaged[7] ^= 1
  stdout = """
    frames in cap: 1 decoded, 1 with a bad check byte, 0 malformed, 0 cut short
    frames in -: 1 decoded, {nothing_dropped}
    readings: 4 as commanded, 0 different, 120 with no command
    stuck bits: 0

    """
  with_tool(() => {
    write_file("cap", wide_frame(0) + damaged)
    expect run_command("log cap -", input: all_ones) == CommandResult { stdout }
  })
}

// Commands each of the elements to the same phase and attenuator codes, which are given by step.
fn log_of(elements: [Size], steps: [(u16, u16)]) -> Text {
  var log = ""
  for step, (phase, attenuator) in steps {
    for element in elements { log.add("{step} {element} {phase} {attenuator}\n") }
  }

  log
}

// Commands the element to the 22 steps, beginning with the codes of step `ahead`.
fn walk_log(element: Size, ahead: Size = 0) -> Text {
  log_of([element], List.filled_by(22, step => halves(walk[(step + ahead) % 22])))
}

fn halves(code: u16) -> (u16, u16) { (code % 64, code / 64) }

// Zeroes four bytes at each position of a healthy sweep of eight elements, and returns how many
// runs exit with each code. Each element is `stagger` steps ahead of the one before it.
fn exit_codes_after_burst(stagger: Size) -> [Int; 4] {
  log = List.filled_by(8, element => walk_log(element, ahead: stagger * element)).join("")
  var capture = List<u8>(), counts = [0; 4]
  for step in 0..22 {
    read = List.filled_by(8, element => Code(walk[(step + stagger * element) % 22]))
    capture += frame_of(step, 0, read)
  }

  for at in 0..=capture.size - 4 {
    counts[check(log, concat([capture[..at], [0, 0, 0, 0], capture[at + 4..]])).exit_code] += 1
  }

  counts
}

test "a burst seldom fails a healthy array if the 22 steps are staggered" with scenarios {
  set_time_limit(120s)
  with_tool(() => {
    expect exit_codes_after_burst(stagger: 0) == [226, 296, 0, 3]
    expect exit_codes_after_burst(stagger: 1) == [479, 1, 0, 45]
  })
}
