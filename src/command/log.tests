// How the command log's file is read.
import server/scenarios { CommandResult, run_command, write_file }
import ../codes { Code }
import ../controller { code_of, frame_of, ones, zeros }
import ../main { with_tool }
import ./helpers { check, log_line, nothing_dropped }

test "a comment ends with its line, in a log whose lines end with CR" with scenarios {
  with_tool(() => {
    write_file("log", "0 4 0 0 # all off\r0 5 0 0\r1 4 63 31 # all on\r1 5 63 31\r")
    stdout = """
      frames in -: 2 decoded, {nothing_dropped}
      readings: 3 as commanded, 1 different, 0 with no command
      stuck bits: 1
      element 5: phase bit 2 is stuck at 1 (frames that show it: 1 of 2)

      """
    capture = frame_of(0, 4, [zeros, code_of(4, 0)]) + frame_of(1, 4, [ones, ones])
    expect run_command("log -", input: capture) == CommandResult { exit_code: 1, stdout }
  })
}

test "a log may mix its line endings and spacing, and repeat a line" with scenarios {
  log = "# step element phase attenuator\r\n1 128 63 31 # all on\r\r\n0 127 0 0\n"
    + "\t0  128 0 0\r1 127 63 31\n0 127 0 0"
  capture = frame_of(0, 127, [zeros, code_of(0, 16)]) + frame_of(1, 127, [ones, ones])
  stdout = """
    frames in cap: 2 decoded, {nothing_dropped}
    readings: 3 as commanded, 1 different, 0 with no command
    stuck bits: 1
    element 128: attenuator bit 4 is stuck at 1 (frames that show it: 1 of 2)

    """
  with_tool(() => {
    expect check(log, capture) == CommandResult { exit_code: 1, stdout }
  })
}

table Ending | characters: Str {
  lf         | "\n"
  cr_lf      | "\r\n"
  cr         | "\r"
}

type Comment = List<u8> where not it.has('\n') and not it.has('\r')
type WrittenLine { is_indented: Bool, command: Code?, comment: Comment?, ending: Ending }
type WrittenLog { lines: List<WrittenLine>, has_byte_order_mark: Bool } where lines.size <= 8

// Each line's command is for the element with that line's index, at step 0.
fn log_bytes(log: WrittenLog) -> List<u8> {
  var bytes: List<u8> = if log.has_byte_order_mark { [0xef, 0xbb, 0xbf] } else { [] }
  for element, line in log.lines {
    if line.is_indented { bytes.extend(" \t") }
    if line.command is some(code) { bytes.extend(log_line(0, element, code)) }
    if line.comment is some(comment) { bytes.extend(concat(["#", comment])) }
    bytes.extend(line.ending.characters)
  }

  bytes
}

test "every command in the log's file counts, however its lines are written" (
  log: WrittenLog,
  last_ending: Ending?,
) with scenarios {
  // Every element reads what it's commanded, and a last line makes sure that one is compared.
  read: List<Code> = log.lines.map(line => line.command else 0) + [0]
  last_line = "0 {log.lines.size} 0 0{last_ending?.characters else ""}"

  // Step 1 commands the same elements the other way, so that no bit is untested.
  var inverse = "", commanded = 0
  for element, code in read {
    if log.lines.get(element) is some(line) and line.command is none { continue }
    inverse.add("{log_line(1, element, code ^ ones)}\n")
    commanded += 2
  }

  stdout = """
    frames in -: 2 decoded, {nothing_dropped}
    readings: {commanded} as commanded, 0 different, {2 * read.size - commanded} with no command
    stuck bits: 0

    """

  capture = frame_of(0, 0, read) + frame_of(1, 0, read.map(code => code ^ ones))
  with_tool(() => {
    write_file("log", concat([log_bytes(log), inverse, last_line]))
    expect run_command("log -", input: capture) == CommandResult { stdout }
  })
}

test "a bad line is refused by its own number, however the lines end" with scenarios {
  lines: List<Text> = ["# a comment", "", "0 4 0 0 # another", "0 5 64 0", "0 6 0 0"]
  log = lines.join(each(Ending.all).characters)
  with_tool(() => {
    write_file("log", log)
    expect run_command("log -") == CommandResult {
      exit_code: 2,
      stderr: "stuckbits: log:4: the phase code has to be a number from 0 to 63\n",
    }
  })
}

test "a line that contradicts an earlier one is refused by its own number" with scenarios {
  stderr = "stuckbits: log:4: an earlier line gives this element other codes at the same step\n"
  with_tool(() => {
    expect check("# sweep\r0 5 0 0\r\r0 5 1 0\r", frame_of(0, 5, [zeros]))
      == CommandResult { exit_code: 2, stderr }
  })
}
