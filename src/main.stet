// stuckbits LOG CAPTURE...
must only panic explicitly

import cli
import io
import system
import ./command_log { CommandLog }
import ./report
import ./survey { FrameCounts, Survey }

// Names the stuck phase and attenuator bits in the readback from a phased array. Exits with 0 if
// there are none, 1 if there are some, and 2 if it couldn't tell.
data Options {
  log: cli.File,  // the command log, with a line STEP ELEMENT PHASE ATTENUATOR for each command
  captures: Captures,  // the raw readback streams, or - for standard input
}

type Captures = List<cli.FileOrDash> where it.size > 0

Options is cli.Cli { log as "LOG", captures as "CAPTURE" }

type BadLine { number: Int, problem: command_log.Problem }
type NothingCompared {}

// This has to be more than the longest frame, so that each piece gets further.
const piece_size = 1 << 16

fn read_log(path: Path) -> CommandLog {
  var log = CommandLog.new(), number = 0
  io.reader(path).each_line(line => {
    number += 1
    log.add_line(line) catch problem { fail BadLine { number, problem } }
  })

  log
}

fn read_capture(path: Path?, edit survey: Survey) -> FrameCounts {
  var reader = io.reader_or_stdin(path), counts = FrameCounts {}
  loop {
    is_last = reader.fill(piece_size) < piece_size
    used = survey.add_piece(reader.buffered(), is_last, edit counts)
    if is_last { return counts }
    reader.skip(used)
  }
}

// Unlike Console.print, this fails if the output is lost, so a missing report can't exit with 1.
fn print_lines(lines: [Text]) { io.write_stdout(lines.join("\n") + "\n") }

// Returns how many bits are stuck.
fn run(options: Options) -> Size {
  var survey = Survey.new(read_log(options.log.path()))
  for capture in options.captures {
    counts = read_capture(capture.path(), edit survey)
    print_lines([report.capture_line(capture.text(), counts)])
  }

  print_lines([report.readings_line(survey.readings)])
  if not survey.has_compared() { fail NothingCompared {} }
  unread = survey.unread_elements()
  if not unread.is_empty() { print_lines([report.unread_line(unread)]) }
  findings = survey.tally.findings()
  print_lines(["stuck bits: {findings.size}"] + findings.map(report.finding_line))
  findings.size
}

fn main() -> u8 {
  options = cli.read<Options>("stuckbits") catch e { return cli.report(e) }
  stuck_count = run(options) catch failure {
    message = match failure {
      io.Error(error) => "{error}"
      BadLine(line) => "{options.log.text()}:{line.number}: {line.problem.message}"
      NothingCompared(_) =>
        "nothing was compared, since no decoded reading has a command in the log"
    }

    return io.report(2, "stuckbits: {system.unquoted_line(message)}")
  }

  if stuck_count > 0 { 1 } else { 0 }
}
