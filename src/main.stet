// stuckbits LOG CAPTURE...
must only panic explicitly

import cli
import io
import system
import ./command_log { CommandLog }
import ./diagnosis { Diagnosis, Faulty }
import ./findings { Findings, judge }
import ./gaps { Gaps }
import ./readback { Readback }
import ./report
import ./rules/outcome
import ./rules/wire { RawFrame }
import ./survey { FrameCounts, Survey, counts_add_up, readbacks_of }

// Names the stuck phase and attenuator bits in the readback from a phased array, and the faulty
// ones, which read wrong in some other way. Exits with 1 if a bit is stuck or faulty, and with 2 if
// there was an error or nothing was compared. Exits with 3 if no bit is stuck or faulty, but a bit
// is untested (it didn't read both 0 and 1 in frames that were compared with a command) or a
// commanded element was never read back, or if lost frames could hide a short (the log commands two
// of an element's bits to 1 and 0 after the warm-up, and no compared frame does). Otherwise it
// exits with 0. A tolerated bit doesn't affect the exit code.
data Options {
  log: cli.File,  // the command log, with a line STEP ELEMENT PHASE ATTENUATOR for each command
  captures: Captures,  // the raw readback streams, or - for standard input

  // for a noisy link: tolerate a bit that's wrong in at most N compared frames, if no
  // wiring fault fits it and it has read right more often than wrong, both when
  // commanded 0 and when commanded 1. If such bits of one element, added together, were
  // wrong more than N times, none of them is tolerated. N goes from 0 to 65535
  tolerate: u16 = 0,

  // leave the steps numbered below N out of the comparison. Their readings are never
  // wrong, and don't help to test a bit, but a stuck bit has to read the same in them
  // too. N goes from 0 to 65535
  warm_up: u16 = 0,
}

type Captures = List<cli.FileOrDash> where it.size > 0

Options is cli.Cli { log as "LOG", captures as "CAPTURE" }

type BadLine { number: Int, problem: command_log.Problem }
type NothingCompared {}

// This has to be more than the longest frame, so that each piece gets further.
const piece_size = 1 << 16

const lines_per_write = 256

fn read_log(path: Path) -> CommandLog {
  // A bad line is never passed over.
  claim if succeeds { CommandLog.add_line never failed }

  var log = CommandLog.new(), number = 0
  io.reader(path).each_line(lines => {
    // each_line only splits at LF and CR LF, and a CR alone ends a line too.
    for line in lines.split('\r') {
      number += 1
      log.add_line(line) catch problem { fail BadLine { number, problem } }
    }
  })

  log
}

fn read_capture(take reader: io.Reader, edit survey: Survey) -> FrameCounts {
  proved require reader.position() == 0 and reader.end == system.no_limit
  claim never uses files except [files.read]
  claim identical(survey.log, old survey.log) and survey.warm_up == old survey.warm_up

  // Each of the capture's frames is counted once, and each good one is tallied once.
  // - That supposes that nothing changes the file while it's read.
  claim every capture: List<u8> {
    if succeeds and io.holds(old reader.name, capture) {
      survey.tally.readbacks
          == old survey.tally.readbacks
            + readbacks_of(survey.log, survey.warm_up, wire.split(capture).frames)
        and result.has_added(FrameCounts {}, wire.split(capture).frames)
        and result.cut_short == Int(wire.split(capture).is_cut_short)
    }
  }

  var counts = FrameCounts {}
  spec var done: [RawFrame] = []
  loop {
    invariant reader.name == old reader.name and reader.end == system.no_limit
    invariant identical(survey.log, old survey.log) and survey.warm_up == old survey.warm_up
    invariant survey.tally.readbacks
      == old survey.tally.readbacks + readbacks_of(survey.log, survey.warm_up, done)
    invariant counts.has_added(FrameCounts {}, done) and counts.cut_short == 0
    invariant every capture: List<u8> {
      if io.holds(reader.name, capture) {
        reader.position() <= capture.size
          and wire.split(capture) == wire.split_from(capture, reader.position()).after(done)
      }
    }

    is_last = reader.fill(piece_size) < piece_size
    prove every capture: List<u8> {
      if io.holds(reader.name, capture) {
        appears_at(capture, reader.buffered(), reader.position())
          and if is_last { reader.position() + reader.buffered().size == capture.size }
      }
    }

    spec before = counts
    spec piece = wire.split(reader.buffered())
    used = survey.add_piece(reader.buffered(), is_last, edit counts)
    proof counts_add_up(before, counts, done, piece.frames)
    spec done = done + piece.frames
    prove every capture: List<u8> {
      if is_last and io.holds(reader.name, capture) {
        wire.split(capture).frames == done
          and wire.split(capture).is_cut_short == piece.is_cut_short
      }
    }

    if is_last { return counts }

    // Each piece gets further, so the loop ends if the capture does.
    prove used > 0
    reader.skip(used)
  }
}

// Unlike Console.print, this fails if the output is lost, so a missing report can't exit with 1.
fn print_lines(lines: [Text]) {
  claim if succeeds {
    any io.write_stdout(written) returned _ { written == (lines.join("\n") + "\n").bytes }
  }

  io.write_stdout(lines.join("\n") + "\n")
}

// Whether these captures are all files, and each holds the same item of `contents`.
spec fn hold(captures: [cli.FileOrDash], contents: [List<u8>]) -> Bool {
  contents.size == captures.size and every index, capture in captures {
    capture.path() is some(path) and io.holds(path.display(), contents[index])
  }
}

spec fn readbacks_in(log: CommandLog, warm_up: u16, contents: [List<u8>]) -> [Readback] {
  contents.flat_map(capture => readbacks_of(log, warm_up, wire.split(capture).frames))
}

fn read_captures(captures: [cli.FileOrDash], take log: CommandLog, warm_up: u16) -> Survey {
  claim never uses files except [files.read]
  claim if succeeds {
    identical(result.log, log)
      and result.warm_up == warm_up
      and read_capture.calls.size == captures.size
  }

  // The bits are judged over all the captures together, and over nothing else.
  claim every contents: List<List<u8>> {
    if succeeds and hold(captures, contents) {
      result.tally.readbacks == readbacks_in(log, warm_up, contents)
    }
  }

  var survey = Survey.new(log, warm_up)
  for at, capture in captures {
    invariant every contents: List<List<u8>> {
      if hold(captures, contents) {
        survey.tally.readbacks == readbacks_in(survey.log, survey.warm_up, contents[..at])
      }
    }

    counts = read_capture(io.reader_or_stdin(capture.path()), edit survey)
    print_lines([report.capture_line(capture.text(), counts)])
  }

  survey
}

// Returns the exit code.
fn run(options: Options) -> u8 {
  claim if succeeds {
    any conclude(_, _) returned code { code == result }
  }

  claim before read_captures(_, log, _) { last read_log returned found and identical(found, log) }
  claim before conclude(judged, tolerance) {
    last read_captures(captures, _, warm_up) returned surveyed
      and captures == options.captures
      and warm_up == options.warm_up
      and identical(judged, surveyed)
      and tolerance == options.tolerate
  }

  survey = read_captures(options.captures, read_log(options.log.path()), options.warm_up)
  print_lines([report.readings_line(survey.readings, has_warm_up: options.warm_up > 0)])
  conclude(survey, options.tolerate)
}

// Prints what was found, and returns the exit code. outcome.stet has the rules that this code
// keeps.
fn conclude(survey: Survey, tolerance: u16) -> u8 {
  spec expected = outcome.exit_code(survey.log, survey.warm_up, survey.tally.readbacks, tolerance)

  // Nobody is told that the array is fine when nothing was compared.
  claim if outcome.has_command(survey.tally.readbacks) {
    fails io.Error or (succeeds and result == expected)
  } else {
    fails and print_lines never called
  }

  claim if succeeds {
    any print_findings(printed) returned _ { printed == judge(survey, tolerance) }
  }

  if not survey.has_compared() { fail NothingCompared {} }
  found = judge(survey, tolerance)
  print_findings(found)
  found.exit_code()
}

fn print_findings(found: Findings) {
  // Nothing that was found is kept from the report.
  claim if succeeds {
    any print_gaps(gaps) returned _ { gaps == found.gaps }
  }

  claim if succeeds {
    any print_lines(lines) returned _ { lines == report.stuck_lines(found.stuck_bits) }
  }

  claim if succeeds and not found.diagnosis.faulty.is_empty() {
    any print_faulty(faulty) returned _ { faulty == found.diagnosis.faulty }
  }

  claim if succeeds and not found.diagnosis.tolerated.is_empty() {
    any print_lines(lines) returned _ {
      lines == [report.tolerated_line(found.diagnosis.tolerated)]
    }
  }

  print_gaps(found.gaps)
  print_lines(report.stuck_lines(found.stuck_bits))
  Diagnosis { faulty, tolerated } = found.diagnosis
  if not faulty.is_empty() { print_faulty(faulty) }
  if not tolerated.is_empty() { print_lines([report.tolerated_line(tolerated)]) }
}

fn print_gaps(gaps: Gaps) {
  claim if succeeds and not gaps.unread.is_empty() {
    any print_lines(lines) returned _ { lines == [report.unread_line(gaps.unread)] }
  }

  claim if succeeds and not gaps.could_hide_short.is_empty() {
    any print_lines(lines) returned _ { lines == [report.hidden_short_line(gaps.could_hide_short)] }
  }

  claim if succeeds and not gaps.untested.is_empty() {
    any print_lines(lines) returned _ { lines == report.untested_lines(gaps.untested) }
  }

  Gaps { unread, could_hide_short, untested } = gaps
  if not unread.is_empty() { print_lines([report.unread_line(unread)]) }
  if not could_hide_short.is_empty() { print_lines([report.hidden_short_line(could_hide_short)]) }
  if not untested.is_empty() { print_lines(report.untested_lines(untested)) }
}

// The wrong log makes nearly every bit faulty, so these lines are never all held at once.
fn print_faulty(faulty: [Faulty]) {
  claim if succeeds {
    every entry in faulty {
      any print_lines(lines) returned _ { lines.has(report.faulty_line(entry)) }
    }
  }

  print_lines([report.faulty_count_line(faulty)])
  var done: Size = 0
  while done < faulty.size {
    end = min(done + lines_per_write, faulty.size)
    batch = faulty[done..end].map(report.faulty_line)
    print_lines(batch)
    done = end
  }
}

fn main() -> u8 {
  // Apart from --help, it only exits with 0, 1 or 3 once it has reported what it found.
  claim result == 2
    or (any cli.read<Options>(_) failed e { e.reason is :help and result == 0 })
    or any conclude(_, _) returned code { result == code }

  // Nor does it give up on a run that it could finish.
  claim cli.read<Options> failed _ or run called
  claim every run(_) returned code { result == code }

  options = cli.read<Options>("stuckbits") catch e { return cli.report(e) }
  run(options) catch failure {
    message = match failure {
      io.Error(error) => "{error}"
      BadLine(line) => "{options.log.text()}:{line.number}: {line.problem.message}"
      NothingCompared(_) => {
        exception = if options.warm_up > 0 { ", apart from any in the warm-up" } else { "" }
        "nothing was compared, since no decoded reading has a command in the log{exception}"
      }
    }

    io.report(2, "stuckbits: {system.unquoted_line(message)}")
  }
}
