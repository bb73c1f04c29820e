// A slow, plain model of the whole report, which is written from README.md and calls none of the
// tool's code. The tests at the end compare the tool with it.
import server/scenarios { run_command, write_file }
import ../codes { Bit, Code }
import ../controller { frame_of, ones, with_bad_check }
import ../formats { Format }
import ../main { with_tool }
import ./helpers { log_line, plain_bit_name }

// With so few steps and elements, generated frames and commands often meet.
type Few = u16 where it < 3
type Commands = [[Code?; 3]; 3]  // By step, and then by element.
type Codes = List<Code> where it.size <= 3
type Fate = good | bad_check | malformed | inside_another
type Sent { format: Format, step: Few, first: Few, read: Codes, fate: Fate }
type Sending { frames: List<Sent>, is_cut_short: Bool } where frames.size <= 8

fn Sent.as_received(self) -> List<u8> {
  frame = frame_of(@step, @first, @read, @format)
  match @fate {
    :good => frame
    :bad_check => with_bad_check(frame)
    :malformed => controller.frame(@format, controller.payload(@format, @step, @first, [])[..3])
    :inside_another => with_bad_check(controller.frame(:words, frame))
  }
}

// Half a sync word comes before each frame, as noise.
fn capture_of(sending: Sending) -> List<u8> {
  whole = sending.frames.flat_map(sent => concat([[0x1a, 0xcf], sent.as_received()]))
  if sending.is_cut_short { whole + [0xeb, 0x90, 4, 0] } else { whole }
}

fn plain_capture_line(name: Str, sending: Sending) -> Text {
  good = sending.frames.count(sent => sent.fate is :good)
  bad = sending.frames.count(sent => sent.fate is :bad_check | :inside_another)
  malformed = sending.frames.count(sent => sent.fate is :malformed)
  dropped = "{bad} with a bad check byte, {malformed} malformed"
  "frames in {name}: {good} decoded, {dropped}, {Int(sending.is_cut_short)} cut short\n"
}

data Reading { element: u16, read: Code, commanded: Code? }

fn plain_stuck_lines(readings: [Reading], in_warm_up: [Reading]) -> List<Text> {
  var lines = List<Text>()
  for element in 0..5 {
    own = readings.filter(reading => reading.element == element)
    in_every_frame = own + in_warm_up.filter(reading => reading.element == element)
    for bit in 0..11 {
      name = plain_bit_name(bit)
      for value in 0..2 {
        showing =
          own.count(reading => reading.commanded is some(code) and (code >> bit) % 2 != value)
        if showing > 0 and in_every_frame.all(reading => (reading.read >> bit) % 2 == value) {
          evidence = "frames that show it: {showing} of {own.size}"
          lines.push("element {element}: {name} is stuck at {value} ({evidence})\n")
        }
      }
    }
  }

  lines
}

// One bit in one compared frame, with the whole of its element's command.
data Sample { read: Int, asked: Int, command: Int }

fn plain_samples(readings: [Reading], element: Int, bit: Int) -> List<Sample> {
  readings.filter(reading => reading.element == element).filter_map(reading => {
    command = Int(try reading.commanded)
    Sample { read: Int(reading.read >> bit) % 2, asked: (command >> bit) % 2, command }
  })
}

fn plain_wiring_faults(samples: [Sample], bit: Int) -> List<Text> {
  var inverted = List<Text>(), follows = List<Text>(), shorts = List<Text>()
  if Set.of(samples.map(sample => sample.read)).size < 2 { return [] }
  if samples.all(sample => sample.read != sample.asked) { inverted.push("is inverted") }
  for other in 0..11 {
    if other == bit { continue }
    if samples.all(sample => sample.read == (sample.command >> other) % 2) {
      follows.push("follows {plain_bit_name(other)}")
    }

    if samples.all(sample => sample.read == min(sample.asked, (sample.command >> other) % 2))
        or samples.all(sample => sample.read == max(sample.asked, (sample.command >> other) % 2)) {
      shorts.push("is shorted to {plain_bit_name(other)}")
    }
  }

  inverted + follows + shorts
}

fn plain_cause(fitting: [Text], wrong: [Sample]) -> Text {
  if fitting.size > 3 { return "fits {fitting.size} wiring faults" }
  if fitting.size > 0 { return fitting.join(" or ") }
  if wrong.all(sample => sample.read == 1) { return "sometimes sticks at 1" }
  if wrong.all(sample => sample.read == 0) { return "sometimes sticks at 0" }
  "is erratic"
}

// Returns the bit's number of wrong frames if it meets the three conditions, and otherwise 0.
fn plain_noise(samples: [Sample], bit: Int, tolerance: Int) -> Int {
  wrong = samples.filter(sample => sample.read != sample.asked)
  is_mostly_right = [0, 1].all(value => {
    samples.count(sample => sample.asked == value and sample.read == value)
      > wrong.count(sample => sample.asked == value)
  })

  if wrong.size > tolerance or not is_mostly_right { return 0 }
  if plain_wiring_faults(samples, bit).is_empty() { wrong.size } else { 0 }
}

// Returns the faulty bits' lines, and the element of each tolerated bit.
fn plain_diagnosis(
  readings: [Reading],
  stuck_lines: [Text],
  tolerance: Int,
) -> (List<Text>, List<Int>) {
  var lines = List<Text>(), tolerated = List<Int>()
  for element in 0..3 {
    noisy =
      List.filled_by(11, bit => plain_noise(plain_samples(readings, element, bit), bit, tolerance))
    for bit in 0..11 {
      start = "element {element}: {plain_bit_name(bit)} "
      samples = plain_samples(readings, element, bit)
      wrong = samples.filter(sample => sample.read != sample.asked)
      if wrong.is_empty() or stuck_lines.any(line => line.starts_with(start)) { continue }
      fitting = plain_wiring_faults(samples, bit)
      if noisy[bit] > 0 and noisy.sum() <= tolerance {
        tolerated.push(element)
      } else {
        evidence = "wrong in {wrong.size} of {samples.size} compared frames"
        lines.push("{start}{plain_cause(fitting, wrong)} ({evidence})\n")
      }
    }
  }

  (lines, tolerated)
}

// Every way to list some of elements 0, 1 and 2, by the mask of those that are listed.
const element_lists: List<Text> = ["", "0", "1", "0-1", "2", "0, 2", "1-2", "0-2"]

// Returns the mask of the elements that are commanded, but have no reading.
fn plain_unread(commands: Commands, readings: [Reading]) -> Int {
  var listed = 0
  for element in 0..3 {
    is_commanded = commands.any(row => row[element] is not none)
    is_read = readings.any(reading => reading.element == element)
    if is_commanded and not is_read { listed |= 1 << element }
  }

  listed
}

fn plain_untested(commands: Commands, readings: [Reading], stuck_lines: [Text]) -> List<Text> {
  var lines = List<Text>()
  for bit in 0..11 {
    name = plain_bit_name(bit)
    var listed = 0
    for element in 0..3 {
      own = readings.filter(reading => reading.element == element)
      if own.is_empty() or commands.all(row => row[element] is none) { continue }
      values = Set.of(plain_samples(readings, element, bit).map(sample => sample.read))
      is_named = stuck_lines.any(line => line.starts_with("element {element}: {name} "))
      if values.size < 2 and not is_named { listed |= 1 << element }
    }

    if listed != 0 {
      lines.push("{name} is untested in elements: {element_lists[listed]}\n")
    }
  }

  lines
}

// Returns the mask of the elements that were read back, but in which a short could be hidden.
fn plain_hidden_shorts(later_steps: [[Code?; 3]], readings: [Reading]) -> Int {
  var listed = 0
  for element in 0..3 {
    own = readings.filter(reading => reading.element == element)
    logged = later_steps.filter_map(row => row[element])
    compared = own.filter_map(reading => reading.commanded)
    for one in 0..11 {
      for zero in 0..11 {
        if not own.is_empty()
            and logged.any(code => (code >> one) % 2 > (code >> zero) % 2)
            and not compared.any(code => (code >> one) % 2 > (code >> zero) % 2) {
          listed |= 1 << element
        }
      }
    }
  }

  listed
}

// Returns the readings after the warm-up, and those in it.
fn plain_readings(
  commands: Commands,
  frames: [Sent],
  warm_up: Int,
) -> (List<Reading>, List<Reading>) {
  var readings = List<Reading>(), in_warm_up = List<Reading>()
  for sent in frames.filter(sent => sent.fate is :good) {
    for index, read in sent.read {
      element = u16(sent.first + index)
      commanded = if element < 3 { commands[sent.step][element] } else { none }
      reading = Reading { element, read, commanded }
      if sent.step < warm_up { in_warm_up.push(reading) } else { readings.push(reading) }
    }
  }

  (readings, in_warm_up)
}

// Returns the report from the readings line on, and the exit code.
fn plain_report(commands: Commands, frames: [Sent], tolerance: Int, warm_up: Int) -> (Text, Int) {
  (readings, in_warm_up) = plain_readings(commands, frames, warm_up)
  same = readings.count(reading => reading.commanded == reading.read)
  unasked = readings.count(reading => reading.commanded is none)
  different = readings.size - same - unasked
  var text = "readings: {same} as commanded, {different} different, {unasked} with no command"
  text.add(if warm_up > 0 { ", {in_warm_up.size} in the warm-up\n" } else { "\n" })
  if unasked == readings.size { return (text, 2) }

  unread = plain_unread(commands, readings)
  if unread != 0 {
    text.add("elements commanded but never read back: {element_lists[unread]}\n")
  }

  hidden = plain_hidden_shorts(commands[warm_up..], readings)
  if hidden != 0 {
    text.add("lost frames could hide a short in elements: {element_lists[hidden]}\n")
  }

  stuck_lines = plain_stuck_lines(readings, in_warm_up)
  untested = plain_untested(commands, readings, stuck_lines)
  text.add("{untested.join("")}stuck bits: {stuck_lines.size}\n{stuck_lines.join("")}")
  (faulty, tolerated) = plain_diagnosis(readings, stuck_lines, tolerance)
  if not faulty.is_empty() { text.add("faulty bits: {faulty.size}\n{faulty.join("")}") }
  if not tolerated.is_empty() {
    listed = element_lists[Set.of(tolerated).keys().sum(element => 1 << element)]
    text.add("tolerated bits: {tolerated.size}, in elements: {listed}\n")
  }

  is_partial = unread != 0 or hidden != 0 or not untested.is_empty()
  (text, if stuck_lines.size + faulty.size > 0 { 1 } else if is_partial { 3 } else { 0 })
}

fn expect_plain_report(
  commands: Commands,
  in_file: Sending,
  in_stdin: Sending,
  tolerance: Few,
  warm_up: Int,
) {
  var log = ""
  for step, row in commands {
    for element, command in row {
      if command is some(code) { log.add("{log_line(step, element, code)}\n") }
    }
  }

  (report, exit_code) = plain_report(commands, in_file.frames + in_stdin.frames, tolerance, warm_up)
  stdout = plain_capture_line("a", in_file) + plain_capture_line("-", in_stdin) + report
  with_tool(() => {
    write_file("log", log)
    write_file("a", capture_of(in_file))
    options = "--tolerate {tolerance} --warm-up {warm_up}"
    ran = run_command("{options} log a -", input: capture_of(in_stdin))
    expect ran.stdout == stdout and ran.exit_code == exit_code
  })
}

test "the whole report matches a plain model" (
  commands: Commands,
  in_file: Sending,
  in_stdin: Sending,
  tolerance: Few,
) with scenarios {
  for warm_up in 0..=3 {
    expect_plain_report(commands, in_file, in_stdin, tolerance, warm_up)
  }
}

type Flip { frame: Few, step: Few, element: Few, bit: Bit }
type Flips = List<Flip> where it.size <= 6

// Codes that are drawn at random are hardly ever nearly right, as a tolerated bit's have to be.
test "the report on a nearly healthy array matches the plain model" (
  first_codes: [Code; 3],
  last_codes: [Code; 3],
  flips: Flips,
  tolerance: Few,
) with scenarios {
  var commands: Commands = [[none; 3]; 3], frames = List<Sent>()
  for step in 0..3 {
    for frame in 0..3 {
      var read = List<Code>()
      for element in 0..3 {
        var code = [first_codes[element], first_codes[element] ^ ones, last_codes[element]][step]
        commands[step][element] = code
        for flip in flips {
          if flip.frame == frame and flip.step == step and flip.element == element {
            code ^= u16(1) << flip.bit
          }
        }

        read.push(code)
      }

      frames.push(Sent { format: Format.all[frame], step: u16(step), first: 0, read, fate: :good })
    }
  }

  in_file = Sending { frames: frames[..5], is_cut_short: false }
  in_stdin = Sending { frames: frames[5..], is_cut_short: false }
  for warm_up in 0..3 {
    expect_plain_report(commands, in_file, in_stdin, tolerance, warm_up)
  }
}
