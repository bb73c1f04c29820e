// Compares the frames of the captures with the command log, and keeps the counts for the report.
import ./codes { Code }
import ./command_log { CommandLog }
import ./formats { Frame }
import ./framing
import ./readback { Readback }
import ./rules/outcome
import ./rules/wire { RawFrame }
import ./tally { Tally }

// What became of one capture's frames.
pub data FrameCounts {
  decoded: Int = 0,
  bad_check: Int = 0,
  malformed: Int = 0,
  cut_short: Int = 0,
}

// Whether each of these frames has been added to just the one count that it belongs in.
pub spec fn FrameCounts.has_added(self, before: FrameCounts, frames: [RawFrame]) -> Bool {
  @decoded == before.decoded + frames.count(raw => raw.decoded() is not none)
    and @bad_check
      == before.bad_check + frames.count(raw => not wire.check_agrees(raw.format, raw.body))
    and @malformed
      == before.malformed
        + frames.count(raw => wire.check_agrees(raw.format, raw.body) and raw.decoded() is none)
}

pub proof fn counts_add_up(
  before: FrameCounts,
  after: FrameCounts,
  done: [RawFrame],
  more: [RawFrame],
) {
  require before.has_added(FrameCounts {}, done), after.has_added(before, more)
  claim after.has_added(FrameCounts {}, done + more)
}

// A reading is one element's codes in one frame.
pub data ReadingCounts {
  matching: Int = 0,
  differing: Int = 0,
  not_commanded: Int = 0,
  in_warm_up: Int = 0,
}

pub type Survey {
  pub readonly log: CommandLog,
  pub readonly warm_up: u16,  // The steps below this one are the warm-up.
  pub readonly tally: Tally = Tally.new(),
  pub readonly readings: ReadingCounts = ReadingCounts {},
}
  claim @readings.matching == @tally.readbacks.sum(frame => matching_in(frame, frame.read.size))
  claim @readings.differing == @tally.readbacks.sum(frame => differing_in(frame, frame.read.size))
  claim @readings.not_commanded
    == @tally.readbacks.sum(frame => not_commanded_in(frame, frame.read.size))
  claim @readings.in_warm_up == @tally.readbacks.sum(frame => warm_up_in(frame, frame.read.size))

// These count among a frame's first `size` readings.
spec fn matching_in(frame: Readback, size: Int) -> Int {
  claim result >= 0

  range_list(0, size)
    .count(at => frame.commanded.get(at) is some(some(code)) and frame.read.get(at) == code)
}

spec fn differing_in(frame: Readback, size: Int) -> Int {
  claim result >= 0

  range_list(0, size)
    .count(at => frame.commanded.get(at) is some(some(code)) and frame.read.get(at) != code)
}

spec fn not_commanded_in(frame: Readback, size: Int) -> Int {
  if frame.is_warm_up { return 0 }
  range_list(0, size).count(at => frame.commanded.get(at) is some(none))
}

spec fn warm_up_in(frame: Readback, size: Int) -> Int {
  if frame.is_warm_up { size } else { 0 }
}

// No reading is left out of the counts, or is in two of them.
pub proof fn each_reading_counts_once(survey: Survey) {
  claim survey.readings.matching
      + survey.readings.differing
      + survey.readings.not_commanded
      + survey.readings.in_warm_up
    == survey.tally.readbacks.sum(frame => frame.read.size)
}

pub fn Survey.new(take log: CommandLog, warm_up: u16) -> Survey {
  claim identical(result.log, log) and result.warm_up == warm_up
  claim result.tally.readbacks.is_empty()

  Survey { log, warm_up }
}

// A frame's codes, beside what the log commands of the same elements at the frame's own step,
// unless that's in the warm-up.
spec fn readback_of(log: CommandLog, warm_up: u16, frame: Frame) -> Readback {
  is_warm_up = frame.step < warm_up
  commanded = range_list(0, frame.read.size).map(index => {
    if is_warm_up { none } else { log.command(frame.step, u16(frame.first_element + index)) }
  })

  Readback { first_element: frame.first_element, read: frame.read, commanded, is_warm_up }
}

// One readback for each frame that isn't dropped, in order.
pub spec fn readbacks_of(log: CommandLog, warm_up: u16, frames: [RawFrame]) -> [Readback] {
  frames.flat_map(raw => if raw.decoded() is some(frame) {
    [readback_of(log, warm_up, frame)]
  } else {
    []
  })
}

// Returns how many of the bytes it's done with. The capture's next piece has to begin with the
// rest.
pub fn Survey.add_piece(edit self, bytes: [u8], is_last: Bool, edit counts: FrameCounts) -> Size {
  claim identical(@log, old @log) and @warm_up == old @warm_up
  claim @tally.readbacks
    == old @tally.readbacks + readbacks_of(@log, @warm_up, wire.split(bytes).frames)
  claim counts.has_added(old counts, wire.split(bytes).frames)
  claim counts.cut_short == old counts.cut_short + Int(is_last and wire.split(bytes).is_cut_short)
  claim wire.can_resume(bytes, result)
  claim bytes.size - framing.max_frame_size < result <= bytes.size
  claim terminates

  found = framing.scan(bytes)
  spec frames = framing.frames_of(bytes, found.spans)
  for at, span in found.spans {
    invariant identical(@log, old @log) and @warm_up == old @warm_up
    invariant counts.cut_short == old counts.cut_short
    invariant @tally.readbacks == old @tally.readbacks + readbacks_of(@log, @warm_up, frames[..at])
    invariant counts.has_added(old counts, frames[..at])

    prove frames[at] == RawFrame { format: span.format, body: bytes[span.body..span.end] }
    @add_frame(span.format, bytes[span.body..span.end], edit counts)
  }

  if is_last and found.is_cut_short { counts.cut_short += 1 }
  found.used
}

fn Survey.add_frame(edit self, format: formats.Format, body: [u8], edit counts: FrameCounts) {
  require body.size >= 2, body.size == Int(body[0]) + 2

  // A frame whose check byte disagrees is counted, and changes nothing else.
  claim if not wire.check_agrees(format, body) {
    identical(self, old self)
      and counts == FrameCounts { ..old counts, bad_check: (old counts).bad_check + 1 }
  }

  // So is a malformed one.
  claim if wire.check_agrees(format, body)
      and wire.frame_of(format, wire.payload_of(body)) is none {
    identical(self, old self)
      and counts == FrameCounts { ..old counts, malformed: (old counts).malformed + 1 }
  }

  // Any other is tallied once, with the commands for its own step.
  claim if RawFrame { format, body }.decoded() is some(frame) {
    @tally.readbacks == old @tally.readbacks + [readback_of(@log, @warm_up, frame)]
      and counts == FrameCounts { ..old counts, decoded: (old counts).decoded + 1 }
  }

  claim identical(@log, old @log) and @warm_up == old @warm_up

  match take formats.decode(format, body) {
    :good(frame) => {
      counts.decoded += 1
      @compare(frame)
    }
    :bad_check => counts.bad_check += 1
    :malformed => counts.malformed += 1
  }
}

fn Survey.compare(edit self, take frame: Frame) {
  claim identical(@log, old @log) and @warm_up == old @warm_up
  claim @tally.readbacks == old @tally.readbacks + [readback_of(@log, @warm_up, frame)]

  is_warm_up = frame.step < @warm_up
  commanded: List<Code?> = if is_warm_up {
    List.filled(frame.read.size, none)
  } else {
    @log.commands(frame.step, frame.first_element, frame.read.size)
  }

  readback = Readback {
    first_element: frame.first_element,
    read: take frame.read,
    commanded,
    is_warm_up,
  }

  for index, read in readback.read {
    invariant @readings.matching == old @readings.matching + matching_in(readback, index)
    invariant @readings.differing == old @readings.differing + differing_in(readback, index)
    invariant @readings.not_commanded
      == old @readings.not_commanded + not_commanded_in(readback, index)
    invariant @readings.in_warm_up == old @readings.in_warm_up + warm_up_in(readback, index)

    match readback.commanded[index] {
      some(code) if code == read => @readings.matching += 1
      some(_) => @readings.differing += 1
      none if is_warm_up => @readings.in_warm_up += 1
      none => @readings.not_commanded += 1
    }
  }

  @tally.add(readback)
}

pub fn Survey.has_compared(self) -> Bool {
  claim result == outcome.has_command(@tally.readbacks)

  prove every frame in @tally.readbacks {
    (matching_in(frame, frame.read.size) > 0 or differing_in(frame, frame.read.size) > 0)
      == any command in frame.commanded { command is not none }
  }

  @readings.matching > 0 or @readings.differing > 0
}
