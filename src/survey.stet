// Compares the frames of the captures with the command log, and keeps the counts for the report.
import ./command_log { CommandLog }
import ./formats { Frame }
import ./framing
import ./stuck { Readback }
import ./tally { Tally }
import ./wire

// What became of one capture's frames.
pub data FrameCounts {
  decoded: Int = 0,
  bad_check: Int = 0,
  malformed: Int = 0,
  cut_short: Int = 0,
}

// A reading is one element's codes in one frame.
pub data ReadingCounts { matching: Int = 0, differing: Int = 0, not_commanded: Int = 0 }

pub type Survey {
  log: CommandLog,
  pub readonly tally: Tally = Tally.new(),
  pub readonly readings: ReadingCounts = ReadingCounts {},
}

pub fn Survey.new(take log: CommandLog) -> Survey { Survey { log } }

// Returns how many of the bytes it's done with. The capture's next piece has to begin with the
// rest.
pub fn Survey.add_piece(edit self, bytes: [u8], is_last: Bool, edit counts: FrameCounts) -> Size {
  found = framing.scan(bytes)
  for span in found.spans {
    @add_frame(span.format, bytes[span.body..span.end], edit counts)
  }

  if is_last and found.is_cut_short { counts.cut_short += 1 }
  found.used
}

fn Survey.add_frame(edit self, format: formats.Format, body: [u8], edit counts: FrameCounts) {
  require body.size >= 2, body.size == Int(body[0]) + 2

  // A frame whose check byte disagrees is counted, and changes nothing else.
  claim if not wire.check_agrees(format, body) {
    identical(self, old self)
      and counts == FrameCounts { ..old counts, bad_check: (old counts).bad_check + 1 }
  }

  match take formats.decode(format, body) {
    :good(frame) => {
      counts.decoded += 1
      @compare(frame)
    }
    :bad_check => counts.bad_check += 1
    :malformed => counts.malformed += 1
  }
}

fn Survey.compare(edit self, take frame: Frame) {
  commanded = @log.commands(frame.step, frame.first_element, frame.read.size)
  for index, read in frame.read {
    match commanded[index] {
      some(code) if code == read => @readings.matching += 1
      some(_) => @readings.differing += 1
      none => @readings.not_commanded += 1
    }
  }

  @tally.add(Readback { first_element: frame.first_element, read: take frame.read, commanded })
}

pub fn Survey.has_compared(self) -> Bool { @readings.matching > 0 or @readings.differing > 0 }

// A silent controller has no stuck bits, so its elements would otherwise pass for healthy.
pub fn Survey.unread_elements(self) -> List<Size> {
  @log.elements().filter(element => not @tally.has_read(element))
}
