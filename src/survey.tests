import ./codes
import ./controller { Setting }

fn frame_of(format: formats.Format, step: u16, phase: codes.Phase) -> List<u8> {
  controller.frame(format, controller.payload(format, step, 9, [Setting { phase, attenuator: 0 }]))
}

// Element 9 is commanded to phase 0 at step 0, and to phase 1 at step 1.
fn survey_of(capture: [u8], warm_up: u16 = 0) -> (Survey, FrameCounts) {
  var log = CommandLog.new()
  for line in ["0 9 0 0", "1 9 1 0"] { log.add_line(line) }
  var survey = Survey.new(log, warm_up), counts = FrameCounts {}
  _ = survey.add_piece(capture, is_last: true, edit counts)
  (survey, counts)
}

test "each frame is compared with the command for its own step" {
  (survey, counts) =
    survey_of(frame_of(:packed, 1, 1) + frame_of(:bytes, 0, 1) + frame_of(:words, 2, 1))
  expect counts == FrameCounts { decoded: 3 }
  expect survey.readings == ReadingCounts { matching: 1, differing: 1, not_commanded: 1 }
  stuck = stuck.Stuck { at_one: true, showing: 1, frames: 3 }
  expect survey.tally.findings() == [tally.Finding { element: 9, bit: 0, stuck }]
}

test "a dropped frame is counted, and neither shows a bit nor clears one" {
  format = each(formats.Format.all)
  var damaged = frame_of(format, 0, 2)
  damaged[damaged.size - 1] ^= 1
  malformed = controller.frame(format, [0, 0, 0, 9, 2])
  cut_short = frame_of(format, 0, 2)
  (survey, counts) =
    survey_of(concat([damaged, frame_of(format, 0, 1), malformed, cut_short[..cut_short.size - 1]]))
  expect counts == FrameCounts { decoded: 1, bad_check: 1, malformed: 1, cut_short: 1 }
  expect survey.readings == ReadingCounts { differing: 1 }
  expect survey.tally.findings().map(finding => finding.bit) == [0]
}

test "readings with no command aren't a comparison" {
  expect not survey_of(frame_of(:bytes, 2, 0)).0.has_compared()
  expect survey_of(frame_of(:bytes, 0, each(u16(0), u16(1)))).0.has_compared()
}

test "a warm-up reading has its own count, with a command or without, and isn't a comparison" {
  capture = frame_of(:bytes, 2, 0) + frame_of(:packed, 0, 1) + frame_of(:words, 1, 1)
  (survey, counts) = survey_of(capture + frame_of(:bytes, 3, 0), warm_up: 3)
  expect counts == FrameCounts { decoded: 4 }
  expect survey.readings == ReadingCounts { not_commanded: 1, in_warm_up: 3 }
  expect not survey.has_compared()
}

test "only the elements that the log commands can have untested bits" {
  low = Setting { phase: 0, attenuator: 0 }
  high = Setting { phase: 62, attenuator: 31 }

  // The log doesn't have element 8. Element 9's bit 0 only moves at step 2, which it lacks too.
  capture = controller.frame(:bytes, controller.payload(:bytes, 0, 8, [low, low]))
    + controller.frame(:bytes, controller.payload(:bytes, 0, 8, [low, high]))
    + frame_of(:bytes, 2, 1)
  expect survey_of(capture).0.gaps()
    == Gaps { unread: [], could_hide_short: [9], untested: [Untested { bit: 0, elements: [9] }] }
}

test "an element that was never read back has no untested bits" {
  expect survey_of([]).0.gaps() == Gaps { unread: [9], could_hide_short: [], untested: [] }
}
