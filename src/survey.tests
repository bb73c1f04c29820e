import ./controller { frame_of, with_bad_check }
import ./rules/stuck
import ./stuck_bits

// Element 9 is commanded to phase 0 at step 0, and to phase 1 at step 1.
pub fn survey_of(capture: [u8], warm_up: u16 = 0) -> (Survey, FrameCounts) {
  var log = CommandLog.new()
  for line in ["0 9 0 0", "1 9 1 0"] { log.add_line(line) }
  var survey = Survey.new(log, warm_up), counts = FrameCounts {}
  _ = survey.add_piece(capture, is_last: true, edit counts)
  (survey, counts)
}

test "each frame is compared with the command for its own step" {
  (survey, counts) =
    survey_of(frame_of(1, 9, [1], :packed) + frame_of(0, 9, [1]) + frame_of(2, 9, [1], :words))
  expect counts == FrameCounts { decoded: 3 }
  expect survey.readings == ReadingCounts { matching: 1, differing: 1, not_commanded: 1 }
  stuck = stuck.Stuck { at_one: true, showing: 1, frames: 3 }
  expect stuck_bits.find(survey.tally) == [stuck_bits.StuckBit { element: 9, bit: 0, stuck }]
}

test "a dropped frame is counted, and neither shows a bit nor clears one" {
  format = each(formats.Format.all)
  damaged = with_bad_check(frame_of(0, 9, [2], format))
  malformed = controller.frame(format, [0, 0, 0, 9, 2])
  cut_short = frame_of(0, 9, [2], format)
  (survey, counts) = survey_of(concat([
    damaged,
    frame_of(0, 9, [1], format),
    malformed,
    cut_short[..cut_short.size - 1],
  ]))
  expect counts == FrameCounts { decoded: 1, bad_check: 1, malformed: 1, cut_short: 1 }
  expect survey.readings == ReadingCounts { differing: 1 }
  expect stuck_bits.find(survey.tally).map(entry => entry.bit) == [0]
}

test "readings with no command aren't a comparison" {
  expect not survey_of(frame_of(2, 9, [0])).0.has_compared()
  expect survey_of(frame_of(0, 9, [each(u16(0), u16(1))])).0.has_compared()
}

test "a warm-up reading has its own count, with a command or without, and isn't a comparison" {
  capture = frame_of(2, 9, [0]) + frame_of(0, 9, [1], :packed) + frame_of(1, 9, [1], :words)
  (survey, counts) = survey_of(capture + frame_of(3, 9, [0]), warm_up: 3)
  expect counts == FrameCounts { decoded: 4 }
  expect survey.readings == ReadingCounts { not_commanded: 1, in_warm_up: 3 }
  expect not survey.has_compared()
}
