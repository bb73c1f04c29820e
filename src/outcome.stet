// The exit code in its plain form, and why the codes that are read in the warm-up never change it.
// They can turn a stuck bit into a faulty one, but either of those exits with 1.
import ./codes { Bit }
import ./command_log { CommandLog }
import ./coverage
import ./faults
import ./readback { Readback, compared_frames, compared_in, wrong_count }
import ./stuck

pub spec fn later_frames(readbacks: [Readback]) -> [Readback] {
  readbacks.filter(frame => not frame.is_warm_up)
}

spec fn has_command(readbacks: [Readback]) -> Bool {
  any frame in readbacks {
    any command in frame.commanded { command is not none }
  }
}

spec fn is_stuck_or_faulty(readbacks: [Readback], element: Int, bit: Bit, tolerance: Int) -> Bool {
  stuck.is_stuck(readbacks, element, bit) or faults.is_faulty(readbacks, element, bit, tolerance)
}

// What a check of these frames exits with, if its inputs can be read and its report written.
pub spec fn exit_code(log: CommandLog, warm_up: u16, readbacks: [Readback], tolerance: Int) -> Int {
  if not has_command(readbacks) { return 2 }
  if any element: Size, bit: Bit { is_stuck_or_faulty(readbacks, element, bit, tolerance) } {
    return 1
  }

  if coverage.is_fully_tested(log, warm_up, readbacks) { 0 } else { 3 }
}

pub proof fn ignores_warm_up(log: CommandLog, warm_up: u16, readbacks: [Readback], tolerance: Int) {
  claim exit_code(log, warm_up, later_frames(readbacks), tolerance)
    == exit_code(log, warm_up, readbacks, tolerance)

  later = later_frames(readbacks)
  prove has_command(later) == has_command(readbacks)
  prove every element: Size {
    coverage.could_hide_short(log, warm_up, later, element)
      == coverage.could_hide_short(log, warm_up, readbacks, element)
  } by {
    compared_frames_are_later(readbacks, element)
  }

  prove every element: Size, bit: Bit {
    is_stuck_or_faulty(later, element, bit, tolerance)
        == is_stuck_or_faulty(readbacks, element, bit, tolerance)
      and coverage.has_read_both(later, element, bit)
        == coverage.has_read_both(readbacks, element, bit)
  } by {
    bit_ignores_warm_up(readbacks, element, bit, tolerance)
  }
}

proof fn bit_ignores_warm_up(readbacks: [Readback], element: Int, bit: Bit, tolerance: Int) {
  claim is_stuck_or_faulty(later_frames(readbacks), element, bit, tolerance)
    == is_stuck_or_faulty(readbacks, element, bit, tolerance)
  claim coverage.has_read_both(later_frames(readbacks), element, bit)
    == coverage.has_read_both(readbacks, element, bit)

  compared_frames_are_later(readbacks, element)
  later = later_frames(readbacks)
  prove every other: Bit {
    wrong_count(later, element, other) == wrong_count(readbacks, element, other)
  }

  prove every other: Bit {
    faults.noise_in(later, element, other, tolerance)
      == faults.noise_in(readbacks, element, other, tolerance)
  }

  prove faults.noise_total(later, element, tolerance)
    == faults.noise_total(readbacks, element, tolerance)
  faults.is_stuck_faulty_or_tolerated(readbacks, element, bit, tolerance)
  faults.is_stuck_faulty_or_tolerated(later, element, bit, tolerance)
}

proof fn compared_frames_are_later(readbacks: [Readback], element: Int) {
  claim compared_frames(later_frames(readbacks), element) == compared_frames(readbacks, element)

  // A warm-up frame has no commands, so leaving it out loses no compared frame.
  filter_flat_map(readbacks, frame => not frame.is_warm_up, frame => compared_in(frame, element))
}
