// The exit code in its plain form, and then the rules about it that a user relies on. The command
// is proved to exit with this code, so those rules hold of the command too.
import ../codes { Bit }
import ../command_log { CommandLog }
import ../readback { Readback, compared_frames, compared_in, wrong_count, wrong_total }
import ./coverage
import ./defects { Defect }
import ./faults
import ./stuck

part proofs/outcome

pub spec fn has_command(readbacks: [Readback]) -> Bool {
  any frame in readbacks {
    any command in frame.commanded { command is not none }
  }
}

spec fn is_stuck_or_faulty(readbacks: [Readback], element: Int, bit: Bit, tolerance: Int) -> Bool {
  stuck.is_stuck(readbacks, element, bit) or faults.is_faulty(readbacks, element, bit, tolerance)
}

// What a check of these frames exits with, if its inputs can be read and its report written.
pub spec fn exit_code(log: CommandLog, warm_up: u16, readbacks: [Readback], tolerance: Int) -> Int {
  if not has_command(readbacks) { return 2 }
  if any element: Size, bit: Bit { is_stuck_or_faulty(readbacks, element, bit, tolerance) } {
    return 1
  }

  if coverage.is_fully_tested(log, warm_up, readbacks) { 0 } else { 3 }
}

// No array passes unless each commanded element's bits have read both ways in compared frames.
pub proof fn no_untested_bit_passes(
  log: CommandLog,
  warm_up: u16,
  readbacks: [Readback],
  tolerance: u16,
) {
  claim every element: Size, bit: Bit, value: Bool {
    if exit_code(log, warm_up, readbacks, tolerance) == 0 and log.is_commanded(element) {
      compared_frames(readbacks, element).any(frame => frame.got(bit) == value)
    }
  } by {
    coverage.compared_frames_read_both(readbacks, element, bit)
  }
}

// Whichever frames are lost, no array passes with a defect that the log's steps would show.
pub proof fn no_loss_passes_a_defect(
  log: CommandLog,
  warm_up: u16,
  readbacks: [Readback],
  tolerance: u16,
) {
  claim every element: u16, bit: Bit, defect: Defect {
    if defect.gives(compared_frames(readbacks, element), bit)
        and defect.would_show(log, warm_up, element, bit) {
      exit_code(log, warm_up, readbacks, tolerance) != 0
    }
  } by {
    defects.is_never_missed(defect, log, warm_up, readbacks, element, bit, tolerance)
  }
}

// No tolerance passes a stuck bit on the strength of a few damaged readings.
pub proof fn no_tolerance_passes_a_stuck_bit(
  log: CommandLog,
  warm_up: u16,
  readbacks: [Readback],
  tolerance: u16,
) {
  claim every element: Size, bit: Bit, value: Bool {
    if defects.is_stuck_behind_noise(compared_frames(readbacks, element), bit, value) {
      exit_code(log, warm_up, readbacks, tolerance) == 1
    }
  } by {
    defects.noise_hides_no_stuck_bit(readbacks, element, bit, value, tolerance)
  }
}

// No array passes with an element whose bits, added together, were wrong more often than the
// engineer allowed.
pub proof fn no_excess_noise_passes(
  log: CommandLog,
  warm_up: u16,
  readbacks: [Readback],
  tolerance: u16,
) {
  claim every element: Size {
    if exit_code(log, warm_up, readbacks, tolerance) == 0 {
      wrong_total(readbacks, element) <= tolerance
    }
  } by {
    faults.is_all_noise(readbacks, element, tolerance)
  }
}

// The exit code follows from the later frames alone, whatever was read in the warm-up.
pub proof fn ignores_warm_up(log: CommandLog, warm_up: u16, readbacks: [Readback], tolerance: Int) {
  claim exit_code(log, warm_up, later_frames(readbacks), tolerance)
    == exit_code(log, warm_up, readbacks, tolerance)

  parts_ignore_warm_up(log, warm_up, readbacks, tolerance)
}

spec fn later_frames(readbacks: [Readback]) -> [Readback] {
  readbacks.filter(frame => not frame.is_warm_up)
}
