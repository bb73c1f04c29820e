// Why the codes that are read in the warm-up never change the exit code. They can turn a stuck bit
// into a faulty one, but either of those exits with 1.
part of outcome

proof fn parts_ignore_warm_up(
  log: CommandLog,
  warm_up: u16,
  readbacks: [Readback],
  tolerance: Int,
) {
  later = later_frames(readbacks)
  claim has_command(later) == has_command(readbacks)
  claim every element: Size {
    coverage.could_hide_short(log, warm_up, later, element)
      == coverage.could_hide_short(log, warm_up, readbacks, element)
  } by {
    compared_frames_are_later(readbacks, element)
  }

  claim every element: Size, bit: Bit {
    is_stuck_or_faulty(later, element, bit, tolerance)
        == is_stuck_or_faulty(readbacks, element, bit, tolerance)
      and coverage.has_read_both(later, element, bit)
        == coverage.has_read_both(readbacks, element, bit)
  } by {
    bit_ignores_warm_up(readbacks, element, bit, tolerance)
  }
}

proof fn bit_ignores_warm_up(readbacks: [Readback], element: Int, bit: Bit, tolerance: Int) {
  claim is_stuck_or_faulty(later_frames(readbacks), element, bit, tolerance)
    == is_stuck_or_faulty(readbacks, element, bit, tolerance)
  claim coverage.has_read_both(later_frames(readbacks), element, bit)
    == coverage.has_read_both(readbacks, element, bit)

  compared_frames_are_later(readbacks, element)
  later = later_frames(readbacks)
  prove every other: Bit {
    wrong_count(later, element, other) == wrong_count(readbacks, element, other)
  }

  prove every other: Bit {
    faults.noise_in(later, element, other, tolerance)
      == faults.noise_in(readbacks, element, other, tolerance)
  }

  prove faults.noise_total(later, element, tolerance)
    == faults.noise_total(readbacks, element, tolerance)
  faults.is_stuck_faulty_or_tolerated(readbacks, element, bit, tolerance)
  faults.is_stuck_faulty_or_tolerated(later, element, bit, tolerance)
}

proof fn compared_frames_are_later(readbacks: [Readback], element: Int) {
  claim compared_frames(later_frames(readbacks), element) == compared_frames(readbacks, element)

  // A warm-up frame has no commands, so leaving it out loses no compared frame.
  filter_flat_map(readbacks, frame => not frame.is_warm_up, frame => compared_in(frame, element))
}
