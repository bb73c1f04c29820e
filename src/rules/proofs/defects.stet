part of defects

// If a defect would show, then either it's found, or the frames leave a gap that's reported.
pub proof fn is_never_missed(
  defect: Defect,
  log: CommandLog,
  warm_up: u16,
  readbacks: [Readback],
  element: u16,
  bit: Bit,
  tolerance: Int,
) {
  claim if defect.gives(compared_frames(readbacks, element), bit)
      and defect.would_show(log, warm_up, element, bit) {
    log.is_commanded(element)
      and (faults.is_faulty(readbacks, element, bit, tolerance)
        or not coverage.has_read_both(readbacks, element, bit)
        or coverage.could_hide_short(log, warm_up, readbacks, element))
  }

  frames = compared_frames(readbacks, element)
  coverage.compared_frames_read_both(readbacks, element, bit)
  compared_frames_were_wrong(readbacks, element, bit)
  if defect.gives(frames, bit) and coverage.has_read_both(readbacks, element, bit) {
    fits_a_wiring_fault(defect, frames, bit)
    prove every command: Code {
      if defect.reading(command, bit) != codes.is_set(command, bit)
          and coverage.make_up_for(frames, command) {
        frames.any(frame => frame.is_wrong(bit))
      }
    } by {
      shows_in_frames(defect, frames, bit, command)
    }
  }
}

proof fn fits_a_wiring_fault(defect: Defect, frames: [Compared], bit: Bit) {
  require defect.gives(frames, bit)
  require frames.any(frame => frame.got(bit)), frames.any(frame => not frame.got(bit))
  claim if frames.any(frame => frame.is_wrong(bit)) { not causes.fits_none(frames, bit) }

  match defect {
    :stuck_at(_) => {}
    :inverted => prove causes.fits(frames, bit, :inverted)
    :follows(other) => prove other == bit or causes.fits(frames, bit, :follows(other))
    :and_with(other) | :or_with(other) =>
      prove other == bit or causes.fits(frames, bit, :shorted_to(other))
  }
}

proof fn shows_in_frames(defect: Defect, frames: [Compared], bit: Bit, command: Code) {
  require defect.gives(frames, bit)
  require frames.any(frame => frame.got(bit)), frames.any(frame => not frame.got(bit))
  require defect.reading(command, bit) != codes.is_set(command, bit)
  require coverage.make_up_for(frames, command)
  claim frames.any(frame => frame.is_wrong(bit))

  if defect is :follows(other) | :and_with(other) | :or_with(other) {
    prove if codes.is_set(command, bit) {
      coverage.has_set_apart(frames, bit, other)
    } else {
      coverage.has_set_apart(frames, other, bit)
    }
  }
}

pub proof fn noise_hides_no_stuck_bit(
  readbacks: [Readback],
  element: Int,
  bit: Bit,
  value: Bool,
  tolerance: Int,
) {
  claim if is_stuck_behind_noise(compared_frames(readbacks, element), bit, value) {
    wrong_count(readbacks, element, bit) > 0
      and not faults.is_tolerated(readbacks, element, bit, tolerance)
  }

  frames = compared_frames(readbacks, element)
  compared_frames_were_wrong(readbacks, element, bit)
  right = frames.count(frame => frame.asked(bit) != value and not frame.is_wrong(bit))
  wrong = frames.count(frame => frame.asked(bit) != value and frame.is_wrong(bit))
  prove right + wrong == frames.count(frame => frame.asked(bit) != value)
  prove right <= frames.count(frame => frame.got(bit) != value)
  prove faults.is_mostly_right(frames, bit, not value) == (right > wrong)
}
