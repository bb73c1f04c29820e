// What can really be wrong with a bit, and what it then reads. The claims that no such bit passes
// are worded in these terms, and not in those of the rules that find it.
import ./codes { Bit, Code }
import ./command_log { CommandLog }
import ./faults
import ./readback { Compared, Readback, compared_frames, compared_frames_were_wrong, wrong_count }
import ./stuck

pub spec type Defect = stuck_at(Bool) | inverted | follows(Bit) | and_with(Bit) | or_with(Bit)

pub spec fn Defect.reading(self, command: Code, bit: Bit) -> Bool {
  match self {
    :stuck_at(value) => value
    :inverted => not codes.is_set(command, bit)
    :follows(other) => codes.is_set(command, other)
    :and_with(other) => codes.is_set(command, bit) and codes.is_set(command, other)
    :or_with(other) => codes.is_set(command, bit) or codes.is_set(command, other)
  }
}

// Whether the bit would read wrong at some step after the warm-up, were no frame lost.
pub spec fn Defect.would_show(self, log: CommandLog, warm_up: u16, element: u16, bit: Bit) -> Bool {
  any step: u16 {
    step >= warm_up
      and log.command(step, element) is some(command)
      and @reading(command, bit) != codes.is_set(command, bit)
  }
}

// Whether a bit with this defect gives these frames, over a link that loses frames but alters none.
pub spec fn Defect.gives(self, frames: [Compared], bit: Bit) -> Bool {
  frames.all(frame => frame.got(bit) == @reading(frame.commanded, bit))
}

// Whether a bit that's stuck at `value` gives these frames, over a link that alters at most one of
// its readings for every two frames that would show it.
pub spec fn is_stuck_behind_noise(frames: [Compared], bit: Bit, value: Bool) -> Bool {
  showing = frames.count(frame => frame.asked(bit) != value)
  altered = frames.count(frame => frame.got(bit) != value)
  showing > 0 and 2 * altered <= showing
}

// If a defect would show, then either it's found, or the frames leave a gap that's reported.
pub proof fn is_never_missed(
  defect: Defect,
  log: CommandLog,
  warm_up: u16,
  readbacks: [Readback],
  element: u16,
  bit: Bit,
  tolerance: Int,
) {
  claim if defect.gives(compared_frames(readbacks, element), bit)
      and defect.would_show(log, warm_up, element, bit) {
    log.is_commanded(element)
      and (faults.is_faulty(readbacks, element, bit, tolerance)
        or not stuck.has_read_both(readbacks, element, bit)
        or faults.could_hide_short(log, warm_up, readbacks, element))
  }

  frames = compared_frames(readbacks, element)
  faults.compared_frames_read_both(readbacks, element, bit)
  compared_frames_were_wrong(readbacks, element, bit)
  if defect.gives(frames, bit) and stuck.has_read_both(readbacks, element, bit) {
    fits_a_wiring_fault(defect, frames, bit)
    prove every command: Code {
      if defect.reading(command, bit) != codes.is_set(command, bit)
          and faults.make_up_for(frames, command) {
        frames.any(frame => frame.is_wrong(bit))
      }
    } by {
      shows_in_frames(defect, frames, bit, command)
    }
  }
}

proof fn fits_a_wiring_fault(defect: Defect, frames: [Compared], bit: Bit) {
  require defect.gives(frames, bit)
  require frames.any(frame => frame.got(bit)), frames.any(frame => not frame.got(bit))
  claim if frames.any(frame => frame.is_wrong(bit)) { not faults.fits_none(frames, bit) }

  match defect {
    :stuck_at(_) => {}
    :inverted => prove faults.fits(frames, bit, :inverted)
    :follows(other) => prove other == bit or faults.fits(frames, bit, :follows(other))
    :and_with(other) | :or_with(other) =>
      prove other == bit or faults.fits(frames, bit, :shorted_to(other))
  }
}

proof fn shows_in_frames(defect: Defect, frames: [Compared], bit: Bit, command: Code) {
  require defect.gives(frames, bit)
  require frames.any(frame => frame.got(bit)), frames.any(frame => not frame.got(bit))
  require defect.reading(command, bit) != codes.is_set(command, bit)
  require faults.make_up_for(frames, command)
  claim frames.any(frame => frame.is_wrong(bit))

  if defect is :follows(other) | :and_with(other) | :or_with(other) {
    prove if codes.is_set(command, bit) {
      faults.has_set_apart(frames, bit, other)
    } else {
      faults.has_set_apart(frames, other, bit)
    }
  }
}

pub proof fn noise_hides_no_stuck_bit(
  readbacks: [Readback],
  element: Int,
  bit: Bit,
  value: Bool,
  tolerance: Int,
) {
  claim if is_stuck_behind_noise(compared_frames(readbacks, element), bit, value) {
    wrong_count(readbacks, element, bit) > 0
      and not faults.is_tolerated(readbacks, element, bit, tolerance)
  }

  frames = compared_frames(readbacks, element)
  compared_frames_were_wrong(readbacks, element, bit)
  right = frames.count(frame => frame.asked(bit) != value and not frame.is_wrong(bit))
  wrong = frames.count(frame => frame.asked(bit) != value and frame.is_wrong(bit))
  prove right + wrong == frames.count(frame => frame.asked(bit) != value)
  prove right <= frames.count(frame => frame.got(bit) != value)
  prove faults.is_mostly_right(frames, bit, not value) == (right > wrong)
}
