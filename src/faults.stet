// The ways in which a bit that isn't stuck can read wrong, and the rules for them in their plain
// form, which look at one bit of each frame. So does the rule for a short that could be hidden.
import ./codes { Bit, Code, code_bits }
import ./command_log { CommandLog }
import ./readback { Compared, Readback, compared_frames, wrong_count, wrong_total }
import ./stuck

pub type WiringFault = inverted | follows(Bit) | shorted_to(Bit)

// These are in the report's order.
pub const wiring_faults: List<WiringFault> = [WiringFault.inverted]
  + List.filled_by(code_bits, other => WiringFault.follows(other))
  + List.filled_by(code_bits, other => WiringFault.shorted_to(other))

// The rule and the code both go through this list, so neither would show a slip in it.
claim every fault: WiringFault { wiring_faults.count(listed => listed == fault) == 1 }

// If more wiring faults than this fit a bit, they're only counted.
pub const max_named_faults = 3

pub type Cause =
  | wiring(List<WiringFault>)
  | many_wiring_faults(Size)
  | sometimes_sticks(at_one: Bool)
  | erratic

pub proof fn compared_frames_read_both(readbacks: [Readback], element: Int, bit: Bit) {
  claim stuck.has_read_both(readbacks, element, bit)
    == (compared_frames(readbacks, element).any(frame => frame.got(bit))
      and compared_frames(readbacks, element).any(frame => not frame.got(bit)))
}

pub spec fn fits(frames: [Compared], bit: Bit, fault: WiringFault) -> Bool {
  frames.any(frame => frame.got(bit)) and frames.any(frame => not frame.got(bit)) and match fault {
    :inverted => frames.all(frame => frame.got(bit) != frame.asked(bit))
    :follows(other) => other != bit and frames.all(frame => frame.got(bit) == frame.asked(other))
    :shorted_to(other) => other != bit
      and (frames.all(frame => frame.got(bit) == (frame.asked(bit) and frame.asked(other)))
        or frames.all(frame => frame.got(bit) == (frame.asked(bit) or frame.asked(other))))
  }
}

pub spec fn fits_none(frames: [Compared], bit: Bit) -> Bool {
  every fault: WiringFault { not fits(frames, bit, fault) }
}

pub spec fn has_read_as_commanded(frames: [Compared], bit: Bit, value: Bool) -> Bool {
  frames.any(frame => frame.asked(bit) == value and frame.got(bit) == value)
}

// Whether the bit read right more often than wrong, when it was commanded to this value.
pub spec fn is_mostly_right(frames: [Compared], bit: Bit, value: Bool) -> Bool {
  frames.count(frame => frame.asked(bit) == value and not frame.is_wrong(bit))
    > frames.count(frame => frame.asked(bit) == value and frame.is_wrong(bit))
}

spec fn asked_count(readbacks: [Readback], element: Int, bit: Bit, value: Bool) -> Int {
  readbacks.count(frame => frame.asked_for(element, bit, value))
}

spec fn wrong_count_at(readbacks: [Readback], element: Int, bit: Bit, value: Bool) -> Int {
  readbacks.count(frame => frame.is_wrong_at(element, bit, value))
}

pub proof fn compared_frames_add_up(readbacks: [Readback], element: Int, bit: Bit, value: Bool) {
  frames = compared_frames(readbacks, element)
  asked = asked_count(readbacks, element, bit, value)
  wrong = wrong_count_at(readbacks, element, bit, value)
  claim frames.count(frame => frame.asked(bit) == value) == asked
  claim frames.count(frame => frame.asked(bit) == value and frame.is_wrong(bit)) == wrong
  claim 0 <= wrong <= asked
  claim is_mostly_right(frames, bit, value) == (asked - wrong > wrong)

  prove frames.count(frame => frame.asked(bit) == value and not frame.is_wrong(bit))
      + frames.count(frame => frame.asked(bit) == value and frame.is_wrong(bit))
    == frames.count(frame => frame.asked(bit) == value)
}

// The counts for 0 are what's left of the totals once those for 1 are taken away.
pub proof fn values_add_up(readbacks: [Readback], element: Int, bit: Bit) {
  claim asked_count(readbacks, element, bit, false) + asked_count(readbacks, element, bit, true)
    == compared_frames(readbacks, element).size
  claim wrong_count_at(readbacks, element, bit, false)
      + wrong_count_at(readbacks, element, bit, true)
    == wrong_count(readbacks, element, bit)

  compared_frames_add_up(readbacks, element, bit, false)
  compared_frames_add_up(readbacks, element, bit, true)
}

// The three conditions for tolerating a bit.
pub spec fn could_be_noise(readbacks: [Readback], element: Int, bit: Bit, tolerance: Int) -> Bool {
  frames = compared_frames(readbacks, element)
  0 < wrong_count(readbacks, element, bit) <= tolerance
    and fits_none(frames, bit)
    and is_mostly_right(frames, bit, false)
    and is_mostly_right(frames, bit, true)
}

// A bit's wrong frames only count as noise if it meets those conditions.
pub spec fn noise_in(readbacks: [Readback], element: Int, bit: Bit, tolerance: Int) -> Int {
  if could_be_noise(readbacks, element, bit, tolerance) {
    wrong_count(readbacks, element, bit)
  } else {
    0
  }
}

pub spec fn noise_total(readbacks: [Readback], element: Int, tolerance: Int) -> Int {
  range_list(0, code_bits).sum(bit => noise_in(readbacks, element, bit, tolerance))
}

pub spec fn is_tolerated(readbacks: [Readback], element: Int, bit: Bit, tolerance: Int) -> Bool {
  could_be_noise(readbacks, element, bit, tolerance)
    and noise_total(readbacks, element, tolerance) <= tolerance
}

pub spec fn is_faulty(readbacks: [Readback], element: Int, bit: Bit, tolerance: Int) -> Bool {
  wrong_count(readbacks, element, bit) > 0
    and not stuck.is_stuck_at(readbacks, element, bit, false)
    and not stuck.is_stuck_at(readbacks, element, bit, true)
    and not is_tolerated(readbacks, element, bit, tolerance)
}

// A bit that was ever wrong is stuck, faulty or tolerated, and never two of those.
pub proof fn is_stuck_faulty_or_tolerated(
  readbacks: [Readback],
  element: Int,
  bit: Bit,
  tolerance: Int,
) {
  claim Int(
    stuck.is_stuck_at(readbacks, element, bit, false)
      or stuck.is_stuck_at(readbacks, element, bit, true)
  )
      + Int(is_faulty(readbacks, element, bit, tolerance))
      + Int(is_tolerated(readbacks, element, bit, tolerance))
    == Int(readbacks.any(frame => frame.is_wrong(element, bit)))

  compared_frames_were_read(readbacks, element, bit, false)
  compared_frames_were_read(readbacks, element, bit, true)
}

// If none of an element's bits is stuck or faulty, all that it got wrong is within the tolerance.
pub proof fn is_all_noise(readbacks: [Readback], element: Int, tolerance: u16) {
  claim wrong_total(readbacks, element) <= tolerance or any bit: Bit {
    stuck.is_stuck_at(readbacks, element, bit, false)
      or stuck.is_stuck_at(readbacks, element, bit, true)
      or is_faulty(readbacks, element, bit, tolerance)
  }

  if every bit: Bit {
    wrong_count(readbacks, element, bit) == 0 or is_tolerated(readbacks, element, bit, tolerance)
  } {
    prove noise_total(readbacks, element, tolerance) == wrong_total(readbacks, element)
  }
}

proof fn compared_frames_were_read(readbacks: [Readback], element: Int, bit: Bit, value: Bool) {
  claim if is_mostly_right(compared_frames(readbacks, element), bit, value) {
    readbacks.any(frame => frame.reads(element, bit, value))
  }
}

pub spec fn wrong_readings_are(frames: [Compared], bit: Bit, value: Bool) -> Bool {
  frames.all(frame => not frame.is_wrong(bit) or frame.got(bit) == value)
}

// Whether this is the cause to give for a bit that has been wrong.
pub spec fn Cause.is_true_of(self, frames: [Compared], bit: Bit) -> Bool {
  match self {
    :wiring(named) => 1 <= named.size <= 3
      and named == wiring_faults.filter(fault => fits(frames, bit, fault))
      and every fault: WiringFault { named.has(fault) == fits(frames, bit, fault) }
    :many_wiring_faults(count) =>
      count > 3 and count == wiring_faults.count(fault => fits(frames, bit, fault))
    :sometimes_sticks(at_one) => fits_none(frames, bit) and wrong_readings_are(frames, bit, at_one)
    :erratic => fits_none(frames, bit)
      and not wrong_readings_are(frames, bit, false)
      and not wrong_readings_are(frames, bit, true)
  }
}

pub spec fn has_set_apart(frames: [Compared], one: Bit, zero: Bit) -> Bool {
  frames.any(frame => frame.asked(one) and not frame.asked(zero))
}

// Whether each two bits that this command sets to 1 and to 0 are commanded that way in some frame.
pub spec fn make_up_for(frames: [Compared], command: Code) -> Bool {
  every one: Bit, zero: Bit {
    if codes.is_set(command, one) and not codes.is_set(command, zero) {
      has_set_apart(frames, one, zero)
    }
  }
}

pub spec fn could_hide_short(
  log: CommandLog,
  warm_up: u16,
  readbacks: [Readback],
  element: Int,
) -> Bool {
  0 <= element < codes.element_count and any step: u16 {
    step >= warm_up
      and log.command(step, u16(element)) is some(command)
      and not make_up_for(compared_frames(readbacks, element), command)
  }
}
