// The plain rules for what the captures left unchecked: bits that are untested, and shorts that
// lost frames could hide.
import ../codes { Bit, Code }
import ../command_log { CommandLog }
import ../readback { Compared, Readback, compared_frames }
import ./stuck

part proofs/coverage

pub spec fn has_read_both(readbacks: [Readback], element: Int, bit: Bit) -> Bool {
  readbacks.any(frame => frame.reads_compared(element, bit, false))
    and readbacks.any(frame => frame.reads_compared(element, bit, true))
}

// A later frame carries the element, but the bit hasn't read both ways in its compared frames, and
// isn't named stuck.
pub spec fn is_untested(readbacks: [Readback], element: Int, bit: Bit) -> Bool {
  readbacks.any(frame => frame.carries_later(element))
    and not has_read_both(readbacks, element, bit)
    and not stuck.is_stuck(readbacks, element, bit)
}

pub spec fn has_set_apart(frames: [Compared], one: Bit, zero: Bit) -> Bool {
  frames.any(frame => frame.asked(one) and not frame.asked(zero))
}

// Whether each two bits that this command sets to 1 and to 0 are commanded that way in some frame.
pub spec fn make_up_for(frames: [Compared], command: Code) -> Bool {
  every one: Bit, zero: Bit {
    if codes.is_set(command, one) and not codes.is_set(command, zero) {
      has_set_apart(frames, one, zero)
    }
  }
}

pub spec fn could_hide_short(
  log: CommandLog,
  warm_up: u16,
  readbacks: [Readback],
  element: Int,
) -> Bool {
  0 <= element < codes.element_count and any step: u16 {
    step >= warm_up
      and log.command(step, u16(element)) is some(command)
      and not make_up_for(compared_frames(readbacks, element), command)
  }
}

pub spec fn is_fully_tested(log: CommandLog, warm_up: u16, readbacks: [Readback]) -> Bool {
  every element: Size, bit: Bit {
    if log.is_commanded(element) {
      has_read_both(readbacks, element, bit)
        and not could_hide_short(log, warm_up, readbacks, element)
    }
  }
}
