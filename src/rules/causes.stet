// The causes that can be given for a faulty bit, and the plain rules for which one fits.
import ../codes { Bit, code_bits }
import ../readback { Compared }

pub type WiringFault = inverted | follows(Bit) | shorted_to(Bit)

// These are in the report's order.
pub const wiring_faults: List<WiringFault> = [WiringFault.inverted]
  + List.filled_by(code_bits, other => WiringFault.follows(other))
  + List.filled_by(code_bits, other => WiringFault.shorted_to(other))

// The rule and the code both go through this list, so neither would show a slip in it.
claim every fault: WiringFault { wiring_faults.count(listed => listed == fault) == 1 }

// If more wiring faults than this fit a bit, they're only counted.
pub const max_named_faults = 3

pub type Cause =
  | wiring(List<WiringFault>)
  | many_wiring_faults(Size)
  | sometimes_sticks(at_one: Bool)
  | erratic

pub spec fn fits(frames: [Compared], bit: Bit, fault: WiringFault) -> Bool {
  frames.any(frame => frame.got(bit)) and frames.any(frame => not frame.got(bit)) and match fault {
    :inverted => frames.all(frame => frame.got(bit) != frame.asked(bit))
    :follows(other) => other != bit and frames.all(frame => frame.got(bit) == frame.asked(other))
    :shorted_to(other) => other != bit
      and (frames.all(frame => frame.got(bit) == (frame.asked(bit) and frame.asked(other)))
        or frames.all(frame => frame.got(bit) == (frame.asked(bit) or frame.asked(other))))
  }
}

pub spec fn fits_none(frames: [Compared], bit: Bit) -> Bool {
  every fault: WiringFault { not fits(frames, bit, fault) }
}

pub spec fn wrong_readings_are(frames: [Compared], bit: Bit, value: Bool) -> Bool {
  frames.all(frame => not frame.is_wrong(bit) or frame.got(bit) == value)
}

// Whether this is the cause to give for a bit that has been wrong.
pub spec fn Cause.is_true_of(self, frames: [Compared], bit: Bit) -> Bool {
  match self {
    :wiring(named) => 1 <= named.size <= 3
      and named == wiring_faults.filter(fault => fits(frames, bit, fault))
      and every fault: WiringFault { named.has(fault) == fits(frames, bit, fault) }
    :many_wiring_faults(count) =>
      count > 3 and count == wiring_faults.count(fault => fits(frames, bit, fault))
    :sometimes_sticks(at_one) => fits_none(frames, bit) and wrong_readings_are(frames, bit, at_one)
    :erratic => fits_none(frames, bit)
      and not wrong_readings_are(frames, bit, false)
      and not wrong_readings_are(frames, bit, true)
  }
}
