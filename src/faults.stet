// The ways in which a bit that isn't stuck can read wrong.
import ./codes { Bit, code_bits }

pub type WiringFault = inverted | follows(Bit) | shorted_to(Bit)

// These are in the report's order.
pub const wiring_faults: List<WiringFault> = [WiringFault.inverted]
  + List.filled_by(code_bits, other => WiringFault.follows(other))
  + List.filled_by(code_bits, other => WiringFault.shorted_to(other))

// If more wiring faults than this fit a bit, they're only counted.
pub const max_named_faults = 3

pub type Cause =
  | wiring(List<WiringFault>)
  | many_wiring_faults(Size)
  | sometimes_sticks(at_one: Bool)
  | erratic
