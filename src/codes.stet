// The codes that set one element of the array.

// Elements are numbered by a u16.
pub const element_count = 1 << 16

pub const phase_bits = 6
pub const attenuator_bits = 5
pub const code_bits = phase_bits + attenuator_bits

pub type Phase = u16 where it < 1 << phase_bits
pub type Attenuator = u16 where it < 1 << attenuator_bits

// Both of an element's codes in one mask, with the phase code in the low bits.
pub type Code = u16 where it < 1 << code_bits

pub const all_ones: Code = (1 << code_bits) - 1

// A position in a Code.
pub type Bit = Int where 0 <= it < code_bits

pub fn combine(phase: Phase, attenuator: Attenuator) -> Code { (attenuator << phase_bits) | phase }

pub fn is_set(mask: u16, bit: Bit) -> Bool {
  // The rule and the tally both call this, so neither would show a slip in it.
  claim result == ((Int(mask) / (1 << bit)) % 2 == 1)

  (mask >> bit) & 1 == 1
}

// Each field's bits are numbered from 0, which is its least significant.
pub fn bit_name(bit: Bit) -> Text {
  if bit < phase_bits { "phase bit {bit}" } else { "attenuator bit {bit - phase_bits}" }
}

test "each bit of a code is named after the field that set it" {
  for bit in 0..code_bits {
    for place in 0..phase_bits {
      expect is_set(combine(u16(1) << place, 0), bit) == (bit_name(bit) == "phase bit {place}")
    }

    for place in 0..attenuator_bits {
      expect is_set(combine(0, u16(1) << place), bit) == (bit_name(bit) == "attenuator bit {place}")
    }
  }
}
