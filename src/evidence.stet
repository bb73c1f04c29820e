// Works out why a bit reads wrong, and what was left untried, from masks that sum up its element's
// compared frames.
import ./codes { Bit, Code, code_bits }
import ./readback { Compared }
import ./rules/causes { Cause, WiringFault }
import ./rules/coverage

// A row has a mask for each bit. It's padded to the size of a vector, so that it's updated at once.
const lanes = 16

type Row = [u16; lanes]

// A bit's wiring fault has to fit the frames before its first wrong one too, so every compared
// frame is added, even for a healthy element.
pub type Evidence {
  // The tally's counts say this too. It's kept here as well so that a cause follows from these
  // masks alone, and can be proved and tested without a tally.
  right_zeros: u16 = 0,  // The bits that have read 0 when commanded 0.
  right_ones: u16 = 0,   // The bits that have read 1 when commanded 1.

  // For each bit, the bits whose commands have differed from what it read. The first is for the
  // frames that commanded that bit to 0, and the second for those that commanded it to 1.
  unlike_at_zero: Row = [0; lanes],
  unlike_at_one: Row = [0; lanes],

  // For each bit, the bits that have been commanded 0 while it was commanded 1.
  set_apart: Row = [0; lanes],

  pub readonly frames: ProofOnly<List<Compared>> = proof_only([]),  // All that were added.
}
  claim every bit: Bit, asked: Bool {
    @was_right(bit, asked)
      == @frames.any(frame => frame.asked(bit) == asked and frame.got(bit) == asked)
  }
  claim every bit: Bit, asked: Bool, other: Bit {
    @followed(bit, asked, other)
      == @frames.all(frame => frame.asked(bit) != asked or frame.got(bit) == frame.asked(other))
  }
  claim every one: Bit, zero: Bit {
    codes.is_set(@set_apart[one], zero) == coverage.has_set_apart(@frames, one, zero)
  }

pub fn Evidence.new() -> Evidence {
  claim result.frames.is_empty()

  Evidence {}
}

pub fn Evidence.add(edit self, commanded: Code, read: Code) {
  claim @frames == old @frames + [Compared { commanded, read }]

  @right_zeros |= ~commanded & ~read
  @right_ones |= commanded & read
  for bit in 0..lanes {
    mask = u16(1) << bit
    unlike = if read & mask != 0 { ~commanded } else { commanded }
    is_one = commanded & mask != 0
    @unlike_at_zero[bit] |= if is_one { 0 } else { unlike }
    @unlike_at_one[bit] |= if is_one { unlike } else { 0 }
    @set_apart[bit] |= if is_one { ~commanded } else { 0 }
  }

  @frames = proof_only(@frames + [Compared { commanded, read }])
}

// Each of these three asks about the frames that commanded the bit to `asked`.
fn Evidence.was_right(self, bit: Bit, asked: Bool) -> Bool {
  codes.is_set(if asked { @right_ones } else { @right_zeros }, bit)
}

fn Evidence.was_wrong(self, bit: Bit, asked: Bool) -> Bool { not @followed(bit, asked, bit) }

// Whether the bit always read what `other` was commanded.
fn Evidence.followed(self, bit: Bit, asked: Bool, other: Bit) -> Bool {
  not codes.is_set(if asked { @unlike_at_one[bit] } else { @unlike_at_zero[bit] }, other)
}

fn Evidence.has_read(self, bit: Bit, value: Bool) -> Bool {
  @was_right(bit, value) or @was_wrong(bit, not value)
}

pub fn Evidence.has_read_both(self, bit: Bit) -> Bool {
  claim result
    == (@frames.any(frame => frame.got(bit)) and @frames.any(frame => not frame.got(bit)))

  @has_read(bit, false) and @has_read(bit, true)
}

fn Evidence.fits(self, bit: Bit, fault: WiringFault) -> Bool {
  claim result == causes.fits(@frames, bit, fault)

  @has_read_both(bit) and match fault {
    :inverted => not @was_right(bit, false) and not @was_right(bit, true)
    :follows(other) => other != bit and @followed(bit, false, other) and @followed(bit, true, other)

    // The AND of two commands is 0 if this one is 0, and is the other if this one is 1. The OR is
    // the same, with the values swapped.
    :shorted_to(other) => other != bit
      and ((not @was_wrong(bit, false) and @followed(bit, true, other))
        or (not @was_wrong(bit, true) and @followed(bit, false, other)))
  }
}

// Whether the frames would show every short that a frame with this command would.
pub fn Evidence.makes_up_for(self, command: Code) -> Bool {
  claim result == coverage.make_up_for(@frames, command)

  zeros = command ^ codes.all_ones
  for bit in 0..code_bits {
    if codes.is_set(command, bit) and zeros & ~@set_apart[bit] != 0 { return false }
  }

  true
}

pub fn Evidence.fits_none(self, bit: Bit) -> Bool {
  claim result == causes.fits_none(@frames, bit)

  not causes.wiring_faults.any(fault => @fits(bit, fault))
}

// This is for a bit that has been wrong.
pub fn Evidence.cause(self, bit: Bit) -> Cause {
  claim result.is_true_of(@frames, bit)

  fitting = causes.wiring_faults.filter(fault => @fits(bit, fault))

  // These steps keep the proof quick.
  prove fitting == causes.wiring_faults.filter(fault => causes.fits(@frames, bit, fault))
  prove every fault: WiringFault { fitting.has(fault) == causes.fits(@frames, bit, fault) }
  prove @was_wrong(bit, false) == not causes.wrong_readings_are(@frames, bit, false)
  prove @was_wrong(bit, true) == not causes.wrong_readings_are(@frames, bit, true)

  if fitting.size > causes.max_named_faults { return :many_wiring_faults(fitting.size) }
  if not fitting.is_empty() { return :wiring(fitting) }
  if @was_wrong(bit, false) and @was_wrong(bit, true) { return :erratic }
  :sometimes_sticks(at_one: @was_wrong(bit, false))
}
