// The plain rules for a bit that reads wrong but isn't stuck, which is either tolerated or faulty.
import ../codes { Bit, code_bits }
import ../readback { Compared, Readback, compared_frames, wrong_count, wrong_total }
import ./causes
import ./stuck

part proofs/faults

// Whether the bit read right more often than wrong, when it was commanded to this value.
pub spec fn is_mostly_right(frames: [Compared], bit: Bit, value: Bool) -> Bool {
  frames.count(frame => frame.asked(bit) == value and not frame.is_wrong(bit))
    > frames.count(frame => frame.asked(bit) == value and frame.is_wrong(bit))
}

// The three conditions for tolerating a bit.
pub spec fn could_be_noise(readbacks: [Readback], element: Int, bit: Bit, tolerance: Int) -> Bool {
  frames = compared_frames(readbacks, element)
  0 < wrong_count(readbacks, element, bit) <= tolerance
    and causes.fits_none(frames, bit)
    and is_mostly_right(frames, bit, false)
    and is_mostly_right(frames, bit, true)
}

// A bit's wrong frames only count as noise if it meets those conditions.
pub spec fn noise_in(readbacks: [Readback], element: Int, bit: Bit, tolerance: Int) -> Int {
  if could_be_noise(readbacks, element, bit, tolerance) {
    wrong_count(readbacks, element, bit)
  } else {
    0
  }
}

pub spec fn noise_total(readbacks: [Readback], element: Int, tolerance: Int) -> Int {
  range_list(0, code_bits).sum(bit => noise_in(readbacks, element, bit, tolerance))
}

pub spec fn is_tolerated(readbacks: [Readback], element: Int, bit: Bit, tolerance: Int) -> Bool {
  could_be_noise(readbacks, element, bit, tolerance)
    and noise_total(readbacks, element, tolerance) <= tolerance
}

pub spec fn is_faulty(readbacks: [Readback], element: Int, bit: Bit, tolerance: Int) -> Bool {
  wrong_count(readbacks, element, bit) > 0
    and not stuck.is_stuck(readbacks, element, bit)
    and not is_tolerated(readbacks, element, bit, tolerance)
}
